// The village's plots, which every villager can see and officers record.
import calls { Edit, Seen }
import fields
import unicode
import server/backend { Staff, Tx, User }
import ../share/land { Area, Crop }
import ../share/spelling { check_readable, is_same_name }
import ./access
import ./access { Viewer }
import ./scheduling
import ./state { State }
import ./survey { Plot }

pub type PlotName = survey.PlotName

// A plot as a map shows it.
pub data Patch {
  key id: Text,
  name: PlotName,
  holder_id: Text,
  holder: Text,
  crop: Crop,
  area: Area,
  is_mine: Bool,
}

pub Patch is fields.Fields

pub spec fn Patch.shows(self, plot: Plot) -> Bool {
  @id == plot.id and @name == plot.name and @holder_id == plot.holder_id and @area == plot.area
}

// What an officer enters. The holder is none until they've picked one.
pub data Details { name: PlotName, holder_id: Text?, crop: Crop = :maize, area: Area }

export query list(user: User, db: State) -> List<Patch> {
  claim succeeds == access.may_see_village(db, user)

  viewer = access.viewer(db, user)
  patches = access.plots(db, viewer).map(plot => patch(db, viewer, plot))
  patches.sorted_by(it => unicode.name_key(it.name))
}

pub fn patch(db: State, viewer: Viewer, plot: Plot) -> Patch {
  claim result.shows(plot) and db.villagers.row(plot.holder_id)?.name == result.holder

  Plot { id, name, holder_id, crop, area } = plot
  holder = db.villager_name(holder_id)
  Patch { id, name, holder_id, holder, crop, area, is_mine: holder_id == viewer.villager_id }
}

export query details(officer: Staff, db: State, id: Text) -> Details {
  details_of(access.plot(db, officer, id))
}

// Returns the new plot's id.
export mutation record(officer: Staff, edit db: State, edit tx: Tx, details: Details) -> Text {
  claim if succeeds { is_recorded(old db, db, result, details) }
  claim if succeeds { scheduling.keeps_what_fits(old db, db) }

  id = tx.new_id()
  change_land(edit db, edit tx, id, checked(db, officer, id, details))
  id
}

export mutation update(
  officer: Staff,
  edit db: State,
  edit tx: Tx,
  id: Text,
  change: Edit<Details>,
) -> Details {
  claim if succeeds { is_recorded(old db, db, id, result) }
  claim if succeeds { scheduling.keeps_what_fits(old db, db) }

  details = change.over(details_of(access.plot(db, officer, id)))
  change_land(edit db, edit tx, id, checked(db, officer, id, details))
  details
}

export mutation remove(officer: Staff, edit db: State, edit tx: Tx, seen: Seen<(Text, Details)>) {
  claim if succeeds {
    db.plots.row(seen.value.0) is none and db.plots.differs_only_at(old db.plots, seen.value.0)
  }

  claim if succeeds { scheduling.keeps_what_fits(old db, db) }

  id = seen.value.0
  seen.check_unchanged((id, details_of(access.plot(db, officer, id))))
  change_land(edit db, edit tx, id, none)
}

spec fn is_recorded(before: State, after: State, id: Str, details: Details) -> Bool {
  after.plots.differs_only_at(before.plots, id)
    and after.plots.row(id) is some(plot)
    and plot.name == details.name
    and plot.holder_id == details.holder_id
    and plot.area == details.area
}

fn details_of(plot: Plot) -> Details {
  Details { name: plot.name, holder_id: plot.holder_id, crop: plot.crop, area: plot.area }
}

// The plot that these details describe, unless it doesn't fit among the others.
pub fn checked(db: State, officer: Staff, id: Str, details: Details) -> Plot {
  claim if succeeds { result.id == id }
  claim every other_id: Text {
    if succeeds and db.is_valid() and other_id != id and db.plots.row(other_id) is some(other) {
      not other.area.overlaps(result.area)
    }
  }

  Details { name, crop, area, .. } = details
  check_readable(name)
  holder_id = details.holder_id else fail calls.invalid("Choose who holds it.", field: "holder_id")
  _ = access.villager(db, officer, holder_id)
  for other in db.plots.all().values() {
    if other.id == id { continue }
    if other.area.overlaps(area) { fail calls.invalid("That land is part of {other.name}.") }
    if is_same_name(other.name, name) {
      fail calls.invalid("There's already a plot called {other.name}.", field: "name")
    }
  }

  Plot { id, name, holder_id, crop, area }
}

// Saves a plot, or removes it if that's none. Each walk goes by its own copy of the land around it,
// so past walks first keep the land as it was, and the others then follow the change.
fn change_land(edit db: State, edit tx: Tx, id: Str, changed: Plot?) {
  db.keep_outskirts(tx.now)
  if changed is some(plot) { db.plots.put(id, plot) } else { db.plots.remove(id) }
  scheduling.resurvey(edit db, edit tx)
}
