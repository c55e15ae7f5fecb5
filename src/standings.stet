// Where the plots stand today, as their screens show it.
import calls
import fields
import time
import unicode
import server/backend { ServerZone, User }
import ../share/land { Edge }
import ./access
import ./access { Viewer }
import ./outcome { Verdict }
import ./plots { Patch }
import ./settlement {
  is_agreed, is_disputed, Ruling, Status, still_agrees, Testimonies, was_walked,
}
import ./state { State }
import ./survey { Plot, Survey }

// A line of the village's table.
pub data Tally { patch: Patch, status: Status, agreed: Int, sides: Int }

pub Tally is fields.Fields

// `decided_on` is the day of the ruling's walk, if it has one.
pub data Boundary { edge: Edge, beyond: Patch, ruling: Ruling, decided_on: time.Date? }

pub data Dossier { tally: Tally, boundaries: List<Boundary>, is_walked: Bool }

// By name.
export query list(user: User, db: State) -> List<Tally> {
  claim succeeds == access.may_see_village(db, user)
  claim if succeeds {
    has_every_plot(result, db) and every shown in result { shown.is_true(db) }
  }

  tallies(db, access.viewer(db, user))
}

export query one(user: User, db: State, zone: ServerZone, plot_id: Text) -> Dossier {
  claim if succeeds { access.may_see_village(db, user) }
  claim if succeeds { result.tally.patch.id == plot_id and result.is_true(db) }

  viewer = access.viewer(db, user)
  (village, walks) = (access.plots(db, viewer), access.testimonies(db, viewer))
  plot = village.first_where(it => it.id == plot_id)
    else fail calls.not_found("That plot has been removed.")
  Dossier {
    tally: tally(db, viewer, walks, village, plot),
    boundaries: boundaries(db, viewer, zone, walks, Survey.of(plot, village)),
    is_walked: settlement.is_walked(walks, plot),
  }
}

fn boundaries(
  db: State,
  viewer: Viewer,
  zone: ServerZone,
  walks: Testimonies,
  survey: Survey,
) -> List<Boundary> {
  claim are_sides_of(result, walks, survey)

  survey.sides().map(side => {
    ruling = settlement.ruling(walks, survey.plot, side.beyond)
    decided_on = if ruling is :agreed(walk) | :disputed(walk) {
      some(zone.to_local(walk.starts).date)
    } else {
      none
    }

    Boundary { edge: side.edge, beyond: plots.patch(db, viewer, side.beyond), ruling, decided_on }
  })
}

pub fn tallies(db: State, viewer: Viewer) -> List<Tally> {
  claim has_every_plot(result, db) and every shown in result { shown.is_true(db) }

  (village, walks) = (access.plots(db, viewer), access.testimonies(db, viewer))
  found = village.map(plot => tally(db, viewer, walks, village, plot))
  found.sorted_by(it => unicode.name_key(it.patch.name))
}

fn tally(db: State, viewer: Viewer, walks: Testimonies, village: [Plot], plot: Plot) -> Tally {
  claim result.patch.shows(plot) and result.counts(walks, village, plot)

  neighbors = village.filter(other => plot.area.shared_edge(other.area) is not none)
  rulings = neighbors.map(beyond => settlement.ruling(walks, plot, beyond))
  Tally {
    patch: plots.patch(db, viewer, plot),
    status: settlement.status(rulings, settlement.is_walked(walks, plot)),
    agreed: rulings.count(it => it is :agreed(_)),
    sides: rulings.size,
  }
}

// ## What the claims mean

spec fn borders(plot: Plot, other: Plot) -> Bool { plot.area.shared_edge(other.area) is not none }

spec fn Tally.counts(self, walks: Testimonies, village: [Plot], plot: Plot) -> Bool {
  has_dispute = any other in village { borders(plot, other) and is_disputed(walks, plot, other) }
  all_agree = every other in village {
    if borders(plot, other) { is_agreed(walks, plot, other) }
  }

  (@status is :disputed) == has_dispute
    and (@status is :settled) == (all_agree and was_walked(walks, plot))
    and @sides == village.count(other => borders(plot, other))
    and @agreed == village.count(other => borders(plot, other) and is_agreed(walks, plot, other))
}

pub spec fn Tally.is_true(self, db: State) -> Bool {
  village = db.plots.all().values()
  any plot in village {
    @patch.shows(plot) and @counts(db.testimonies(), village, plot)
  }
}

spec fn has_every_plot(shown: [Tally], db: State) -> Bool {
  shown.size == db.plots.size() and every plot in db.plots.all().values() {
    any it in shown { it.patch.shows(plot) }
  }
}

spec fn Dossier.is_true(self, db: State) -> Bool {
  (village, walks) = (db.plots.all().values(), db.testimonies())
  any plot in village {
    @tally.patch.shows(plot)
      and @tally.counts(walks, village, plot)
      and @is_walked == was_walked(walks, plot)
      and are_sides_of(@boundaries, walks, Survey.of(plot, village))
  }
}

spec fn are_sides_of(shown: [Boundary], walks: Testimonies, survey: Survey) -> Bool {
  (every other in survey.around {
    if borders(survey.plot, other) {
      any it in shown { it.beyond.shows(other) }
    }
  })
    and every it in shown {
      any other in survey.around {
        it.beyond.shows(other)
          and survey.plot.area.shared_edge(other.area) == it.edge
          and it.ruling.is_true(walks, survey.plot, other)
      }
    }
}

// ## The harm that must never happen, in terms of the saved rows and not of the rules above

pub proof fn a_settled_plot_was_agreed_all_round(db: State, shown: Tally, other_id: Text) {
  require db.testimonies() returns _
  require db.is_valid() and shown.is_true(db) and shown.status is :settled
  claim db.plots.row(shown.patch.id) is some(plot)
    and if db.plots.row(other_id) is some(other) and borders(plot, other) {
      any walk_id: Text { was_agreed_for_good(db, walk_id, plot, other) }
    }

  plot = db.plots.row(shown.patch.id) else never
  other = db.plots.row(other_id) else return
  if not borders(plot, other) { return }
  walks = db.testimonies()
  prove is_agreed(walks, plot, other)
  prove every walk_id, walk in walks {
    if still_agrees(walk, walks, plot, other) { was_agreed_for_good(db, walk_id, plot, other) }
  } by {
    an_agreement_that_counts_was_for_good(db, walk_id, plot, other)
  }
}

proof fn an_agreement_that_counts_was_for_good(db: State, walk_id: Text, plot: Plot, other: Plot) {
  require db.testimonies() returns _
  claim if db.testimonies().get(walk_id) is some(walk)
      and still_agrees(walk, db.testimonies(), plot, other) {
    was_agreed_for_good(db, walk_id, plot, other)
  }
}

// Today's two holders came to this walk and agreed their boundary, before someone who held neither
// the plot nor any land that touched it. No walk has disputed it since.
spec fn was_agreed_for_good(db: State, walk_id: Str, plot: Plot, other: Plot) -> Bool {
  db.outcomes.row(walk_id)?.outcome is some(day)
    and day.came.has(plot.holder_id)
    and day.came.has(other.holder_id)
    and day.witness_id is some(witness)
    and witness != plot.holder_id
    and witness != other.holder_id
    and (if day.survey.plot.id == plot.id {
      day.verdicts.get(other.id) == some(Verdict.agreed)
        and every near in day.survey.around { near.holder_id != witness }
    } else {
      day.survey.plot.id == other.id
        and day.verdicts.get(plot.id) == some(Verdict.agreed)
        and (any then in day.survey.around { then.id == plot.id })
        and every then in day.survey.around, near in db.land_on_the_day_of(walk_id) {
          if then.id == plot.id and then.area.touches(near.area) { near.holder_id != witness }
        }
    })
    and every id: Text {
      if db.outcomes.row(id)?.outcome is some(since) and day.starts <= since.starts {
        (since.survey.plot.id != plot.id or since.verdicts.get(other.id) != some(Verdict.disputed))
          and (since.survey.plot.id != other.id
            or since.verdicts.get(plot.id) != some(Verdict.disputed))
      }
    }
}

pub proof fn no_plot_is_settled_by_its_neighbors_alone(db: State, shown: Tally) {
  require db.testimonies() returns _
  require shown.is_true(db) and shown.status is :settled
  claim any walk_id: Text {
    db.outcomes.row(walk_id)?.outcome is some(day)
      and day.survey.plot.id == shown.patch.id
      and day.survey.plot.area == shown.patch.area
      and day.came.has(shown.patch.holder_id)
      and day.witness_id is not none
  }
}

pub proof fn no_side_is_both_agreed_and_disputed(db: State, here: Dossier, there: Dossier) {
  require db.testimonies() returns _
  require here.is_true(db) and there.is_true(db)
  claim every ours in here.boundaries, theirs in there.boundaries {
    if ours.beyond.id == there.tally.patch.id and theirs.beyond.id == here.tally.patch.id {
      not (ours.ruling is :agreed(_) and theirs.ruling is :disputed(_))
    }
  }
}
