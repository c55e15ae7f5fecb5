// Who may see and do what. Queries and mutations get their rows from these functions, and don't
// test the user themselves.
import calls
import server/backend { Staff, Tx, User }
import server/private_rows
import server/private_rows { Private }
import server/store
import ./outcome { Outcome }
import ./roles { AccountRole }
import ./settlement { Testimonies }
import ./state { Contact, Paperwork, PersonToTell, State, Version, Villager }
import ./survey { Plot }
import ./walk { Walk }

// Someone who may see the village. Only this file can make one, so a query can't skip the test. An
// officer needn't be a villager.
pub check Viewer { pub readonly villager_id: Text?, pub readonly is_officer: Bool }

pub spec fn may_see_village(db: State, user: User) -> Bool {
  db.matches.row(user.id) is not none or user.role >= AccountRole.staff.rank()
}

pub fn viewer(db: State, user: User) -> Viewer {
  claim succeeds == may_see_village(db, user)
  claim if succeeds { result.villager_id == db.matches.row(user.id)?.villager_id }

  villager_id = db.matches.get(user.id)?.villager_id
  is_officer = user.role >= AccountRole.staff.rank()
  if villager_id is none and not is_officer {
    fail calls.forbidden("The officer hasn't matched your account to the register yet.")
      .with_code("newcomer")
  }

  Viewer { villager_id, is_officer }
}

pub fn officer(_officer: Staff) -> Viewer { Viewer { villager_id: none, is_officer: true } }

// The villager that a change is being made by.
pub fn own_villager_id(db: State, tx: Tx) -> Text {
  db.matches.get(tx.user_id)?.villager_id
    else fail calls.forbidden("Only a villager in the register can have a place on a walk.")
}

// ## The village, which every viewer may see

pub fn plots(db: State, _viewer: Viewer) -> List<Plot> { db.plots.all().values() }

pub fn walk(db: State, _viewer: Viewer, id: Str) -> Walk {
  db.walks.get(id) else fail calls.not_found("That walk has been canceled.")
}

// A walk that can still be changed.
pub fn open_walk(db: State, viewer: Viewer, id: Str, now: Moment) -> Walk {
  found = walk(db, viewer, id)
  if found.is_over(now) {
    fail calls.invalid("That walk is over, so it can't be changed.")
  }

  found
}

pub fn past_walk(db: State, viewer: Viewer, id: Str, now: Moment) -> Walk {
  found = walk(db, viewer, id)
  if not found.is_over(now) { fail calls.invalid("That walk isn't over yet.") }
  found
}

pub fn outcome(db: State, _viewer: Viewer, walk_id: Str) -> Outcome? {
  db.outcomes.get(walk_id)?.outcome
}

pub fn testimonies(db: State, _viewer: Viewer) -> Testimonies { db.testimonies() }

pub fn open_walks(db: State, _viewer: Viewer, now: Moment) -> Map<Text, Walk> { db.open_walks(now) }

pub fn past_walks(
  db: State,
  _viewer: Viewer,
  now: Moment,
  cursor: Str,
  limit: Int,
) -> store.Page<(Text, Walk)> {
  latest_first = db.walks.all_by(it => it.ends).through(now).reversed()
  latest_first.page(cursor, limit, (id, found) => some((copy id, copy found)))
}

// ## What's only for one villager

// Their messages, each with the rest of its key, in that order.
pub fn own_messages<T: store.Row + Copy + Owned>(
  messages: store.Table<(Text, Text), Private<T>>,
  viewer: Viewer,
) -> List<(Text, T)> {
  claim every found in result {
    viewer.villager_id is some(me) and messages.row((me, found.0))?.owner == me
  }

  claim every id: Text {
    if viewer.villager_id is some(me) and messages.row((me, id))?.owner == me {
      any found in result { found.0 == id }
    }
  }

  villager_id = viewer.villager_id else return []
  reader = private_rows.read_as(villager_id)
  messages.all()
    .under(villager_id)
    .to_list()
    .filter_map(((key, stored)) => { (copy key.1, copy try stored.read(reader)) })
}

// ## What's only for officers

pub fn plot(db: State, _officer: Staff, id: Str) -> Plot {
  db.plots.get(id) else fail calls.not_found("That plot has been removed.")
}

// The whole register, by id.
pub fn register(db: State, _officer: Staff) -> Map<Text, Villager> { db.villagers.all().to_map() }

pub fn villager(db: State, _officer: Staff, id: Str) -> Villager {
  db.villagers.get(id) else fail calls.not_found("That person is no longer in the register.")
}

// Those whose expected time hasn't ended, by walk id and villager id.
pub fn people_to_tell(
  db: State,
  _officer: Staff,
  now: Moment,
) -> List<((Text, Text), PersonToTell)> {
  claim every found in result {
    db.people_to_tell.row(found.0) == found.1 and now < found.1.expected.ends
  }

  claim every key: (Text, Text) {
    if db.people_to_tell.row(key) is some(saved) and now < saved.expected.ends {
      any found in result { found.0 == key }
    }
  }

  db.people_to_tell.all_by(it => it.ends).after(now).to_list()
}

pub fn person_to_tell(db: State, _officer: Staff, now: Moment, key: (Text, Text)) -> PersonToTell {
  if db.people_to_tell.get(key) is some(found) and now < found.expected.ends { return found }
  fail calls.not_found("They're no longer on the list. Check that the walk hasn't changed again.")
}

// Only the server can make a Staff, and it does so only for an officer's request.
pub fn contact(db: State, _officer: Staff, villager_id: Str) -> Contact {
  stored = db.contacts.get(villager_id) else panic("every villager is saved with a contact")
  copy (stored.read(private_rows.read_as(stored.owner)) else never)
}

// The walks that are over and have no outcome, by id, with the oldest first.
pub fn unrecorded_walks(db: State, _officer: Staff, now: Moment) -> Map<Text, Walk> {
  claim every id, found in result {
    db.walks.row(id) is some(saved)
      and identical(saved, found)
      and found.ends <= now
      and db.outcomes.row(id) is none
  }

  claim every id: Text {
    if db.walks.row(id) is some(found) and found.ends <= now and db.outcomes.row(id) is none {
      result.has(id)
    }
  }

  var over = db.walks.all_by(it => it.ends).through(now).to_map()
  over.retain((id, _) => not db.outcomes.has(id))
  over
}

// Each walk that has an outcome, with the latest version of that.
pub fn recorded_walks(db: State, _officer: Staff) -> List<(Walk, Outcome)> {
  db.walks.all()
    .to_list()
    .filter_map(((id, found)) => (copy found, try db.outcomes.get(id)?.outcome))
}

// Every version of a walk's outcome, with the latest first.
pub fn versions(db: State, _officer: Staff, walk_id: Str) -> List<Version> {
  latest = db.outcomes.get(walk_id) else return []
  [latest] + db.corrected.all().under(walk_id).reversed().values()
}

pub fn paperwork(_officer: Staff, version: Version) -> Paperwork {
  copy (version.paperwork.read(private_rows.read_as(version.paperwork.owner)) else never)
}
