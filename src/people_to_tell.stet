// The people whom an officer has to tell of a change to a walk, since no message can reach them.
import server/backend { Tx }
import ./state { PersonToTell, State }
import ./walk { Meeting, Walk }

// For a walk that's canceled, moved or given a new meeting place. `was` is the walk before that.
pub fn note_change(edit db: State, edit tx: Tx, walk_id: Str, was: Walk) {
  proved require tx.now < was.ends
  claim is_noted(old db, db, old tx, walk_id, was)

  revision = tx.new_id()
  for key, entry in db.people_to_tell.all().under(walk_id).to_map() {
    invariant every other: (Text, Text) {
      expected(db, tx.now, other) == expected(old db, tx.now, other)
    }

    db.people_to_tell.put(key, PersonToTell { ..entry, plot_name: was.plot_name(), revision })
  }

  for villager_id, _ in was.roster.places {
    invariant every key: (Text, Text) {
      expected(db, tx.now, key)
        == if _rest.has(key.1) {
          expected(old db, tx.now, key)
        } else {
          once_noted(old db, old tx, walk_id, was, key)
        }
    }

    add(edit db, tx, walk_id, was, villager_id, revision)
  }
}

// For those who lose their places on a walk to a change in the land.
pub fn note_release(edit db: State, edit tx: Tx, walk_id: Str, was: Walk, villager_ids: [Text]) {
  for villager_id in villager_ids {
    revision = tx.new_id()
    add(edit db, tx, walk_id, was, villager_id, revision)
    _ = db.people_to_tell.update((walk_id, villager_id), entry => { entry.is_released = true })
  }
}

// Someone who hasn't been told of an earlier change still expects what they did before that.
fn add(edit db: State, tx: Tx, walk_id: Str, was: Walk, villager_id: Str, revision: Str) {
  if db.can_sign_in(tx.members, villager_id) or db.is_to_be_told(tx.now, walk_id, villager_id) {
    return
  }

  entry = PersonToTell { expected: was.meeting(), plot_name: was.plot_name(), revision }
  db.people_to_tell.put((walk_id, villager_id), entry)
}

// For someone who leaves the register.
pub fn forget(edit db: State, villager_id: Str) {
  for key in db.people_to_tell.all().keys() {
    if key.1 == villager_id { db.people_to_tell.remove(key) }
  }
}

// ## What the claims mean

// Exactly those on the walk who can't sign in are added to the list, expecting the walk as it was.
// Whoever was on the list already stays on it, and expects what they did before.
pub spec fn is_noted(before: State, after: State, tx: Tx, walk_id: Str, was: Walk) -> Bool {
  every key: (Text, Text) {
    expected(after, tx.now, key) == once_noted(before, tx, walk_id, was, key)
  }
}

spec fn once_noted(before: State, tx: Tx, walk_id: Str, was: Walk, key: (Text, Text)) -> Meeting? {
  if expected(before, tx.now, key) is some(earlier) { return earlier }
  is_on_it = key.0 == walk_id and was.roster.places.has(key.1)
  if not is_on_it or before.can_sign_in(tx.members, key.1) { return none }
  Meeting { starts: was.starts, ends: was.ends, place: was.meeting_place }
}

spec fn expected(db: State, now: Moment, key: (Text, Text)) -> Meeting? {
  entry = try db.people_to_tell.row(key)
  if now < entry.expected.ends { entry.expected } else { none }
}
