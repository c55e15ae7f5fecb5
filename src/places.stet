// Taking and giving up places on a walk. Changes are saved one at a time, so of two people who go
// for the last place, the second finds it taken.
import calls { Seen }
import server/backend { Staff, Tx, User }
import ./access
import ./messages
import ./roster { Refusal, Role }
import ./state { State }
import ./walk { Walk }
import ./walks { Appointment }

// ## A villager's own place

// `instead_of` is the role that their screen showed them as having, if any.
export mutation sign_up(
  user: User,
  edit db: State,
  edit tx: Tx,
  seen: Seen<Appointment>,
  role: Role,
  instead_of: Role?,
) {
  spec me = (old db).matches.row((old tx).user_id)?.villager_id
  claim succeeds
    == (access.may_see_village(old db, user)
      and me is some(id)
      and is_bookable(old db, (old tx).now, seen.value, id, role)
      and [none, some(role), instead_of].has(place_of(old db, seen.value.walk_id, id)))
  claim if fails {
    identical(db, old db)
  } else {
    me is some(id) and was_seated(old db, db, seen.value.walk_id, id, role)
  }

  // Nobody loses a place that they didn't choose to give up.
  claim every walk_id: Text, id: Text {
    if place_of(old db, walk_id, id) is some(had) and place_of(db, walk_id, id) != had {
      me == id and walk_id == seen.value.walk_id and instead_of == had
    }
  }

  viewer = access.viewer(db, user)
  walk_id = seen.value.walk_id
  walk = access.open_walk(db, viewer, walk_id, tx.now)
  check_same_time(seen, walk)
  villager_id = access.own_villager_id(db, tx)
  if walk.roster.places.get(villager_id) != role { check_same_place(walk, villager_id, instead_of) }
  seat(edit db, walk_id, walk, villager_id, role)
}

export mutation withdraw(user: User, edit db: State, edit tx: Tx, walk_id: Text, role: Role) {
  spec me = (old db).matches.row((old tx).user_id)?.villager_id
  claim succeeds
    == (access.may_see_village(old db, user)
      and me is some(id)
      and is_leavable(old db, (old tx).now, walk_id, id, role))
  claim if fails {
    identical(db, old db)
  } else {
    me is some(id) and was_unseated(old db, db, walk_id, id)
  }

  walk = access.open_walk(db, access.viewer(db, user), walk_id, tx.now)
  unseat(edit db, walk_id, walk, access.own_villager_id(db, tx), role)
}

// ## Other people's places

pub data Candidate { id: Text, name: Text }

// Who an officer could sign up for this role.
export query candidates(officer: Staff, db: State, walk_id: Text, role: Role) -> List<Candidate> {
  claim if succeeds {
    db.walks.row(walk_id) is some(walk)
      and every candidate in result { walk.roster.admits(candidate.id, role) }
  }

  roster = access.walk(db, access.officer(officer), walk_id).roster
  var found = List<Candidate>()
  for id, villager in access.register(db, officer) {
    is_free = roster.places.get(id) is none | some(:onlooker) and roster.places.get(id) != role
    if is_free and roster.refusal(id, role) is none {
      found.push(Candidate { id, name: villager.name })
    }
  }

  found.sorted_by(candidate => candidate.name[..])
}

export mutation sign_up_for(
  officer: Staff,
  edit db: State,
  edit tx: Tx,
  seen: Seen<Appointment>,
  role: Role,
  villager_id: Text,
) {
  spec held = place_of(old db, seen.value.walk_id, villager_id)
  spec is_demotion = held == some(Role.witness) and role is :onlooker
  claim succeeds
    == ((old db).villagers.row(villager_id) is not none
      and not is_demotion
      and is_bookable(old db, (old tx).now, seen.value, villager_id, role))
  claim if fails {
    identical(db, old db)
  } else {
    was_seated(old db, db, seen.value.walk_id, villager_id, role)
  }

  // No walk loses anyone that it needs.
  claim every walk_id: Text, id: Text {
    had = place_of(old db, walk_id, id)
    if had is some(:holder | :neighbor | :witness) { place_of(db, walk_id, id) == had }
  }

  walk_id = seen.value.walk_id
  walk = access.open_walk(db, access.officer(officer), walk_id, tx.now)
  villager = access.villager(db, officer, villager_id)
  check_same_time(seen, walk)
  if walk.roster.places.get(villager_id) == Role.witness and role is :onlooker {
    fail calls.invalid("{villager.name} is the witness. Take them off first.")
  }

  if walk.roster.places.get(villager_id) == role { return }
  seat(edit db, walk_id, walk, villager_id, role)
  messages.send(edit db, edit tx, [villager_id], :signed_up(role), walk_id)
}

export mutation take_off(
  officer: Staff,
  edit db: State,
  edit tx: Tx,
  walk_id: Text,
  villager_id: Text,
  role: Role,
) {
  claim succeeds == is_leavable(old db, (old tx).now, walk_id, villager_id, role)
  claim if fails { identical(db, old db) } else { was_unseated(old db, db, walk_id, villager_id) }

  walk = access.open_walk(db, access.officer(officer), walk_id, tx.now)
  if not walk.roster.places.has(villager_id) { return }
  unseat(edit db, walk_id, walk, villager_id, role)
  messages.send(edit db, edit tx, [villager_id], :taken_off, walk_id)
}

// Takes someone off every walk that isn't over.
pub fn release_all(edit db: State, now: Moment, villager_id: Str) {
  claim every id: Text {
    match ((old db).walks.row(id), db.walks.row(id)) {
      (none, none) => true
      (some(was), some(walk)) => if was.is_over(now) or not was.roster.places.has(villager_id) {
        identical(walk, was)
      } else {
        walk.is_same_but_for(was, villager_id) and not walk.roster.places.has(villager_id)
      }
      else => false
    }
  }

  for id, walk in db.walks.all().to_map() {
    if walk.is_over(now) or not walk.roster.places.has(villager_id) { continue }
    db.walks.put(id, Walk { ..walk, roster: walk.roster.without(villager_id) })
  }
}

// ## What both share

fn check_same_time(seen: Seen<Appointment>, walk: Walk) {
  seen.check_unchanged(
    walks.appointment(seen.value.walk_id, walk),
    message: "That walk has been moved. Check its new time first.",
  )
}

// An old screen can't give up a place that it didn't show.
fn check_same_place(walk: Walk, villager_id: Str, shown: Role?) {
  if walk.roster.places.get(villager_id) is some(held) and held != shown {
    fail calls.invalid("That place has just changed to {held.name}, so it was kept.")
  }
}

fn seat(edit db: State, walk_id: Str, walk: Walk, villager_id: Str, role: Role) {
  // A refusal changes nothing, and a sign-up changes no other walk.
  claim if fails { identical(db, old db) }
  claim db.walks.differs_only_at(old db.walks, walk_id)

  roster = walk.roster.with_place(villager_id, role) catch refusal {
    fail calls.invalid(explained(refusal, role))
  }

  db.walks.put(walk_id, Walk { ..walk, roster })

  // Someone who is new to a walk has just said yes to it as it is now.
  if not walk.roster.places.has(villager_id) { db.people_to_tell.remove((walk_id, villager_id)) }
}

// `role` is the one that was on the screen.
fn unseat(edit db: State, walk_id: Str, walk: Walk, villager_id: Str, role: Role) {
  if not walk.roster.places.has(villager_id) { return }
  check_same_place(walk, villager_id, role)
  db.walks.put(walk_id, Walk { ..walk, roster: walk.roster.without(villager_id) })
}

table explained(refusal: Refusal, wanted: Role) -> Str {
  :witness_taken       | _         => "Someone else has just become the witness. No other booking has changed."
  :onlookers_full      | _         => "The last place for an onlooker has gone. No other booking has changed."
  :wrong_role(_)       | :witness  => "Nobody can witness for a plot that they hold or border."
  :wrong_role(_)       | :holder   => "Only the plot's holder can come as the holder."
  :wrong_role(:holder) | _         => "The plot's holder can only come as the holder."
  :wrong_role(_)       | :neighbor => "Only someone with land along a side can come as a neighbor."
  :wrong_role(_)       | :onlooker => "Someone with land along a side can only come as a neighbor."
}

// ## What the claims mean

pub spec fn place_of(db: State, walk_id: Str, villager_id: Str) -> Role? {
  db.walks.row(walk_id)?.roster.places.get(villager_id)
}

spec fn is_bookable(
  db: State,
  now: Moment,
  seen: Appointment,
  villager_id: Str,
  role: Role,
) -> Bool {
  db.walks.row(seen.walk_id) is some(walk)
    and now < walk.ends
    and seen.starts == walk.starts
    and seen.ends == walk.ends
    and walk.roster.admits(villager_id, role)
}

spec fn is_leavable(db: State, now: Moment, walk_id: Str, villager_id: Str, role: Role) -> Bool {
  db.walks.row(walk_id) is some(walk)
    and now < walk.ends
    and if walk.roster.places.get(villager_id) is some(held) { held == role }
}

spec fn was_seated(
  before: State,
  after: State,
  walk_id: Str,
  villager_id: Str,
  role: Role,
) -> Bool {
  differ_in_one_place(before, after, walk_id, villager_id)
    and after.walks.row(walk_id) is some(walk)
    and walk.roster.places.get(villager_id) == role
}

// The walk reopens unless they were only looking on.
spec fn was_unseated(before: State, after: State, walk_id: Str, villager_id: Str) -> Bool {
  differ_in_one_place(before, after, walk_id, villager_id)
    and before.walks.row(walk_id) is some(was)
    and after.walks.row(walk_id) is some(walk)
    and not walk.roster.places.has(villager_id)
    and walk.roster.is_ready()
      == (was.roster.is_ready() and was.roster.places.get(villager_id) is none | some(:onlooker))
}

spec fn differ_in_one_place(before: State, after: State, walk_id: Str, villager_id: Str) -> Bool {
  after.walks.differs_only_at(before.walks, walk_id)
    and before.walks.row(walk_id) is some(was)
    and after.walks.row(walk_id) is some(walk)
    and walk.is_same_but_for(was, villager_id)
}
