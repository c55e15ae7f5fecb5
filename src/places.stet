// Taking and giving up places on a walk. Changes are saved one at a time, so of two people who go
// for the last place, the second finds it taken.
import calls { Seen }
import server/backend { Staff, Tx, User }
import ./access
import ./news
import ./roster { Refusal, Role }
import ./state { State }
import ./walk { Walk }
import ./walks { Appointment }

// ## A villager's own place

export mutation sign_up(
  user: User,
  edit db: State,
  edit tx: Tx,
  seen: Seen<Appointment>,
  role: Role,
) {
  viewer = access.viewer(db, user)
  walk_id = seen.value.walk_id
  walk = access.open_walk(db, viewer, walk_id, tx.now)
  check_same_time(seen, walk)
  seat(edit db, walk_id, walk, access.own_villager_id(db, tx), role)
}

export mutation withdraw(user: User, edit db: State, edit tx: Tx, walk_id: Text, role: Role) {
  walk = access.open_walk(db, access.viewer(db, user), walk_id, tx.now)
  unseat(edit db, walk_id, walk, access.own_villager_id(db, tx), role)
}

// ## Other people's places

pub data Candidate { id: Text, name: Text }

// Who an officer could sign up for this role.
export query candidates(officer: Staff, db: State, walk_id: Text, role: Role) -> List<Candidate> {
  claim if succeeds {
    db.walks.row(walk_id) is some(walk)
      and every candidate in result { walk.roster.admits(candidate.id, role) }
  }

  roster = access.walk(db, access.officer(officer), walk_id).roster
  var found = List<Candidate>()
  for id, villager in access.register(db, officer) {
    is_free = roster.places.get(id) is none | some(:onlooker) and roster.places.get(id) != role
    if is_free and roster.refusal(id, role) is none {
      found.push(Candidate { id, name: villager.name })
    }
  }

  found.sorted_by(candidate => candidate.name[..])
}

export mutation sign_up_for(
  officer: Staff,
  edit db: State,
  edit tx: Tx,
  seen: Seen<Appointment>,
  role: Role,
  villager_id: Text,
) {
  walk_id = seen.value.walk_id
  walk = access.open_walk(db, access.officer(officer), walk_id, tx.now)
  villager = access.villager(db, officer, villager_id)
  check_same_time(seen, walk)
  if walk.roster.places.get(villager_id) == Role.witness and role is :onlooker {
    fail calls.invalid("{villager.name} is the witness. Take them off first.")
  }

  if walk.roster.places.get(villager_id) == role { return }
  seat(edit db, walk_id, walk, villager_id, role)
  news.tell(edit db, edit tx, [villager_id], :signed_up(role), walk)
}

export mutation take_off(
  officer: Staff,
  edit db: State,
  edit tx: Tx,
  walk_id: Text,
  villager_id: Text,
  role: Role,
) {
  walk = access.open_walk(db, access.officer(officer), walk_id, tx.now)
  if not walk.roster.places.has(villager_id) { return }
  unseat(edit db, walk_id, walk, villager_id, role)
  news.tell(edit db, edit tx, [villager_id], :taken_off, walk)
}

// ## What both share

fn check_same_time(seen: Seen<Appointment>, walk: Walk) {
  seen.check_unchanged(
    walks.appointment(seen.value.walk_id, walk),
    message: "That walk has been moved. Check its new time first.",
  )
}

fn seat(edit db: State, walk_id: Str, walk: Walk, villager_id: Str, role: Role) {
  // A refusal changes nothing, and a sign-up changes no other walk.
  claim if fails { identical(db, old db) }
  claim db.walks.differs_only_at(old db.walks, walk_id)

  roster = walk.roster.with_place(villager_id, role) catch refusal {
    fail calls.invalid(explained(refusal, role))
  }

  db.walks.put(walk_id, Walk { ..walk, roster })
}

// `role` is the one that was on the screen, so an old screen can't give up a newer place.
fn unseat(edit db: State, walk_id: Str, walk: Walk, villager_id: Str, role: Role) {
  held = walk.roster.places.get(villager_id) else return
  if held != role {
    fail calls.invalid("That place has just changed to {held.name}, so it was kept.")
  }

  db.walks.put(walk_id, Walk { ..walk, roster: walk.roster.without(villager_id) })
}

table explained(refusal: Refusal, wanted: Role) -> Str {
  :witness_taken       | _         => "Someone else has just become the witness. No other booking has changed."
  :onlookers_full      | _         => "The last place for an onlooker has gone. No other booking has changed."
  :wrong_role(_)       | :witness  => "Nobody can witness for a plot that they hold or border."
  :wrong_role(_)       | :holder   => "Only the plot's holder can come as the holder."
  :wrong_role(:holder) | _         => "The plot's holder can only come as the holder."
  :wrong_role(_)       | :neighbor => "Only someone with land along a side can come as a neighbor."
  :wrong_role(_)       | :onlooker => "Someone with land along a side can only come as a neighbor."
}
