// The officer's round: whose door to knock on, and what to ask them.
import server/backend { Now, ServerZone, Staff }
import ./access
import ./roster { Role }
import ./state { State }
import ./village_time { When }
import ./walk { Walk }
import ./walks { Appointment }

// A walk that's waiting for someone.
pub data Errand {
  appointment: Appointment,
  plot_name: Text,
  when: When,
  meeting_place: Text,
  role: Role,
}

pub data Door {
  key villager_id: Text,
  name: Text,
  home: Text,
  phone: Text,
  errands: List<Errand> = [],
}

type Round = Map<Text, Door>  // by villager id

// Those who are needed soonest come first.
export query list(officer: Staff, db: State, now: Now, zone: ServerZone) -> List<Door> {
  // Nobody who is missing is left out.
  claim succeeds and every walk_id: Text, villager_id: Text {
    if is_waiting(db, now, walk_id, villager_id) {
      any found in result {
        found.villager_id == villager_id and found.asks_about(walk_id)
      }
    }
  }

  // The officer is sent to nobody else, and to nobody twice.
  claim succeeds and every found in result { found.is_worth_a_knock(db, now) }
  claim succeeds and every i, found in result {
    every j in 0..i { result[j].villager_id != found.villager_id }
  }

  var round = Round()
  open = access.open_walks(db, access.officer(officer), now)
  for walk_id, walk in open {
    invariant is_sound(round, db, now)
    invariant every done, _ in open {
      every id: Text {
        if not _rest.has(done) and is_waiting(db, now, done, id) { asks(round, id, done) }
      }
    }

    add_errands(edit round, db, officer, now, zone, walk_id, walk)
  }

  round.values()
}

fn add_errands(
  edit round: Round,
  db: State,
  officer: Staff,
  now: Moment,
  zone: ServerZone,
  walk_id: Str,
  walk: Walk,
) {
  proved require db.walks.row(walk_id) is some(saved) and identical(saved, walk) and now < walk.ends
  proved require is_sound(round, db, now)
  claim is_sound(round, db, now)
  claim every id: Text {
    if walk.roster.is_missing(id) { asks(round, id, walk_id) }
  }

  claim every id: Text, other: Text {
    if asks(old round, id, other) { asks(round, id, other) }
  }

  awaited = walk.roster.awaited()
  for villager_id, role in awaited {
    invariant is_sound(round, db, now)
    invariant every id, _ in awaited { _rest.has(id) or asks(round, id, walk_id) }
    invariant every id: Text, other: Text {
      if asks(old round, id, other) { asks(round, id, other) }
    }

    round.get_or_insert(villager_id, door(db, officer, villager_id)).errands.push(Errand {
      appointment: walks.appointment(walk_id, walk),
      plot_name: walk.plot_name(),
      when: village_time.when(zone, walk.starts, walk.ends),
      meeting_place: walk.meeting_place,
      role,
    })
  }
}

fn door(db: State, officer: Staff, villager_id: Str) -> Door {
  contact = access.contact(db, officer, villager_id)
  Door {
    villager_id,
    name: db.villager_name(villager_id),
    home: contact.home,
    phone: contact.phone,
  }
}

// ## What the claims mean

spec fn is_waiting(db: State, now: Moment, walk_id: Str, villager_id: Str) -> Bool {
  db.walks.row(walk_id) is some(walk) and now < walk.ends and walk.roster.is_missing(villager_id)
}

spec fn Door.asks_about(self, walk_id: Str) -> Bool {
  any errand in @errands { errand.appointment.walk_id == walk_id }
}

// Each errand is for a walk that's waiting for them, in a role that it would accept, and says where
// that walk meets.
spec fn Door.is_worth_a_knock(self, db: State, now: Moment) -> Bool {
  not @errands.is_empty() and every errand in @errands {
    is_waiting(db, now, errand.appointment.walk_id, @villager_id)
      and db.walks.row(errand.appointment.walk_id) is some(walk)
      and walk.roster.admits(@villager_id, errand.role)
      and errand.meeting_place == walk.meeting_place
  }
}

spec fn asks(round: Round, villager_id: Str, walk_id: Str) -> Bool {
  round.get(villager_id) is some(found) and found.asks_about(walk_id)
}

spec fn is_sound(round: Round, db: State, now: Moment) -> Bool {
  every id, found in round { found.villager_id == id and found.is_worth_a_knock(db, now) }
}
