// The officer's round: whose door to knock on, and what to ask them.
import server/backend { Now, ServerZone, Staff }
import ./access
import ./roster { Role }
import ./state { State }
import ./village_time { When }
import ./walks { Appointment }

// A walk that's waiting for someone.
pub data Errand { appointment: Appointment, plot_name: Text, when: When, role: Role }

pub data Door {
  key villager_id: Text,
  name: Text,
  home: Text,
  phone: Text,
  errands: List<Errand> = [],
}

// Those who are needed soonest come first.
export query list(officer: Staff, db: State, now: Now, zone: ServerZone) -> List<Door> {
  var doors = Map<Text, Door>()
  for walk_id, walk in access.open_walks(db, access.officer(officer), now) {
    for villager_id, role in walk.roster.awaited() {
      doors.get_or_insert(villager_id, door(db, officer, villager_id)).errands.push(Errand {
        appointment: walks.appointment(walk_id, walk),
        plot_name: walk.plot_name(),
        when: village_time.when(zone, walk.starts, walk.ends),
        role,
      })
    }
  }

  doors.values()
}

fn door(db: State, officer: Staff, villager_id: Str) -> Door {
  contact = access.contact(db, officer, villager_id)
  Door {
    villager_id,
    name: db.villager_name(villager_id),
    home: contact.home,
    phone: contact.phone,
  }
}
