// The calls by which officers read and clear the list that people_to_tell.stet keeps. This file's
// name is part of their addresses.
import calls { Seen }
import unicode
import server/backend { Now, ServerZone, Staff, Tx }
import ./access
import ./state { Contact, PersonToTell, State }
import ./village_time { When }
import ./walk { Meeting }

// A Meeting, by the village's clock.
pub data ShownMeeting { when: When, meeting_place: Text }

// Which entry it is, and how far it has been brought up to date.
pub data Edition { walk_id: Text, villager_id: Text, revision: Text, has_place: Bool }

// `actual` is none if the walk is canceled.
pub data ShownPersonToTell {
  edition: Edition,
  name: Text,
  home: Text,
  phone: Text,
  plot_name: Text,
  expected: ShownMeeting,
  actual: ShownMeeting?,
  is_released: Bool,
  is_over: Bool,  // The walk was brought forward, and has already ended.
}

// Those who are expected soonest come first, and then it goes by name.
export query list(
  officer: Staff,
  db: State,
  now: Now,
  zone: ServerZone,
) -> List<ShownPersonToTell> {
  // Nobody who is to be told is left out, and the officer tells nobody what isn't so.
  claim succeeds and every walk_id: Text, villager_id: Text {
    if db.is_to_be_told(now, walk_id, villager_id) {
      any shown in result {
        shown.edition.walk_id == walk_id and shown.edition.villager_id == villager_id
      }
    }
  }

  claim succeeds and every shown in result { shown.is_true(db, now) }

  in_order = access.people_to_tell(db, officer, now).sorted_by(((key, entry)) => {
    (entry.expected.starts, unicode.name_key(db.villager_name(key.1)))
  })

  in_order.map(((key, entry)) => as_shown(db, officer, now, zone, key, entry))
}

export query count(officer: Staff, db: State, now: Now) -> Int {
  access.people_to_tell(db, officer, now).size
}

// An entry that has gone is refused too, since its walk may have changed again before it went.
export mutation mark_told(officer: Staff, edit db: State, edit tx: Tx, seen: Seen<Edition>) {
  claim succeeds == seen.value.is_latest(old db, (old tx).now)
  claim if succeeds {
    db.people_to_tell.row((seen.value.walk_id, seen.value.villager_id)) is none
  } else {
    identical(db, old db)
  }

  // It changes no place, and clears no other entry.
  claim identical(db.walks, old db.walks)
  claim db.people_to_tell.differs_only_at(
    old db.people_to_tell,
    (seen.value.walk_id, seen.value.villager_id),
  )

  key = (seen.value.walk_id, seen.value.villager_id)
  seen.check_unchanged(
    edition(db, key, access.person_to_tell(db, officer, tx.now, key)),
    message: "That walk has changed again. Tell them what's true now.",
  )
  db.people_to_tell.remove(key)
}

fn edition(db: State, key: (Text, Text), entry: PersonToTell) -> Edition {
  (walk_id, villager_id) = key
  has_place = db.walks.get(walk_id)?.roster.places.has(villager_id) == true
  Edition { walk_id, villager_id, revision: entry.revision, has_place }
}

fn as_shown(
  db: State,
  officer: Staff,
  now: Moment,
  zone: ServerZone,
  key: (Text, Text),
  entry: PersonToTell,
) -> ShownPersonToTell {
  claim (result.edition.walk_id, result.edition.villager_id) == key
  claim if db.people_to_tell.row(key) == entry and now < entry.expected.ends {
    result.is_true(db, now)
  }

  (walk_id, villager_id) = key
  Contact { home, phone } = access.contact(db, officer, villager_id)
  walk = db.walks.get(walk_id)
  ShownPersonToTell {
    edition: edition(db, key, entry),
    name: db.villager_name(villager_id),
    home,
    phone,
    plot_name: walk?.plot_name() else entry.plot_name,
    expected: shown_meeting(zone, entry.expected),
    actual: walk.map(it => shown_meeting(zone, it.meeting())),
    is_released: entry.is_released,
    is_over: walk?.is_over(now) == true,
  }
}

fn shown_meeting(zone: ServerZone, meeting: Meeting) -> ShownMeeting {
  ShownMeeting {
    when: village_time.when(zone, meeting.starts, meeting.ends),
    meeting_place: meeting.place,
  }
}

// ## What the claims mean

spec fn Edition.is_latest(self, db: State, now: Moment) -> Bool {
  db.people_to_tell.row((@walk_id, @villager_id)) is some(entry)
    and now < entry.expected.ends
    and @revision == entry.revision
    and @has_place
      == (db.walks.row(@walk_id) is some(walk) and walk.roster.places.has(@villager_id))
}

spec fn ShownPersonToTell.is_true(self, db: State, now: Moment) -> Bool {
  Edition { walk_id, villager_id, .. } = @edition
  @edition.is_latest(db, now)
    and db.villagers.row(villager_id)?.name == @name
    and db.people_to_tell.row((walk_id, villager_id))?.expected.place == @expected.meeting_place
    and db.walks.row(walk_id)?.meeting_place == @actual?.meeting_place
}
