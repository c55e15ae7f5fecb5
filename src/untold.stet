// The people whom an officer has to tell of a change to a walk, since no message can reach them.
import calls { Seen }
import unicode
import server/backend { Now, ServerZone, Staff, Tx }
import ./access
import ./state { Contact, Notice, State }
import ./village_time { When }
import ./walk { Meeting, Walk }

// ## The officers' list

pub data ShownMeeting { when: When, meeting_place: Text }

// Which entry it is, and how far it has been brought up to date.
pub data Edition { walk_id: Text, villager_id: Text, revision: Text, has_place: Bool }

// `actual` is none if the walk is canceled.
pub data Entry {
  edition: Edition,
  name: Text,
  home: Text,
  phone: Text,
  plot_name: Text,
  expected: ShownMeeting,
  actual: ShownMeeting?,
  is_released: Bool,
  is_over: Bool,  // The walk was brought forward, and has already ended.
}

// Those who are expected soonest come first, and then it goes by name.
export query list(officer: Staff, db: State, now: Now, zone: ServerZone) -> List<Entry> {
  // Nobody who is to be told is left out, and the officer tells nobody what isn't so.
  claim succeeds and every walk_id: Text, villager_id: Text {
    if db.is_to_be_told(now, walk_id, villager_id) {
      any shown in result {
        shown.edition.walk_id == walk_id and shown.edition.villager_id == villager_id
      }
    }
  }

  claim succeeds and every shown in result { shown.is_true(db, now) }

  in_order = access.notices(db, officer, now).sorted_by(((key, notice)) => {
    (notice.expected.starts, unicode.name_key(db.villager_name(key.1)))
  })

  in_order.map(((key, notice)) => entry(db, officer, now, zone, key, notice))
}

export query count(officer: Staff, db: State, now: Now) -> Int {
  access.notices(db, officer, now).size
}

// An entry that has gone is refused too, since its walk may have changed again before it went.
export mutation mark_told(officer: Staff, edit db: State, edit tx: Tx, seen: Seen<Edition>) {
  claim succeeds == seen.value.is_latest(old db, (old tx).now)
  claim if succeeds {
    db.notices.row((seen.value.walk_id, seen.value.villager_id)) is none
  } else {
    identical(db, old db)
  }

  // It changes no place, and clears no other entry.
  claim identical(db.walks, old db.walks)
  claim db.notices.differs_only_at(old db.notices, (seen.value.walk_id, seen.value.villager_id))

  key = (seen.value.walk_id, seen.value.villager_id)
  seen.check_unchanged(
    edition(db, key, access.notice(db, officer, tx.now, key)),
    message: "That walk has changed again. Tell them what's true now.",
  )
  db.notices.remove(key)
}

fn edition(db: State, key: (Text, Text), notice: Notice) -> Edition {
  (walk_id, villager_id) = key
  has_place = db.walks.get(walk_id)?.roster.places.has(villager_id) == true
  Edition { walk_id, villager_id, revision: notice.revision, has_place }
}

fn entry(
  db: State,
  officer: Staff,
  now: Moment,
  zone: ServerZone,
  key: (Text, Text),
  notice: Notice,
) -> Entry {
  claim (result.edition.walk_id, result.edition.villager_id) == key
  claim if db.notices.row(key) == notice and now < notice.expected.ends { result.is_true(db, now) }

  (walk_id, villager_id) = key
  Contact { home, phone } = access.contact(db, officer, villager_id)
  walk = db.walks.get(walk_id)
  Entry {
    edition: edition(db, key, notice),
    name: db.villager_name(villager_id),
    home,
    phone,
    plot_name: walk?.plot_name() else notice.plot_name,
    expected: shown_meeting(zone, notice.expected),
    actual: walk.map(it => shown_meeting(zone, it.meeting())),
    is_released: notice.is_released,
    is_over: walk?.is_over(now) == true,
  }
}

fn shown_meeting(zone: ServerZone, meeting: Meeting) -> ShownMeeting {
  ShownMeeting {
    when: village_time.when(zone, meeting.starts, meeting.ends),
    meeting_place: meeting.place,
  }
}

// ## Keeping it up to date

// For a walk that's canceled, moved or given a new meeting place. `was` is the walk before that.
pub fn note_change(edit db: State, edit tx: Tx, walk_id: Str, was: Walk) {
  proved require tx.now < was.ends
  claim is_noted(old db, db, old tx, walk_id, was)

  revision = tx.new_id()
  for key, notice in db.notices.all().under(walk_id).to_map() {
    invariant every other: (Text, Text) {
      expected(db, tx.now, other) == expected(old db, tx.now, other)
    }

    db.notices.put(key, Notice { ..notice, plot_name: was.plot_name(), revision })
  }

  for villager_id, _ in was.roster.places {
    invariant every key: (Text, Text) {
      expected(db, tx.now, key)
        == if _rest.has(key.1) {
          expected(old db, tx.now, key)
        } else {
          once_noted(old db, old tx, walk_id, was, key)
        }
    }

    add(edit db, tx, walk_id, was, villager_id, revision)
  }
}

// For those who lose their places on a walk to a change in the land.
pub fn note_release(edit db: State, edit tx: Tx, walk_id: Str, was: Walk, villager_ids: [Text]) {
  for villager_id in villager_ids {
    revision = tx.new_id()
    add(edit db, tx, walk_id, was, villager_id, revision)
    _ = db.notices.update((walk_id, villager_id), notice => { notice.is_released = true })
  }
}

// Someone who hasn't been told of an earlier change still expects what they did before that.
fn add(edit db: State, tx: Tx, walk_id: Str, was: Walk, villager_id: Str, revision: Str) {
  if db.can_sign_in(tx.members, villager_id) or db.is_to_be_told(tx.now, walk_id, villager_id) {
    return
  }

  notice = Notice { expected: was.meeting(), plot_name: was.plot_name(), revision }
  db.notices.put((walk_id, villager_id), notice)
}

// For someone who leaves the register.
pub fn forget(edit db: State, villager_id: Str) {
  for key in db.notices.all().keys() {
    if key.1 == villager_id { db.notices.remove(key) }
  }
}

// ## What the claims mean

// Exactly those on the walk who can't sign in are added to the list, expecting the walk as it was.
// Whoever was on the list already stays on it, and expects what they did before.
pub spec fn is_noted(before: State, after: State, tx: Tx, walk_id: Str, was: Walk) -> Bool {
  every key: (Text, Text) {
    expected(after, tx.now, key) == once_noted(before, tx, walk_id, was, key)
  }
}

spec fn once_noted(before: State, tx: Tx, walk_id: Str, was: Walk, key: (Text, Text)) -> Meeting? {
  if expected(before, tx.now, key) is some(earlier) { return earlier }
  is_on_it = key.0 == walk_id and was.roster.places.has(key.1)
  if not is_on_it or before.can_sign_in(tx.members, key.1) { return none }
  Meeting { starts: was.starts, ends: was.ends, place: was.meeting_place }
}

spec fn expected(db: State, now: Moment, key: (Text, Text)) -> Meeting? {
  notice = try db.notices.row(key)
  if now < notice.expected.ends { notice.expected } else { none }
}

spec fn Edition.is_latest(self, db: State, now: Moment) -> Bool {
  db.notices.row((@walk_id, @villager_id)) is some(notice)
    and now < notice.expected.ends
    and @revision == notice.revision
    and @has_place
      == (db.walks.row(@walk_id) is some(walk) and walk.roster.places.has(@villager_id))
}

spec fn Entry.is_true(self, db: State, now: Moment) -> Bool {
  Edition { walk_id, villager_id, .. } = @edition
  @edition.is_latest(db, now)
    and db.villagers.row(villager_id)?.name == @name
    and db.notices.row((walk_id, villager_id))?.expected.place == @expected.meeting_place
    and db.walks.row(walk_id)?.meeting_place == @actual?.meeting_place
}
