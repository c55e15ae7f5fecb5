// Messages that tell a villager what someone else has done to their place. Only the event is saved.
// The rest is read from the walk each time, so no later change can leave a message out of date.
import calls { Seen }
import server/backend { Now, ServerZone, Tx, User }
import server/private_rows { Private }
import ./access
import ./access { Viewer }
import ./roster { Role }
import ./state { Event, Message, State }
import ./village_time { When }

pub type Stage = to_come | over | canceled

// `role` is the place that they have now. A canceled walk is given as it last was.
pub data Item {
  key walk_id: Text,
  revision: Text,
  event: Event,
  plot_name: Text,
  when: When,
  meeting_place: Text,
  stage: Stage,
  role: Role?,
}

// Each list has the newest first.
pub data Inbox { items: List<Item> = [], old_items: List<OldItem> = [] }

export query mine(user: User, db: State, now: Now, zone: ServerZone) -> Inbox {
  spec me = db.matches.row(user.id)?.villager_id
  claim succeeds == access.may_see_village(db, user)
  claim if succeeds {
    every shown in result.items {
      me is some(id)
        and db.news.row((id, shown.walk_id))?.owner == id
        and shown.is_true(db, now, zone, id)
    }
  }

  // None of theirs is left out.
  claim every walk_id: Text {
    if succeeds and me is some(id) and db.news.row((id, walk_id))?.owner == id {
      any shown in result.items { shown.walk_id == walk_id }
    }
  }

  viewer = access.viewer(db, user)
  villager_id = viewer.villager_id else return Inbox {}
  items = access.own_messages(db.news, viewer)
    .map(((walk_id, message)) => item(db, now, zone, villager_id, walk_id, message))
  Inbox {
    items: items.sorted_by(it => it.revision[..]).reversed(),
    old_items: old_items(db, viewer, zone),
  }
}

export mutation dismiss(
  user: User,
  edit db: State,
  edit tx: Tx,
  zone: ServerZone,
  seen: Seen<Item>,
) {
  // A message only goes if the screen had its walk, and their place on it, as they are now.
  claim every key: (Text, Text) {
    if (old db).news.row(key) is not none and db.news.row(key) is none {
      key.1 == seen.value.walk_id and seen.value.is_true(old db, (old tx).now, zone, key.0)
    }
  }

  (villager_id, walk_id) = (access.own_villager_id(db, tx), seen.value.walk_id)
  messages = access.own_messages(db.news, access.viewer(db, user))
  (_, message) = messages.first_where(it => it.0 == walk_id) else return
  seen.check_unchanged(
    item(db, tx.now, zone, villager_id, walk_id, message),
    message: "That message has just changed, so it was kept. Read it again.",
  )
  db.news.remove((villager_id, walk_id))
}

fn item(
  db: State,
  now: Moment,
  zone: ServerZone,
  villager_id: Str,
  walk_id: Str,
  message: Message,
) -> Item {
  claim result.walk_id == walk_id and result.is_true(db, now, zone, villager_id)

  walk = db.walks.get(walk_id)
  billing =
    walk?.named_meeting() else db.canceled.get(walk_id) else panic("a canceled walk is kept")
  Item {
    walk_id,
    revision: message.revision,
    event: message.event,
    plot_name: billing.plot_name,
    when: village_time.when(zone, billing.meeting.starts, billing.meeting.ends),
    meeting_place: billing.meeting.place,
    stage: match walk {
      none => :canceled
      some(it) => if it.is_over(now) { :over } else { :to_come }
    },
    role: walk?.roster.places.get(villager_id),
  }
}

// It takes the place of any message that they had about this walk. Someone with no account couldn't
// read one, and would find a heap of them if they ever joined. untold.stet lists them for officers.
pub fn tell(edit db: State, edit tx: Tx, villager_ids: [Text], event: Event, walk_id: Str) {
  for villager_id in villager_ids {
    if db.account_of(villager_id) is none { continue }
    message = Message { event, revision: tx.new_id() }
    db.news.put((villager_id, walk_id), Private(villager_id, message))
  }
}

// For a villager who no longer has an account.
pub fn forget(edit db: State, villager_id: Str) {
  for key in db.news.all().under(villager_id).keys() { db.news.remove(key) }
  for key in db.old_news.all().under(villager_id).keys() { db.old_news.remove(key) }
}

// ## Messages from earlier releases, which don't say which walk they're about

pub data OldItem { key id: Text, event: Event, plot_name: Text, when: When, meeting_place: Text }

fn old_items(db: State, viewer: Viewer, zone: ServerZone) -> List<OldItem> {
  messages = access.own_messages(db.old_news, viewer)
  messages.reversed().map(((id, message)) => OldItem {
    id,
    event: message.event,
    plot_name: message.plot_name,
    when: village_time.when(zone, message.starts, message.ends),
    meeting_place: message.meeting_place,
  })
}

export mutation dismiss_old(edit db: State, edit tx: Tx, id: Text) {
  db.old_news.remove((access.own_villager_id(db, tx), id))
}

// ## What the claims mean

spec fn Item.is_true(self, db: State, now: Moment, zone: ServerZone, villager_id: Str) -> Bool {
  walk = db.walks.row(@walk_id) else return @stage is :canceled and @role is none
  @stage == (if now < walk.ends { Stage.to_come } else { Stage.over })
    and @plot_name == walk.roster.survey.plot.name
    and @when == village_time.when(zone, walk.starts, walk.ends)
    and @meeting_place == walk.meeting_place
    and @role == walk.roster.places.get(villager_id)
}
