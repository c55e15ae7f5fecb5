// The calls by which a villager reads and dismisses the messages that messages.stet sends. This
// file's name is part of their addresses.
import calls { Seen }
import server/backend { Now, ServerZone, Tx, User }
import ./access
import ./access { Viewer }
import ./roster { Role }
import ./state { Event, Message, State }
import ./village_time { When }

pub type Stage = to_come | over | canceled

// `role` is the place that they have now. A canceled walk is given as it last was.
pub data ShownMessage {
  key walk_id: Text,
  revision: Text,
  event: Event,
  plot_name: Text,
  when: When,
  meeting_place: Text,
  stage: Stage,
  role: Role?,
}

// Each list has the newest first.
pub data Inbox { items: List<ShownMessage> = [], old_items: List<ShownOldMessage> = [] }

export query mine(user: User, db: State, now: Now, zone: ServerZone) -> Inbox {
  spec me = db.matches.row(user.id)?.villager_id
  claim succeeds == access.may_see_village(db, user)
  claim if succeeds {
    every shown in result.items {
      me is some(id)
        and db.messages.row((id, shown.walk_id))?.owner == id
        and shown.is_true(db, now, zone, id)
    }
  }

  // None of theirs is left out.
  claim every walk_id: Text {
    if succeeds and me is some(id) and db.messages.row((id, walk_id))?.owner == id {
      any shown in result.items { shown.walk_id == walk_id }
    }
  }

  viewer = access.viewer(db, user)
  villager_id = viewer.villager_id else return Inbox {}
  items = access.own_messages(db.messages, viewer)
    .map(((walk_id, message)) => as_shown(db, now, zone, villager_id, walk_id, message))
  Inbox {
    items: items.sorted_by(it => it.revision[..]).reversed(),
    old_items: old_messages(db, viewer, zone),
  }
}

export mutation dismiss(
  user: User,
  edit db: State,
  edit tx: Tx,
  zone: ServerZone,
  seen: Seen<ShownMessage>,
) {
  // A message only goes if the screen had its walk, and their place on it, as they are now.
  claim every key: (Text, Text) {
    if (old db).messages.row(key) is not none and db.messages.row(key) is none {
      key.1 == seen.value.walk_id and seen.value.is_true(old db, (old tx).now, zone, key.0)
    }
  }

  (villager_id, walk_id) = (access.own_villager_id(db, tx), seen.value.walk_id)
  messages = access.own_messages(db.messages, access.viewer(db, user))
  (_, message) = messages.first_where(it => it.0 == walk_id) else return
  seen.check_unchanged(
    as_shown(db, tx.now, zone, villager_id, walk_id, message),
    message: "That message has just changed, so it was kept. Read it again.",
  )
  db.messages.remove((villager_id, walk_id))
}

fn as_shown(
  db: State,
  now: Moment,
  zone: ServerZone,
  villager_id: Str,
  walk_id: Str,
  message: Message,
) -> ShownMessage {
  claim result.walk_id == walk_id and result.is_true(db, now, zone, villager_id)

  walk = db.walks.get(walk_id)
  named = walk?.named_meeting() else db.canceled.get(walk_id) else panic("a canceled walk is kept")
  ShownMessage {
    walk_id,
    revision: message.revision,
    event: message.event,
    plot_name: named.plot_name,
    when: village_time.when(zone, named.meeting.starts, named.meeting.ends),
    meeting_place: named.meeting.place,
    stage: match walk {
      none => :canceled
      some(it) => if it.is_over(now) { :over } else { :to_come }
    },
    role: walk?.roster.places.get(villager_id),
  }
}

// ## Messages from earlier releases, which don't say which walk they're about

pub data ShownOldMessage {
  key id: Text,
  event: Event,
  plot_name: Text,
  when: When,
  meeting_place: Text,
}

fn old_messages(db: State, viewer: Viewer, zone: ServerZone) -> List<ShownOldMessage> {
  messages = access.own_messages(db.old_messages, viewer)
  messages.reversed().map(((id, message)) => ShownOldMessage {
    id,
    event: message.event,
    plot_name: message.plot_name,
    when: village_time.when(zone, message.starts, message.ends),
    meeting_place: message.meeting_place,
  })
}

export mutation dismiss_old(edit db: State, edit tx: Tx, id: Text) {
  db.old_messages.remove((access.own_villager_id(db, tx), id))
}

// ## What the claims mean

spec fn ShownMessage.is_true(
  self,
  db: State,
  now: Moment,
  zone: ServerZone,
  villager_id: Str,
) -> Bool {
  walk = db.walks.row(@walk_id) else return @stage is :canceled and @role is none
  @stage == (if now < walk.ends { Stage.to_come } else { Stage.over })
    and @plot_name == walk.roster.survey.plot.name
    and @when == village_time.when(zone, walk.starts, walk.ends)
    and @meeting_place == walk.meeting_place
    and @role == walk.roster.places.get(villager_id)
}
