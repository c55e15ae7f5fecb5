// Messages that tell a villager what someone else has done to their place.
import server/backend { ServerZone, Tx, User }
import server/private_rows { Private }
import ./access
import ./state { Event, Message, State }
import ./village_time { When }
import ./walk { Walk }

pub data Item { key id: Text, event: Event, plot_name: Text, when: When, meeting_place: Text }

// Gives the newest first.
export query mine(user: User, db: State, zone: ServerZone) -> List<Item> {
  messages = access.own_messages(db, access.viewer(db, user))
  messages.reversed().map(((id, message)) => Item {
    id,
    event: message.event,
    plot_name: message.plot_name,
    when: village_time.when(zone, message.starts, message.ends),
    meeting_place: message.meeting_place,
  })
}

export mutation dismiss(edit db: State, edit tx: Tx, id: Text) {
  db.messages.remove((access.own_villager_id(db, tx), id))
}

// `walk` is the walk as it is after the event. Someone with no account couldn't read a message, and
// would find a heap of stale ones if they ever joined. untold.stet lists them for the officers.
pub fn tell(edit db: State, edit tx: Tx, villager_ids: [Text], event: Event, walk: Walk) {
  Walk { starts, ends, meeting_place, .. } = walk
  for villager_id in villager_ids {
    if db.account_of(villager_id) is none { continue }
    message = Message { event, plot_name: walk.plot_name(), starts, ends, meeting_place }
    db.messages.insert((villager_id, tx.new_id()), Private(villager_id, message))
  }
}

// For a villager who no longer has an account.
pub fn forget(edit db: State, villager_id: Str) {
  for key in db.messages.all().under(villager_id).keys() { db.messages.remove(key) }
}
