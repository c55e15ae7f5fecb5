// Messages that tell a villager what someone else has done to their place. Only the event is saved.
// The rest is read from the walk each time, so no later change can leave a message out of date.
import server/backend { Tx }
import server/private_rows { Private }
import ./state { Event, Message, State }

// It takes the place of any message that they had about this walk. Someone with no account couldn't
// read one, and would find a heap of them if they ever joined. They're among the people to tell.
pub fn send(edit db: State, edit tx: Tx, villager_ids: [Text], event: Event, walk_id: Str) {
  for villager_id in villager_ids {
    if db.account_of(villager_id) is none { continue }
    message = Message { event, revision: tx.new_id() }
    db.messages.put((villager_id, walk_id), Private(villager_id, message))
  }
}

// For a villager who no longer has an account.
pub fn forget(edit db: State, villager_id: Str) {
  for key in db.messages.all().under(villager_id).keys() { db.messages.remove(key) }
  for key in db.old_messages.all().under(villager_id).keys() { db.old_messages.remove(key) }
}
