// Who may see and do what. Queries and mutations get their rows from these functions, and don't
// test the user themselves.
import calls
import server/backend { Staff }
import server/private_rows
import ./state { Contact, State, Villager }

// The whole register, by id.
pub fn register(db: State, _officer: Staff) -> Map<Text, Villager> { db.villagers.all().to_map() }

pub fn villager(db: State, _officer: Staff, id: Str) -> Villager {
  db.villagers.get(id) else fail calls.not_found("That person is no longer in the register.")
}

// Only the server can make a Staff, and it does so only for an officer's request.
pub fn contact(db: State, _officer: Staff, villager_id: Str) -> Contact {
  stored = db.contacts.get(villager_id) else panic("every villager is saved with a contact")
  copy (stored.read(private_rows.read_as(stored.owner)) else never)
}
