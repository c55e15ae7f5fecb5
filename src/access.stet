// Who may see and do what. Queries and mutations get their rows from these functions, and don't
// test the user themselves.
import server/backend { Staff }
import ./state { State, Villager }

// The whole register, by id.
pub fn register(db: State, _officer: Staff) -> Map<Text, Villager> { db.villagers.all().to_map() }
