// The register of villagers, which officers keep.
import server/backend { Staff }
import ./access
import ./state { State }

pub data Entry { key id: Text, name: Text }

export query list(officer: Staff, db: State) -> List<Entry> {
  var entries = List<Entry>()
  for id, villager in access.register(db, officer) {
    entries.push(Entry { id, name: villager.name })
  }

  entries.sorted_by(entry => entry.name[..])
}
