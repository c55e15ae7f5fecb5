// How often people have had a place that a walk needed, and not come.
import server/backend { Staff }
import ./access
import ./outcome { Outcome }
import ./state { State }
import ./walk { Walk }

// For everyone whom this walk names, by villager id.
export query on_walk(officer: Staff, db: State, walk_id: Text) -> Map<Text, Int> {
  ids = access.walk(db, access.officer(officer), walk_id).villager_ids()
  recorded = access.recorded_walks(db, officer)
  Map.of(ids, id => (copy id, Int(recorded.count(((walk, outcome)) => is_miss(walk, outcome, id)))))
}

fn is_miss(walk: Walk, outcome: Outcome, villager_id: Str) -> Bool {
  outcome.took_place
    and walk.roster.places.get(villager_id) is some(:holder | :neighbor | :witness)
    and not outcome.was_there(villager_id)
}
