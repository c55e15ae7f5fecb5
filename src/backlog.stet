// What the officers have left to do: the outcomes to record, and the plots to walk again.
import time
import server/backend { Now, ServerZone, Staff }
import ./access
import ./standings { Tally }
import ./state { State }
import ./village_time { When }

pub data Unrecorded { key walk_id: Text, plot_name: Text, when: When }

// The walks have the oldest first, and the plots go by name.
pub data Backlog { today: time.Date, unrecorded: List<Unrecorded>, to_walk: List<Tally> }

export query list(officer: Staff, db: State, now: Now, zone: ServerZone) -> Backlog {
  viewer = access.officer(officer)
  unfinished = access.unfinished_walks(db, officer, now)
  over = unfinished.filter(((_, walk)) => walk.is_over(now)).sorted_by(((_, walk)) => walk.starts)
  in_hand = Set.of(unfinished.map(((_, walk)) => copy walk.roster.survey.plot.id))
  Backlog {
    today: zone.to_local(now).date,
    unrecorded: over.map(((walk_id, walk)) => Unrecorded {
      walk_id,
      plot_name: walk.plot_name(),
      when: village_time.when(zone, walk.starts, walk.ends),
    }),
    to_walk: standings.tallies(db, viewer)
      .filter(tally => tally.status is not :settled and not in_hand.has(tally.patch.id)),
  }
}
