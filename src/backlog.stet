// What the officers have left to do: the outcomes to record, and the plots to walk again.
import time
import server/backend { Now, ServerZone, Staff }
import ./access
import ./standings { Tally }
import ./state { State }
import ./village_time { When }

pub data Unrecorded { key walk_id: Text, plot_name: Text, when: When }

// The walks have the oldest first, and the plots go by name.
pub data Backlog { today: time.Date, unrecorded: List<Unrecorded>, to_walk: List<Tally> }

export query list(officer: Staff, db: State, now: Now, zone: ServerZone) -> Backlog {
  claim succeeds and every id: Text {
    awaits_outcome(db, now, id) == any shown in result.unrecorded { shown.walk_id == id }
  }

  // No plot that's still to be settled is forgotten, and none is walked for nothing.
  claim succeeds and every tally in standings.tallies(db, access.officer(officer)) {
    if tally.status is not :settled and not is_in_hand(db, now, tally.patch.id) {
      result.to_walk.has(tally)
    }
  }

  claim succeeds and every tally in result.to_walk {
    tally.is_true(db) and tally.status is not :settled and not is_in_hand(db, now, tally.patch.id)
  }

  in_hand = plots_in_hand(db, officer, now)
  Backlog {
    today: zone.to_local(now).date,
    unrecorded: unrecorded(db, officer, now, zone),
    to_walk: standings.tallies(db, access.officer(officer))
      .filter(tally => tally.status is not :settled and not in_hand.has(tally.patch.id)),
  }
}

fn unrecorded(db: State, officer: Staff, now: Moment, zone: ServerZone) -> List<Unrecorded> {
  claim every shown in result { awaits_outcome(db, now, shown.walk_id) }
  claim every id: Text {
    if awaits_outcome(db, now, id) {
      any shown in result { shown.walk_id == id }
    }
  }

  access.unrecorded_walks(db, officer, now).map((walk_id, walk) => Unrecorded {
    walk_id,
    plot_name: walk.plot_name(),
    when: village_time.when(zone, walk.starts, walk.ends),
  })
}

// The ids of those that have a walk to come, or one that awaits an outcome.
fn plots_in_hand(db: State, officer: Staff, now: Moment) -> List<Text> {
  claim every id: Text { result.has(id) == is_in_hand(db, now, id) }

  to_come = access.open_walks(db, access.officer(officer), now)
  over = access.unrecorded_walks(db, officer, now)
  (to_come.values() + over.values()).map(walk => copy walk.roster.survey.plot.id)
}

// ## What the claims mean

spec fn awaits_outcome(db: State, now: Moment, walk_id: Str) -> Bool {
  db.walks.row(walk_id) is some(walk) and walk.ends <= now and db.outcomes.row(walk_id) is none
}

spec fn is_in_hand(db: State, now: Moment, plot_id: Str) -> Bool {
  any id: Text {
    db.walks.row(id) is some(walk)
      and walk.roster.survey.plot.id == plot_id
      and (now < walk.ends or awaits_outcome(db, now, id))
  }
}
