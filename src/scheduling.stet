// Officers schedule, change and cancel walks.
import calls { Edit, Seen }
import time
import server/backend { ServerZone, Staff, Tx }
import ./access
import ./messages
import ./people_to_tell
import ./roster { land_allows, OnlookerLimit, Roster }
import ./state { Event, State }
import ./village_time
import ./walk { MeetingPlace, Walk }

pub type Minutes = Int where 15 <= it <= 480, "A walk takes from 15 to 480 minutes."

// A walk that's further off than this probably has a mistyped year.
const two_years = 24h * 731

pub data Plan {
  day: time.Date,
  at: time.TimeOfDay,
  minutes: Minutes = 60,
  meeting_place: MeetingPlace,
  onlooker_limit: OnlookerLimit = 3,
}

spec fn Plan.has_time_of(self, other: Plan) -> Bool {
  @day == other.day and @at == other.at and @minutes == other.minutes
}

export query plan(officer: Staff, db: State, zone: ServerZone, id: Text) -> Plan {
  plan_of(zone, access.walk(db, access.officer(officer), id))
}

// Returns the new walk's id.
export mutation schedule(
  officer: Staff,
  edit db: State,
  edit tx: Tx,
  zone: ServerZone,
  plot_id: Text,
  plan: Plan,
) -> Text {
  claim if succeeds {
    db.walks.differs_only_at(old db.walks, result)
      and old db.walks.row(result) is none
      and db.walks.row(result) is some(walk)
      and db.plots.row(plot_id) == walk.roster.survey.plot
      and walk.roster.places.is_empty()
      and walk.roster.onlooker_limit == plan.onlooker_limit
  }

  roster = Roster(db.survey_of(access.plot(db, officer, plot_id)), plan.onlooker_limit)
  id = tx.new_id()
  db.walks.insert(id, new_walk(db, tx.now, zone, id, plan, roster))
  id
}

export mutation update(
  officer: Staff,
  edit db: State,
  edit tx: Tx,
  zone: ServerZone,
  id: Text,
  change: Edit<Plan>,
) -> Plan {
  // People keep their places if the time is the same, and otherwise nobody does.
  claim if succeeds {
    db.walks.differs_only_at(old db.walks, id)
      and old db.walks.row(id) is some(before)
      and db.walks.row(id) is some(after)
      and after.roster.survey == before.roster.survey
      and after.roster.onlooker_limit == result.onlooker_limit
      and after.meeting_place == result.meeting_place
      and if result.has_time_of(plan_of(zone, before)) {
        after.starts == before.starts
          and after.ends == before.ends
          and after.roster.places == before.roster.places
      } else {
        after.roster.places.is_empty()
      }
  }

  claim if succeeds and old db.walks.row(id) is some(before) {
    if result.has_time_of(plan_of(zone, before)) and result.meeting_place == before.meeting_place {
      identical(db.people_to_tell, old db.people_to_tell)
    } else {
      people_to_tell.is_noted(old db, db, old tx, id, before)
    }
  }

  walk = access.open_walk(db, access.officer(officer), id, tx.now)
  was = plan_of(zone, walk)
  plan = change.over(was)
  if (plan.day, plan.at, plan.minutes) != (was.day, was.at, was.minutes) {
    // People said yes to the old time, so the walk mustn't look ready for the new one.
    moved = new_walk(db, tx.now, zone, id, plan, Roster(walk.roster.survey, plan.onlooker_limit))
    change_walk(edit db, edit tx, id, walk, :moved(moved))
  } else {
    roster = limited(walk.roster, plan.onlooker_limit)
    amended = Walk { ..walk, meeting_place: plan.meeting_place, roster }
    change_walk(edit db, edit tx, id, walk, :amended(amended))
  }

  plan
}

fn limited(roster: Roster, limit: OnlookerLimit) -> Roster {
  if roster.with_limit(limit) is some(changed) { return changed }
  taken = roster.count(:onlooker)
  fail calls.invalid(
    "That's fewer than the {taken} signed up. Take someone off first.",
    field: "onlooker_limit",
  )
}

export mutation cancel(
  officer: Staff,
  edit db: State,
  edit tx: Tx,
  zone: ServerZone,
  seen: Seen<(Text, Plan)>,
) {
  claim if succeeds {
    db.walks.differs_only_at(old db.walks, seen.value.0) and db.walks.row(seen.value.0) is none
  }

  claim if succeeds {
    old db.walks.row(seen.value.0) is some(before)
      and people_to_tell.is_noted(old db, db, old tx, seen.value.0, before)
  }

  id = seen.value.0
  walk = access.open_walk(db, access.officer(officer), id, tx.now)
  seen.check_unchanged((id, plan_of(zone, walk)))
  change_walk(edit db, edit tx, id, walk, :canceled)
}

// What can become of a walk that isn't over. One that's amended keeps its time and its places.
type Change = moved(Walk) | amended(Walk) | resurveyed(Walk) | canceled

// Saves the change, and tells whoever has to hear of it, by a message or through the officers.
fn change_walk(edit db: State, edit tx: Tx, id: Str, was: Walk, change: Change) {
  proved require tx.now < was.ends

  match change {
    :moved(walk) | :amended(walk) | :resurveyed(walk) => db.walks.put(id, walk)
    :canceled => {
      db.walks.remove(id)
      db.canceled.put(id, was.named_meeting())
    }
  }

  everyone = was.roster.places.keys()
  (event, affected): (Event, List<Text>) = match change {
    :moved(_) => (:moved, everyone)
    :amended(walk) if walk.meeting_place == was.meeting_place => return
    :amended(_) => (:new_meeting_place, everyone)
    :resurveyed(walk) => (:released, everyone.filter(it => not walk.roster.places.has(it)))
    :canceled => (:canceled, everyone)
  }

  messages.send(edit db, edit tx, affected, event, id)
  if event is :released {
    people_to_tell.note_release(edit db, edit tx, id, was, affected)
  } else {
    people_to_tell.note_change(edit db, edit tx, id, was)
  }
}

fn plan_of(zone: ServerZone, walk: Walk) -> Plan {
  when = village_time.when(zone, walk.starts, walk.ends)
  Plan {
    day: when.day,
    at: when.from,
    minutes: (walk.ends - walk.starts).ms() / 60_000,
    meeting_place: walk.meeting_place,
    onlooker_limit: walk.roster.onlooker_limit,
  }
}

// The walk that a plan describes, if its time is still to come and is free.
fn new_walk(db: State, now: Moment, zone: ServerZone, id: Str, plan: Plan, roster: Roster) -> Walk {
  starts = village_time.moment(zone, plan.day, plan.at)
  ends = starts + 1m * plan.minutes
  if starts <= now {
    fail calls.invalid("That time has already passed.", field: "day")
  }

  if starts > now + two_years {
    fail calls.invalid("That's over two years away. Check the year.", field: "day")
  }

  if db.walk_during(starts, ends, except_id: id) is some(other) {
    hours = "{zone.format("%H:%M", other.starts)} to {zone.format("%H:%M", other.ends)}"
    fail calls.invalid("{other.plot_name()} is being walked from {hours}.", field: "at")
  }

  Walk { starts, ends, meeting_place: plan.meeting_place, roster }
}

// Brings the walks that aren't over up to date with the land.
pub fn resurvey(edit db: State, edit tx: Tx) {
  claim if succeeds { keeps_what_fits(old db, db) }
  claim if succeeds and db.is_valid() { db.follows_land(tx.now) }

  for id, walk in db.walks.all().to_map() {
    if walk.is_over(tx.now) { continue }
    plot = db.plots.get(walk.roster.survey.plot.id)
      else fail calls.invalid("{walk.plot_name()} has a walk to come. Cancel that first.")
    survey = db.survey_of(plot)
    if survey == walk.roster.survey { continue }
    resurveyed = Walk { ..walk, roster: walk.roster.resurveyed(survey) }
    change_walk(edit db, edit tx, id, walk, :resurveyed(resurveyed))
  }
}

// A change to the land costs people just the places that it no longer allows, and moves no walk.
pub spec fn keeps_what_fits(before: State, after: State) -> Bool {
  every id: Text {
    match (before.walks.row(id), after.walks.row(id)) {
      (none, none) => true
      (some(was), some(walk)) => identical(walk, was) or is_resurveyed(was, walk)
      else => false
    }
  }
}

spec fn is_resurveyed(was: Walk, walk: Walk) -> Bool {
  identical(walk, Walk { ..was, roster: walk.roster })
    and walk.roster.onlooker_limit == was.roster.onlooker_limit
    and (every id, role in walk.roster.places { was.roster.places.get(id) == role })
    and every id, role in was.roster.places {
      walk.roster.places.has(id) == land_allows(walk.roster.survey, id, role)
    }
}
