// The walks, as their screens show them.
import time
import server/backend { Now, ServerZone, User }
import ../share/land { Edge }
import ./access
import ./access { Viewer }
import ./outcome { Outcome, Verdict }
import ./plots { Patch }
import ./roster { Role, Roster }
import ./state { State }
import ./survey { Survey, Tie }
import ./village_time { When }
import ./walk { Walk }

// What a sign-up is checked against. It has no meeting place, since a new one doesn't refuse it.
pub data Appointment { walk_id: Text, starts: Moment, ends: Moment }

pub data Side { edge: Edge, beyond: Patch, is_covered: Bool }
pub data Attendee { key id: Text, name: Text }

// `standing` is the viewer's tie to the plot, and `offers` has the other roles that they could take
// now.
pub data Options { standing: Tie, role: Role?, offers: List<Role> }

// An outcome, without its notes. `verdicts` is by the id of the plot beyond each side.
pub data Summary {
  took_place: Bool,
  came: Set<Text>,
  witness: Attendee?,
  verdicts: Map<Text, Verdict>,
}

// Everything about one walk. `mine` is none for an officer who isn't a villager.
pub data Sheet {
  key id: Text,
  appointment: Appointment,
  when: When,
  meeting_place: Text,
  is_over: Bool,
  is_ready: Bool,
  plot: Patch,
  is_holder_coming: Bool,
  sides: List<Side>,
  has_open_boundary: Bool,  // Some of the boundary has no recorded plot beyond it.
  witness: Attendee?,
  onlookers: List<Attendee>,
  onlooker_limit: Int,
  mine: Options?,
  outcome: Summary?,
}

pub data Diary { today: time.Date, sheets: List<Sheet> }

// `next` is what to pass as `before` for the following page, if there is one.
pub data History { sheets: List<Sheet>, next: Text? }

const page_size = 24

export query upcoming(user: User, db: State, now: Now, zone: ServerZone) -> Diary {
  claim succeeds == access.may_see_village(db, user)
  claim if succeeds {
    every shown in result.sheets {
      db.walks.row(shown.id) is some(walk) and now < walk.ends and shown.is_true(db, user, now)
    }
  }

  claim if succeeds {
    every id: Text {
      if db.walks.row(id) is some(walk) and now < walk.ends {
        any shown in result.sheets { shown.id == id }
      }
    }
  }

  viewer = access.viewer(db, user)
  var sheets = List<Sheet>()
  for id, walk in access.open_walks(db, viewer, now) {
    sheets.push(sheet(db, viewer, now, zone, id, walk))
  }

  Diary { today: zone.to_local(now).date, sheets }
}

// Gives the latest first.
export query past(user: User, db: State, now: Now, zone: ServerZone, before: Text?) -> History {
  claim if succeeds { access.may_see_village(db, user) }
  claim if succeeds {
    every shown in result.sheets { shown.is_true(db, user, now) }
  }

  viewer = access.viewer(db, user)
  page = access.past_walks(db, viewer, now, before else "", page_size)
  History {
    sheets: page.items.map(((id, walk)) => sheet(db, viewer, now, zone, id, walk)),
    next: page.next,
  }
}

export query one(user: User, db: State, now: Now, zone: ServerZone, id: Text) -> Sheet {
  claim succeeds == (access.may_see_village(db, user) and db.walks.row(id) is not none)
  claim if succeeds { result.id == id and result.is_true(db, user, now) }

  viewer = access.viewer(db, user)
  sheet(db, viewer, now, zone, id, access.walk(db, viewer, id))
}

pub fn appointment(walk_id: Str, walk: Walk) -> Appointment {
  Appointment { walk_id, starts: walk.starts, ends: walk.ends }
}

fn sheet(db: State, viewer: Viewer, now: Moment, zone: ServerZone, id: Str, walk: Walk) -> Sheet {
  claim result.id == id and result.shows(walk) and result.is_for(viewer.villager_id, walk, now)
  claim result.is_over == (walk.ends <= now) and result.has_latest_outcome(db)

  // The badge never disagrees with the map beside it.
  claim result.is_ready
    == (result.is_holder_coming
      and result.sides.all(side => side.is_covered)
      and result.witness is not none)

  roster = walk.roster
  plot = roster.survey.plot
  sides = roster.survey.sides().map(side => Side {
    edge: side.edge,
    beyond: plots.patch(db, viewer, side.beyond),
    is_covered: roster.covers(side.beyond),
  })

  Sheet {
    id,
    appointment: appointment(id, walk),
    when: village_time.when(zone, walk.starts, walk.ends),
    meeting_place: walk.meeting_place,
    is_over: walk.is_over(now),
    is_ready: roster.is_ready(),
    plot: plots.patch(db, viewer, plot),
    is_holder_coming: roster.covers(plot),
    has_open_boundary: sides.sum(side => side.edge.length()) < plot.area.perimeter(),
    sides,
    witness: attendees(db, roster, :witness).first(),
    onlookers: attendees(db, roster, :onlooker),
    onlooker_limit: roster.onlooker_limit,
    mine: viewer.villager_id.map(me => options(walk, me, now)),
    outcome: access.outcome(db, viewer, id).map(outcome => summary(db, outcome)),
  }
}

pub fn summary(db: State, outcome: Outcome) -> Summary {
  Summary {
    took_place: outcome.took_place,
    came: outcome.came,
    witness: outcome.witness_id.map(id => Attendee { id, name: db.villager_name(id) }),
    verdicts: outcome.verdicts,
  }
}

fn attendees(db: State, roster: Roster, role: Role) -> List<Attendee> {
  claim every attendee in result { roster.places.get(attendee.id) == role }
  claim every id, taken in roster.places {
    if taken == role {
      any attendee in result { attendee.id == id }
    }
  }

  ids = roster.places.keys().filter(id => roster.places.get(id) == role)
  found = ids.map(id => Attendee { id, name: db.villager_name(id) })
  found.sorted_by(attendee => attendee.name[..])
}

fn options(walk: Walk, villager_id: Str, now: Moment) -> Options {
  role = walk.roster.places.get(villager_id)
  offers = Role.all.filter(other => {
    other != role and not walk.is_over(now) and walk.roster.refusal(villager_id, other) is none
  })

  Options { standing: walk.roster.survey.tie_of(villager_id), role, offers }
}

// ## What the claims mean

// What the officer can rely on when she reads a sheet.
spec fn Sheet.shows(self, walk: Walk) -> Bool {
  Roster { survey, places, .. } = walk.roster
  @plot.shows(survey.plot)
    and @is_holder_coming == places.has(survey.plot.holder_id)
    and @has_sides_of(survey)
    and (every side in @sides { side.is_covered == places.has(side.beyond.holder_id) })
    and (every id, role in places { (role == :witness) == (@witness?.id == id) })
    and (if @witness is some(witness) { places.has(witness.id) })
    and @is_ready == walk.roster.is_ready()
    and @appointment == Appointment { walk_id: @id, starts: walk.starts, ends: walk.ends }
    and @meeting_place == walk.meeting_place
}

// The viewer is offered every role that they could take, and no other.
spec fn Sheet.is_for(self, viewer_id: Text?, walk: Walk, now: Moment) -> Bool {
  me = viewer_id else return @mine is none
  @mine is some(mine) and mine.role == walk.roster.places.get(me) and every role: Role {
    mine.offers.has(role)
      == (now < walk.ends and role != mine.role and walk.roster.admits(me, role))
  }
}

spec fn Sheet.is_true(self, db: State, user: User, now: Moment) -> Bool {
  db.walks.row(@id) is some(walk)
    and @shows(walk)
    and @is_over == (walk.ends <= now)
    and @has_latest_outcome(db)
    and @is_for(db.matches.row(user.id)?.villager_id, walk, now)
}

spec fn Sheet.has_latest_outcome(self, db: State) -> Bool {
  saved = db.outcomes.row(@id)?.outcome else return @outcome is none
  @outcome is some(shown)
    and shown.took_place == saved.took_place
    and shown.came == saved.came
    and shown.witness?.id == saved.witness_id
    and shown.verdicts == saved.verdicts
}

spec fn Sheet.has_sides_of(self, survey: Survey) -> Bool {
  @sides.size == survey.around.count(other => survey.is_side(other))
    and (every other in survey.around {
      if survey.is_side(other) {
        any side in @sides { side.beyond.shows(other) }
      }
    })
    and every side in @sides {
      survey.plot.area.shared_edge(side.beyond.area) == side.edge
        and any other in survey.around { side.beyond.shows(other) }
    }
}
