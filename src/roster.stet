// Who has which place on one walk. Nothing here knows about accounts or times.
must only panic explicitly

import server/store
import ./survey { Plot, Survey, Tie }

pub type Role = holder | neighbor | witness | onlooker
pub type OnlookerLimit = Int where 0 <= it <= 12, "Choose a number from 0 to 12."

pub table fits(tie: Tie, role: Role) -> Bool {
  :holder                    | :holder   => true
  :neighbor                  | :neighbor => true
  :independent               | :witness  => true
  :at_corner or :independent | :onlooker => true
  _                          | _         => false
}

// The same rule in terms of the land itself. Claims use this and not the table, so that a slip in
// the table is caught.
pub spec fn land_allows(survey: Survey, villager_id: Str, role: Role) -> Bool {
  holds_it = survey.plot.holder_id == villager_id
  has_a_side = any other in survey.around {
    other.holder_id == villager_id and survey.plot.area.shared_edge(other.area) is not none
  }

  match role {
    :holder => holds_it
    :neighbor => has_a_side and not holds_it
    :witness => not holds_it and every other in survey.around { other.holder_id != villager_id }
    :onlooker => not holds_it and not has_a_side
  }
}

// `places` is by villager id, so nobody has two. The claims are proved of every roster that the
// code makes, and tested of each one that's read from the disk.
pub type Roster {
  pub readonly survey: Survey,
  pub readonly onlooker_limit: OnlookerLimit,
  pub readonly places: Map<Text, Role> = Map(),
}
  claim @places.all((villager_id, role) => fits(@survey.tie_of(villager_id), role))
  claim @places.count((_, role) => role == :witness) <= 1
  claim @places.count((_, role) => role == :onlooker) <= @onlooker_limit

pub Roster is store.Row

pub fn Roster.new(survey: Survey, onlooker_limit: OnlookerLimit) -> Roster {
  Roster { survey, onlooker_limit }
}

pub fn Roster.count(self, role: Role) -> Int { @places.count((_, taken) => taken == role) }

pub fn Roster.is_ready(self) -> Bool {
  claim result
    == (@places.get(@survey.plot.holder_id) == some(Role.holder)
      and (every other in @survey.around {
        if @survey.is_side(other) { @places.has(other.holder_id) }
      })
      and any _, role in @places { role == :witness })

  @covers(@survey.plot)
    and @survey.around.all(other => @covers(other) or not @survey.is_side(other))
    and @count(:witness) == 1
}

// Whether this plot's holder is coming.
pub fn Roster.covers(self, plot: Plot) -> Bool { @places.has(plot.holder_id) }

// Whether the walk can't do without this villager, and they haven't signed up.
pub spec fn Roster.is_missing(self, villager_id: Str) -> Bool {
  @survey.tie_of(villager_id) is :holder | :neighbor and not @places.has(villager_id)
}

// The holder and the neighbors who haven't signed up, by id, with the role that each would take.
pub fn Roster.awaited(self) -> Map<Text, Role> {
  claim every id: Text { result.has(id) == @is_missing(id) }

  // Nobody is asked for a role that they'd be refused, and only a witness is left to find.
  claim every id, role in result { @admits(id, role) }
  claim @is_ready() == (result.is_empty() and @count(:witness) == 1)

  needed = [@survey.plot] + @survey.sides().map(side => side.beyond)
  Map.of(needed.filter(plot => not @covers(plot)), plot => {
    (
      copy plot.holder_id,
      if plot.holder_id == @survey.plot.holder_id { Role.holder } else { Role.neighbor },
    )
  })
}

pub type Refusal = wrong_role(Tie) | witness_taken | onlookers_full

// Whether this villager can have this role. Someone who already has it can ask for it again.
pub spec fn Roster.admits(self, villager_id: Str, role: Role) -> Bool {
  has_room = match role {
    :holder | :neighbor => true
    :witness => every _, taken in @places { taken != :witness }
    :onlooker => @places.count((_, taken) => taken == :onlooker) < @onlooker_limit
  }

  land_allows(@survey, villager_id, role) and (has_room or @places.get(villager_id) == role)
}

// Returns why someone can't have this role, or none if they can. The page offers roles by this too.
pub fn Roster.refusal(self, villager_id: Str, role: Role) -> Refusal? {
  claim (result is none) == @admits(villager_id, role)

  // Nobody is told that a place has gone when it's their land that rules it out, or the reverse.
  claim match result {
    none => true
    some(:wrong_role(_)) => not land_allows(@survey, villager_id, role)
    some(:witness_taken) => role is :witness and land_allows(@survey, villager_id, role)
    some(:onlookers_full) => role is :onlooker and land_allows(@survey, villager_id, role)
  }

  tie = @survey.tie_of(villager_id)
  if not fits(tie, role) { return :wrong_role(tie) }
  if @places.get(villager_id) == role { return none }
  match role {
    :witness if @count(:witness) >= 1 => :witness_taken
    :onlooker if @count(:onlooker) >= @onlooker_limit => :onlookers_full
    else => none
  }
}

// Gives someone a role, in place of any that they had.
pub fn Roster.with_place(self, villager_id: Str, role: Role) -> Roster fails Refusal {
  claim succeeds == @admits(villager_id, role)
  claim if succeeds {
    result.places.get(villager_id) == role and result.is_same_but_for(self, villager_id)
  }

  if @refusal(villager_id, role) is some(refusal) { fail refusal }
  var places = copy @places
  places[villager_id] = role
  Roster { ..copy self, places }
}

pub fn Roster.without(self, villager_id: Str) -> Roster {
  claim not result.places.has(villager_id) and result.is_same_but_for(self, villager_id)
  claim if @places.get(villager_id) is some(:holder | :neighbor | :witness) {
    not result.is_ready()
  }

  var places = @places
  _ = places.swap_remove(villager_id)
  Roster { ..self, places }
}

// Returns none if more onlookers than that have already signed up.
pub fn Roster.with_limit(self, onlooker_limit: OnlookerLimit) -> Roster? {
  claim (result is none) == (@places.count((_, role) => role == :onlooker) > onlooker_limit)
  claim if result is some(changed) { identical(changed, Roster { ..self, onlooker_limit }) }

  if @count(:onlooker) > onlooker_limit { none } else { Roster { ..self, onlooker_limit } }
}

// The same roster after land has been redrawn or has changed hands.
pub fn Roster.resurveyed(self, survey: Survey) -> Roster {
  claim result.survey == survey and result.onlooker_limit == @onlooker_limit
  claim every id, role in @places { result.places.has(id) == land_allows(survey, id, role) }
  claim every id, role in result.places { @places.get(id) == role }

  var places = @places
  places.retain((id, role) => fits(survey.tie_of(id), role))
  Roster { ..self, survey, places }
}

// Whether the two differ in nothing but this villager's place. It compares whole rosters, so a
// field that's added later is covered too.
pub fn Roster.is_same_but_for(self, other: Roster, villager_id: Str) -> Bool {
  claim if result {
    every id: Text { id == villager_id or @places.get(id) == other.places.get(id) }
  }

  Roster { ..self, places: Map() } == Roster { ..other, places: Map() }
    and @places.all((id, role) => id == villager_id or other.places.get(id) == role)
    and other.places.all((id, role) => id == villager_id or @places.get(id) == role)
}

// The harm that the rules are there to prevent, in terms of the village's plots and not of roles.
pub proof fn witness_is_independent(roster: Roster, plot: Plot, village: [Plot], witness_id: Str) {
  require roster.survey == Survey.of(plot, village)
  require roster.places.get(witness_id) == some(Role.witness)
  claim plot.holder_id != witness_id
  claim every other in village {
    if other.id != plot.id and other.holder_id == witness_id { not plot.area.touches(other.area) }
  }
}

// The officer never sets out for a ready walk that a neighbor hasn't said yes to.
pub proof fn no_neighbor_is_missing(roster: Roster, plot: Plot, village: [Plot], other: Plot) {
  require roster.survey == Survey.of(plot, village) and roster.is_ready()
  require village.has(other)
    and other.id != plot.id
    and plot.area.shared_edge(other.area) is not none
  claim roster.places.get(other.holder_id) is some(:holder | :neighbor)
}
