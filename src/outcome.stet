// What happened on one walk, by the land as it was that day. Nothing here knows about accounts.
must only panic explicitly

import server/store
import ./roster { land_allows }
import ./survey { Plot, Survey }
import ./walk { Walk }

pub type Verdict = agreed | disputed | not_walked

// What an officer enters for a walk that took place. `came` has the holder and the neighbors who
// did, and a side goes by the plot that's beyond it.
pub data Report { came: List<Text>, witness_id: Text?, sides: List<SideReport> }
pub data SideReport { key plot_id: Text, verdict: Verdict, note: Text = "" }

pub const longest_note = 300

// All of an outcome that villagers may see. It has its walk's land and time, so that the claims
// can be tested of each one that's read from the disk.
pub type Outcome {
  pub readonly survey: Survey,
  pub readonly starts: Moment,
  pub readonly took_place: Bool,
  pub readonly came: Set<Text> = Set(),
  pub readonly witness_id: Text? = none,
  pub readonly verdicts: Map<Text, Verdict> = Map(),
}
  claim @took_place or (@came.size == 0 and @witness_id is none and @verdicts.is_empty())
  claim if @witness_id is some(id) { @survey.tie_of(id) is :independent }
  claim @survey.around.all(other => match @verdicts.get(other.id) {
    some(:agreed) =>
      @came.has(@survey.plot.holder_id) and @came.has(other.holder_id) and @witness_id is not none
    some(:disputed) => @came.has(@survey.plot.holder_id) or @came.has(other.holder_id)
    else => true
  })

pub Outcome is store.Row

// What a side would need for its verdict.
pub type Lack = holder | neighbor | witness | either | note | shorter_note

pub type Refusal = other_land | not_independent | lacks(Plot, Lack)

// `report` is none if the walk didn't take place.
pub fn Outcome.new(survey: Survey, starts: Moment, report: Report?) -> Outcome fails Refusal {
  claim succeeds == if report is some(given) { given.is_allowed(survey) }
  claim if succeeds {
    result.survey == survey and result.starts == starts and result.says(report)
  }

  said = report else return Outcome { survey, starts, took_place: false }
  if not said.is_about(survey) { fail Refusal.other_land }
  if said.witness_id is some(id) and survey.tie_of(id) is not :independent {
    fail Refusal.not_independent
  }

  for other in survey.around {
    if said.lack_along(survey.plot, other) is some(lack) { fail Refusal.lacks(other, lack) }
  }

  Outcome {
    survey,
    starts,
    took_place: true,
    came: Set.of(said.came),
    witness_id: said.witness_id,
    verdicts: Map.of(said.sides, side => (copy side.plot_id, side.verdict)),
  }
}

// Whether it has each of this land's sides once, and no other side and nobody else.
fn Report.is_about(self, survey: Survey) -> Bool {
  @came.all(id => survey.tie_of(id) is :holder | :neighbor)
    and @sides.all(side => {
      survey.around.any(other => other.id == side.plot_id and survey.is_side(other))
    })
    and survey.around.all(other => {
      not survey.is_side(other) or @sides.count(side => side.plot_id == other.id) == 1
    })
}

fn Report.lack_along(self, plot: Plot, beyond: Plot) -> Lack? {
  claim (result is none) == @holds_up(plot, beyond)

  for side in @sides {
    if side.plot_id == beyond.id and @lack(side, plot, beyond) is some(lack) { return lack }
  }

  none
}

fn Report.lack(self, side: SideReport, plot: Plot, beyond: Plot) -> Lack? {
  (has_holder, has_neighbor) = (@came.has(plot.holder_id), @came.has(beyond.holder_id))
  match side.verdict {
    :agreed if not has_holder => :holder
    :agreed if not has_neighbor => :neighbor
    :agreed if @witness_id is none => :witness
    :disputed if not has_holder and not has_neighbor => :either
    :disputed if side.note.is_blank() => :note
    :disputed if side.note.char_count() > longest_note => :shorter_note
    else => none
  }
}

// By the id of the plot beyond. Only a disputed side has one.
pub fn Report.notes(self) -> Map<Text, Text> {
  disputed = @sides.filter(side => side.verdict is :disputed)
  Map.of(disputed, side => (copy side.plot_id, copy side.note))
}

pub fn Outcome.is_of(self, walk: Walk) -> Bool {
  @survey == walk.roster.survey and @starts == walk.starts
}

// Its verdict on the side between two plots, whichever of them was walked.
pub fn Outcome.verdict_between(self, one_id: Str, other_id: Str) -> Verdict {
  if @survey.plot.id == one_id { return @verdicts.get(other_id) else :not_walked }
  if @survey.plot.id == other_id { return @verdicts.get(one_id) else :not_walked }
  :not_walked
}

// Whether it's of `plot`, and the two have the holders and share the stretch that they did then.
pub fn Outcome.still_has(self, plot: Plot, beyond: Plot) -> Bool {
  then = @survey.plot
  then.id == plot.id and then.holder_id == plot.holder_id and @survey.around.any(other => {
    other.id == beyond.id
      and other.holder_id == beyond.holder_id
      and then.area.shared_edge(other.area) == plot.area.shared_edge(beyond.area)
  })
}

pub fn Outcome.held_by_witness(self, plots: [Plot]) -> List<Plot> {
  witness_id = @witness_id else return []
  plots.filter(plot => plot.holder_id == witness_id)
}

pub fn Outcome.was_there(self, villager_id: Str) -> Bool {
  @came.has(villager_id) or @witness_id == villager_id
}

// Everyone whom it names, whether or not they came.
pub fn Outcome.villager_ids(self) -> List<Text> {
  var ids = [@survey.plot.holder_id] + @survey.around.map(plot => plot.holder_id)
  if @witness_id is some(id) { ids.push(id) }
  ids
}

// ## What the claims mean

pub spec fn Report.is_allowed(self, survey: Survey) -> Bool {
  (every id in @came {
    land_allows(survey, id, :holder) or land_allows(survey, id, :neighbor)
  })
    and (if @witness_id is some(id) { land_allows(survey, id, :witness) })
    and (every side in @sides {
      any other in survey.around { other.id == side.plot_id and survey.is_side(other) }
    })
    and every other in survey.around {
      @holds_up(survey.plot, other)
        and if survey.is_side(other) { @sides.count(side => side.plot_id == other.id) == 1 }
    }
}

spec fn Report.holds_up(self, plot: Plot, beyond: Plot) -> Bool {
  (has_holder, has_neighbor) = (@came.has(plot.holder_id), @came.has(beyond.holder_id))
  every side in @sides {
    side.plot_id != beyond.id or match side.verdict {
      :agreed => has_holder and has_neighbor and @witness_id is not none
      :disputed =>
        (has_holder or has_neighbor) and not side.note.is_blank() and side.note.char_count() <= 300
      :not_walked => true
    }
  }
}

// It has all that the officer entered but the notes, and nothing more.
pub spec fn Outcome.says(self, report: Report?) -> Bool {
  said = report else return not @took_place
  @took_place
    and @witness_id == said.witness_id
    and (every id: Text { @came.has(id) == said.came.has(id) })
    and (every side in said.sides { @verdicts.has(side.plot_id) })
    and every id, verdict in @verdicts {
      any side in said.sides { side.plot_id == id and side.verdict == verdict }
    }
}
