// Where each side and each plot stands today, by the latest version of every outcome. Nothing is
// saved, so a correction or a change to the land shows at once.
must only panic explicitly

import ./outcome { Outcome, Verdict }
import ./survey { Plot }

// By walk id.
pub type Outcomes = Map<Text, Outcome>

// The walk that decided a side.
pub data Decider { walk_id: Text, starts: Moment }

pub type Ruling = open | agreed(Decider) | disputed(Decider)
pub type Status = open | settled | disputed

// Where `plot` stands on its side with `beyond`.
pub fn ruling(outcomes: Outcomes, plot: Plot, beyond: Plot) -> Ruling {
  claim result.is_true(outcomes, plot, beyond)

  // The latest walk to dispute it, the latest to agree it, and the latest whose agreement fits.
  var dispute: Decider? = none, truce: Decider? = none, agreement: Decider? = none
  for walk_id, outcome in outcomes {
    invariant if dispute is some(walk) {
      walk.names(outcomes) and gave(outcomes[walk.walk_id], :disputed, plot, beyond)
    }

    invariant if truce is some(walk) {
      walk.names(outcomes) and gave(outcomes[walk.walk_id], :agreed, plot, beyond)
    }

    invariant if agreement is some(walk) {
      walk.names(outcomes) and agreed_as_it_is(outcomes[walk.walk_id], plot, beyond)
    }

    invariant every id, done in outcomes {
      _rest.has(id)
        or ((if gave(done, :disputed, plot, beyond) { is_as_late(dispute, done) })
          and (if gave(done, :agreed, plot, beyond) { is_as_late(truce, done) })
          and if agreed_as_it_is(done, plot, beyond) { is_as_late(agreement, done) })
    }

    match outcome.verdict_between(plot.id, beyond.id) {
      :not_walked => {}
      :disputed => dispute = later(dispute, walk_id, outcome)
      :agreed => {
        truce = later(truce, walk_id, outcome)
        if outcome.still_has(plot, beyond) { agreement = later(agreement, walk_id, outcome) }
      }
    }
  }

  if agreement is some(walk) and walk.comes_after(dispute) { return :agreed(walk) }
  if truce is some(walk) and walk.comes_after(dispute) { return :open }
  if dispute is some(walk) { :disputed(walk) } else { :open }
}

fn later(so_far: Decider?, walk_id: Str, outcome: Outcome) -> Decider {
  walk = Decider { walk_id, starts: outcome.starts }
  if so_far is some(other) and not walk.comes_after(other) { other } else { walk }
}

fn Decider.comes_after(self, other: Decider?) -> Bool {
  walk = other else return true
  walk.starts < @starts
}

// Whether its present holder has walked it, as it's now drawn, with a witness.
pub fn is_walked(outcomes: Outcomes, plot: Plot) -> Bool {
  claim result == was_walked(outcomes, plot)

  outcomes.any((_, outcome) => {
    then = outcome.survey.plot
    then.id == plot.id
      and then.holder_id == plot.holder_id
      and then.area == plot.area
      and outcome.came.has(plot.holder_id)
      and outcome.witness_id is not none
  })
}

// `rulings` has one for each side that the plot has today.
pub fn status(rulings: [Ruling], is_walked: Bool) -> Status {
  if rulings.any(it => it is :disputed(_)) { return :disputed }
  if is_walked and rulings.all(it => it is :agreed(_)) { :settled } else { :open }
}

// ## What the claims mean

spec fn gave(outcome: Outcome, verdict: Verdict, plot: Plot, beyond: Plot) -> Bool {
  walked = outcome.survey.plot.id
  (walked == plot.id and outcome.verdicts.get(beyond.id) == verdict)
    or (walked == beyond.id and outcome.verdicts.get(plot.id) == verdict)
}

// A walk of `plot` agreed the side, with today's holders and along today's stretch.
spec fn agreed_as_it_is(outcome: Outcome, plot: Plot, beyond: Plot) -> Bool {
  then = outcome.survey.plot
  then.id == plot.id
    and then.holder_id == plot.holder_id
    and outcome.verdicts.get(beyond.id) == some(Verdict.agreed)
    and any other in outcome.survey.around {
      other.id == beyond.id
        and other.holder_id == beyond.holder_id
        and then.area.shared_edge(other.area) == plot.area.shared_edge(beyond.area)
    }
}

spec fn still_disputes(outcome: Outcome, outcomes: Outcomes, plot: Plot, beyond: Plot) -> Bool {
  gave(outcome, :disputed, plot, beyond) and every _, other in outcomes {
    if gave(other, :agreed, plot, beyond) { other.starts <= outcome.starts }
  }
}

// No two walks start together. If they could, a dispute would win.
pub spec fn still_agrees(outcome: Outcome, outcomes: Outcomes, plot: Plot, beyond: Plot) -> Bool {
  agreed_as_it_is(outcome, plot, beyond) and every _, other in outcomes {
    if gave(other, :disputed, plot, beyond) { other.starts < outcome.starts }
  }
}

pub spec fn is_disputed(outcomes: Outcomes, plot: Plot, beyond: Plot) -> Bool {
  any _, outcome in outcomes { still_disputes(outcome, outcomes, plot, beyond) }
}

pub spec fn is_agreed(outcomes: Outcomes, plot: Plot, beyond: Plot) -> Bool {
  any _, outcome in outcomes { still_agrees(outcome, outcomes, plot, beyond) }
}

pub spec fn was_walked(outcomes: Outcomes, plot: Plot) -> Bool {
  any _, outcome in outcomes {
    Plot { id, holder_id, area, .. } = outcome.survey.plot
    (id, holder_id, area) == (plot.id, plot.holder_id, plot.area)
      and outcome.came.has(holder_id)
      and outcome.witness_id is not none
  }
}

pub spec fn Ruling.is_true(self, outcomes: Outcomes, plot: Plot, beyond: Plot) -> Bool {
  (self is :agreed(_)) == is_agreed(outcomes, plot, beyond)
    and (self is :disputed(_)) == is_disputed(outcomes, plot, beyond)
    and match self {
      :open => true
      :agreed(walk) =>
        walk.names(outcomes) and still_agrees(outcomes[walk.walk_id], outcomes, plot, beyond)
      :disputed(walk) =>
        walk.names(outcomes) and still_disputes(outcomes[walk.walk_id], outcomes, plot, beyond)
    }
}

spec fn Decider.names(self, outcomes: Outcomes) -> Bool {
  outcomes.get(@walk_id)?.starts == @starts
}

spec fn is_as_late(latest: Decider?, outcome: Outcome) -> Bool {
  latest is some(walk) and outcome.starts <= walk.starts
}
