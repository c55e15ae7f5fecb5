// Where each side and each plot stands today, by the latest version of every outcome. Nothing is
// saved, so a correction or a change to the land shows at once.
must only panic explicitly

import ./outcome { Outcome, Verdict }
import ./survey { Plot }

// A walk's outcome, and the land that its witness held that day. That may leave out plots that are
// too far off to touch a neighbor.
pub data Testimony { outcome: Outcome, witness_land: List<Plot> }

// By walk id.
pub type Testimonies = Map<Text, Testimony>

// The walk that decided a side, and which of the side's two plots was walked.
pub data Decider { walk_id: Text, plot_id: Text, starts: Moment }

pub type Ruling = open | agreed(Decider) | disputed(Decider)
pub type Status = open | settled | disputed

// Where `plot` stands on its side with `beyond`.
pub fn ruling(walks: Testimonies, plot: Plot, beyond: Plot) -> Ruling {
  claim result.is_true(walks, plot, beyond)

  // The latest walk to dispute it, the latest to agree it, and the latest whose agreement counts.
  var dispute: Decider? = none, truce: Decider? = none, agreement: Decider? = none
  for walk_id, testimony in walks {
    invariant if dispute is some(walk) {
      walk.names(walks) and gave(walks[walk.walk_id].outcome, :disputed, plot, beyond)
    }

    invariant if truce is some(walk) {
      walk.names(walks) and gave(walks[walk.walk_id].outcome, :agreed, plot, beyond)
    }

    invariant if agreement is some(walk) {
      walk.names(walks) and agreed_for(walks[walk.walk_id], plot, beyond)
    }

    invariant every id, done in walks {
      _rest.has(id)
        or ((if gave(done.outcome, :disputed, plot, beyond) { is_as_late(dispute, done.outcome) })
          and (if gave(done.outcome, :agreed, plot, beyond) { is_as_late(truce, done.outcome) })
          and if agreed_for(done, plot, beyond) { is_as_late(agreement, done.outcome) })
    }

    outcome = testimony.outcome
    match outcome.verdict_between(plot.id, beyond.id) {
      :not_walked => {}
      :disputed => dispute = later(dispute, walk_id, outcome)
      :agreed => {
        truce = later(truce, walk_id, outcome)
        if testimony.counts_for(plot, beyond) { agreement = later(agreement, walk_id, outcome) }
      }
    }
  }

  if agreement is some(walk) and walk.comes_after(dispute) { return :agreed(walk) }
  if truce is some(walk) and walk.comes_after(dispute) { return :open }
  if dispute is some(walk) { :disputed(walk) } else { :open }
}

// Nobody can witness for a plot that they border, though they may for the plot next door to it.
fn Testimony.counts_for(self, plot: Plot, beyond: Plot) -> Bool {
  if @outcome.still_has(plot, beyond) { return true }
  @outcome.still_has(beyond, plot) and not @outcome.survey.around.any(then => {
    then.id == plot.id and @witness_land.any(held => then.area.touches(held.area))
  })
}

fn later(so_far: Decider?, walk_id: Str, outcome: Outcome) -> Decider {
  walk = Decider { walk_id, plot_id: outcome.survey.plot.id, starts: outcome.starts }
  if so_far is some(other) and not walk.comes_after(other) { other } else { walk }
}

fn Decider.comes_after(self, other: Decider?) -> Bool {
  walk = other else return true
  walk.starts < @starts
}

// Whether its present holder has walked it, as it's now drawn, with a witness.
pub fn is_walked(walks: Testimonies, plot: Plot) -> Bool {
  claim result == was_walked(walks, plot)

  walks.any((_, walk) => {
    outcome = walk.outcome
    then = outcome.survey.plot
    then.id == plot.id
      and then.holder_id == plot.holder_id
      and then.area == plot.area
      and outcome.came.has(plot.holder_id)
      and outcome.witness_id is not none
  })
}

// `rulings` has one for each side that the plot has today.
pub fn status(rulings: [Ruling], is_walked: Bool) -> Status {
  if rulings.any(it => it is :disputed(_)) { return :disputed }
  if is_walked and rulings.all(it => it is :agreed(_)) { :settled } else { :open }
}

// ## What the claims mean

spec fn gave(outcome: Outcome, verdict: Verdict, plot: Plot, beyond: Plot) -> Bool {
  walked = outcome.survey.plot.id
  (walked == plot.id and outcome.verdicts.get(beyond.id) == verdict)
    or (walked == beyond.id and outcome.verdicts.get(plot.id) == verdict)
}

// A walk of `walked` agreed the side, with today's holders and along today's stretch.
spec fn agreed_as_it_is(outcome: Outcome, walked: Plot, beyond: Plot) -> Bool {
  then = outcome.survey.plot
  then.id == walked.id
    and then.holder_id == walked.holder_id
    and outcome.verdicts.get(beyond.id) == some(Verdict.agreed)
    and any other in outcome.survey.around {
      other.id == beyond.id
        and other.holder_id == beyond.holder_id
        and then.area.shared_edge(other.area) == walked.area.shared_edge(beyond.area)
    }
}

// It was agreed on the plot's own walk, or next door before a witness who didn't border the plot.
spec fn agreed_for(walk: Testimony, plot: Plot, beyond: Plot) -> Bool {
  agreed_as_it_is(walk.outcome, plot, beyond)
    or (agreed_as_it_is(walk.outcome, beyond, plot)
      and every then in walk.outcome.survey.around, held in walk.witness_land {
        if then.id == plot.id { not then.area.touches(held.area) }
      })
}

spec fn still_disputes(walk: Testimony, walks: Testimonies, plot: Plot, beyond: Plot) -> Bool {
  gave(walk.outcome, :disputed, plot, beyond) and every _, other in walks {
    if gave(other.outcome, :agreed, plot, beyond) { other.outcome.starts <= walk.outcome.starts }
  }
}

// No two walks start together. If they could, a dispute would win.
pub spec fn still_agrees(walk: Testimony, walks: Testimonies, plot: Plot, beyond: Plot) -> Bool {
  agreed_for(walk, plot, beyond) and every _, other in walks {
    if gave(other.outcome, :disputed, plot, beyond) { other.outcome.starts < walk.outcome.starts }
  }
}

pub spec fn is_disputed(walks: Testimonies, plot: Plot, beyond: Plot) -> Bool {
  any _, walk in walks { still_disputes(walk, walks, plot, beyond) }
}

pub spec fn is_agreed(walks: Testimonies, plot: Plot, beyond: Plot) -> Bool {
  any _, walk in walks { still_agrees(walk, walks, plot, beyond) }
}

pub spec fn was_walked(walks: Testimonies, plot: Plot) -> Bool {
  any _, walk in walks {
    Plot { id, holder_id, area, .. } = walk.outcome.survey.plot
    (id, holder_id, area) == (plot.id, plot.holder_id, plot.area)
      and walk.outcome.came.has(holder_id)
      and walk.outcome.witness_id is not none
  }
}

pub spec fn Ruling.is_true(self, walks: Testimonies, plot: Plot, beyond: Plot) -> Bool {
  (self is :agreed(_)) == is_agreed(walks, plot, beyond)
    and (self is :disputed(_)) == is_disputed(walks, plot, beyond)
    and match self {
      :open => true
      :agreed(walk) => walk.names(walks) and still_agrees(walks[walk.walk_id], walks, plot, beyond)
      :disputed(walk) =>
        walk.names(walks) and still_disputes(walks[walk.walk_id], walks, plot, beyond)
    }
}

spec fn Decider.names(self, walks: Testimonies) -> Bool {
  walks.get(@walk_id) is some(walk)
    and walk.outcome.survey.plot.id == @plot_id
    and walk.outcome.starts == @starts
}

spec fn is_as_late(latest: Decider?, outcome: Outcome) -> Bool {
  latest is some(walk) and outcome.starts <= walk.starts
}
