// Where each side and each plot stands today, by the latest version of every outcome. Nothing is
// saved, so a correction or a change to the land shows at once.
must only panic explicitly

import ./outcome { Outcome, Verdict }
import ./survey { Plot }

// By walk id.
pub type Outcomes = Map<Text, Outcome>

// The walk that decided a side.
pub data Decider { walk_id: Text, starts: Moment }

pub type Ruling = open | agreed(Decider) | disputed(Decider)
pub type Status = open | settled | disputed

// Where `plot` stands on its side with `beyond`.
pub fn ruling(outcomes: Outcomes, plot: Plot, beyond: Plot) -> Ruling {
  // The latest walk to dispute it, the latest to agree it, and the latest whose agreement fits.
  var dispute: Decider? = none, truce: Decider? = none, agreement: Decider? = none
  for walk_id, outcome in outcomes {
    match outcome.verdict_between(plot.id, beyond.id) {
      :not_walked => {}
      :disputed => dispute = later(dispute, walk_id, outcome)
      :agreed => {
        truce = later(truce, walk_id, outcome)
        if outcome.still_has(plot, beyond) { agreement = later(agreement, walk_id, outcome) }
      }
    }
  }

  if agreement is some(walk) and walk.comes_after(dispute) { return :agreed(walk) }
  if truce is some(walk) and walk.comes_after(dispute) { return :open }
  if dispute is some(walk) { :disputed(walk) } else { :open }
}

fn later(so_far: Decider?, walk_id: Str, outcome: Outcome) -> Decider {
  walk = Decider { walk_id, starts: outcome.starts }
  if so_far is some(other) and not walk.comes_after(other) { other } else { walk }
}

fn Decider.comes_after(self, other: Decider?) -> Bool {
  walk = other else return true
  walk.starts < @starts
}

// Whether its present holder has walked it, as it's now drawn, with a witness.
pub fn is_walked(outcomes: Outcomes, plot: Plot) -> Bool {
  outcomes.any((_, outcome) => {
    then = outcome.survey.plot
    then.id == plot.id
      and then.holder_id == plot.holder_id
      and then.area == plot.area
      and outcome.came.has(plot.holder_id)
      and outcome.witness_id is not none
  })
}

// `rulings` has one for each side that the plot has today.
pub fn status(rulings: [Ruling], is_walked: Bool) -> Status {
  if rulings.any(it => it is :disputed(_)) { return :disputed }
  if is_walked and rulings.all(it => it is :agreed(_)) { :settled } else { :open }
}
