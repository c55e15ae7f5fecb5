// Where the plots stand today, as their screens show it.
import calls
import fields
import time
import unicode
import server/backend { ServerZone, User }
import ../share/land { Edge }
import ./access
import ./access { Viewer }
import ./plots { Patch }
import ./settlement { Outcomes, Ruling, Status }
import ./state { State }
import ./survey { Plot, Survey }

// A line of the village's table.
pub data Tally { patch: Patch, status: Status, agreed: Int, sides: Int }

pub Tally is fields.Fields

// `decided_on` is the day of the ruling's walk, if it has one.
pub data Boundary { edge: Edge, beyond: Patch, ruling: Ruling, decided_on: time.Date? }

pub data Dossier { tally: Tally, boundaries: List<Boundary>, is_walked: Bool }

// By name.
export query list(user: User, db: State) -> List<Tally> { tallies(db, access.viewer(db, user)) }

export query one(user: User, db: State, zone: ServerZone, plot_id: Text) -> Dossier {
  viewer = access.viewer(db, user)
  (village, outcomes) = (access.plots(db, viewer), access.outcomes(db, viewer))
  plot = village.first_where(it => it.id == plot_id)
    else fail calls.not_found("That plot has been removed.")
  boundaries = Survey.of(plot, village).sides().map(side => {
    ruling = settlement.ruling(outcomes, plot, side.beyond)
    decided_on = if ruling is :agreed(walk) | :disputed(walk) {
      some(zone.to_local(walk.starts).date)
    } else {
      none
    }

    Boundary { edge: side.edge, beyond: plots.patch(db, viewer, side.beyond), ruling, decided_on }
  })

  Dossier {
    tally: tally(db, viewer, outcomes, village, plot),
    boundaries,
    is_walked: settlement.is_walked(outcomes, plot),
  }
}

pub fn tallies(db: State, viewer: Viewer) -> List<Tally> {
  (village, outcomes) = (access.plots(db, viewer), access.outcomes(db, viewer))
  found = village.map(plot => tally(db, viewer, outcomes, village, plot))
  found.sorted_by(it => unicode.name_key(it.patch.name))
}

fn tally(db: State, viewer: Viewer, outcomes: Outcomes, village: [Plot], plot: Plot) -> Tally {
  neighbors = village.filter(other => plot.area.shared_edge(other.area) is not none)
  rulings = neighbors.map(beyond => settlement.ruling(outcomes, plot, beyond))
  Tally {
    patch: plots.patch(db, viewer, plot),
    status: settlement.status(rulings, settlement.is_walked(outcomes, plot)),
    agreed: rulings.count(it => it is :agreed(_)),
    sides: rulings.size,
  }
}
