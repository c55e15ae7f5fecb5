// Plots, and how each villager is tied to one by the land that they hold.
must only panic explicitly

import ../share/land { Area, Crop, Edge }

pub type PlotName = Text
  where not it.is_blank() and it.char_count() <= 40, "Enter a name of up to 40 characters."

pub data Plot { id: Text, name: PlotName, holder_id: Text, crop: Crop, area: Area }

// A plot, and the others that touch it. Each walk keeps one, so a past walk still shows the land
// as it was that day.
pub data Survey { plot: Plot, around: List<Plot> }

pub fn Survey.of(plot: Plot, village: [Plot]) -> Survey {
  claim result.plot == plot
  claim every other in result.around { village.has(other) and other.id != plot.id }
  claim every other in village {
    if other.id != plot.id { result.around.has(other) == plot.area.touches(other.area) }
  }

  Survey {
    plot,
    around: village.filter(other => other.id != plot.id and plot.area.touches(other.area)),
  }
}

// The plots that touch those around a walked one. They say who was independent of each neighbor.
pub data Outskirts { plots: List<Plot> }

pub fn Survey.outskirts(self, village: [Plot]) -> Outskirts {
  claim every plot in result.plots { village.has(plot) }
  claim every plot in village, other in @around {
    if other.area.touches(plot.area) { result.plots.has(plot) }
  }

  Outskirts { plots: village.filter(plot => @around.any(other => other.area.touches(plot.area))) }
}

// Someone who holds several plots has the first of these that applies.
pub type Tie = holder | neighbor | at_corner | independent

pub fn Survey.tie_of(self, villager_id: Str) -> Tie {
  spec holds_it = @plot.holder_id == villager_id
  claim (result is :holder) == holds_it
  claim (result is :neighbor)
    == (not holds_it and any other in @around {
      other.holder_id == villager_id and @plot.area.shared_edge(other.area) is not none
    })

  claim (result is :independent)
    == (not holds_it and every other in @around { other.holder_id != villager_id })

  if @plot.holder_id == villager_id { return :holder }
  if @around.any(other => other.holder_id == villager_id and @is_side(other)) { return :neighbor }
  if @around.any(other => other.holder_id == villager_id) { :at_corner } else { :independent }
}

pub fn Survey.is_side(self, other: Plot) -> Bool { @plot.area.shared_edge(other.area) is not none }

pub data Side { edge: Edge, beyond: Plot }

// The sides in the order that they're walked.
pub fn Survey.sides(self) -> List<Side> {
  // Each plot along the boundary is there once, with the stretch that it shares, and no other is.
  claim result.size == @around.count(other => @is_side(other))
  claim every other in @around {
    if @is_side(other) {
      any side in result { side.beyond == other }
    }
  }

  claim every side in result {
    @around.has(side.beyond) and @plot.area.shared_edge(side.beyond.area) == side.edge
  }

  sides =
    @around.filter_map(beyond => Side { edge: try @plot.area.shared_edge(beyond.area), beyond })
  sides.sorted_by(side => side.edge.walking_order())
}
