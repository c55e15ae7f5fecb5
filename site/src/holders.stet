// The people who hold a plot and those along its sides. Each of these maps has their names by
// villager id, so someone who holds several of the plots is there once, where the first of them
// comes.
import ../../src/plots { Patch }
import ../../src/walks { Sheet }

pub fn of(plots: [Patch]) -> Map<Text, Text> {
  Map.of(plots, plot => (copy plot.holder_id, copy plot.holder))
}

// The holder, and then the neighbors.
pub fn needed(sheet: Sheet) -> Map<Text, Text> {
  of([sheet.plot] + sheet.sides.map(side => copy side.beyond))
}

// Those of them who haven't signed up.
pub fn missing(sheet: Sheet) -> Map<Text, Text> {
  uncovered = sheet.sides.filter(side => not side.is_covered).map(side => copy side.beyond)
  of(if sheet.is_holder_coming { uncovered } else { [sheet.plot] + uncovered })
}
