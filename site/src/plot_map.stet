// A plot's own map, with each side as it stands today.
import ../../src/plots { Patch }
import ../../src/settlement { Ruling }
import ../../src/standings { Boundary, Dossier }
import ./boundary_map { BoundaryMap, DrawnSide, Stroke }
import ./holders
import ./name_tags
import ./name_tags { Label, Tag }
import ./short_names
import ./standing_marks
import ./wording

pub view PlotMap(dossier: Dossier, village: List<Patch>) {
  live tally = dossier.tally
  live tags = tags_of(dossier)

  <BoundaryMap
    plot={@tally.patch}
    sides={dossier.boundaries.map(drawn)}
    tags={@tags}
    village={village}
    label="Map of {@tally.patch.name}. {wording.sides_agreed(@tally.agreed, @tally.sides)}."
  />
}

fn drawn(side: Boundary) -> DrawnSide {
  Boundary { edge, beyond, ruling, .. } = side
  title = "{wording.side(edge, beyond)}. {standing_marks.side_label(ruling)}"
  DrawnSide { edge, beyond, stroke: stroke_for(ruling), title }
}

table stroke_for(ruling: Ruling) -> Stroke {
  :agreed(_)   => :agreed
  :disputed(_) => :disputed
  :open        => :open
}

pub view PlotLegend(dossier: Dossier) {
  <p class="row muted legend">
    <span class="agreed">"Agreed"</span>
    <span class="disputed">"Disputed"</span>
    <span class="open">"Open"</span>
    if dossier.boundaries.sum(it => it.edge.length()) < dossier.tally.patch.area.perimeter() {
      <span>"No plot recorded beyond"</span>
    }
  </p>
}

// They name today's holders. If room is short, the sides that aren't agreed get it first.
fn tags_of(dossier: Dossier) -> List<Tag> {
  plot = dossier.tally.patch
  patches = [plot] + dossier.boundaries.map(it => copy it.beyond)
  called = short_names.shortened(holders.of(patches))
  sides = dossier.boundaries.map(it => {
    (it.edge, Label { text: called[it.beyond.holder_id], goes_first: it.ruling is not :agreed(_) })
  })

  name_tags.arranged(plot.area, Label { text: called[plot.holder_id] }, none, sides)
}
