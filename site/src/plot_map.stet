// A plot's own map, with each side as it stands today. It's drawn as a past walk's is.
import ../../src/outcome { Verdict }
import ../../src/plots { Patch }
import ../../src/settlement { Ruling }
import ../../src/standings { Dossier }
import ./name_tags
import ./name_tags { Label, Tag }
import ./patchwork { Sun }
import ./short_names
import ./sketch
import ./standing_marks
import ./walk_map { Ground, Pointer, Stakes, VerdictLine }
import ./wording

pub view PlotMap(dossier: Dossier, village: List<Patch>) {
  live tally = dossier.tally
  live frame = sketch.frame_around(@tally.patch.area)
  live scale = name_tags.scale_in(@frame)
  live tags = tags_of(dossier)

  <svg
    class="map"
    viewBox={@frame.view_box()}
    role="img"
    aria-label="Map of {@tally.patch.name}. {wording.sides_agreed(@tally.agreed, @tally.sides)}."
  >
    <Ground
      frame={@frame}
      plot={@tally.patch}
      neighbors={dossier.boundaries.map(it => copy it.beyond)}
      village={village}
    />
    for side in dossier.boundaries key side.beyond.id {
      <VerdictLine
        edge={side.edge}
        verdict={drawn_as(side.ruling)}
        title="{wording.side(side.edge, side.beyond)}. {standing_marks.side_label(side.ruling)}"
        scale={@scale}
      />
    }
    for side in dossier.boundaries key side.beyond.id { <Stakes edge={side.edge} scale={@scale}/> }
    <Sun frame={@frame}/>
    for i, tag in @tags key i { <PlainTag tag={tag} scale={@scale}/> }
    for i, line in @tags.filter_map(tag => tag.pointer) key i {
      <Pointer line={line} scale={@scale}/>
    }
  </svg>
}

table drawn_as(ruling: Ruling) -> Verdict {
  :agreed(_)   => :agreed
  :disputed(_) => :disputed
  :open        => :not_walked
}

pub view PlotLegend(dossier: Dossier) {
  <p class="row muted legend">
    <span class="agreed">"Agreed"</span>
    <span class="disputed">"Disputed"</span>
    <span class="not_walked">"Open"</span>
    if dossier.boundaries.sum(it => it.edge.length()) < dossier.tally.patch.area.perimeter() {
      <span>"No plot recorded beyond"</span>
    }
  </p>
}

// They name today's holders. If room is short, the sides that aren't agreed get it first.
fn tags_of(dossier: Dossier) -> List<Tag> {
  plot = dossier.tally.patch
  patches = [plot] + dossier.boundaries.map(it => copy it.beyond)
  called = short_names.shortened(Map.of(patches, it => (copy it.holder_id, copy it.holder)))
  sides = dossier.boundaries.map(it => {
    (it.edge, Label { text: called[it.beyond.holder_id], is_covered: it.ruling is :agreed(_) })
  })

  name_tags.arranged(
    plot.area,
    Label { text: called[plot.holder_id], is_covered: true },
    none,
    sides,
  )
}

view PlainTag(tag: Tag, scale: F64) {
  <g class="tag plain-tag" transform="translate({tag.at.x} {tag.at.y}) scale({scale})">
    <rect x={-tag.width / 2.0} y="-9" width={tag.width} height="18" rx="9"/>
    <text>{tag.label.text}</text>
  </g>
}
