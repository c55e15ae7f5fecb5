// A walk's own map. Each side is green once its neighbor has signed up. Until then it's red and
// dashed, so that it can be told apart without its color. Once there's an outcome, it shows that.
import ../../share/land { Edge }
import ../../src/outcome { Verdict }
import ../../src/plots { Patch }
import ../../src/walks { Attendee, Sheet, Side }
import ./name_tags
import ./name_tags { Label, Tag }
import ./patchwork { Bush, Land, Sun }
import ./short_names
import ./sketch
import ./sketch { Frame, Segment }
import ./wording

pub view WalkMap(sheet: Sheet, village: List<Patch>) {
  live frame = sketch.frame_around(sheet.plot.area)
  live scale = name_tags.scale_in(@frame)
  live tags = tags_of(sheet)

  <svg
    class="map walk-map"
    viewBox={@frame.view_box()}
    role="img"
    aria-label="Map of {sheet.plot.name}. {wording.progress(sheet)}"
  >
    <Ground
      frame={@frame}
      plot={sheet.plot}
      neighbors={sheet.sides.map(side => copy side.beyond)}
      village={village}
    />
    for side in sheet.sides key side.beyond.id {
      if sheet.outcome is some(summary) {
        verdict = summary.verdicts.get(side.beyond.id) else :not_walked
        title = "{side.edge.direction.label}: {side.beyond.holder}. {wording.verdict(verdict)}"
        <VerdictLine edge={side.edge} verdict={verdict} title={title} scale={@scale}/>
      } else {
        <SideLine side={side} scale={@scale}/>
      }
    }
    for side in sheet.sides key side.beyond.id { <Stakes edge={side.edge} scale={@scale}/> }
    <Sun frame={@frame}/>
    for i, tag in @tags key i {
      <NameTag tag={tag} scale={@scale} has_outcome={sheet.outcome is not none}/>
    }
    for i, line in @tags.filter_map(tag => tag.pointer) key i {
      <Pointer line={line} scale={@scale}/>
    }
  </svg>
}

// `village` is only the backdrop. The plots that matter are drawn over it, since a past walk has
// them as they were that day.
pub view Ground(frame: Frame, plot: Patch, neighbors: List<Patch>, village: List<Patch>) {
  live scale = name_tags.scale_in(frame)

  <Bush frame={frame}/>
  for patch in village if frame.shows(patch.area) { <Land crop={patch.crop} area={patch.area}/> }
  <rect class="haze" x={frame.left} y={frame.top} width={frame.width} height={frame.height}/>
  for patch in neighbors { <Land crop={patch.crop} area={patch.area}/> }
  <Land crop={plot.crop} area={plot.area}/>
  <polygon class="boundary" points={sketch.outline(plot.area)} stroke-width={2.0 * @scale}/>
}

view SideLine(side: Side, scale: F64) {
  live points = sketch.line(side.edge)

  <polyline class="casing" points={@points} stroke-width={9.0 * scale}/>
  <polyline
    class="edge"
    class.covered={side.is_covered}
    points={@points}
    stroke-width={(if side.is_covered { 6.0 } else { 4.0 }) * scale}
    stroke-dasharray={if side.is_covered { "none" } else { "{3.0 * scale} {7.0 * scale}" }}
  >
    <title>"{side.edge.direction.label}: {side.beyond.holder}"</title>
  </polyline>
}

// An agreed side is solid, a disputed one is barred, and one that wasn't walked is finely dotted.
pub view VerdictLine(edge: Edge, verdict: Verdict, title: Str, scale: F64) {
  live points = sketch.line(edge)

  <polyline class="casing" points={@points} stroke-width={9.0 * scale}/>
  <polyline
    class="edge {verdict.name}"
    points={@points}
    stroke-width={
      scale * match verdict {
        :agreed => 6.0
        :disputed => 11.0
        :not_walked => 2.5
      }
    }
    stroke-dasharray={match verdict {
      :agreed => "none"
      :disputed => "{3.5 * scale} {2.5 * scale}"
      :not_walked => "0 {5.0 * scale}"
    }}
  >
    <title>{title}</title>
  </polyline>
}

// They show where one side ends and the next begins.
pub view Stakes(edge: Edge, scale: F64) {
  for i, end in [edge.from, edge.to] key i {
    at = sketch.corner(end.x, end.y)
    <circle class="stake" cx={at.x} cy={at.y} r={4.2 * scale} stroke-width={1.6 * scale}/>
  }
}

// A tag is green if its person has signed up, or once there's an outcome, if they came.
fn tags_of(sheet: Sheet) -> List<Tag> {
  if sheet.outcome?.took_place == false { return [] }
  witness = if sheet.outcome is some(summary) { summary.witness } else { sheet.witness }
  called = short_names.shortened(names_on(sheet, witness))
  witnessed = witness.map(it => "Witness: {called[it.id]}")
  name_tags.arranged(
    sheet.plot.area,
    label(sheet, called, sheet.plot.holder_id, sheet.is_holder_coming),
    Label { text: witnessed else "No witness", is_covered: witness is not none },
    sheet.sides.map(
      side => (side.edge, label(sheet, called, side.beyond.holder_id, side.is_covered))
    ),
  )
}

fn label(sheet: Sheet, called: Map<Text, Text>, id: Str, is_signed_up: Bool) -> Label {
  Label { text: called[id], is_covered: sheet.outcome?.came.has(id) else is_signed_up }
}

// By villager id, so that someone with two sides is there once.
fn names_on(sheet: Sheet, witness: Attendee?) -> Map<Text, Text> {
  var names = Map.of(sheet.sides, side => (copy side.beyond.holder_id, copy side.beyond.holder))
  names[sheet.plot.holder_id] = sheet.plot.holder
  if witness is some(it) { names[it.id] = it.name }
  names
}

view NameTag(tag: Tag, scale: F64, has_outcome: Bool) {
  live is_covered = tag.label.is_covered

  <g
    class="tag"
    class.covered={@is_covered}
    transform="translate({tag.at.x} {tag.at.y}) scale({scale})"
  >
    <rect x={-tag.width / 2.0} y="-9" width={tag.width} height="18" rx="9"/>
    <g transform="translate({10.0 - tag.width / 2.0} 0)">
      <path d={sign(@is_covered, has_outcome)}/>
    </g>
    <text x="5.5">{tag.label.text}</text>
  </g>
}

table sign(is_covered: Bool, has_outcome: Bool) -> Str {
  true  | _     => "M-3.2 0l2.4 2.6 4-5"               // a tick
  false | false => "M-3 4v-5a3 3 0 0 1 6 0v5zM1 1v.1"  // a door to knock on
  false | true  => "M-2.6-2.6l5.2 5.2m0-5.2l-5.2 5.2"  // a cross
}

// It's drawn over the tags, since the holder's can lie over the spot where it starts.
pub view Pointer(line: Segment, scale: F64) {
  <g class="pointer" stroke-width={1.3 * scale}>
    <line x1={line.from.x} y1={line.from.y} x2={line.to.x} y2={line.to.y}/>
    <circle cx={line.from.x} cy={line.from.y} r={1.6 * scale}/>
  </g>
}
