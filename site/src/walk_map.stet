// A walk's own map. Each side is green once its neighbor has signed up. Until then it's red and
// dashed, so that it can be told apart without its color.
import ../../src/plots { Patch }
import ../../src/walks { Sheet, Side }
import ./name_tags
import ./name_tags { Label, Tag }
import ./patchwork { Bush, Land, Sun }
import ./short_names
import ./sketch
import ./sketch { Segment }
import ./wording

// `village` is only the backdrop. The plots that matter are drawn over it, as the walk has them.
pub view WalkMap(sheet: Sheet, village: List<Patch>) {
  live frame = sketch.frame_around(sheet.plot.area)
  live scale = name_tags.scale_in(@frame)
  live tags = tags_of(sheet)

  <svg
    class="map walk-map"
    viewBox={@frame.view_box()}
    role="img"
    aria-label="Map of {sheet.plot.name}. {wording.progress(sheet)}"
  >
    <Bush frame={@frame}/>
    for patch in village if @frame.shows(patch.area) { <Land crop={patch.crop} area={patch.area}/> }
    <rect class="haze" x={@frame.left} y={@frame.top} width={@frame.width} height={@frame.height}/>
    for side in sheet.sides key side.beyond.id {
      <Land crop={side.beyond.crop} area={side.beyond.area}/>
    }
    <Land crop={sheet.plot.crop} area={sheet.plot.area}/>
    <polygon class="boundary" points={sketch.outline(sheet.plot.area)} stroke-width={2.0 * @scale}/>
    for side in sheet.sides key side.beyond.id { <SideLine side={side} scale={@scale}/> }
    for side in sheet.sides key side.beyond.id { <Stakes side={side} scale={@scale}/> }
    <Sun frame={@frame}/>
    for i, tag in @tags key i { <NameTag tag={tag} scale={@scale}/> }
    for i, line in @tags.filter_map(tag => tag.pointer) key i {
      <Pointer line={line} scale={@scale}/>
    }
  </svg>
}

view SideLine(side: Side, scale: F64) {
  live points = sketch.line(side.edge)

  <polyline class="casing" points={@points} stroke-width={9.0 * scale}/>
  <polyline
    class="edge"
    class.covered={side.is_covered}
    points={@points}
    stroke-width={(if side.is_covered { 6.0 } else { 4.0 }) * scale}
    stroke-dasharray={if side.is_covered { "none" } else { "{3.0 * scale} {7.0 * scale}" }}
  >
    <title>"{side.edge.direction.label}: {side.beyond.holder}"</title>
  </polyline>
}

// They show where one side ends and the next begins.
view Stakes(side: Side, scale: F64) {
  for i, end in [side.edge.from, side.edge.to] key i {
    at = sketch.corner(end.x, end.y)
    <circle class="stake" cx={at.x} cy={at.y} r={4.2 * scale} stroke-width={1.6 * scale}/>
  }
}

fn tags_of(sheet: Sheet) -> List<Tag> {
  called = short_names.shortened(names_on(sheet))
  witness = sheet.witness.map(it => "Witness: {called[it.id]}")
  name_tags.arranged(
    sheet.plot.area,
    Label { text: called[sheet.plot.holder_id], is_covered: sheet.is_holder_coming },
    Label { text: witness else "No witness", is_covered: sheet.witness is not none },
    sheet.sides.map(side => {
      (side.edge, Label { text: called[side.beyond.holder_id], is_covered: side.is_covered })
    }),
  )
}

// By villager id, so that someone with two sides is there once.
fn names_on(sheet: Sheet) -> Map<Text, Text> {
  var names = Map.of(sheet.sides, side => (copy side.beyond.holder_id, copy side.beyond.holder))
  names[sheet.plot.holder_id] = sheet.plot.holder
  if sheet.witness is some(witness) { names[witness.id] = witness.name }
  names
}

view NameTag(tag: Tag, scale: F64) {
  live is_covered = tag.label.is_covered

  <g
    class="tag"
    class.covered={@is_covered}
    transform="translate({tag.at.x} {tag.at.y}) scale({scale})"
  >
    <rect x={-tag.width / 2.0} y="-9" width={tag.width} height="18" rx="9"/>
    <g transform="translate({10.0 - tag.width / 2.0} 0)">
      // A tick, or a door to knock on.
      <path
        d={if @is_covered { "M-3.2 0l2.4 2.6 4-5" } else { "M-3 4v-5a3 3 0 0 1 6 0v5zM1 1v.1" }}
      />
    </g>
    <text x="5.5">{tag.label.text}</text>
  </g>
}

// It's drawn over the tags, since the holder's can hide the whole of a thin plot's side.
view Pointer(line: Segment, scale: F64) {
  <g class="pointer" stroke-width={1.3 * scale}>
    <line x1={line.from.x} y1={line.from.y} x2={line.to.x} y2={line.to.y}/>
    <circle cx={line.from.x} cy={line.from.y} r={1.6 * scale}/>
  </g>
}
