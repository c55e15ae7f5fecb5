// A walk's own map. Each side is green once its neighbor has signed up. Until then it's red and
// dashed, so that it can be told apart without its color.
import ../../share/land { Area }
import ../../src/plots { Patch }
import ../../src/walks { Sheet, Side }
import ./name_tags
import ./name_tags { short_name, tag_width }
import ./patchwork { Bush, Land, Sun }
import ./sketch
import ./sketch { Frame, Spot }
import ./wording

// Name tags are sized for a map of this width, and scaled for any other.
const usual_width = 320.0

// `village` is only the backdrop. The plots that matter are drawn over it, as the walk has them.
pub view WalkMap(sheet: Sheet, village: List<Patch>) {
  live frame = frame_around(sheet.plot.area)
  live scale = @frame.width / usual_width
  live spots =
    name_tags.spots(sheet.sides.map(side => (side.edge, short_name(side.beyond.holder))), @scale)

  <svg
    class="map walk-map"
    viewBox={@frame.view_box()}
    role="img"
    aria-label="Map of {sheet.plot.name}. {wording.progress(sheet)}"
  >
    <Bush frame={@frame}/>
    for patch in village if @frame.shows(patch.area) { <Land crop={patch.crop} area={patch.area}/> }
    <rect class="haze" x={@frame.left} y={@frame.top} width={@frame.width} height={@frame.height}/>
    for side in sheet.sides key side.beyond.id {
      <Land crop={side.beyond.crop} area={side.beyond.area}/>
    }
    <Land crop={sheet.plot.crop} area={sheet.plot.area}/>
    <polygon class="boundary" points={sketch.outline(sheet.plot.area)} stroke-width={2.0 * @scale}/>
    for side in sheet.sides key side.beyond.id { <SideLine side={side} scale={@scale}/> }
    for side in sheet.sides key side.beyond.id { <Stakes side={side} scale={@scale}/> }
    <Sun frame={@frame}/>
    for i, side in sheet.sides key side.beyond.id {
      <Tag
        label={short_name(side.beyond.holder)}
        is_covered={side.is_covered}
        at={@spots[i]}
        scale={@scale}
      />
    }
    <Tag
      label={short_name(sheet.plot.holder)}
      is_covered={sheet.is_holder_coming}
      at={sketch.center(sheet.plot.area)}
      scale={@scale}
    />
    <WitnessTag sheet={sheet} frame={@frame} scale={@scale}/>
  </svg>
}

view SideLine(side: Side, scale: F64) {
  live points = sketch.line(side.edge)

  <polyline class="casing" points={@points} stroke-width={9.0 * scale}/>
  <polyline
    class="edge"
    class.covered={side.is_covered}
    points={@points}
    stroke-width={(if side.is_covered { 6.0 } else { 4.0 }) * scale}
    stroke-dasharray={if side.is_covered { "none" } else { "{3.0 * scale} {7.0 * scale}" }}
  >
    <title>"{side.edge.direction.label}: {side.beyond.holder}"</title>
  </polyline>
}

// They show where one side ends and the next begins.
view Stakes(side: Side, scale: F64) {
  for i, end in [side.edge.from, side.edge.to] key i {
    at = sketch.corner(end.x, end.y)
    <circle class="stake" cx={at.x} cy={at.y} r={4.2 * scale} stroke-width={1.6 * scale}/>
  }
}

view WitnessTag(sheet: Sheet, frame: Frame, scale: F64) {
  live label = if sheet.witness is some(witness) {
    "Witness: {short_name(witness.name)}"
  } else {
    "No witness"
  }

  live at = Spot {
    x: frame.left + (7.0 + tag_width(@label) / 2.0) * scale,
    y: frame.top + frame.height - 16.0 * scale,
  }

  <Tag label={@label} is_covered={sheet.witness is not none} at={@at} scale={scale}/>
}

view Tag(label: Str, is_covered: Bool, at: Spot, scale: F64) {
  live width = tag_width(label)

  <g class="tag" class.covered={is_covered} transform="translate({at.x} {at.y}) scale({scale})">
    <rect x={-@width / 2.0} y="-9" width={@width} height="18" rx="9"/>
    <g transform="translate({10.0 - @width / 2.0} 0)">
      // A tick, or a door to knock on.
      <path
        d={if is_covered { "M-3.2 0l2.4 2.6 4-5" } else { "M-3 4v-5a3 3 0 0 1 6 0v5zM1 1v.1" }}
      />
    </g>
    <text x="5.5">{label}</text>
  </g>
}

// The plot fills less than half of its frame, which leaves room for the tags around it.
pub fn frame_around(area: Area) -> Frame {
  squares = max(3, max(area.right - area.left, area.bottom - area.top))
  width = 2.35 * F64(squares) * sketch.unit
  (middle, height) = (sketch.center(area), width * 0.78)
  Frame { left: middle.x - width / 2.0, top: middle.y - height / 2.0, width, height }
}
