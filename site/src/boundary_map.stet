// The map of one plot, with its sides and their name tags. walk_map.stet and plot_map.stet say what
// those show.
import ../../share/land { Edge }
import ../../src/plots { Patch }
import ./name_tags
import ./name_tags { Presence, Tag }
import ./patchwork { Bush, Land, Sun }
import ./sketch
import ./sketch { Frame, Segment }

// How a side is drawn, so that it can be told apart without its color. `dashes` has the length of a
// dash and of a gap. A name here is also a class in style.css.
pub table Stroke | width: F64 | dashes: (F64, F64)? {
  signed_up      | 6.0        | none
  awaited        | 4.0        | (3.0, 7.0)
  agreed         | 6.0        | none
  disputed       | 11.0       | (3.5, 2.5)
  not_walked     | 2.5        | (0.0, 5.0)
  open           | 2.5        | (0.0, 5.0)
}

pub data DrawnSide { edge: Edge, beyond: Patch, stroke: Stroke, title: Text }

pub view BoundaryMap(
  plot: Patch,
  sides: List<DrawnSide>,
  tags: List<Tag>,
  village: List<Patch>,
  label: Str,
) {
  live frame = sketch.frame_around(plot.area)
  live scale = name_tags.scale_in(@frame)

  <svg class="map" viewBox={@frame.view_box()} role="img" aria-label={label}>
    <Ground frame={@frame} plot={plot} sides={sides} village={village}/>
    // A line fades from one stroke to the next, but not from a sign-up into an outcome.
    for side in sides key (side.beyond.id, side.stroke is :signed_up | :awaited) {
      <SideLine side={side} scale={@scale}/>
    }
    for side in sides key side.beyond.id { <Stakes edge={side.edge} scale={@scale}/> }
    <Sun frame={@frame}/>
    for i, tag in tags key i { <NameTag tag={tag} scale={@scale}/> }
    for i, line in tags.filter_map(tag => tag.pointer) key i {
      <Pointer line={line} scale={@scale}/>
    }
  </svg>
}

// `village` is only the backdrop. The plots that matter are drawn over it, since a past walk has
// them as they were that day.
view Ground(frame: Frame, plot: Patch, sides: List<DrawnSide>, village: List<Patch>) {
  live scale = name_tags.scale_in(frame)

  <Bush frame={frame}/>
  for patch in village if frame.shows(patch.area) { <Land crop={patch.crop} area={patch.area}/> }
  <rect class="haze" x={frame.left} y={frame.top} width={frame.width} height={frame.height}/>
  for side in sides key side.beyond.id { <Land crop={side.beyond.crop} area={side.beyond.area}/> }
  <Land crop={plot.crop} area={plot.area}/>
  <polygon class="boundary" points={sketch.outline(plot.area)} stroke-width={2.0 * @scale}/>
}

view SideLine(side: DrawnSide, scale: F64) {
  live points = sketch.line(side.edge)

  <polyline class="casing" points={@points} stroke-width={9.0 * scale}/>
  <polyline
    class="edge {side.stroke.name}"
    points={@points}
    stroke-width={side.stroke.width * scale}
    stroke-dasharray={match side.stroke.dashes {
      some((dash, gap)) => "{dash * scale} {gap * scale}"
      none => "none"
    }}
  >
    <title>{side.title}</title>
  </polyline>
}

// They show where one side ends and the next begins.
view Stakes(edge: Edge, scale: F64) {
  for i, end in [edge.from, edge.to] key i {
    at = sketch.corner(end.x, end.y)
    <circle class="stake" cx={at.x} cy={at.y} r={4.2 * scale} stroke-width={1.6 * scale}/>
  }
}

view NameTag(tag: Tag, scale: F64) {
  live presence = tag.label.presence

  <g
    class="tag"
    class.ticked={@presence is some(:signed_up | :came)}
    class.plain-tag={@presence is none}
    transform="translate({tag.at.x} {tag.at.y}) scale({scale})"
  >
    <rect x={-tag.width / 2.0} y="-9" width={tag.width} height="18" rx="9"/>
    if @presence is some(shown) {
      <g transform="translate({10.0 - tag.width / 2.0} 0)"><path d={sign(shown)}/></g>
      <text x="5.5">{tag.label.text}</text>
    } else {
      <text>{tag.label.text}</text>
    }
  </g>
}

table sign(presence: Presence) -> Str {
  :signed_up or :came => "M-3.2 0l2.4 2.6 4-5"               // a tick
  :awaited            => "M-3 4v-5a3 3 0 0 1 6 0v5zM1 1v.1"  // a door to knock on
  :absent             => "M-2.6-2.6l5.2 5.2m0-5.2l-5.2 5.2"  // a cross
}

// It's drawn over the tags, since the holder's can lie over the spot where it starts.
view Pointer(line: Segment, scale: F64) {
  <g class="pointer" stroke-width={1.3 * scale}>
    <line x1={line.from.x} y1={line.from.y} x2={line.to.x} y2={line.to.y}/>
    <circle cx={line.from.x} cy={line.from.y} r={1.6 * scale}/>
  </g>
}
