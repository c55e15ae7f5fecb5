// Turns the map's grid into a drawing. Each corner of a square is nudged a little, always the same
// way, so that fields look hand-drawn and neighbors still meet exactly.
import ../../share/land
import ../../share/land { Area, Edge }

// The width of a square, in the drawing's units.
pub const unit = 40.0

pub data Spot { x: F64, y: F64 }
pub data Segment { from: Spot, to: Spot }

pub fn Spot.distance_to(self, other: Spot) -> F64 { (@x - other.x).hypot(@y - other.y) }

pub fn Segment.at(self, part: F64) -> Spot {
  Spot { x: @from.x + (@to.x - @from.x) * part, y: @from.y + (@to.y - @from.y) * part }
}

pub fn Segment.nearest_to(self, spot: Spot) -> Spot {
  (across, down) = (@to.x - @from.x, @to.y - @from.y)
  along = (spot.x - @from.x) * across + (spot.y - @from.y) * down
  @at((along / (across * across + down * down)).clamp(0.0, 1.0))
}

pub fn Segment.comes_within(self, gap: F64, other: Segment) -> Bool {
  if @ends_before(other, gap) or other.ends_before(self, gap) { return false }
  (@parts_the_ends_of(other) and other.parts_the_ends_of(self))
    or min(@distance_to_an_end_of(other), other.distance_to_an_end_of(self)) < gap
}

// Whether all of it is to the west of the other, or to the north. That rules out most pairs
// quickly.
fn Segment.ends_before(self, other: Segment, gap: F64) -> Bool {
  max(@from.x, @to.x) + gap <= min(other.from.x, other.to.x)
    or max(@from.y, @to.y) + gap <= min(other.from.y, other.to.y)
}

fn Segment.distance_to_an_end_of(self, other: Segment) -> F64 {
  min(other.from.distance_to(@nearest_to(other.from)), other.to.distance_to(@nearest_to(other.to)))
}

fn Segment.parts_the_ends_of(self, other: Segment) -> Bool {
  @has_on_its_right(other.from) != @has_on_its_right(other.to)
}

fn Segment.has_on_its_right(self, spot: Spot) -> Bool {
  (@to.x - @from.x) * (spot.y - @from.y) > (@to.y - @from.y) * (spot.x - @from.x)
}

// The part of the drawing that a map shows.
pub data Frame { left: F64, top: F64, width: F64, height: F64 }

// A number from -1 to 1 that looks random, and is the same each time.
pub fn noise(x: Int, y: Int) -> F64 {
  F64((x * x * 31 + y * y * 17 + x * y * 13 + x * 7 + y * 3).floor_mod(41)) / 20.0 - 1.0
}

pub fn corner(x: Int, y: Int) -> Spot {
  (across, down) = (F64(x), F64(y))
  Spot {
    x: unit * across + 7.0 * (down * 0.55 + across * 0.3).sin() + 1.8 * noise(x, y),
    y: unit * down + 7.0 * (across * 0.5 - down * 0.25).cos() + 1.8 * noise(y + 5, x),
  }
}

fn midway(a: Spot, b: Spot) -> Spot { Spot { x: (a.x + b.x) / 2.0, y: (a.y + b.y) / 2.0 } }

// The middle of a block of squares, or of a line if the block has no width or no height.
fn middle(left: Int, top: Int, right: Int, bottom: Int) -> Spot {
  (x, y) = (left + right, top + bottom)
  midway(corner(x / 2, y / 2), corner((x + 1) / 2, (y + 1) / 2))
}

pub fn center(area: Area) -> Spot { middle(area.left, area.top, area.right, area.bottom) }

// `part` is how much of the way along it, from 0 to just under 1.
pub fn spot_on(edge: Edge, part: F64) -> Spot {
  (spots, squares) = (corners_on(edge), part * F64(edge.length()))
  whole = squares.floor().to_int() else never
  Segment { from: spots[whole], to: spots[whole + 1] }.at(squares - F64(whole))
}

pub data Piece { middle: Spot, length: F64 }

// Cuts an edge into pieces that are no longer than this.
pub fn pieces_of(edge: Edge, longest: F64) -> List<Piece> {
  corners = corners_on(edge)
  var pieces = List<Piece>()
  for i in 1..corners.size {
    (from, to) = (corners[i - 1], corners[i])
    count = (from.distance_to(to) / longest).ceil()
    length = from.distance_to(to) / count
    for nth in 0..(count.to_int() else never) {
      pieces.push(Piece { middle: Segment { from, to }.at((F64(nth) + 0.5) / count), length })
    }
  }

  pieces
}

// An area's corners, as a <polygon> takes them.
pub fn outline(area: Area) -> Text {
  var spots = List<Spot>()
  for x in area.left..area.right { spots.push(corner(x, area.top)) }
  for y in area.top..area.bottom { spots.push(corner(area.right, y)) }
  for x in reverse area.left..area.right { spots.push(corner(x + 1, area.bottom)) }
  for y in reverse area.top..area.bottom { spots.push(corner(area.left, y + 1)) }
  points(spots)
}

// The same for a <polyline> along an edge.
pub fn line(edge: Edge) -> Text { points(corners_on(edge)) }

fn corners_on(edge: Edge) -> List<Spot> {
  var spots = List<Spot>()
  for x in edge.from.x..=edge.to.x {
    for y in edge.from.y..=edge.to.y { spots.push(corner(x, y)) }
  }

  spots
}

fn points(spots: [Spot]) -> Text {
  spots.map(spot => "{spot.x.to_fixed(1)},{spot.y.to_fixed(1)}").join(" ")
}

// Every square of the map, row by row.
pub fn squares() -> List<Area> {
  var all = List<Area>()
  for y in 0..land.rows {
    for x in 0..land.columns {
      all.push(Area { left: x, top: y, right: x + 1, bottom: y + 1 })
    }
  }

  all
}

pub const whole_village = Frame {
  left: -0.5 * unit,
  top: -0.5 * unit,
  width: F64(land.columns + 1) * unit,
  height: F64(land.rows + 1) * unit,
}

pub fn Frame.view_box(self) -> Text { "{@left} {@top} {@width} {@height}" }

// Whether any of an area may be in the frame. A list of walks has many maps, so each draws no more
// than that. The margin allows for the nudges.
pub fn Frame.shows(self, area: Area) -> Bool {
  F64(area.right + 1) * unit > @left
    and F64(area.left - 1) * unit < @left + @width
    and F64(area.bottom + 1) * unit > @top
    and F64(area.top - 1) * unit < @top + @height
}

// The plot fills less than half of its frame, which leaves room for the tags around it.
pub fn frame_around(area: Area) -> Frame {
  squares = max(3, max(area.right - area.left, area.bottom - area.top))
  width = 2.35 * F64(squares) * unit
  (middle, height) = (center(area), width * 0.78)
  Frame { left: middle.x - width / 2.0, top: middle.y - height / 2.0, width, height }
}
