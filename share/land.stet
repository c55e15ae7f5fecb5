// The village's map is a grid of squares, and a plot is a block of them. The server works out who
// is whose neighbor from this, and the page draws it, so the two can't disagree.
must only panic explicitly

pub const columns = 20
pub const rows = 14

// Positions are of the lines between squares, counted from the north-west corner.
pub type X = Int where 0 <= it <= columns
pub type Y = Int where 0 <= it <= rows

pub data Point { x: X, y: Y }

pub data Area { left: X, top: Y, right: X, bottom: Y }
  where left < right and top < bottom, "West has to be less than east, and north less than south."

pub table Direction | label: Str {
  north             | "North"
  east              | "East"
  south             | "South"
  west              | "West"
}

// A straight stretch of a plot's boundary. `from` is its west or north end.
pub data Edge { direction: Direction, from: Point, to: Point }

pub table Crop | label: Str {
  maize        | "Maize"
  sunflowers   | "Sunflowers"
  beans        | "Beans"
  millet       | "Millet"
  orchard      | "Orchard"
  homestead    | "Homestead"
}

pub fn Area.has_square(self, x: Int, y: Int) -> Bool { @left <= x < @right and @top <= y < @bottom }

pub fn Area.overlaps(self, other: Area) -> Bool {
  claim every x: X, y: Y {
    if @has_square(x, y) and other.has_square(x, y) { result }
  }

  claim if result {
    (x, y) = (max(@left, other.left), max(@top, other.top))
    @has_square(x, y) and other.has_square(x, y)
  }

  @left < other.right and other.left < @right and @top < other.bottom and other.top < @bottom
}

// Whether the two have any point in common, even just a corner.
pub fn Area.touches(self, other: Area) -> Bool {
  claim every point: Point {
    if @has_point(point) and other.has_point(point) { result }
  }

  claim if result {
    point = Point { x: max(@left, other.left), y: max(@top, other.top) }
    @has_point(point) and other.has_point(point)
  }

  @left <= other.right and other.left <= @right and @top <= other.bottom and other.top <= @bottom
}

spec fn Area.has_point(self, point: Point) -> Bool {
  @left <= point.x <= @right and @top <= point.y <= @bottom
}

spec fn Edge.has_point(self, point: Point) -> Bool {
  @from.x <= point.x <= @to.x and @from.y <= point.y <= @to.y
}

// The stretch of this area's boundary that has `other` on its far side. A corner isn't one.
pub fn Area.shared_edge(self, other: Area) -> Edge? {
  // No neighbor is missed, if they have a square next to one of this area's.
  claim every x: X, y: Y {
    is_beside = other.has_square(x - 1, y)
      or other.has_square(x + 1, y)
      or other.has_square(x, y - 1)
      or other.has_square(x, y + 1)
    if @has_square(x, y) and is_beside and not @overlaps(other) { result is not none }
  }

  // Nor is one made up.
  claim if result is some(edge) {
    edge.from != edge.to
      and every end in [edge.from, edge.to] { @has_point(end) and other.has_point(end) }
  }

  // It's the whole of what the two have in common, and it's on the side that it names.
  claim if result is some(edge) {
    every point: Point {
      edge.has_point(point) == (@has_point(point) and other.has_point(point))
    }
  }

  claim if result is some(edge) {
    match edge.direction {
      :north => other.bottom == @top
      :east => other.left == @right
      :south => other.top == @bottom
      :west => other.right == @left
    }
  }

  if not @touches(other) or @overlaps(other) { return none }
  from = Point { x: max(@left, other.left), y: max(@top, other.top) }
  to = Point { x: min(@right, other.right), y: min(@bottom, other.bottom) }
  if from == to { return none }

  direction: Direction = if from.y == to.y {
    if from.y == @top { :north } else { :south }
  } else {
    if from.x == @left { :west } else { :east }
  }

  Edge { direction, from, to }
}

pub fn Area.perimeter(self) -> Int { 2 * (@right - @left + @bottom - @top) }

pub fn Edge.length(self) -> Int { @to.x - @from.x + @to.y - @from.y }

// Sorts edges as they're walked, clockwise from the north-west corner.
pub fn Edge.walking_order(self) -> (Int, Int) {
  along = @from.x + @from.y
  (Int(@direction), if @direction is :north | :east { along } else { -along })
}
