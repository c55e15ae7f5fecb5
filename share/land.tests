fn area(left: X, top: Y, right: X, bottom: Y) -> Area { Area { left, top, right, bottom } }

const middle = Area { left: 4, top: 4, right: 8, bottom: 6 }

fn described(other: Area) -> Text {
  Edge { direction, from, to } = middle.shared_edge(other) else return "none"
  "{direction.name} {from.x},{from.y} to {to.x},{to.y}"
}

test "a shared edge is on the neighbor's side, and only as long as they have in common" {
  expect described(area(2, 2, 6, 4)) == "north 4,4 to 6,4"
  expect described(area(8, 0, 9, 14)) == "east 8,4 to 8,6"
  expect described(area(5, 6, 6, 7)) == "south 5,6 to 6,6"
  expect described(area(0, 5, 4, 9)) == "west 4,5 to 4,6"
}

test "a corner touches, but isn't a side" {
  corner = each(area(2, 2, 4, 4), area(8, 2, 9, 4), area(8, 6, 9, 9), area(0, 6, 4, 7))
  expect middle.touches(corner) and described(corner) == "none"
}

test "land that's a square away, or that overlaps, isn't a side" {
  expect not middle.touches(area(9, 4, 10, 6))
  expect described(each(area(9, 4, 10, 6), area(7, 5, 10, 6), middle)) == "none"
}

test "edges are walked clockwise" {
  clockwise = [
    area(4, 3, 6, 4), area(6, 3, 8, 4), area(8, 4, 9, 5), area(8, 5, 9, 6),
    area(6, 6, 8, 7), area(4, 6, 6, 7), area(3, 5, 4, 6), area(3, 4, 4, 5),
  ].filter_map(other => middle.shared_edge(other))

  expect clockwise.reversed().sorted_by(edge => edge.walking_order()) == clockwise
  expect clockwise.sum(edge => edge.length()) == 12 and middle.perimeter() == 12
}
