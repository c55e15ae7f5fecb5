test "two neighbors are drawn through the same points along the edge that they share" {
  (west, east) =
    (Area { left: 1, top: 1, right: 4, bottom: 5 }, Area { left: 4, top: 2, right: 6, bottom: 9 })
  along = line(west.shared_edge(east) else never)
  expect along.words().list().size == 4
  expect along.words()
    .list()
    .all(point => outline(west).contains(point) and outline(east).contains(point))
}

test "a frame shows the land that reaches into it, and not what's far away" {
  frame = Frame { left: 200.0, top: 200.0, width: 80.0, height: 80.0 }
  expect frame.shows(Area { left: 0, top: 0, right: 5, bottom: 14 })
  expect not frame.shows(Area { left: each(0, 9), top: 0, right: 10, bottom: 3 })
  expect squares().count(square => frame.shows(square)) == 16
}
