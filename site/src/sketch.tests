test "two neighbors are drawn through the same points along the edge that they share" {
  (west, east) =
    (Area { left: 1, top: 1, right: 4, bottom: 5 }, Area { left: 4, top: 2, right: 6, bottom: 9 })
  along = line(west.shared_edge(east) else never)
  expect along.words().list().size == 4
  expect along.words()
    .list()
    .all(point => outline(west).contains(point) and outline(east).contains(point))
}
