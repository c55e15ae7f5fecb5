import random

const no_witness = Label { text: "No witness" }

test "the tags of two short sides don't cover each other, whichever comes first" {
  plot = Area { left: 4, top: 4, right: 7, bottom: 7 }
  split = each(5, 6)
  neighbors = [
    Area { left: 4, top: 3, right: split, bottom: 4 },
    Area { left: split, top: 3, right: 7, bottom: 4 },
  ]
  label = Label { text: "Chausiku", goes_first: true }
  sides = neighbors.map(it => (plot.shared_edge(it) else never, copy label))
  [first, second, _, _] = arranged(plot, label, no_witness, sides) else never
  width = tag_width(label.text) * scale_in(sketch.frame_around(plot))
  expect (first.at.y - second.at.y).abs() >= 18.0 or second.at.x - first.at.x >= width
}

// A plot, and the edges that strips of 1 to 3 squares make all around it.
fn drawn_land(edit rng: random.Rng) -> (Area, List<Edge>) {
  (left, top) = (1 + rng.below(6), 1 + rng.below(4))
  plot = Area { left, top, right: left + 1 + rng.below(12), bottom: top + 1 + rng.below(8) }
  var around = List<Area>()
  for y in [top - 1, plot.bottom] {
    for (from, to) in strips(edit rng, left, plot.right) {
      around.push(Area { left: from, top: y, right: to, bottom: y + 1 })
    }
  }

  for x in [left - 1, plot.right] {
    for (from, to) in strips(edit rng, top, plot.bottom) {
      around.push(Area { left: x, top: from, right: x + 1, bottom: to })
    }
  }

  edges = around.map(other => plot.shared_edge(other) else never)
  (plot, edges.sorted_by(edge => edge.walking_order()))
}

fn strips(edit rng: random.Rng, from: Int, to: Int) -> List<(Int, Int)> {
  var found = List<(Int, Int)>(), at = from
  while at < to {
    end = min(to, at + 1 + rng.below(3))
    found.push((at, end))
    at = end
  }

  found
}

const labels: [Str] = [
  "Bo",
  "Kesi",
  "Baraka",
  "Chausiku",
  "Mwanaisha",
  "Muhammad…",
  "Mama Grace",
  "Bartholomew Wanyonyi",
]

fn drawn_label(edit rng: random.Rng, goes_first: Bool) -> Label {
  Label { text: labels[rng.below(labels.size)], goes_first }
}

test "whatever the land, no tag covers another or leaves the map" (seed: u32) {
  var rng = random.new(seed)
  (plot, edges) = drawn_land(edit rng)
  sides = edges.map(edge => (edge, drawn_label(edit rng, seed % 2 == 1 or edge.length() == 1)))
  frame = sketch.frame_around(plot)
  scale = scale_in(frame)
  tags = arranged(plot, drawn_label(edit rng, false), no_witness, sides)
  for i, tag in tags {
    (at, width) = (tag.at, tag_width(tag.label.text) * scale)
    expect frame.left - 0.01 <= at.x - width / 2.0
      and at.x + width / 2.0 <= frame.left + frame.width + 0.01
    expect frame.top <= at.y - 9.0 * scale and at.y + 9.0 * scale <= frame.top + frame.height
    for other in tags[..i] {
      expect (at.x - other.at.x).abs() >= (width + tag_width(other.label.text) * scale) / 2.0 - 0.01
        or (at.y - other.at.y).abs() >= 18.0 * scale
    }
  }
}

test "whatever the land, the last neighbor who is missing has a tag" (seed: u32) {
  var rng = random.new(seed)
  (plot, edges) = drawn_land(edit rng)
  missing = edges[rng.below(edges.size)]
  sides = edges.map(edge => (edge, drawn_label(edit rng, edge == missing)))
  witness = Label { text: "Witness: Muhammad…" }
  tags = arranged(plot, drawn_label(edit rng, false), witness, sides)
  expect tags.count(tag => tag.label.goes_first) == 1
}

test "a missing neighbor has a tag even where the witness's leaves no room outside the plot" {
  plot = Area { left: 6, top: 3, right: 12, bottom: 9 }
  sides = [6, 7].map(left => {
    edge = plot.shared_edge(Area { left, top: 9, right: left + 1, bottom: 10 }) else never
    (edge, Label { text: "Kesi {left}", goes_first: left == 6 })
  })

  witness = Label { text: "Witness: Bartholomew Wanyonyi" }
  tags = arranged(plot, Label { text: "Bo" }, witness, sides)
  expect tags[0].label.text == "Kesi 6" and tags[0].pointer is not none
}

test "a missing neighbor has a tag even where it's too wide for the margin" {
  plot = Area { left: 3, top: 2, right: 3 + each(5, 8, 11), bottom: 9 }
  edges = sketch.squares().filter_map(square => plot.shared_edge(square))
  missing = edges[each(0..edges.size)]
  sides =
    edges.map(edge => (edge, Label { text: "Bartholomew Wanyonyi", goes_first: edge == missing }))
  tags = arranged(plot, Label { text: "Kesi" }, none, sides)
  expect tags.count(tag => tag.label.goes_first) == 1
}

// ## Each tag shows whose side it is. These go point by point, and share no geometry with the code.

fn spots_between(from: Spot, to: Spot) -> List<Spot> {
  List.filled_by(41, i => {
    part = F64(i) / 40.0
    Spot { x: from.x + (to.x - from.x) * part, y: from.y + (to.y - from.y) * part }
  })
}

fn spots_on(edge: Edge) -> List<Spot> {
  var corners = List<Spot>()
  for x in edge.from.x..=edge.to.x {
    for y in edge.from.y..=edge.to.y { corners.push(sketch.corner(x, y)) }
  }

  List.filled_by(corners.size - 1, i => i).flat_map(i => spots_between(corners[i], corners[i + 1]))
}

// How far a spot is outside a tag's rounded outline, which is 18 high.
fn outside(tag: Tag, spot: Spot, scale: F64) -> F64 {
  across = max(0.0, (spot.x - tag.at.x).abs() / scale - tag_width(tag.label.text) / 2.0 + 9.0)
  across.hypot((spot.y - tag.at.y) / scale) - 9.0
}

// It's close to the side, and its middle is level with some of it.
fn is_right_beside(tag: Tag, edge: Edge, scale: F64) -> Bool {
  spots = spots_on(edge)
  spots.any(spot => outside(tag, spot, scale) <= 12.0) and spots.any(spot => {
    offset = if edge.direction is :north | :south { spot.x - tag.at.x } else { spot.y - tag.at.y }
    offset.abs() < 1.0
  })
}

// The sides' labels have to differ, so that their tags can be found.
fn check_joined(plot: Area, holder: Label, sides: [(Edge, Label)]) -> List<Tag> {
  scale = scale_in(sketch.frame_around(plot))
  tags = arranged(plot, holder, no_witness, sides)
  for (edge, label) in sides {
    tag = tags.first_where(it => it.label == label) else continue
    Segment { from, to } = tag.pointer else {
      expect is_right_beside(tag, edge, scale)
      continue
    }

    along = spots_on(edge)
    expect along[5..along.size - 5].any(spot => (spot.x - from.x).hypot(spot.y - from.y) < 1.0)
    expect outside(tag, to, scale).abs() < 0.1 and outside(tag, from, scale) >= 4.0

    // It can't be taken for another tag's. The holder's tag may lie right over a thin plot's side.
    for other in tags {
      if other.label == label or other.label == holder { continue }
      expect spots_between(from, to).all(spot => outside(other, spot, scale) > 0.0)
    }
  }

  tags
}

test "whatever the land, each side's tag is right beside it or joined to it" (seed: u32) {
  var rng = random.new(seed)
  (plot, edges) = drawn_land(edit rng)
  sides = List.filled_by(edges.size, i => {
    label = drawn_label(edit rng, rng.below(2) == 1)
    (edges[i], Label { ..label, text: "{label.text}{i}" })
  })

  _ = check_joined(plot, drawn_label(edit rng, false), sides)
}

test "with four narrow sides in a row, everyone has a tag, wherever the plot lies" {
  (x, y) = (each(0..12), each(1..12))
  plot = Area { left: x, top: y, right: x + 8, bottom: y + 2 }
  around = [
    ("Mama Grace", 0, -1, 1, 0),
    ("Mama Neema", 1, -1, 2, 0),
    ("Bartholomew", 2, -1, 3, 0),
    ("Bartholomea", 3, -1, 4, 0),
    ("Александ…", 4, -1, 8, 0),
    ("Kesi", 8, 0, 9, 2),
    ("John Mwangi", 4, 2, 8, 3),
    ("John Otieno", 0, 2, 4, 3),
  ]

  for missing in 0..8 {
    sides = List.filled_by(8, i => {
      (text, left, top, right, bottom) = around[i]
      beyond = Area { left: x + left, top: y + top, right: x + right, bottom: y + bottom }
      (plot.shared_edge(beyond) else never, Label { text, goes_first: i == missing })
    })

    expect check_joined(plot, Label { text: "Mama Amina" }, sides).size == 10
  }
}

// ## No tag hides how a side stands. This goes point by point too.

// The stakes take 5 from each end of a short side, so they mustn't be all of it that's left.
fn check_in_view(plot: Area, edges: [Edge], tags: [Tag]) {
  scale = scale_in(sketch.frame_around(plot))
  for edge in edges {
    spots = spots_on(edge)
    ends = [spots[0], spots[spots.size - 1]]
    between = spots.filter(spot => ends.all(end => spot.distance_to(end) > 5.0 * scale))
    expect hides_at_most(0.5, spots, tags, scale)
    expect hides_at_most(0.75, between, tags, scale)
  }
}

// It goes by length along the spots. A tag's outline reaches 0.6 beyond it.
fn hides_at_most(part: F64, spots: [Spot], tags: [Tag], scale: F64) -> Bool {
  is_hidden = spots.map(spot => tags.any(tag => outside(tag, spot, scale) <= 0.6))
  var whole = 0.0, hidden = 0.0
  for i in 1..spots.size {
    whole += spots[i].distance_to(spots[i - 1])
    if is_hidden[i] and is_hidden[i - 1] { hidden += spots[i].distance_to(spots[i - 1]) }
  }

  hidden <= whole * part
}

// The longest are as wide as a tag can be.
fn any_label(edit rng: random.Rng) -> Label {
  text = ["a", "W"][rng.below(2)].repeat(1 + rng.below(20))
  Label { text, goes_first: rng.below(2) == 1 }
}

test "whatever the land and the names, at least half of each side is in view" (seed: u32) {
  var rng = random.new(seed)
  (plot, all_round) = drawn_land(edit rng)
  edges = all_round.filter(_ => seed % 2 == 0 or rng.below(2) == 0)
  sides = edges.map(edge => (edge, any_label(edit rng)))
  witness = Label { text: "Witness: {any_label(edit rng).text}" }
  check_in_view(plot, edges, arranged(plot, any_label(edit rng), witness, sides))
}

test "the holder keeps a tag on a plot of one square, wherever that lies" {
  (x, y) = (each(1..19), each(1..13))
  plot = Area { left: x, top: y, right: x + 1, bottom: y + 1 }
  edges = sketch.squares().filter_map(square => plot.shared_edge(square))
  sides = edges.map(edge => (edge, Label { text: "Kesi" }))
  tags = arranged(plot, Label { text: "Chausiku" }, none, sides)
  expect tags.size == 5
  check_in_view(plot, edges, tags)
}

test "half of each side is in view on a plot of any size, with a neighbor at every square" {
  (width, height) = (each(1, 2, 3, 5, 9, 18), each(1, 2, 3, 7, 12))
  plot = Area { left: 1, top: 1, right: 1 + width, bottom: 1 + height }
  edges = sketch.squares().filter_map(square => plot.shared_edge(square))
  label = Label { text: labels[each(0, 4, 7)], goes_first: true }
  sides = edges.map(edge => (edge, copy label))
  check_in_view(plot, edges, arranged(plot, label, no_witness, sides))
}
