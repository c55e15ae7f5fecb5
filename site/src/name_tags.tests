import random

const no_witness = Label { text: "No witness", is_covered: false }

test "the tags of two short sides don't cover each other, whichever comes first" {
  plot = Area { left: 4, top: 4, right: 7, bottom: 7 }
  split = each(5, 6)
  neighbors = [
    Area { left: 4, top: 3, right: split, bottom: 4 },
    Area { left: split, top: 3, right: 7, bottom: 4 },
  ]
  label = Label { text: "Chausiku", is_covered: false }
  sides = neighbors.map(it => (plot.shared_edge(it) else never, copy label))
  [first, second, _, _] = arranged(plot, label, no_witness, sides) else never
  expect first.at.y - second.at.y >= 18.0
}

// A plot, and the edges that strips of 1 to 3 squares make all around it.
fn drawn_land(edit rng: random.Rng) -> (Area, List<Edge>) {
  (left, top) = (1 + rng.below(6), 1 + rng.below(4))
  plot = Area { left, top, right: left + 1 + rng.below(12), bottom: top + 1 + rng.below(8) }
  var around = List<Area>()
  for y in [top - 1, plot.bottom] {
    for (from, to) in strips(edit rng, left, plot.right) {
      around.push(Area { left: from, top: y, right: to, bottom: y + 1 })
    }
  }

  for x in [left - 1, plot.right] {
    for (from, to) in strips(edit rng, top, plot.bottom) {
      around.push(Area { left: x, top: from, right: x + 1, bottom: to })
    }
  }

  edges = around.map(other => plot.shared_edge(other) else never)
  (plot, edges.sorted_by(edge => edge.walking_order()))
}

fn strips(edit rng: random.Rng, from: Int, to: Int) -> List<(Int, Int)> {
  var found = List<(Int, Int)>(), at = from
  while at < to {
    end = min(to, at + 1 + rng.below(3))
    found.push((at, end))
    at = end
  }

  found
}

const labels: [Str] = ["Bo", "Kesi", "Baraka", "Chausiku", "Mwanaisha", "Muhammad…"]

fn drawn_label(edit rng: random.Rng, is_covered: Bool) -> Label {
  Label { text: labels[rng.below(labels.size)], is_covered }
}

test "whatever the land, no tag covers another or leaves the map" (seed: u32) {
  var rng = random.new(seed)
  (plot, edges) = drawn_land(edit rng)
  sides = edges.map(edge => (edge, drawn_label(edit rng, seed % 2 == 0 and edge.length() > 1)))
  frame = sketch.frame_around(plot)
  scale = scale_in(frame)
  tags = arranged(plot, drawn_label(edit rng, true), no_witness, sides)
  for i, tag in tags {
    (at, width) = (tag.at, tag_width(tag.label.text) * scale)
    expect frame.left - 0.01 <= at.x - width / 2.0
      and at.x + width / 2.0 <= frame.left + frame.width + 0.01
    expect frame.top <= at.y - 9.0 * scale and at.y + 9.0 * scale <= frame.top + frame.height
    for other in tags[..i] {
      expect (at.x - other.at.x).abs() >= (width + tag_width(other.label.text) * scale) / 2.0 - 0.01
        or (at.y - other.at.y).abs() >= 18.0 * scale
    }
  }
}

test "whatever the land, the last neighbor who is missing has a tag" (seed: u32) {
  var rng = random.new(seed)
  (plot, edges) = drawn_land(edit rng)
  missing = edges[rng.below(edges.size)]
  sides = edges.map(edge => (edge, drawn_label(edit rng, edge != missing)))
  witness = Label { text: "Witness: Muhammad…", is_covered: true }
  tags = arranged(plot, drawn_label(edit rng, true), witness, sides)
  expect tags.count(tag => not tag.label.is_covered) == 1
}
