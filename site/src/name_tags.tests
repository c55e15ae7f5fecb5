import random
import ../../share/land { Area }
import ./walk_map { frame_around }

test "the tags of two short sides don't cover each other, whichever comes first" {
  plot = Area { left: 4, top: 4, right: 7, bottom: 7 }
  split = each(5, 6)
  neighbors = [
    Area { left: 4, top: 3, right: split, bottom: 4 },
    Area { left: split, top: 3, right: 7, bottom: 4 },
  ]
  [first, second] =
    spots(neighbors.map(it => (plot.shared_edge(it) else never, Text("Chausiku"))), 1.0) else never
  expect first.y - second.y >= 18.0
}

test short_name {
  "Mwanaisha Juma"     => "Mwanaisha"
  "Abdulrahman Said"   => "Abdulrah…"
  "Александра Петрова" => "Александ…"
  "ወልደገብርኤልማርያም ጁማ"    => "ወልደገብርኤል…"
}

// A plot, and the edges that strips of 1 to 3 squares make all around it.
fn drawn_land(edit rng: random.Rng) -> (Area, List<Edge>) {
  (left, top) = (1 + rng.below(6), 1 + rng.below(4))
  plot = Area { left, top, right: left + 1 + rng.below(12), bottom: top + 1 + rng.below(8) }
  var around = List<Area>()
  for y in [top - 1, plot.bottom] {
    for (from, to) in strips(edit rng, left, plot.right) {
      around.push(Area { left: from, top: y, right: to, bottom: y + 1 })
    }
  }

  for x in [left - 1, plot.right] {
    for (from, to) in strips(edit rng, top, plot.bottom) {
      around.push(Area { left: x, top: from, right: x + 1, bottom: to })
    }
  }

  edges = around.map(other => plot.shared_edge(other) else never)
  (plot, edges.sorted_by(edge => edge.walking_order()))
}

fn strips(edit rng: random.Rng, from: Int, to: Int) -> List<(Int, Int)> {
  var found = List<(Int, Int)>(), at = from
  while at < to {
    end = min(to, at + 1 + rng.below(3))
    found.push((at, end))
    at = end
  }

  found
}

const labels: [Str] = ["Bo", "Kesi", "Baraka", "Chausiku", "Mwanaisha", "Muhammad…"]

test "whatever the land, no tag covers another" (seed: u32) {
  var rng = random.new(seed)
  (plot, edges) = drawn_land(edit rng)
  sides = edges.map(edge => (edge, Text(labels[rng.below(labels.size)])))
  scale = frame_around(plot).width / 320.0
  placed = spots(sides, scale)
  for i, at in placed {
    for j in 0..i {
      reach = (tag_width(sides[i].1) + tag_width(sides[j].1)) / 2.0
      expect (at.x - placed[j].x).abs() >= reach * scale
        or (at.y - placed[j].y).abs() >= 18.0 * scale
    }
  }
}
