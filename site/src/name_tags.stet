// The size and the place of the name tags on a walk's map.
import ../../share/land { Edge }
import ./sketch
import ./sketch { Spot }
import ./wording

pub fn short_name(name: Str) -> Text {
  first = wording.first_name(name)
  if first.char_count() <= 9 { first } else { "{first.first_chars(8)}…" }
}

// An estimate, since a drawing can't measure its text.
pub fn tag_width(label: Str) -> F64 {
  var width = 25.0
  for letter in label.chars {
    width += match letter {
      'i' | 'j' | 'l' | 'r' | 't' | 'f' | 'I' | ' ' | ':' => 3.6
      'm' | 'w' | 'M' | 'W' => 9.2
      else => 6.4
    }
  }

  width
}

// Where each side's tag goes, given the sides and their labels in the order that they're walked. A
// tag is just outside its side, or a row further out if it would cover the one before.
pub fn spots(sides: [(Edge, Text)], scale: F64) -> List<Spot> {
  var placed = List<Spot>()
  var last_width = 0.0
  for (edge, label) in sides {
    width = tag_width(label) * scale
    var spot = beside(edge, width, scale)
    if placed.last() is some(last)
        and (spot.x - last.x).abs() < (width + last_width) / 2.0
        and (spot.y - last.y).abs() < 18.0 * scale {
      spot.y = last.y + 20.0 * scale * (if edge.direction is :north | :west { -1.0 } else { 1.0 })
    }

    placed.push(spot)
    last_width = width
  }

  placed
}

fn beside(edge: Edge, width: F64, scale: F64) -> Spot {
  at = sketch.midpoint(edge)
  (across, down) = (width / 2.0 + 8.0 * scale, 18.0 * scale)
  match edge.direction {
    :north => Spot { ..at, y: at.y - down }
    :east => Spot { ..at, x: at.x + across }
    :south => Spot { ..at, y: at.y + down }
    :west => Spot { ..at, x: at.x - across }
  }
}
