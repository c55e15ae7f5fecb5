// The size and the place of the name tags on a walk's map.
import ../../share/land { Area, Direction, Edge }
import ./sketch
import ./sketch { Frame, Segment, Spot }

pub data Label { text: Text, is_covered: Bool }

// `pointer` runs from a side to its tag, unless that's right beside it.
pub data Tag { label: Label, at: Spot, pointer: Segment? = none }

// Tags are sized for a map of this width, and scaled for any other.
const usual_width = 320.0
const tag_height = 18.0

pub fn scale_in(frame: Frame) -> F64 { frame.width / usual_width }

// An estimate, since a drawing can't measure its text.
pub fn tag_width(label: Str) -> F64 {
  var width = 25.0
  for letter in label.chars {
    width += match letter {
      'i' | 'j' | 'l' | 'r' | 't' | 'f' | 'I' | ' ' | ':' => 3.6
      'm' | 'w' | 'M' | 'W' => 9.2
      else => 6.4
    }
  }

  width
}

// The sides' tags in their order, and then the holder's and the witness's. Those who are missing
// get first pick of the room, and a side with none left near it has no tag.
pub fn arranged(plot: Area, holder: Label, witness: Label, sides: [(Edge, Label)]) -> List<Tag> {
  frame = sketch.frame_around(plot)
  scale = scale_in(frame)
  corner = Spot {
    x: frame.left + (7.0 + tag_width(witness.text) / 2.0) * scale,
    y: frame.top + frame.height - 13.0 * scale,
  }

  fixed: List<Tag> = [
    Tag { label: holder, at: sketch.center(plot) },
    Tag { label: witness, at: corner },
  ]
  var taken = copy fixed, placed = List<Tag?>.filled(sides.size, none)
  for is_covered in [false, true] {
    for i, (edge, label) in sides {
      if label.is_covered != is_covered { continue }
      tag = choices(edge, label, frame)
          .first_where(choice => { taken.all(other => not choice.covers(other, scale)) })
        else continue
      taken.push(tag)
      placed[i] = tag
    }
  }

  placed.filter_map(tag => copy tag) + fixed
}

fn Tag.covers(self, other: Tag, scale: F64) -> Bool {
  reach = (tag_width(@label.text) + tag_width(other.label.text)) / 2.0
  (@at.x - other.at.x).abs() < reach * scale
    and (@at.y - other.at.y).abs() < (tag_height + 1.0) * scale
}

// Where on the map a side's tag may go, starting from just outside that side.
fn choices(edge: Edge, label: Label, frame: Frame) -> List<Tag> {
  scale = scale_in(frame)
  (half_width, half_height) = (tag_width(label.text) * scale / 2.0, tag_height * scale / 2.0)
  best = beside(edge, half_width, scale)
  x = best.x.clamp(frame.left + half_width, frame.left + frame.width - half_width)
  var found = List<Tag>()
  for shift in shifts(edge.direction) {
    y = best.y + F64(shift) * scale
    if frame.top + half_height <= y <= frame.top + frame.height - half_height {
      found.push(Tag { label, at: Spot { x, y } })
    }
  }

  found
}

// How far down a tag may move. To the north and the south, that's mostly away from the plot.
table shifts(direction: Direction) -> List<Int> {
  :north         => [0, -5, -10, -15, -20, -25, -30, -35, -40, 4, 8]
  :south         => [0, 5, 10, 15, 20, 25, 30, 35, 40, -4, -8]
  :east or :west => [0, 5, -5, 10, -10, 15, -15, 20, -20, 25, -25]
}

fn beside(edge: Edge, half_width: F64, scale: F64) -> Spot {
  at = sketch.midpoint(edge)
  (across, down) = (half_width + 8.0 * scale, tag_height * scale)
  match edge.direction {
    :north => Spot { ..at, y: at.y - down }
    :east => Spot { ..at, x: at.x + across }
    :south => Spot { ..at, y: at.y + down }
    :west => Spot { ..at, x: at.x - across }
  }
}
