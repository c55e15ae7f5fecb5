// The size and the place of the name tags on a walk's map or a plot's.
import ../../share/land { Area, Direction, Edge }
import ./sketch
import ./sketch { Frame, Piece, Segment, Spot }

// What a tag on a walk's map says of its person: the first two until there's an outcome.
pub type Presence = signed_up | awaited | came | absent

// If room is short, the sides whose labels go first get it.
pub data Label { text: Text, presence: Presence? = none, goes_first: Bool = false }

// `pointer` runs from a side to its tag, unless that's right beside it.
pub data Tag { label: Label, width: F64, at: Spot, pointer: Segment? = none }

// Tags are sized for a map of this width, and scaled for any other.
const usual_width = 320.0
const tag_height = 18.0
const row_height = 25.0  // This allows for sides that are drawn a little askew.

pub fn scale_in(frame: Frame) -> F64 { frame.width / usual_width }

// An estimate, since a drawing can't measure its text.
fn tag_width(label: Str) -> F64 {
  var width = 25.0
  for letter in label.chars {
    width += match letter {
      'i' | 'j' | 'l' | 'r' | 't' | 'f' | 'I' | ' ' | ':' => 3.6
      'm' | 'w' | 'M' | 'W' => 9.2
      else => 6.4
    }
  }

  width
}

// A side that wants a tag. `at` is the spot on it that the tag stands by or points to.
data Anchor { label: Label, width: F64, direction: Direction, at: Spot }

// What every side's tag has to fit around.
data Board { frame: Frame, lines: List<Line>, holder: Tag?, witness: Tag?, anchors: List<Anchor> }

// The sides' tags in their order, and then the holder's and the witness's. A tag is left out if it
// has no place that leaves the sides in view.
pub fn arranged(plot: Area, holder: Label, witness: Label?, sides: [(Edge, Label)]) -> List<Tag> {
  board = Board(plot, holder, witness, sides)
  all = List.filled_by(sides.size, i => i)
  first = all.filter(i => sides[i].1.goes_first)
  others = all.filter(i => not sides[i].1.goes_first)

  // Going round in order fits the most, and doesn't move a tag when someone signs up.
  var placed = board.with_tags(Map(), all)
  if first.any(i => not placed.has(i)) {
    placed = board.with_tags(board.with_tags(Map(), first), others)
  }

  board.and_the_rest(all.filter_map(i => copy placed.get(i)))
}

fn Board.and_the_rest(self, take tags: List<Tag>) -> List<Tag> {
  if @holder is some(tag) { tags.push(tag) }
  if @witness is some(tag) { tags.push(tag) }
  tags
}

fn Board.new(plot: Area, holder: Label, witness: Label?, sides: [(Edge, Label)]) -> Board {
  frame = sketch.frame_around(plot)
  scale = scale_in(frame)
  lines = sides.map(((edge, _)) => Line(edge, scale))
  middle = holder_tag(plot, holder, lines, frame)
  in_corner = witness.map(label => {
    width = tag_width(label.text)
    (x, y) = (frame.left + (7.0 + width / 2.0) * scale, frame.top + frame.height - 13.0 * scale)
    Tag { label, width, at: Spot { x, y } }
  })

  // On a small plot, the holder's tag can hide the middle of a side.
  anchors = sides.map(((edge, label)) => {
    spots = [0.5, 0.8, 0.2].map(part => sketch.spot_on(edge, part))
    at = spots.first_where(spot => middle is some(tag) and tag.gap_to(spot, scale) > 0.0)
      else spots[0]
    Anchor { label, width: tag_width(label.text), direction: edge.direction, at }
  })

  Board { frame, lines, holder: middle, witness: in_corner, anchors }
}

// How far the holder's tag may move from the middle, as parts of the plot's width and height.
const shifts = List.filled_by(16, i => F64(i + 1) * 0.025)

const holder_moves =
  [(0.0, 0.0)] + shifts.flat_map(it => [(0.0, -it), (0.0, it), (-it, 0.0), (it, 0.0)])

fn holder_tag(plot: Area, label: Label, lines: [Line], frame: Frame) -> Tag? {
  (center, scale) = (sketch.center(plot), scale_in(frame))
  (width, height) = (F64(plot.right - plot.left), F64(plot.bottom - plot.top))
  for (across, down) in holder_moves {
    at = Spot {
      x: center.x + across * width * sketch.unit,
      y: center.y + down * height * sketch.unit,
    }

    tag = Tag { label, width: tag_width(label.text), at }
    is_on_map = (at.x - center.x).abs() + tag.width * scale / 2.0 <= frame.width / 2.0
    if is_on_map and tag.leaves_in_view(lines, [], scale) { return tag }
  }

  none
}

// Gives these sides their turns, in order. Both go by the sides' positions.
fn Board.with_tags(self, take placed: Map<Int, Tag>, turns: [Int]) -> Map<Int, Tag> {
  for turn, i in turns {
    waiting = turns[turn + 1..]
      .filter(later => @anchors[later].direction == @anchors[i].direction)
      .map(later => copy @anchors[later])
    if @best_tag(@anchors[i], placed.values(), waiting) is some(tag) { placed[i] = tag }
  }

  placed
}

// The nearest of the free places that are least in the way of the sides still waiting.
fn Board.best_tag(self, anchor: Anchor, taken: [Tag], waiting: [Anchor]) -> Tag? {
  (scale, all_taken) = (scale_in(@frame), @and_the_rest(taken))
  var best: Tag? = none, least = (true, Int.max_value())
  for move in (if anchor.direction is :north | :south { row_moves } else { column_moves }) {
    tag = @moved(anchor, move) else continue

    // Each side that it stands in front of needs a row between it and the plot.
    fronted = waiting.count(other => tag.fronts(other, anchor, scale))
    hindrance = (F64(fronted) * row_height > max(move.out, 0.0), Int(fronted))
    if hindrance >= least { continue }
    if @holder is some(other) and tag.covers(other, scale) { continue }
    if @witness is some(other) and tag.clashes(other, scale) { continue }
    if taken.any(other => tag.clashes(other, scale)) { continue }
    if not tag.leaves_in_view(@lines, all_taken, scale) { continue }
    if fronted == 0 { return tag }
    best = tag
    least = hindrance
  }

  best
}

// ## The places that a side's tag may have

// A move from just outside the side. Distances are on a map of the usual width.
data Move {
  out: F64,         // away from the plot
  down: F64 = 0.0,  // along a side that's to the east or the west
  // Along a side that's to the north or the south, a tag has to stay in line with its anchor. So
  // this isn't a distance, but a part of the way from the tag's middle to its end.
  slide: F64 = 0.0,
  // Inside an east or a west side, it's the tag's other end that faces the side.
  is_reversed: Bool = false,
}

// A tag's last resort is inside the plot, as when the witness's tag is in the way, or it's too wide
// to stand outside without hiding its side. This puts it just clear of the line there.
const out_to_inside = -40.0

// For the north and the south. Both lists have the best move first.
const row_moves = slides(List.filled_by(17, i => F64(i) * 5.0) + [-4.0, -8.0])
  + slides([out_to_inside, out_to_inside - 8.0])

// For the east and the west. From inside, a tag that's wider than the plot can go past its end.
const column_moves = steps([0.0, 8.0, 32.0], List.filled_by(25, i => F64(i) * 2.0))
  + steps([out_to_inside], List.filled_by(29, i => F64(i) * 3.0), is_reversed: true)

fn slides(outward: [F64]) -> List<Move> {
  parts = both_ways([0.0, 0.25, 0.5, 0.75, 1.0])
  all = outward.flat_map(out => parts.map(slide => Move { out, slide }))
  all.sorted_by(move => move.out.abs() + move.slide.abs())
}

fn steps(outward: [F64], downward: [F64], is_reversed: Bool = false) -> List<Move> {
  all = outward.flat_map(out => both_ways(downward).map(down => Move { out, down, is_reversed }))
  all.sorted_by(move => move.out.abs() + move.down.abs())
}

// The first of them has to be 0.
fn both_ways(amounts: [F64]) -> List<F64> { amounts + amounts[1..].map(amount => -amount) }

// A tag that hasn't moved is this far from its anchor, which clears the widest line and its stakes.
const usual_gap = 9.0

// A tag needs no pointer if it's plainly its side's: no further out than usual, and with its middle
// all but level with the anchor.
const widest_gap_beside = usual_gap + 1.0
const most_askew_beside = tag_height / 4.0

// One that's any shorter would be lost on the side's line, which is up to 5.5 wide each way.
const shortest_pointer = 6.0

// A tag that slides as far as it can still reaches this far past its anchor.
const least_overhang = 5.0

// Returns none if that's off the map, or is askew and too close for its pointer to be seen.
fn Board.moved(self, anchor: Anchor, move: Move) -> Tag? {
  (Anchor { label, direction, at, .. }, scale) = (anchor, scale_in(@frame))
  (half_width, radius) = (anchor.width * scale / 2.0, tag_height * scale / 2.0)
  away = (usual_gap + move.out) * scale
  across = move.slide * (half_width - least_overhang * scale)
  reach = if move.is_reversed { 2.0 * radius - half_width } else { half_width }
  (x, y) = match direction {
    :north => (at.x + across, at.y - away - radius)
    :east => (at.x + away + reach, at.y + move.down * scale)
    :south => (at.x + across, at.y + away + radius)
    :west => (at.x - away - reach, at.y + move.down * scale)
  }

  Frame { left, top, width, height } = @frame
  if y < top + radius or y > top + height - radius { return none }
  tag = Tag {
    label,
    width: anchor.width,
    at: Spot { x: x.clamp(left + half_width, left + width - half_width), y },
  }

  gap = tag.gap_to(at, scale)
  askew = (if direction is :north | :south { tag.at.x - at.x } else { y - at.y }).abs() / scale
  is_beside = gap <= widest_gap_beside and askew <= most_askew_beside
  if is_beside and not @anchors.any(other => tag.fronts(other, anchor, scale)) { return tag }
  if gap < shortest_pointer { return none }
  to = Segment { from: at, to: tag.spine(scale).nearest_to(at) }.at(gap / (gap + tag_height / 2.0))
  Tag { ..tag, pointer: Segment { from: at, to } }
}

// ## Keeping the sides in view

data Line { is_level: Bool, pieces: List<Piece> }

fn Line.new(edge: Edge, scale: F64) -> Line {
  Line { is_level: edge.direction is :north | :south, pieces: sketch.pieces_of(edge, scale) }
}

// Whether at least half of each side's line is still in view if this tag joins the others.
fn Tag.leaves_in_view(self, lines: [Line], others: [Tag], scale: F64) -> Bool {
  lines.all(line => {
    if not line.pieces.any(piece => @hides(piece, line, scale)) { return true }
    hidden = line.pieces.filter(piece => {
      @hides(piece, line, scale) or others.any(other => other.hides(piece, line, scale))
    })

    hidden.sum(piece => piece.length) * 2.0 <= line.pieces.sum(piece => piece.length)
  })
}

// It errs toward hidden. It takes the tag as square at its ends, and allows for its outline, for
// the piece's length, and for some of the line's width.
fn Tag.hides(self, piece: Piece, line: Line, scale: F64) -> Bool {
  (along, across) = (1.2, 2.0)
  (beside, above) = if line.is_level { (along, across) } else { (across, along) }
  (piece.middle.y - @at.y).abs() < (tag_height / 2.0 + above) * scale
    and (piece.middle.x - @at.x).abs() < (@width / 2.0 + beside) * scale
}

// ## A tag's shape, which is all that's within half its height of a level line, its spine

fn Tag.spine(self, scale: F64) -> Segment {
  reach = (@width - tag_height) * scale / 2.0
  Segment { from: Spot { ..@at, x: @at.x - reach }, to: Spot { ..@at, x: @at.x + reach } }
}

fn Tag.gap_to(self, spot: Spot, scale: F64) -> F64 {
  spot.distance_to(@spine(scale).nearest_to(spot)) / scale - tag_height / 2.0
}

// Whether the tag of `own` is straight out from another side.
fn Tag.fronts(self, other: Anchor, own: Anchor, scale: F64) -> Bool {
  if other.direction != own.direction or other.at == own.at { return false }
  if own.direction is :north | :south {
    (other.at.x - @at.x).abs() < (@width / 2.0 + 4.0) * scale
  } else {
    (other.at.y - @at.y).abs() < (tag_height / 2.0 + 2.0) * scale
  }
}

fn Tag.covers(self, other: Tag, scale: F64) -> Bool {
  (@at.y - other.at.y).abs() < (tag_height + 1.0) * scale
    and (@at.x - other.at.x).abs() < (@width + other.width) * scale / 2.0
}

fn Tag.clashes(self, other: Tag, scale: F64) -> Bool {
  @covers(other, scale)
    or (@pointer is some(line) and other.is_in_the_way(line, scale))
    or (other.pointer is some(line) and @is_in_the_way(line, scale))
}

// Whether this tag, or its pointer, is on or right by another's pointer.
fn Tag.is_in_the_way(self, line: Segment, scale: F64) -> Bool {
  @spine(scale).comes_within((tag_height / 2.0 + 1.0) * scale, line)
    or (@pointer is some(own) and own.comes_within(2.0 * scale, line))
}
