// Places the blocks by simulated annealing, so that curves are short and the poster is compact.
import random { Rng }
import ./blocks { Block, Link, Parts, Seat, are_boxes_of }
import ./geometry { Point, Rect }

// The least space between two blocks. Curves pass through it.
pub const gap = 48

fn are_apart(one: Rect, other: Rect) -> Bool {
  one.right + gap <= other.left
    or other.right + gap <= one.left
    or one.bottom + gap <= other.top
    or other.bottom + gap <= one.top
}

// A box for each block.
pub type Placement { pub readonly boxes: List<Rect> }
  claim are_all_apart(@boxes)

spec fn are_all_apart(boxes: [Rect]) -> Bool {
  every i in 0..boxes.size {
    every j in 0..i { have_room_between(boxes[i], boxes[j]) }
  }
}

spec fn have_room_between(one: Rect, other: Rect) -> Bool {
  across = max(one.left, other.left) - min(one.right, other.right)
  down = max(one.top, other.top) - min(one.bottom, other.bottom)
  max(across, down) >= gap
}

fn Placement.in_a_row(shapes: [Block]) -> Placement {
  claim are_boxes_of(shapes, result.boxes)

  var boxes = List<Rect>(), left = 0
  for shape in shapes {
    invariant every earlier in boxes { earlier.right + gap <= left }

    box = shape.outline().moved_to(left, 0)
    boxes.push(box)
    left = max(left, box.right + gap)
  }

  Placement { boxes }
}

// A proposal to move two blocks at once. To move one, it names the same block twice.
type Move { block: Size, box: Rect, other: Size, other_box: Rect }

fn Placement.apply_if_free(edit self, move: Move) {
  if move.block != move.other and not are_apart(move.box, move.other_box) { return }
  for block, box in @boxes {
    if block == move.block or block == move.other { continue }
    if not are_apart(box, move.box) or not are_apart(box, move.other_box) { return }
  }

  @boxes[move.block] = move.box
  @boxes[move.other] = move.other_box
}

const hottest = 600.0
const coldest = 0.5

// Each sweep tries one move for each block. The same arguments always give the same places.
pub fn place(parts: Parts, sweeps: Int, seed: Int) -> Placement {
  claim are_boxes_of(parts.blocks, result.boxes)

  costs = Costs(parts)
  var rng = random.new(seed)
  var placement = Placement.in_a_row(parts.blocks)
  for sweep in 0..sweeps {
    temperature = hottest * (coldest / hottest).pow(F64(sweep) / F64(sweeps))
    for block in 0..placement.boxes.size {
      move = propose(placement.boxes, block, costs.links_from[block], edit rng)
      allowance = -temperature * (1.0 - rng.float()).ln()
      if costs.change(placement.boxes, move) <= allowance { placement.apply_if_free(move) }
    }
  }

  placement
}

spec fn are_same_size(one: Rect, other: Rect) -> Bool {
  one.right - one.left == other.right - other.left
    and one.bottom - one.top == other.bottom - other.top
}

fn propose(boxes: [Rect], block: Size, links: [Link], edit rng: Rng) -> Move {
  claim are_same_size(result.box, boxes[result.block])
  claim are_same_size(result.other_box, boxes[result.other])

  box = boxes[block]
  other = Size(rng.below(boxes.size))
  if rng.chance(0.1) {
    return Move {
      block,
      box: centered_on(box, boxes[other]),
      other,
      other_box: centered_on(boxes[other], box),
    }
  }

  moved = if rng.chance(0.6) {
    reach = 1 << rng.between(1, 7)
    box.moved_to(box.left + rng.between(-reach, reach), box.top + rng.between(-reach, reach))
  } else if rng.chance(0.6) and rng.choice(links) is some(link) {
    beside(box, boxes[link.to.block], edit rng)
  } else {
    beside(box, boxes[other], edit rng)
  }

  Move { block, box: moved, other: block, other_box: moved }
}

fn centered_on(box: Rect, target: Rect) -> Rect {
  box.moved_to(
    target.left + (target.width() - box.width()) / 2,
    target.top + (target.height() - box.height()) / 2,
  )
}

type Side = left | right | top | bottom

// Moves the box to somewhere along one side of its neighbor.
fn beside(box: Rect, neighbor: Rect, edit rng: Rng) -> Rect {
  around = neighbor.grown(gap)
  leftmost = around.left - box.width()
  topmost = around.top - box.height()
  match Side.all[rng.below(4)] {
    :left => box.moved_to(leftmost, rng.between(topmost, around.bottom))
    :right => box.moved_to(around.right, rng.between(topmost, around.bottom))
    :top => box.moved_to(rng.between(leftmost, around.right), topmost)
    :bottom => box.moved_to(rng.between(leftmost, around.right), around.bottom)
  }
}

// Scores placements. Lower is better, and the unit is about one unit of a curve's length.
type Costs { parts: Parts, links_from: List<List<Link>>, radius: F64 }

fn Costs.new(parts: Parts) -> Costs {
  var links_from = List.filled(parts.blocks.size, List<Link>())
  for link in parts.links {
    links_from[link.from.block].push(link)
    links_from[link.to.block].push(Link { from: link.to, to: link.from })
  }

  area = parts.blocks.sum(block => footprint(block.outline()))
  Costs { parts, links_from, radius: area.sqrt() / 2.0 }
}

fn footprint(box: Rect) -> F64 { F64(box.width() + gap) * F64(box.height() + gap) }

fn Costs.total(self, boxes: [Rect]) -> F64 {
  boxes.sum(box => @of_position(box))
    + @parts.links.sum(link => @of_link(link, boxes[link.from.block], boxes[link.to.block]))
}

fn Costs.change(self, boxes: [Rect], move: Move) -> F64 {
  var change = @of_position(move.box) - @of_position(boxes[move.block])
  for link in @links_from[move.block] { change += @change_of_link(link, boxes, move) }
  if move.other == move.block { return change }

  change += @of_position(move.other_box) - @of_position(boxes[move.other])
  for link in @links_from[move.other] {
    if link.to.block != move.block { change += @change_of_link(link, boxes, move) }
  }

  change
}

fn Costs.change_of_link(self, link: Link, boxes: [Rect], move: Move) -> F64 {
  @of_link(link, move.box_of(link.from.block, boxes), move.box_of(link.to.block, boxes))
    - @of_link(link, boxes[link.from.block], boxes[link.to.block])
}

fn Move.box_of(self, block: Int, boxes: [Rect]) -> Rect {
  if block == @block { @box } else if block == @other { @other_box } else { boxes[block] }
}

// Fourth powers hardly pull on blocks near the middle, and gather the rest into a rounded
// rectangle.
fn Costs.of_position(self, box: Rect) -> F64 {
  center = box.center().scale(1.0 / @radius)
  footprint(box) / 500.0 * ((center.x / 1.2).powi(4) + (center.y * 1.2).powi(4))
}

// One long curve is worse than two of half its length.
fn Costs.of_link(self, link: Link, from: Rect, to: Rect) -> F64 {
  starts = @exits(link.from, from)
  ends = @exits(link.to, to)
  var squared = F64.infinity()
  for start in starts {
    for end in ends {
      distance = (end - start).length_squared()
      if distance < squared { squared = distance }
    }
  }

  squared.sqrt() + squared / (2.0 * @radius)
}

// A curve is measured from a little way outside its anchors, which leaves it room to bend.
fn Costs.exits(self, seat: Seat, box: Rect) -> [Point; 4] {
  [left, right, top, bottom] = @parts.blocks[seat.block].anchors(box, seat.row)
  room = gap * 3 / 4
  [left.ahead(room), right.ahead(room), top.ahead(room), bottom.ahead(room)]
}
