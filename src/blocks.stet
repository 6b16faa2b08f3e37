// The shapes on the poster, and the places where curves meet them.
//
// A grid is drawn on a square card, with names left of its rows and above its columns. Each row and
// column runs the whole way across the card, so a curve can meet it on any of the four sides. An
// ingredient that's in no grid is a tag: one row, with only its name.
import ./cookbook { Ingredient }
import ./diagram { Diagram }
import ./geometry { Point, Rect, point }
import ./lettering { text_width }

pub const cell_size = 22
pub const name_size = 13
pub const name_padding = 9

// The corner between the two sets of names has to hold the grid's density.
const min_name_band = 72

pub data Block { rows: List<Ingredient>, name_band: Int }

// Where an ingredient is drawn.
pub data Seat { block: Int, row: Int }

// The two ends of a curve.
pub data Link { from: Seat, to: Seat }

// The blocks start with the diagram's grids, and the links are its curves, both in order.
pub data Parts { blocks: List<Block>, links: List<Link> }

// A point on a block's edge, and the direction in which a curve leaves it.
pub data Anchor { at: Point, outward: Point }

spec fn is_seat_of(blocks: [Block], seat: Seat, ingredient: Ingredient) -> Bool {
  0 <= seat.block < blocks.size and blocks[seat.block].rows.get(seat.row) == ingredient
}

spec fn are_seated(blocks: [Block], seats: Map<Ingredient, Seat>) -> Bool {
  every ingredient, seat in seats { is_seat_of(blocks, seat, ingredient) }
}

// Each row of the first `count` blocks is the seat that's recorded for its ingredient.
spec fn are_recorded(blocks: [Block], count: Int, seats: Map<Ingredient, Seat>) -> Bool {
  every block in 0..min(count, blocks.size) {
    every row, ingredient in blocks[block].rows {
      seats.get(ingredient) is some(seat) and seat.block == block and seat.row == row
    }
  }
}

// Each curve is linked to the rows of its own two ingredients.
pub spec fn Parts.has_curves_of(self, diagram: Diagram) -> Bool {
  @links.size == diagram.curves.size and every at, curve in diagram.curves {
    is_seat_of(@blocks, @links[at].from, curve.first)
      and is_seat_of(@blocks, @links[at].to, curve.second)
  }
}

// The first blocks are the grids, and the rest are tags.
pub spec fn Parts.has_grids_of(self, diagram: Diagram) -> Bool {
  @blocks.size >= diagram.grids.size and every at, block in @blocks {
    if at < diagram.grids.size { block.rows == diagram.grids[at].rows } else { block.is_tag() }
  }
}

pub spec fn Parts.repeats_no_ingredient(self) -> Bool {
  every ingredient: Ingredient, one: Seat, other: Seat {
    if is_seat_of(@blocks, one, ingredient) and is_seat_of(@blocks, other, ingredient) {
      one == other
    }
  }
}

pub fn Parts.new(diagram: Diagram, names: [Text]) -> Parts {
  claim result.has_curves_of(diagram)
  claim result.has_grids_of(diagram)
  claim if diagram.repeats_no_row() { result.repeats_no_ingredient() }

  var blocks = diagram.grids.map(grid => Block(grid.rows, names)), seats = Map<Ingredient, Seat>()
  prove every at, grid in diagram.grids { blocks[at].rows == grid.rows }
  for block, grid in blocks {
    invariant if diagram.repeats_no_row() { are_recorded(blocks, block, seats) }

    for row, ingredient in grid.rows {
      invariant if diagram.repeats_no_row() { are_recorded(blocks, block, seats) }
      invariant if diagram.repeats_no_row() {
        every above in 0..row { seats.get(grid.rows[above]) == Seat { block, row: above } }
      }

      seats[ingredient] = Seat { block, row }
    }
  }

  for curve in diagram.curves {
    invariant are_seated(blocks, seats)
    invariant if diagram.repeats_no_row() { are_recorded(blocks, blocks.size, seats) }

    for ingredient in [curve.first, curve.second] {
      if seats.has(ingredient) { continue }
      seats[ingredient] = Seat { block: blocks.size, row: 0 }
      blocks.push(Block([ingredient], names))
    }
  }

  links = diagram.curves.map(curve => Link { from: seats[curve.first], to: seats[curve.second] })
  Parts { blocks, links }
}

fn Block.new(rows: [Ingredient], names: [Text]) -> Block {
  claim result.rows == rows

  var name_band = if rows.size == 1 { cell_size } else { min_name_band }
  for ingredient in rows {
    name_band = max(name_band, text_width(names[ingredient], name_size) + 2 * name_padding)
  }

  Block { rows, name_band }
}

pub fn Block.is_tag(self) -> Bool { @rows.size == 1 }

// How far a grid's row is from the top of its card, and that column from the left.
pub fn Block.offset(self, row: Int) -> Int { @name_band + row * cell_size }

// The box has just enough room for the block's names and cells.
pub spec fn Block.fills(self, box: Rect) -> Bool {
  (width, height) = (box.right - box.left, box.bottom - box.top)
  if @rows.size == 1 { return width == @name_band and height == cell_size }
  width == @name_band + @rows.size * cell_size and height == width
}

pub spec fn are_boxes_of(blocks: [Block], boxes: [Rect]) -> Bool {
  boxes.size == blocks.size and every at, block in blocks { block.fills(boxes[at]) }
}

// The block's box, at the origin.
pub fn Block.outline(self) -> Rect {
  claim @fills(result)

  if @is_tag() {
    return Rect { left: 0, top: 0, right: @name_band, bottom: cell_size }
  }

  side = @offset(@rows.size)
  Rect { left: 0, top: 0, right: side, bottom: side }
}

// The point is on the box's edge, in the middle of this row or of its column. A tag is a single row
// and a single column.
pub spec fn Block.is_met_at(self, box: Rect, row: Int, at: Point) -> Bool {
  middle = @name_band + row * cell_size + cell_size / 2
  column_x = box.left + if @rows.size == 1 { (box.right - box.left) / 2 } else { middle }
  row_y = box.top + if @rows.size == 1 { (box.bottom - box.top) / 2 } else { middle }
  is_at(at, box.left, row_y)
    or is_at(at, box.right, row_y)
    or is_at(at, column_x, box.top)
    or is_at(at, column_x, box.bottom)
}

spec fn is_at(at: Point, x: Int, y: Int) -> Bool {
  Int.min_value() <= x <= Int.max_value()
    and Int.min_value() <= y <= Int.max_value()
    and identical(at, point(x, y))
}

// The two ends of a row, and then the two ends of its column.
pub fn Block.anchors(self, box: Rect, row: Int) -> [Anchor; 4] {
  claim every anchor in result { @is_met_at(box, row, anchor.at) }

  middle = @offset(row) + cell_size / 2
  (across, down) = if @is_tag() { (box.width() / 2, box.height() / 2) } else { (middle, middle) }
  [
    Anchor { at: point(box.left, box.top + down), outward: point(-1, 0) },
    Anchor { at: point(box.right, box.top + down), outward: point(1, 0) },
    Anchor { at: point(box.left + across, box.top), outward: point(0, -1) },
    Anchor { at: point(box.left + across, box.bottom), outward: point(0, 1) },
  ]
}

// The point that's this far straight out from the anchor.
pub fn Anchor.ahead(self, distance: Int) -> Point { @at + @outward.scale(F64(distance)) }
