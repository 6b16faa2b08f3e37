import ./diagram { Grid }
import ./samples { all_paired }

const names: List<Text> = ["egg", "flour", "extra virgin olive oil", "jam", "unpaired"]

fn sample() -> Parts {
  grid = Grid { rows: [2, 0, 1], cells: all_paired([[0, 1, 2]]) }
  Parts(Diagram { grids: [grid], curves: all_paired([[0, 3], [1, 3]]) }, names)
}

test "a paired ingredient outside the grids gets one tag, and an unpaired one gets none" {
  parts = sample()
  expect parts.blocks.map(block => block.rows) == [[2, 0, 1], [3]]
  expect parts.links[0] == Link { from: Seat { block: 0, row: 1 }, to: Seat { block: 1, row: 0 } }
}

test "the longest name fits" {
  expect sample().blocks[0].name_band > text_width(names[2], name_size)
}

test "a lone name fits its tag, with room at both ends" (name: Text) {
  expect Block([0], [name]).outline().width() >= text_width(name, name_size) + 18
}

test "anchors are at the ends of an ingredient's row and column" {
  block = Block { rows: [0, 1, 2], name_band: 100 }
  box = block.outline().moved_to(1000, 2000)
  expect block.anchors(box, 2).map(anchor => anchor.at)
    == [point(1000, 2155), point(1166, 2155), point(1155, 2000), point(1155, 2166)]
}
