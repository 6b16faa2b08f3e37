import ./samples { Network }

test "every block keeps its size" (network: Network) {
  parts = network.parts(70)
  boxes = place(parts, 20, network.seed).boxes
  expect boxes.map(box => box.moved_to(0, 0)) == parts.blocks.map(block => block.outline())
}

test "a move's change in cost is the difference of the totals" (network: Network) {
  costs = Costs(network.parts(70))
  var rng = random.new(network.seed)
  boxes = place(costs.parts, 20, network.seed).boxes
  for block in 0..boxes.size {
    move = propose(boxes, block, costs.links_from[block], edit rng)
    moved = List.filled_by(boxes.size, each => move.box_of(each, boxes))
    expect (costs.total(boxes) + costs.change(boxes, move) - costs.total(moved)).abs() < 0.001
  }
}

test "linked blocks end up as neighbors" {
  tags = List.filled_by(12, each => blocks.Block { rows: [each], name_band: 60 })
  links = List.filled_by(6, each => Link {
    from: Seat { block: each, row: 0 },
    to: Seat { block: each + 6, row: 0 },
  })

  boxes = place(Parts { blocks: tags, links }, 1200, 0).boxes
  for each in 0..6 {
    expect not are_apart(boxes[each].grown(gap), boxes[each + 6])
  }
}
