import ./samples { all_paired }

test "pairings inside a cluster are cells, and the others are curves" {
  diagram = Diagram(all_paired([[0, 1, 2], [2, 3], [3, 4]]), [0, 0, 0, 1, 1], 100)
  expect diagram.grids.map(grid => grid.rows.sorted()) == [[0, 1, 2]]
  expect diagram.grids[0].cells == all_paired([[0, 1, 2]])
  expect diagram.curves == all_paired([[2, 3], [3, 4]])
}

test "a cluster is a grid at exactly the density, and curves just below it" {
  chain = all_paired([[0, 1], [1, 2], [2, 3]])
  expect Diagram(chain, [0, 0, 0, 0], 50).grids.size == 1
  expect Diagram(chain, [0, 0, 0, 0], 51) == Diagram { grids: [], curves: chain }
}

test "no ingredients make an empty diagram" {
  expect Diagram([], [], 60) == Diagram { grids: [], curves: [] }
}
