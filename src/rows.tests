import ./samples { Network, all_paired }

fn cost(rows: [Ingredient], cells: [Pairing]) -> Int {
  cells.sum(cell => {
    first = rows.find(cell.first) else panic("a row is missing")
    second = rows.find(cell.second) else panic("a row is missing")
    cell.recipes * (first - second).abs()
  })
}

test "a chain is put in order" {
  var rows: List<Ingredient> = [0, 1, 2, 3, 4]
  arrange(edit rows, all_paired([[0, 3], [1, 3], [1, 4], [2, 4]]))
  expect rows == [0, 3, 1, 4, 2] or rows == [2, 4, 1, 3, 0]
}

test "moving one row elsewhere never improves the order" (network: Network) {
  cells = network.pairings()
  var rows = List.filled_by(network.size, each => Ingredient(each))
  arrange(edit rows, cells)
  best = cost(rows, cells)
  for from in 0..rows.size {
    for to in 0..rows.size {
      var other = copy rows
      moved = other.remove(from)
      other.insert(to, moved)
      expect cost(other, cells) >= best
    }
  }
}
