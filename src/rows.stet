// Orders a grid's rows so that strongly paired ingredients are close together, which gathers the
// dark cells along the diagonal.
import ./cookbook { Ingredient }
import ./pairings { Pairing }

// The cost of an order is the sum, over its pairings, of recipes times the distance in rows.
// Ingredients are known here by the row that they started in.
type Sorter {
  order: List<Int>,
  weights: List<List<Int>>,
  pull: List<Int>,  // each one's weight with the rows below it, less that with the rows above it
}

// Tries each ingredient in every row, until no such move lowers the cost.
pub fn arrange(edit rows: List<Ingredient>, cells: [Pairing]) {
  claim is_permutation(rows, old rows)

  var sorter = Sorter(rows, cells), has_improved = true
  while has_improved {
    has_improved = false
    for start in 0..rows.size {
      var change = 0
      for row in reverse 0..start { change += sorter.swap_with_next(edit rows, row) }

      var best = start, best_change = 0
      for row in 0..rows.size {
        if row > 0 { change += sorter.swap_with_next(edit rows, row - 1) }
        if change < best_change {
          best = row
          best_change = change
          has_improved = true
        }
      }

      for row in reverse best..rows.size - 1 { _ = sorter.swap_with_next(edit rows, row) }
    }
  }
}

fn Sorter.new(rows: [Ingredient], cells: [Pairing]) -> Sorter {
  var row_of = Map<Ingredient, Int>()
  for row, ingredient in rows { row_of[ingredient] = row }

  var weights = List.filled(rows.size, List.filled(rows.size, 0))
  for cell in cells {
    weights[row_of[cell.first]][row_of[cell.second]] = cell.recipes
    weights[row_of[cell.second]][row_of[cell.first]] = cell.recipes
  }

  pull = List.filled_by(rows.size, row => weights[row][row..].sum() - weights[row][..row].sum())
  Sorter { order: List.filled_by(rows.size, row => Int(row)), weights, pull }
}

// Returns the change in cost.
fn Sorter.swap_with_next(edit self, edit rows: List<Ingredient>, row: Int) -> Int {
  upper = @order[row]
  lower = @order[row + 1]
  between = 2 * @weights[upper][lower]
  change = @pull[lower] - @pull[upper] + between

  @pull[upper] -= between
  @pull[lower] += between
  @order.swap(row, row + 1)
  rows.swap(row, row + 1)
  change
}
