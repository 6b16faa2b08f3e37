import ./naming
import ./pantry { Pantry }
import ./samples { all_paired, cookbook_of }

test "names are separated and compared as in a recipe, and a repeated one counts once" {
  book = cookbook_of("Dip: salt, za’atar, olive oil, tomatoes (ripe, 1:2), #1 flour")
  request = "#1 Flour、 ZA'ATAR.;, olive\n oil，tomatoes （ripe; 1：2), za\u{ad}‘atar,"
  expect look_up(request, book) == Set.of([1, 2, 3, 4])
}

test "a request has no title, and its brackets have to be closed" {
  book = cookbook_of("Pesto: basil, garlic, pine nuts")
  expect look_up("Pesto: basil, garlic, pine nuts", book) fails :unknown("pesto: basil")
  expect look_up("basil (torn, garlic", book) fails :open_bracket("basil (torn, garlic")
}

test "any ingredient can be asked for by the name that it's listed under" (typed: Text) {
  var book = cookbook_of("2 eggs, 1 egg, {typed}, 2 g {typed} (x) diced") catch _ { return }
  _ = book.rename(naming.meanings(book.keyed_names(), Pantry(), each(false, true)))
  for ingredient, name in book.names { expect look_up(name, book).keys() == [ingredient] }
}

const letters: List<Text> = ["a", "b", "c", "d", "e", "f", "g"]

// The first four are a chain, and g has no pairing.
fn check_groups(groups: [List<Ingredient>], density: Percent) {
  pairings = all_paired([[0, 1], [1, 2], [2, 3], [4, 5]])
  check(groups.map(group => Set.of(group)), letters, pairings, density)
}

test "a group is accepted at exactly the density, and refused just below it" {
  check_groups([[0, 1, 2, 3]], 50)
  expect check_groups([[0, 1, 2, 3]], 51) fails :too_sparse("a, b, c, d", Fill {
    filled: 3,
    possible: 6,
  })
}

test "an ingredient's pairings may all be outside its group" {
  check_groups([[0, 2, 4], [1, 3, 5]], 0)
  expect check_groups([[0, 1, 2], [3, 4, 6]], 0) fails :unpaired("g")
}

test "a group needs three ingredients of its own" {
  expect check_groups([[0, 1, 2], [4, 5]], 0) fails :too_small("e, f")
  expect check_groups([[0, 1, 2], [3, 4, 1]], 0) fails :in_two_grids("b")
  expect check_groups([[0, 1, 2], [3, 4, 5], [0, 1, 2]], 0) fails :in_two_grids("a")
}
