type Few = Int where 0 <= it < 5

fn recipe(listed: [Int]) -> Recipe {
  Recipe { ingredients: Set.of(listed.map(each => Ingredient(each))) }
}

test "repeating an ingredient doesn't make a pairing" {
  recipes = [recipe([0, 1, 0, 1])]
  expect find(recipes, 2, Threshold { together: 2, overlap: 0 }).is_empty()
  expect find(recipes, 2, Threshold { together: 1, overlap: 0 })
    == [Pairing { first: 0, second: 1, recipes: 1 }]
}

test "an overlap that's met exactly is enough" {
  recipes = [recipe([0, 1]), recipe([0]), recipe([0]), recipe([1])]
  expect find(recipes, 2, Threshold { together: 1, overlap: 25 }).size == 1
  expect find(recipes, 2, Threshold { together: 1, overlap: 26 }).is_empty()
}

test "matches counting every pair by hand" (lists: List<List<Few>>, extra: Few, overlap: Percent) {
  together = 1 + extra / 2
  var expected = List<Pairing>()
  for first in 0..5 {
    for second in first + 1..5 {
      both = lists.count(list => list.has(first) and list.has(second))
      either = lists.count(list => list.has(first) or list.has(second))
      if both >= together and 100 * both / either >= overlap {
        expected.push(Pairing { first, second, recipes: both })
      }
    }
  }

  recipes = lists.map(list => recipe(list.map(each => Int(each))))
  expect find(recipes, 5, Threshold { together, overlap }) == expected
}
