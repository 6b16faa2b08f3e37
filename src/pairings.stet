// Finds the pairs of ingredients that often appear together.
import ./cookbook { Ingredient, Recipe, are_numbered_below }

pub type RecipeCount = Int where it >= 1, "has to be at least 1"
pub type Percent = Int where 0 <= it <= 100, "has to be from 0 to 100"

// `recipes` is the number of recipes that use both ingredients.
pub data Pairing { first: Ingredient, second: Ingredient, recipes: Int }

// What "often" means: at least `together` recipes use both ingredients, and they are at least
// `overlap` percent of the recipes that use either.
pub data Threshold { together: RecipeCount, overlap: Percent }

fn Threshold.is_met(self, both: Int, either: Int) -> Bool {
  both >= @together and 100 * both >= @overlap * either
}

spec fn using_both(recipes: [Recipe], first: Ingredient, second: Ingredient) -> Int {
  recipes.count(recipe => recipe.ingredients.has(first) and recipe.ingredients.has(second))
}

spec fn using_either(recipes: [Recipe], first: Ingredient, second: Ingredient) -> Int {
  recipes.count(recipe => recipe.ingredients.has(first) or recipe.ingredients.has(second))
}

spec fn qualifies(
  recipes: [Recipe],
  first: Ingredient,
  second: Ingredient,
  threshold: Threshold,
) -> Bool {
  both = using_both(recipes, first, second)
  both >= threshold.together
    and 100 * both >= threshold.overlap * using_either(recipes, first, second)
}

// It qualifies, and has the right count.
pub spec fn Pairing.is_right(self, recipes: [Recipe], threshold: Threshold) -> Bool {
  @first < @second
    and qualifies(recipes, @first, @second, threshold)
    and @recipes == using_both(recipes, @first, @second)
}

spec fn are_right(found: [Pairing], recipes: [Recipe], threshold: Threshold) -> Bool {
  every pairing in found { pairing.is_right(recipes, threshold) }
}

pub spec fn times_listed(found: [Pairing], first: Ingredient, second: Ingredient) -> Int {
  found.count(pairing => pairing.first == first and pairing.second == second)
}

// Each pair that qualifies is there exactly once.
spec fn are_complete(found: [Pairing], recipes: [Recipe], threshold: Threshold) -> Bool {
  every first: Ingredient, second: Ingredient {
    if first < second and qualifies(recipes, first, second, threshold) {
      times_listed(found, first, second) == 1
    }
  }
}

// Returns every qualifying pairing.
pub fn find(recipes: [Recipe], ingredient_count: Size, threshold: Threshold) -> List<Pairing> {
  proved require are_numbered_below(recipes, ingredient_count)

  claim are_right(result, recipes, threshold)
  claim are_complete(result, recipes, threshold)

  used_in = index(recipes, ingredient_count)
  var found = List<Pairing>()
  for first in 0..ingredient_count {
    invariant every pairing in found { pairing.first < first }
    invariant every a: Ingredient, b: Ingredient {
      if a < first and a < b < ingredient_count and qualifies(recipes, a, b, threshold) {
        times_listed(found, a, b) == 1
      }
    }

    prove every second in 0..ingredient_count { index_counts_right(recipes, first, second) } by {
      index_is_enough(recipes, first, second)
    }

    if used_in[first].size < threshold.together { continue }

    // Counting one ingredient's partners at a time avoids holding a count for every pair.
    shared_with = tally(recipes, used_in[first], first)
    prove every second in first + 1..ingredient_count {
      (shared_with.get(second) else 0) == using_both(recipes, first, second)
    }

    for second, both in shared_with {
      invariant are_right(found, recipes, threshold)
      invariant every pairing in found {
        pairing.first < first or (pairing.first == first and not _rest.has(pairing.second))
      }

      invariant every a: Ingredient, b: Ingredient {
        if (a < first or (a == first and not _rest.has(b)))
            and a < b < ingredient_count
            and qualifies(recipes, a, b, threshold) {
          times_listed(found, a, b) == 1
        }
      }

      either = used_in[first].size + used_in[second].size - both
      if threshold.is_met(both, either) { found.push(Pairing { first, second, recipes: both }) }
    }
  }

  prove are_complete(found, recipes, threshold)
  found.sort_by(pairing => (pairing.first, pairing.second))
  found
}

pub proof fn each_is_found_once(found: [Pairing], recipes: [Recipe], threshold: Threshold) {
  require are_right(found, recipes, threshold), are_complete(found, recipes, threshold)

  claim every pairing: Pairing {
    found.count(each => each == pairing) == Int(pairing.is_right(recipes, threshold))
  }
}

// For each ingredient, the positions of the recipes that use it.
fn index(recipes: [Recipe], ingredient_count: Size) -> List<List<Int>> {
  claim result.size == ingredient_count
  claim every each in 0..ingredient_count { result[each] == positions_using(recipes, each) }

  var used_in = List.filled(ingredient_count, List<Int>())
  for position, recipe in recipes {
    // The index is complete for the recipes so far.
    invariant every each in 0..ingredient_count {
      used_in[each] == positions_using(recipes[..position], each)
    }

    spec before = used_in
    for ingredient in recipe.ingredients {
      invariant every each in 0..ingredient_count {
        used_in[each]
          == if recipe.ingredients.has(each) and not _rest.has(each) {
            before[each] + [position]
          } else {
            before[each]
          }
      }

      used_in[ingredient].push(position)
    }
  }

  used_in
}

// For each ingredient after `first`, how many of the recipes at these positions use it. Those that
// none of them use are left out.
fn tally(recipes: [Recipe], positions: [Int], first: Ingredient) -> Map<Ingredient, Int> {
  claim every each, count in result { each > first and count > 0 }
  claim every each: Ingredient {
    if each > first {
      (result.get(each) else 0) == uses_among(recipes, positions, each)
    }
  }

  var counts = Map<Ingredient, Int>()
  for at, position in positions {
    invariant every each: Ingredient {
      if each > first {
        (counts.get(each) else 0) == uses_among(recipes, positions[..at], each)
      }
    }

    spec before = counts
    listed = recipes[position].ingredients
    for ingredient in listed {
      invariant every each: Ingredient {
        if each > first {
          (counts.get(each) else 0)
            == (before.get(each) else 0) + Int(listed.has(each) and not _rest.has(each))
        }
      }

      if ingredient > first { counts.increment(ingredient) }
    }
  }

  counts
}

spec fn positions_using(recipes: [Recipe], ingredient: Ingredient) -> [Int] {
  claim every position in result { 0 <= position < recipes.size }

  last = recipes.last() else return []
  earlier = positions_using(recipes[..recipes.size - 1], ingredient)
  if last.ingredients.has(ingredient) { earlier + [recipes.size - 1] } else { earlier }
}

spec fn uses_among(recipes: [Recipe], positions: [Int], ingredient: Ingredient) -> Int {
  positions.count(at => 0 <= at < recipes.size and recipes[at].ingredients.has(ingredient))
}

// Counting through the index gives the same numbers as going through all the recipes.
spec fn index_counts_right(recipes: [Recipe], first: Ingredient, second: Ingredient) -> Bool {
  with_first = positions_using(recipes, first)
  both = using_both(recipes, first, second)
  both == uses_among(recipes, with_first, second)
    and both <= with_first.size
    and using_either(recipes, first, second)
      == with_first.size + positions_using(recipes, second).size - both
}

proof fn index_is_enough(recipes: [Recipe], first: Ingredient, second: Ingredient) {
  claim index_counts_right(recipes, first, second)

  if recipes.size > 0 {
    earlier = recipes[..recipes.size - 1]
    index_is_enough(earlier, first, second)
    with_first = positions_using(earlier, first)
    prove uses_among(recipes, with_first, second) == uses_among(earlier, with_first, second)
  }
}
