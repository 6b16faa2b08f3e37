// The list that --names prints: each ingredient, with its count and its spellings.
import ./cookbook { Cookbook, Ingredient, Recipe, Spelling }

data Entry { recipes: Int, name: Text, spellings: List<Text> }

spec fn using(recipes: [Recipe], ingredient: Ingredient) -> Int {
  recipes.count(recipe => recipe.ingredients.has(ingredient))
}

spec fn Entry.is_for(self, ingredient: Ingredient, book: Cookbook, spellings: [Spelling]) -> Bool {
  ingredient < book.names.size
    and @name == book.names[ingredient]
    and @recipes == using(book.recipes, ingredient)
    and @spellings == spellings.filter(each => each.ingredient == ingredient).map(each => each.text)
}

pub fn render(book: Cookbook, spellings: [Spelling]) -> Text {
  proved require cookbook.are_among(spellings, book.names.size)

  var text = ""
  for entry in entries(book, spellings) {
    text.add("{entry.recipes}\t{entry.name}\t{entry.spellings.join(", ")}\n")
  }

  text
}

fn entries(book: Cookbook, spellings: [Spelling]) -> List<Entry> {
  proved require cookbook.are_among(spellings, book.names.size)

  // Each spelling is shown exactly once.
  claim every text: Text {
    result.sum(entry => entry.spellings.count(each => each == text))
      == spellings.count(spelling => spelling.text == text)
  }

  // Each ingredient has its line, with its own spellings and the number of recipes that use it.
  claim every ingredient in 0..book.names.size {
    any entry in result { entry.is_for(ingredient, book, spellings) }
  }

  // The only other line is for what's left out.
  claim result.size == book.names.size + Int(spellings.any(spelling => spelling.ingredient is none))

  counts = recipe_counts(book.recipes, book.names.size)
  var listed = List.filled_by(counts.size, at => {
    Entry { recipes: counts[at], name: book.names[at], spellings: [] }
  })

  var left_out = Entry { recipes: 0, name: "-", spellings: [] }
  for at, spelling in spellings {
    invariant listed.size == book.names.size
    invariant every ingredient, entry in listed { entry.is_for(ingredient, book, spellings[..at]) }
    invariant left_out.spellings.is_empty()
      == spellings[..at].all(each => each.ingredient is not none)
    invariant every text: Text {
      listed.sum(entry => entry.spellings.count(each => each == text))
          + left_out.spellings.count(each => each == text)
        == spellings[..at].count(each => each.text == text)
    }

    match spelling.ingredient {
      some(ingredient) => listed[ingredient].spellings.push(spelling.text)
      none => left_out.spellings.push(spelling.text)
    }
  }

  // Text is compared by its UTF-8, which is in code point order.
  listed.sort_by(entry => (-entry.recipes, entry.name[..]))
  if not left_out.spellings.is_empty() { listed.push(left_out) }
  listed
}

// For each ingredient, the number of recipes that use it.
fn recipe_counts(recipes: [Recipe], ingredient_count: Size) -> List<Int> {
  claim result.size == ingredient_count
  claim every ingredient, count in result { count == using(recipes, ingredient) }

  var counts = List.filled(ingredient_count, 0)
  for at, recipe in recipes {
    invariant every ingredient, count in counts { count == using(recipes[..at], ingredient) }

    spec before = counts
    for ingredient in recipe.ingredients {
      invariant every each, count in counts {
        count == before[each] + Int(recipe.ingredients.has(each) and not _rest.has(each))
      }

      counts[ingredient] += 1
    }
  }

  counts
}
