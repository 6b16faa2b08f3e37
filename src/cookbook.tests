import ./problems { BadLine }
import ./samples { cookbook_of }

test "files share their ingredients" {
  var book = cookbook_of("egg, milk")
  book.read("Milk, oats")
  expect book.names == ["egg", "milk", "oats"]
  expect book.recipes[1].ingredients.keys() == [1, 2]
}

test "renaming merges ingredients and leaves some out, but keeps every recipe" {
  var book = cookbook_of("Eggs, salt, EGG\nsalt\nmilk, eggs")
  [_, _, egg, milk] = book.keyed_names() else panic("there are four names")
  spellings = book.rename([:counted(egg), :left_out, :counted(egg), :counted(milk)])
  expect book.names == ["egg", "milk"]
  expect book.recipes.map(recipe => recipe.ingredients.keys()) == [[0], [], [1, 0]]
  expect spellings.map(each => copy each.text) == ["eggs", "salt", "egg", "milk"]
  expect spellings.map(each => each.ingredient) == [0, none, 0, 1]
}

test "renaming each name as itself changes nothing" (text: Text) {
  before = cookbook_of(text) catch BadLine(_) { return }
  var book = copy before
  _ = book.rename(book.keyed_names().map(name => Meaning.counted(name)))
  expect book == before
}

test "any text is either refused or gives recipes of named ingredients" (text: Text) {
  book = cookbook_of(text) catch bad {
    expect bad.problem is :no_ingredients | :unclear_title | :open_bracket
    return
  }

  for recipe in book.recipes {
    expect recipe.ingredients.size > 0
    expect recipe.ingredients.all(each => not book.names[each].is_blank())
  }
}
