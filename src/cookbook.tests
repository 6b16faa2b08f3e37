fn cookbook_of(contents: [u8]) -> Cookbook {
  var book = Cookbook()
  book.read(contents)
  book
}

// Each recipe's ingredients, joined by "+".
fn lists(contents: [u8]) -> List<Text> {
  book = cookbook_of(contents)
  book.recipes.map(recipe => recipe.ingredients.keys().map(each => book.names[each]).join("+"))
}

test "a title is optional, and may have commas and colons" {
  expect lists("Pesto: basil, pine nuts\nrice, beans") == ["basil+pine nuts", "rice+beans"]
  expect lists("Soup: hot, sour: tofu, vinegar") == ["tofu+vinegar"]
}

test "blank lines, comments and stray commas are skipped" {
  expect lists("# mine\n\n  \n,egg,, milk,\n") == ["egg+milk"]
  expect lists("").is_empty()
}

test "files from any system are read alike" {
  expect lists("\u{feff}egg, milk\r\negg\rmilk\n") == ["egg+milk", "egg", "milk"]
  expect lists("egg\n\u{feff}egg") == ["egg", "egg"]
  expect lists("\r\u{feff}").is_empty()
}

test "an ingredient repeated within a recipe counts once, however it's typed" {
  expect lists("Olive Oil, egg, olive \t oil, OLIVE\u{a0}OIL, egg") == ["olive oil+egg"]
  expect lists("jalapen\u{303}o, Jalape\u{f1}o") == ["jalape\u{f1}o"]
}

test "invisible characters don't make an ingredient, or tell two apart" {
  expect lists("\u{200d}").is_empty()
  expect lists("garlic, \u{200b}, gar\u{ad}lic\u{200b}") == ["garlic"]
}

test "files share their ingredients" {
  var book = cookbook_of("egg, milk")
  book.read("Milk, oats")
  expect book.names == ["egg", "milk", "oats"]
  expect book.recipes[1].ingredients.keys() == [1, 2]
}

test "a bad line is refused by its number" {
  expect lists("egg\r\n\r\nToast:") fails BadLine { number: 3, problem: :no_ingredients }
  expect lists(['a', '\n', 0xff]) fails BadLine { number: 2, problem: :not_utf8 }
}

test "any text is either refused or gives recipes of named ingredients" (text: Text) {
  book = cookbook_of(text) catch BadLine { problem: :no_ingredients, .. } { return }
  for recipe in book.recipes {
    expect recipe.ingredients.size > 0
    expect recipe.ingredients.all(each => not book.names[each].is_blank())
  }
}
