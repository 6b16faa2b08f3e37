import ./lines { listed_names }
import ./samples { pantry_of }

// What each name is drawn as with --bare, or "-" if it's left out.
fn bare(names: Str, pantry_text: Str = "") -> Text {
  listed = listed_names(names).map(typed => Name(typed))
  meanings(listed, pantry_of(pantry_text), is_bare: true)
    .map(meaning => if meaning is :counted(name) { copy name.drawn } else { "-" })
    .join(", ")
}

test "a plural joins the first singular that there is, or else stays" {
  expect bare("cookies, cooky, cooki, 1 cookie") == "cookie, cooky, cooki, cookie"
  expect bare("cookies, cooky, cooki") == "cooki, cooky, cooki"
  expect bare("cookies, cooky") == "cooky, cooky"
  expect bare("cookies, s, vitamin s, vitamin") == "cookies, s, vitamin s, vitamin"
}

test "a plural is drawn as its singular was first typed" {
  expect bare("za'atars, 2 g Za’atar, za'atar") == "za’atar, za’atar, za’atar"
}

test "a plural goes wherever its singular does" {
  expect bare("basses, bass, bas") == "bas, bas, bas"
  expect bare("prawns, salts", "shrimp: prawn\n-: salt") == "shrimp, -"
}

test "a pantry's name is no plural, and a filler is no singular" {
  expect bare("2 peppers, pepper", "peppers") == "peppers, pepper"
  expect bare("greens, green, smalls, small", "~: green") == "greens, -, smalls, -"
}

test "the names that README.md warns of follow the simple rules, until the pantry has them" {
  names = "gram flour, pound cake, peppers, pepper"
  expect bare(names) == "gram flour, cake, pepper, pepper"
  expect bare(names, "pound cake, peppers") == names
}

test "the other limits in README.md are as it says, and so are their cures" {
  expect bare("tomatoes, tomato, tomatoe") == "tomatoe, tomato, tomatoe"
  expect bare("tomatoes, tomato, tomatoe", "tomato: tomatoe") == "tomato, tomato, tomato"
  expect bare("garlic, 3 cloves, 3 cloves garlic") == "garlic, cloves, garlic"
  expect bare("peppers, pepper", "-: pepper") == "-, -"
  expect bare("peppers, pepper", "-: pepper\npeppers") == "peppers, -"
  expect bare("salt", "–: salt, water") == "–"

  measured = "1 tsp pepper (black)"
  expect bare(measured, "pepper (black)") == "pepper"
  expect bare(measured, "pepper (black): {measured}") == "pepper (black)"
}
