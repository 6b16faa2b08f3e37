import random { Rng }
import ./problems { BadLine }
import ./samples { cookbook_of }
import ./typing { Listed, Position, distinct_names, line_ends, lists, one_of, with_any_marks }

const spaces: List<Text> = [" ", "   ", "\t", "\u{a0}", "\u{2009}", "\u{3000}"]

const invisibles: List<Text> = [
  "\u{0}",
  "\u{1a}",
  "\u{7f}",
  "\u{ad}",
  "\u{34f}",
  "\u{200b}",
  "\u{200d}",
  "\u{200e}",
  "\u{202e}",
  "\u{2060}",
  "\u{3164}",
  "\u{fe0f}",
  "\u{feff}",
]

// Up to three spaces and invisible characters.
fn padding(edit rng: Rng) -> Text {
  var text = ""
  for _ in 0..rng.below(4) { text.add(one_of(spaces + invisibles, edit rng)) }
  text
}

// Another way to type the same name.
fn respelled(name: Str, edit rng: Rng) -> Text {
  letters = if rng.chance(0.5) { unicode.nfd(name) } else { unicode.nfc(name) }
  var typed = padding(edit rng)
  for c in letters.chars {
    if c == ' ' {
      typed.add(padding(edit rng) + one_of(spaces, edit rng) + padding(edit rng))
    } else {
      typed.add(if rng.chance(0.5) { unicode.upper("{c}") } else { "{c}" })
    }

    if rng.chance(0.2) { typed.add(one_of(invisibles, edit rng)) }
  }

  for _ in 0..rng.below(3) { typed.add(padding(edit rng) + one_of([".", "。"], edit rng)) }

  with_any_marks(typed, edit rng) + padding(edit rng)
}

test "an ingredient repeated within a recipe counts once, however it's typed" {
  expect lists("Olive Oil, egg, olive \t oil, OLIVE\u{a0}OIL, egg") == ["olive oil+egg"]
  expect lists("jalapen\u{303}o, Jalape\u{f1}o") == ["jalape\u{f1}o"]
}

test "a name is drawn with the marks that it was first typed with" {
  expect lists("番茄（熟，1：2), 番茄(熟,1:2）") == ["番茄（熟，1：2)"]
  expect lists("egg (raw; cold), egg (raw, cold)") == ["egg (raw; cold)"]
}

test "full stops at the end of a name are dropped, and others stay" {
  expect lists("garlic., garlic") == ["garlic"]
  expect lists("豆腐 。. 。, ..., 豆腐") == ["豆腐"]
  expect lists("st. agur., st agur, .5 lime, egg (2 oz.).")
    == ["st. agur+st agur+.5 lime+egg (2 oz.)"]
  expect lists("🌶\u{fe0f}., egg \u{200b}.\u{200b}") == ["🌶\u{fe0f}+egg"]
  expect lists(each("Toast: .", "...")) fails BadLine { number: 1, problem: :no_ingredients }
}

test "apostrophes are alike, and a name is drawn with its first" {
  expect lists("za’atar, za'atar, za‘atar") == ["za’atar"]
  expect lists("za'atar, za’atar, zaatar") == ["za'atar+zaatar"]
}

test "a Turkish name counts once, with or without its capital" {
  expect lists("İrmik, irmik") == ["irmik"]
  expect lists("ıspanak, Ispanak, ISPANAK") == ["ıspanak"]
}

test "case doesn't matter for any letter" {
  for code in 0..=0x10ffff {
    letter = Char.of(u32(code)) else continue
    (upper, lower) = (unicode.upper_char(letter), unicode.lower_char(letter))
    if upper == lower { continue }

    name = "a{letter}"
    line = "{name}, a{upper}, a{lower}, {unicode.upper(name)}, {unicode.lower(name)}"
    expect cookbook_of(line).names[1..] == []
  }
}

test "invisible characters don't make an ingredient, or tell two apart" {
  expect lists("\u{200d}").is_empty()
  expect lists("garlic, \u{200b}, gar\u{ad}lic\u{200b}") == ["garlic"]
}

test "an invisible character doesn't matter when it stands apart either" {
  mark = each(invisibles)
  expect lists("olive oil, olive {mark} oil, {mark} olive oil, olive oil {mark}") == ["olive oil"]
  expect lists("egg, {mark}") == ["egg"]
  expect lists("{mark}\n{mark} # salt, pepper").is_empty()
  expect lists("Toast: {mark}") fails BadLine { number: 1, problem: :no_ingredients }
}

test "a drawn name keeps the marks that shape its letters, but none that would garble it" {
  expect lists("تخم\u{200c}مرغ, 🌶\u{fe0f}") == ["تخم\u{200c}مرغ+🌶\u{fe0f}"]
  expect lists("\u{202e}egg, milk\u{1a}") == ["egg+milk"]
}

test "an ingredient has one number of its own, however it's typed" (
  recipes: List<Listed>,
  seed: u32,
) {
  var rng = random.new(seed), text = "", first_seen = List<Position>()
  for listed in recipes {
    for at in listed {
      text.add("{respelled(distinct_names[at], edit rng)},")
      _ = first_seen.push_unique(at)
    }

    for rest in ["", "", "# salt, pepper"] {
      text.add(padding(edit rng) + rest + one_of(line_ends, edit rng))
    }
  }

  book = cookbook_of(text)
  expect book.names.size == first_seen.size
  expect book.recipes.map(recipe => Set.of(recipe.ingredients.map(each => first_seen[each])))
    == recipes.map(listed => Set.of(listed))
}
