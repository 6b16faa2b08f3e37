// Ways of typing recipes, for the tests of lines and of names.
import random { Rng }
import ./samples { cookbook_of }

// Unicode's mandatory breaks (UAX #14).
pub const line_ends: List<Text> = [
  "\n",
  "\r\n",
  "\r",
  "\u{b}",
  "\u{c}",
  "\u{85}",
  "\u{2028}",
  "\u{2029}",
]

// These are all different ingredients, though some differ only by a space, an accent or a mark.
pub const distinct_names: List<Text> = [
  "egg", "egg plant", "eggplant", "pate", "pâté", "crème fraîche",
  "weißwurst", "ανανάς", "nước mắm", "豆腐",
  "za'atar", "zaatar", "st. agur", "st agur", "egg (raw, 1:2)",
]

pub type Position = Int where 0 <= it < 15
pub type Listed = List<Position> where it.size > 0

// Each list has the ways to type one mark.
pub const marks: List<List<Text>> = [
  [",", ";", "，", "、", "；", "،"],
  [":", "："],
  ["(", "（"],
  [")", "）"],
  ["'", "’", "‘"],
]

// Each recipe's ingredients, joined by "+".
pub fn lists(contents: [u8]) -> List<Text> {
  book = cookbook_of(contents)
  book.recipes.map(recipe => recipe.ingredients.keys().map(each => book.names[each]).join("+"))
}

pub fn one_of(choices: [Text], edit rng: Rng) -> Text { choices[rng.below(choices.size)] }

pub fn with_any_marks(text: Str, edit rng: Rng) -> Text {
  var typed = ""
  for c in text.chars {
    ways = marks.first_where(each => each[0] == "{c}")
    typed.add(if ways is some(choices) { one_of(choices, edit rng) } else { "{c}" })
  }

  typed
}
