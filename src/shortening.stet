// How --bare turns "3 large cloves of garlic (peeled)" into "garlic".
import unicode
import ./lines { words_outside_brackets }
import ./names { Name, without_closing_stops }
import ./pantry { Pantry }

const units: Set<Text> = Set.of([
  "g", "grams", "kg", "ml", "l", "oz", "ounce", "lb", "pound", "tsp", "teaspoon", "tbsp",
  "tablespoon", "cup", "can", "tin", "slice", "sprig", "stalk", "handful", "pinch", "bunch",
  "pinches", "bunches",
])

const common_fillers: Set<Text> = Set.of([
  "a", "an", "x", "of", "to", "or", "and", "for", "taste", "optional", "large", "medium", "small",
  "fresh", "freshly", "finely", "chopped", "crushed", "diced", "grated", "melted", "minced",
  "peeled", "sliced",
])

// U+2044 is the fraction slash, and after it come Unicode's one-character fractions.
fn is_in_number(c: Char) -> Bool {
  c is '0'..='9' | '.' | '/' | '-' | '–' | '\u{2044}' | '¼'..='¾' | '⅐'..='⅟' | '↉'
}

// A number, a unit, or a number with a unit joined to it.
fn is_amount(word: Str) -> Bool {
  (_, unit) = unicode.split_prefix_where(word, is_in_number)
  unit.is_empty() or units.has(unit) or units.has(unit.trim_suffix("s"))
}

fn is_filler(word: Str, has_garlic: Bool, pantry: Pantry) -> Bool {
  is_amount(word)
    or common_fillers.has(word)
    or (has_garlic and word is "clove" | "cloves")
    or pantry.fillers.has(word)
}

// A run of a name's words.
data Span { start: Int, end: Int }

fn Span.of(self, words: [Text]) -> Text { without_closing_stops(words[@start..@end].join(" ")) }

// Returns none if nothing is left. Only the key decides what's dropped, so it doesn't matter which
// way of typing a name was met first.
pub fn shortened(name: Name, pantry: Pantry) -> Name? {
  if pantry.meanings.has(name.key) { return name }

  words = words_outside_brackets(name.key)
  core = without_fillers(words, pantry)
  kept = pantry_name_around(core, words, pantry) else core
  if kept.start >= kept.end { return none }

  Name { key: kept.of(words), drawn: kept.of(words_outside_brackets(name.drawn)) }
}

// If every word is a filler, the span starts after the last and ends before the first.
fn without_fillers(words: [Text], pantry: Pantry) -> Span {
  unstopped = words.map(word => without_closing_stops(word))
  has_garlic = unstopped.has("garlic")
  first = unstopped.find_where(word => not is_filler(word, has_garlic, pantry))
  last = unstopped.find_last_where(word => not is_filler(word, has_garlic, pantry))
  Span { start: first else words.size, end: last.map(at => at + 1) else 0 }
}

// Of the pantry's names that dropping only fillers would leave, the leftmost with the most words.
fn pantry_name_around(core: Span, words: [Text], pantry: Pantry) -> Span? {
  for count in reverse 1..words.size + 1 {
    if not pantry.word_counts.has(count) { continue }

    for start in max(core.end - count, 0)..=min(core.start, words.size - count) {
      span = Span { start, end: start + count }
      if pantry.meanings.has(span.of(words)) { return span }
    }
  }

  none
}
