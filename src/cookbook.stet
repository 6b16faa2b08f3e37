// Reads ingredient lists. Each line is a recipe, such as "Pesto: basil, garlic, pine nuts".
import unicode

// An ingredient is known by its position in the cookbook's names.
pub type Ingredient = Size

// This holds a set, so an ingredient that's listed twice counts once.
pub data Recipe { ingredients: Set<Ingredient> }

// Two names are the same ingredient if they have the same key.
pub data Name { key: Text, drawn: Text }

pub fn Name.new(typed: Str) -> Name { Name { key: key_of(typed), drawn: as_drawn(typed) } }

// What a spelling is to count as.
pub type Meaning = counted(Name) | left_out

pub fn Meaning.key(self) -> Str? {
  if self is :counted(name) { name.key } else { none }
}

// A name that the recipes were typed with. It has no ingredient if it's left out.
pub data Spelling { text: Text, ingredient: Ingredient? }

pub type Cookbook {
  pub readonly names: List<Text> = [],
  pub readonly recipes: List<Recipe> = [],
  by_key: Map<Text, Ingredient> = Map(),
}
  claim are_numbered_below(@recipes, @names.size)
  claim every _, ingredient in @by_key { ingredient < @names.size }

pub spec fn are_numbered_below(recipes: [Recipe], limit: Int) -> Bool {
  every recipe in recipes {
    every ingredient in recipe.ingredients { ingredient < limit }
  }
}

pub table Problem | message: Str {
  not_utf8        | "the line isn't UTF-8"
  no_ingredients  | "the recipe has no ingredients (write it on one line, as in Pesto: basil, garlic)"
  unclear_title   | "it isn't clear which colon ends the title (keep only that one)"
  open_bracket    | "a bracket is still open at the end of the recipe (close it on the same line)"
}

pub data BadLine { number: Int, problem: Problem }

// `title` has the text before each colon, so it's empty if there's no title.
pub data Line { number: Int, title: List<Str>, names: List<Text> }

pub fn Cookbook.new() -> Cookbook { Cookbook {} }

// Adds the recipes of one file.
pub fn Cookbook.read(edit self, contents: [u8]) {
  each_line(contents, line => @add_recipe(line.names))
}

// Passes on each line of a file of recipes or a pantry, apart from blank lines and comments.
pub fn each_line<E>(contents: [u8], handle: fn(Line) fails E) {
  var number = 0

  // Files that were joined together may have a byte-order mark on any line.
  unmarked = contents.replace("\u{feff}", "")
  unix_text = unmarked.replace("\r\n", "\n").replace("\r", "\n")
  for bytes in unix_text.split('\n') {
    number += 1
    text = bytes.utf8() else fail BadLine { number, problem: :not_utf8 }
    for line in unicode.split_where(text, is_other_line_break) {
      trimmed = unicode.trim_where(line, is_padding)
      if trimmed.is_empty() or trimmed.starts_with("#") { continue }

      parsed = parse_line(line, number) catch problem { fail BadLine { number, problem } }
      handle(parsed)
    }
  }
}

// Word processors end lines with these. Text editors don't count them, so line numbers don't.
fn is_other_line_break(c: Char) -> Bool {
  c is '\u{b}' | '\u{c}' | '\u{85}' | '\u{2028}' | '\u{2029}'
}

fn Cookbook.add_recipe(edit self, names: [Text]) {
  var ingredients = Set<Ingredient>()
  for name in names { _ = ingredients.add(@find_or_add(name)) }
  @recipes.push(Recipe { ingredients })
}

// What a character counts as, both in dividing a line and in comparing names.
table plain_form(c: Char) -> Char {
  ';' or '，' or '、' or '；' or '،' => ','
  '：'                               => ':'
  '（'                               => '('
  '）'                               => ')'
  '’' or '‘'                         => '\''
  else                               => c
}

// Most of a recipe is these characters, and it's quicker to skip a run of them than to decode each.
const ordinary_ascii =
  ascii_set_where(byte => byte is ' '..='~' and plain_form(Char(byte)) is not ',' | ':' | '(' | ')')

// The title ends at the last colon, since titles have colons more often than ingredients do.
fn parse_line(line: Str, number: Int) -> Line {
  var sections = split_outside_brackets(line, ':')
  last = sections.size - 1

  // What's between two colons may be a part of the title, but with a comma it may be ingredients.
  for at in 1..last {
    if split_outside_brackets(sections[at], ',').size > 1 { fail Problem.unclear_title }
  }

  names = listed_names(sections.remove(last))
  if names.is_empty() { fail Problem.no_ingredients }
  Line { number, title: sections, names }
}

pub fn listed_names(section: Str) -> List<Text> {
  items = split_outside_brackets(section, ',')
  items.map(item => single_spaced(without_closing_stops(item))).filter(name => not name.is_empty())
}

// There's always at least one part. A closing bracket with none open is an ordinary character.
fn split_outside_brackets(text: Str, separator: Char) -> List<Str> {
  var parts = List<Str>(), start = 0, end = 0, depth = 0
  loop {
    at = text.skip(end, ordinary_ascii)
    (c, size) = text.decode_char(at) else break
    end = at + size
    mark = plain_form(c)
    if mark == '(' {
      depth += 1
    } else if mark == ')' and depth > 0 {
      depth -= 1
    } else if mark == separator and depth == 0 {
      parts.push(text[start..at])
      start = end
    }
  }

  if depth > 0 { fail Problem.open_bracket }
  parts.push(text[start..])
  parts
}

// The words outside a name's brackets. Each aside leaves a space.
pub fn words_outside_brackets(name: Str) -> List<Text> {
  var kept = "", depth = 0
  for c in name.chars {
    mark = plain_form(c)
    if mark == '(' {
      depth += 1
      kept.push(' ')
    } else if mark == ')' and depth > 0 {
      depth -= 1
    } else if depth == 0 {
      kept.push_char(c)
    }
  }

  visible_words(kept).map(word => copy word)
}

fn is_full_stop(c: Char) -> Bool { c is '.' | '。' }

// Padding before the first closing stop stays, since it may be the invisible end of an emoji.
pub fn without_closing_stops(name: Str) -> Str {
  (body, ending) = unicode.split_suffix_where(name, c => is_full_stop(c) or is_padding(c))
  (before_stops, _) = unicode.split_prefix_where(ending, c => not is_full_stop(c))
  name[..body.size + before_stops.size]
}

fn single_spaced(name: Str) -> Text { visible_words(name).join(" ") }

// A word that can't be seen is only a part of the space around it.
fn visible_words(name: Str) -> List<Str> {
  var words = unicode.words(name)
  words.retain(word => not word.chars.all(is_invisible))
  words
}

pub fn Cookbook.find(self, name: Name) -> Ingredient? { @by_key.get(name.key) }

fn Cookbook.find_or_add(edit self, name: Str) -> Ingredient {
  key = key_of(name)
  @by_key.get(key) else @add(Name { key, drawn: as_drawn(name) })
}

fn Cookbook.add(edit self, take name: Name) -> Ingredient {
  added = @names.size
  @by_key[take name.key] = added
  @names.push(take name.drawn)
  added
}

// These are in the order of `names`, since a Map keeps the order that its keys were added in.
pub fn Cookbook.keyed_names(self) -> List<Name> {
  @by_key.map((key, ingredient) => Name { key, drawn: @names[ingredient] })
}

// Replaces each name with its meaning, and returns the old names in the order they were first met.
pub fn Cookbook.rename(edit self, meanings: [Meaning]) -> List<Spelling> {
  require meanings.size == @names.size

  // No spelling is lost, and none is left out or joined to another unless its meaning says so.
  claim result.size == meanings.size
  claim every at, spelling in result {
    spelling.text == (old @names)[at]
      and (spelling.ingredient is none) == (meanings[at] is :left_out)
  }

  claim every at, spelling in result {
    every other in 0..at {
      (spelling.ingredient == result[other].ingredient)
        == (meanings[at].key() == meanings[other].key())
    }
  }

  claim are_among(result, @names.size)

  // Every recipe stays, and has an ingredient just if it had one of its spellings.
  claim @recipes.size == (old @recipes).size
  claim every at, recipe in @recipes { recipe.is_renumbered((old @recipes)[at], result) }

  var renamed = Cookbook(), spellings = List<Spelling>()
  for at, meaning in meanings {
    invariant every earlier, spelling in spellings {
      match meanings[earlier] {
        :counted(name) =>
          renamed.by_key.has(name.key) and spelling.ingredient == renamed.by_key.get(name.key)
        :left_out => spelling.ingredient is none
      }
    }

    invariant every key, number in renamed.by_key {
      every other_key, other in renamed.by_key { key == other_key or number != other }
    }

    ingredient: Ingredient? = match meaning {
      :counted(name) => renamed.by_key.get(name.key) else renamed.add(name)
      :left_out => none
    }

    spellings.push(Spelling { text: @names[at], ingredient })
  }

  for edit recipe in @recipes { recipe = recipe.renumbered(spellings) }
  @names = renamed.names
  @by_key = renamed.by_key
  spellings
}

pub spec fn are_among(spellings: [Spelling], ingredient_count: Int) -> Bool {
  every spelling in spellings {
    if spelling.ingredient is some(ingredient) { ingredient < ingredient_count }
  }
}

spec fn Recipe.is_renumbered(self, typed: Recipe, spellings: [Spelling]) -> Bool {
  every ingredient: Ingredient {
    @ingredients.has(ingredient) == any at in typed.ingredients {
      at < spellings.size and spellings[at].ingredient == ingredient
    }
  }
}

fn Recipe.renumbered(self, spellings: [Spelling]) -> Recipe {
  claim result.is_renumbered(self, spellings)

  var ingredients = Set<Ingredient>()
  for spelling in @ingredients {
    if spellings[spelling].ingredient is some(ingredient) { _ = ingredients.add(ingredient) }
  }

  Recipe { ingredients }
}

// Text that's pasted from a web page may have zero-width spaces or soft hyphens in it, and an old
// file may have control characters.
fn is_invisible(c: Char) -> Bool {
  if c is ' '..='~' { return false }  // This only saves looking it up.
  unicode.is_default_ignorable(c) or unicode.category(c) == :control
}

fn is_padding(c: Char) -> Bool { c.is_space() or is_invisible(c) }

fn key_of(name: Str) -> Text {
  if name.skip(0, ordinary_ascii) == name.size { return unicode.name_key(name) }

  var plain = ""
  plain.reserve(name.size)
  for c in name.chars {
    if not is_invisible(c) { plain.push_char(plain_form(c)) }
  }

  // I is the capital of ı in Turkish and of i elsewhere, so all three have to be one letter.
  unicode.name_key(lower_case(plain).replace("ı", "i"))
}

// unicode.lower turns İ into an i with a second dot.
fn lower_case(name: Str) -> Text { unicode.lower(name).replace("i\u{307}", "i") }

// Joiners stay, since they shape Persian words and emoji. A control character would be drawn as a
// box, and a direction mark could turn the name around.
fn as_drawn(name: Str) -> Text {
  printable = unicode.split_where(name, c => is_invisible(c) and c.is_unsafe_to_print()).join("")
  unicode.nfc(lower_case(printable))
}
