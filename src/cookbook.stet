// Reads ingredient lists. Each line is a recipe, such as "Pesto: basil, garlic, pine nuts".
import unicode

// An ingredient is known by its position in the cookbook's names.
pub type Ingredient = Size

// This holds a set, so an ingredient that's listed twice counts once.
pub data Recipe { ingredients: Set<Ingredient> }

pub type Cookbook {
  pub readonly names: List<Text> = [],
  pub readonly recipes: List<Recipe> = [],
  by_key: Map<Text, Ingredient> = Map(),
}

pub table Problem | message: Str {
  not_utf8        | "the line isn't UTF-8"
  no_ingredients  | "the recipe has no ingredients (write it on one line, as in Pesto: basil, garlic)"
}

pub data BadLine { number: Int, problem: Problem }

pub fn Cookbook.new() -> Cookbook { Cookbook {} }

// Adds the recipes of one file.
pub fn Cookbook.read(edit self, contents: [u8]) {
  var number = 0

  // Files that were joined together may have a byte-order mark on any line.
  unmarked = contents.replace("\u{feff}", "")
  unix_text = unmarked.replace("\r\n", "\n").replace("\r", "\n")
  for bytes in unix_text.split('\n') {
    number += 1
    line = unicode.trim(bytes.utf8() else fail BadLine { number, problem: :not_utf8 })
    if line.is_blank() or line.starts_with("#") { continue }

    names = listed_names(line)
    if names.is_empty() { fail BadLine { number, problem: :no_ingredients } }

    var ingredients = Set<Ingredient>()
    for name in names { _ = ingredients.add(@find_or_add(name)) }
    @recipes.push(Recipe { ingredients })
  }
}

// The title ends at the last colon, since titles have colons more often than ingredients do.
fn listed_names(line: Str) -> List<Text> {
  (_, after_title) = line.cut_last(':')
  list = after_title else line
  list.split(',').map(name => unicode.words(name).join(" ")).filter(name => not name.is_blank())
}

fn Cookbook.find_or_add(edit self, name: Str) -> Ingredient {
  key = unicode.name_key(without_invisible(name))
  if @by_key.get(key) is some(known) { return known }

  added = @names.size
  @by_key[key] = added
  @names.push(unicode.nfc(unicode.lower(name)))
  added
}

// Text that's pasted from a web page may have zero-width spaces or soft hyphens in it.
fn without_invisible(name: Str) -> Text {
  if name.is_ascii() { return name }
  unicode.split_where(name, unicode.is_default_ignorable).join("")
}
