// The list that --names prints: each ingredient, with its count and its spellings.
import ./cookbook { Cookbook, Spelling }

data Entry { recipes: Int, name: Text, spellings: List<Text> }

pub fn render(book: Cookbook, spellings: [Spelling]) -> Text {
  var text = ""
  for entry in entries(book, spellings) {
    text.add("{entry.recipes}\t{entry.name}\t{entry.spellings.join(", ")}\n")
  }

  text
}

fn entries(book: Cookbook, spellings: [Spelling]) -> List<Entry> {
  var listed = book.names.map(name => Entry { recipes: 0, name, spellings: [] })
  for recipe in book.recipes {
    for ingredient in recipe.ingredients { listed[ingredient].recipes += 1 }
  }

  var left_out = Entry { recipes: 0, name: "-", spellings: [] }
  for spelling in spellings {
    match spelling.ingredient {
      some(ingredient) => listed[ingredient].spellings.push(spelling.text)
      none => left_out.spellings.push(spelling.text)
    }
  }

  // Text is compared by its UTF-8, which is in code point order.
  listed.sort_by(entry => (-entry.recipes, entry.name[..]))
  if not left_out.spellings.is_empty() { listed.push(left_out) }
  listed
}
