import ./names { Meaning }
import ./samples { cookbook_of }

fn list_of(recipes: Str) -> Text {
  var book = cookbook_of(recipes)
  spellings = book.rename(book.keyed_names().map(name => Meaning.counted(name)))
  render(book, spellings)
}

test "most recipes come first, and then names in code point order" {
  expect list_of("🌶, ｚ, é, z\n豆腐, Z") == "2\tz\tz\n1\té\té\n1\t豆腐\t豆腐\n1\tｚ\tｚ\n1\t🌶\t🌶\n"
}

test "a count has no separator, and no recipes make no list" {
  expect list_of("egg\n".repeat(1000)) == "1000\tegg\tegg\n"
  expect list_of("# none yet") == ""
}

test "spellings are in the order first met, and those left out come last" {
  var book = cookbook_of("water, eggs, salt, egg\negg")
  egg = Meaning.counted(book.keyed_names()[3])
  spellings = book.rename([:left_out, egg, :left_out, egg])
  expect render(book, spellings) == "2\tegg\teggs, egg\n0\t-\twater, salt\n"
}
