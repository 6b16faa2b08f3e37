import ./samples { cookbook_of, pantry_of }

// The name that's drawn, or "" if the item is left out.
fn short(typed: Str, pantry_text: Str = "") -> Text {
  shortened(Name(typed), pantry_of(pantry_text))?.drawn else ""
}

test "an aside leaves a space, whatever its brackets and whatever is in it" {
  expect short("olive(the (very) best, 1:2）oil") == "olive oil"
  expect short("（a）egg (b)\u{200b}(c)") == "egg"
  expect short("1) egg (raw))") == "1) egg )"
}

test "each number, unit and common word goes from both ends, and stays in the middle" {
  numbers = "2 1.5 1/2 2-3 2–3 ½ 1¼ ¾ ⅐ ⅓ ⅞ 1\u{2044}2 - ."
  unit_words = "g grams kg ml l oz ounce lb pound tsp teaspoon tbsp tablespoon cup can tin slice"
    + " sprig stalk handful pinch bunch pinches bunches"
  others = "a an x of to or and for taste optional large medium small fresh freshly finely"
    + " chopped crushed diced grated melted minced peeled sliced"
  measures = unit_words.words().map(unit => "{unit} {unit}s 200{unit} 1½{unit}s").join(" ")
  all = "{numbers} {measures} {others}"
  for word in all.words() {
    expect short("{word} {unicode.upper(word)}. sea {word} salt {word}。 {word}")
      == "sea {word} salt"
    expect short(word) == ""
  }
}

test "words that only look like fillers stay" {
  word = each("gram", "s", "2s", "2%", "g200", "2x", "2large", "smalls", "cupss", "tines", "²", "٢")
  expect short("{word} flour {word}") == "{word} flour {word}"
}

test "a clove is only a filler beside garlic" {
  expect short(each("1 clove of garlic", "Garlic cloves", "2 cloves garlic. minced")) == "garlic"
  expect short(each("2 cloves", "2 cloves (not garlic)")) == "cloves"
  expect short("cloves garlicky") == "cloves garlicky"
}

test "what's left is an ordinary name" {
  expect shortened(Name("2 T\u{ad}SP Za’atar.. 。 (dry)"), Pantry()) == Name("za’atar")
  expect short("1 St. Agur") == "st. agur"
  expect short("2 🌶\u{fe0f}. (hot)") == "🌶\u{fe0f}"
}

test "a pantry's fillers are plain words" {
  expect short("2 EL. ripe pears ripe", "~: Ripe, el") == "pears"
  expect short("2el pears els", "~: el") == "2el pears els"
}

test "a pantry's name is never shortened, even if it's all fillers" {
  name = each("5 spice", "pepper (black)", "(secret)", "1 pound")
  expect short(name, each("", "mine: ", "-: ") + name) == name
}

test "fillers stay if they're a part of a pantry's name, but asides don't" {
  expect short("2 tsp 5 (hot) Spice. to taste", "5 spice") == "5 spice"
  expect short("2 cans 7 x (cold)", "7 x") == "7 x"
  expect short("1 tsp pepper (black)", "pepper (black)") == "pepper"
  expect short("2 tsp hot 5 spice", "5 spice, tsp hot") == "hot 5 spice"
}

test "the pantry's name with the most words is used, and then the leftmost" {
  item = "2 fresh minced beef sliced"
  expect short(item, "beef, minced beef, minced beef sliced") == "minced beef sliced"
  expect short(item, "beef sliced, minced beef") == "minced beef"
  expect short("large fresh minced", "fresh minced, large fresh") == "large fresh"
  expect short("2 minced beef . . x", "beef, minced beef, a b c") == "minced beef"
}

test "any shortened name is drawn with all its words, and can't be shortened again" (typed: Text) {
  book = cookbook_of("2 g {typed} (x) diced") catch _ { return }
  for name in book.keyed_names() {
    once = shortened(name, Pantry()) else continue
    expect unicode.words(once.key).size == unicode.words(once.drawn).size
    expect shortened(once, Pantry()) == once
  }
}
