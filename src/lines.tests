import random { Rng }
import ./samples { cookbook_of }
import ./typing { Listed, distinct_names, line_ends, lists, marks, one_of, with_any_marks }

// What cooks add to a list.
const asides: List<Text> = [
  "optional: lemon",
  "water (1:2)",
  "see https://example.com",
  "to serve:",
]

// What might be typed inside brackets.
const scraps: List<Text> = ["a", "a b", "豆", ",", ", ", ":", ".", "#"]

// A pair of brackets with anything inside, including more of them.
fn bracketed(edit rng: Rng) -> Text {
  var text = "("
  for _ in 0..rng.below(5) {
    text.add(if rng.chance(0.2) { bracketed(edit rng) } else { one_of(scraps, edit rng) })
  }

  text + ")"
}

// The words, perhaps with brackets or a stray closing one on either side.
fn annotated(words: Str, edit rng: Rng) -> Text {
  before = one_of(["", "1) ", bracketed(edit rng)], edit rng)
  after = one_of(["", ")", " " + bracketed(edit rng)], edit rng)
  before + words + after
}

fn annotated_title(edit rng: Rng) -> Text {
  parts: List<Text> = [annotated("Hot, sour soup", edit rng), annotated("the sequel", edit rng)]
  parts[..rng.below(3)].map(part => "{part}: ").join("")
}

test "a title is optional, and may have commas and colons" {
  expect lists("Pesto: basil, pine nuts\nrice, beans") == ["basil+pine nuts", "rice+beans"]
  expect lists("Hot, sour soup: the sequel: tofu, vinegar") == ["tofu+vinegar"]
}

test "a colon among the ingredients doesn't make a title of those before it" {
  line = each("Pie: flour, butter, filling: apples, sugar", "Soup: hot, sour: tofu, vinegar")
  expect lists(line) fails BadLine { number: 1, problem: :unclear_title }
}

test "a comma or a colon inside brackets is a part of the name" {
  expect lists("Salad: tomatoes (ripe, diced), basil") == ["tomatoes (ripe, diced)+basil"]
  expect lists("Rice: water (1:2), salt") == ["water (1:2)+salt"]
  expect lists("Sour: whiskey, syrup (1:1)") == ["whiskey+syrup (1:1)"]
  expect lists("Soup: the sequel (hot, sour): tofu") == ["tofu"]
}

test "a closing bracket with none open is an ordinary character" {
  expect lists("1) Pesto: basil, garlic") == ["basil+garlic"]
  expect lists("a) egg, b) milk (warm, whole)), oats") == ["a) egg+b) milk (warm, whole))+oats"]
}

test "semicolons and other scripts' marks count as commas, colons and brackets" {
  expect lists("Pesto: basil; garlic; pine nuts") == ["basil+garlic+pine nuts"]
  expect lists("麻婆豆腐：豆腐，花椒、葱") == ["豆腐+花椒+葱"]
  expect lists("حمص، ثوم；salt") == ["حمص+ثوم+salt"]
}

test "the lines that README.md warns of follow the simple rules, and its rewrites work" {
  expect lists("basil, garlic, optional: lemon") == ["lemon"]
  expect lists("basil, garlic, lemon (optional)") == ["basil+garlic+lemon (optional)"]
  expect lists("Rice: water 1:2, salt") == ["2+salt"]
  expect lists("#1 chili: beef\nNo. 1 chili: beans") == ["beans"]
  expect lists("Pesto: basil,\n  garlic") == ["basil", "garlic"]
}

test "blank lines, comments and stray commas are skipped" {
  expect lists("# mine\n\n  \n,egg,, milk,\n") == ["egg+milk"]
  expect lists("").is_empty()
}

test "files from any system are read alike" {
  expect lists("\u{feff}egg, milk\r\negg\rmilk\n") == ["egg+milk", "egg", "milk"]
  expect lists("egg\n\u{feff}egg") == ["egg", "egg"]
  expect lists("\r\u{feff}").is_empty()
}

test "a word processor's line break ends a recipe" {
  expect lists("basil, garlic\u{2028}bread, butter") == ["basil+garlic", "bread+butter"]
}

test "a bad line is refused by its number" {
  expect lists("egg\r\n\r\nToast:") fails BadLine { number: 3, problem: :no_ingredients }
  expect lists("egg\n\u{c}Toast:") fails BadLine { number: 2, problem: :no_ingredients }
  expect lists(['a', '\n', 0xff]) fails BadLine { number: 2, problem: :not_utf8 }
}

test "no listed ingredient is quietly dropped, wherever an aside stands" (
  listed: Listed,
  seed: u8,
) {
  var items = listed.map(at => copy distinct_names[at])
  items.insert(Int(seed) % (items.size + 1), each(asides))
  title = each("Pie", "Hot, sour soup", "Soup: the sequel")
  book = cookbook_of("{title}: {items.join(", ")}") catch BadLine(_) { return }
  for at in listed { expect book.names.has(distinct_names[at]) }
}

test "each listed ingredient is counted whole and once, whatever is in brackets" (
  listed: Listed,
  seed: u32,
) {
  var rng = random.new(seed)
  names = listed.map(at => annotated(distinct_names[at], edit rng))
  line = annotated_title(edit rng) + (names + names).join(", ")
  expect lists(line) == [Set.of(names).keys().join("+")]
}

test "a recipe is refused if a bracket stays open, wherever that is" (listed: Listed, seed: u32) {
  var rng = random.new(seed)
  names = listed.map(at => "{distinct_names[at]} {bracketed(edit rng)}")
  var line = "Pie {bracketed(edit rng)}: {names.join(", ")}".char_list().map(c => "{c}")
  line.insert(rng.below(line.size + 1), "(")
  text = "egg\n{line.join("")}{one_of(line_ends, edit rng)}milk)"
  expect lists(text) fails BadLine { number: 2, problem: :open_bracket }
}

test "any line means the same, whichever marks it's typed with" (seed: u32) {
  var rng = random.new(seed)
  pieces = marks.map(ways => copy ways[0]) + scraps
  for _ in 0..100 {
    line = List.filled_by(rng.below(10), _ => one_of(pieces, edit rng)).join("")
    retyped = with_any_marks(line, edit rng)
    var book = cookbook_of(line) catch bad {
      expect lists(retyped) fails BadLine { number: 1, problem: bad.problem }
      continue
    }

    once = book.recipes
    book.read(retyped)
    expect book.recipes == once + once
  }
}

test "no other punctuation or symbol divides a name, or is dropped from its end" {
  for code in 0..=0x10ffff {
    c = Char.of(u32(code)) else continue
    if not unicode.is_punctuation_or_symbol(c) or marks.any(ways => ways.has("{c}")) { continue }

    name: Text = if c is '.' | '。' { "a{c}b" } else { "a{c}b{c}" }
    expect lists(name) == [unicode.nfc(unicode.lower(name))]
  }
}
