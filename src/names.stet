// Which ways of typing a name count as the same, and how a name is drawn.
import unicode

// Two names are the same ingredient if they have the same key.
pub data Name { key: Text, drawn: Text }

pub fn Name.new(typed: Str) -> Name { Name { key: key_of(typed), drawn: as_drawn(typed) } }

// What a name is to count as.
pub type Meaning = counted(Name) | left_out

pub fn Meaning.key(self) -> Str? {
  if self is :counted(name) { name.key } else { none }
}

// What a character counts as, both in dividing a line and in comparing names.
pub table plain_form(c: Char) -> Char {
  ';' or '，' or '、' or '；' or '،' => ','
  '：'                               => ':'
  '（'                               => '('
  '）'                               => ')'
  '’' or '‘'                         => '\''
  else                               => c
}

// Most of a recipe is these characters, and it's quicker to skip a run of them than to decode each.
pub const ordinary_ascii =
  ascii_set_where(byte => byte is ' '..='~' and plain_form(Char(byte)) is not ',' | ':' | '(' | ')')

fn is_full_stop(c: Char) -> Bool { c is '.' | '。' }

// Padding before the first closing stop stays, since it may be the invisible end of an emoji.
pub fn without_closing_stops(name: Str) -> Str {
  (body, ending) = unicode.split_suffix_where(name, c => is_full_stop(c) or is_padding(c))
  (before_stops, _) = unicode.split_prefix_where(ending, c => not is_full_stop(c))
  name[..body.size + before_stops.size]
}

// The name with single spaces, and no closing stops.
pub fn tidied(name: Str) -> Text { visible_words(without_closing_stops(name)).join(" ") }

// A word that can't be seen is only a part of the space around it.
pub fn visible_words(name: Str) -> List<Str> {
  var words = unicode.words(name)
  words.retain(word => not word.chars.all(is_invisible))
  words
}

// Text that's pasted from a web page may have zero-width spaces or soft hyphens in it, and an old
// file may have control characters.
fn is_invisible(c: Char) -> Bool {
  if c is ' '..='~' { return false }  // This only saves looking it up.
  unicode.is_default_ignorable(c) or unicode.category(c) == :control
}

pub fn is_padding(c: Char) -> Bool { c.is_space() or is_invisible(c) }

pub fn key_of(name: Str) -> Text {
  if name.skip(0, ordinary_ascii) == name.size { return unicode.name_key(name) }

  var plain = ""
  plain.reserve(name.size)
  for c in name.chars {
    if not is_invisible(c) { plain.push_char(plain_form(c)) }
  }

  // I is the capital of ı in Turkish and of i elsewhere, so all three have to be one letter.
  unicode.name_key(lower_case(plain).replace("ı", "i"))
}

// unicode.lower turns İ into an i with a second dot.
fn lower_case(name: Str) -> Text { unicode.lower(name).replace("i\u{307}", "i") }

// Joiners stay, since they shape Persian words and emoji. A control character would be drawn as a
// box, and a direction mark could turn the name around.
pub fn as_drawn(name: Str) -> Text {
  printable = unicode.split_where(name, c => is_invisible(c) and c.is_unsafe_to_print()).join("")
  unicode.nfc(lower_case(printable))
}
