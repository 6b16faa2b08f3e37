// Divides a file into lines, and a line such as "Pesto: basil, garlic" into its title and names.
import unicode
import ./names { is_padding, ordinary_ascii, plain_form, tidied, visible_words }
import ./problems { BadLine, Problem }

// `title` has the text before each colon, so it's empty if there's no title.
pub data Line { title: List<Str>, names: List<Text> }

// Passes on each line of a file of recipes or a pantry, apart from blank lines and comments.
pub fn each_line(contents: [u8], handle: fn(Line) fails Problem) {
  var number = 0

  // Files that were joined together may have a byte-order mark on any line.
  unmarked = contents.replace("\u{feff}", "")
  unix_text = unmarked.replace("\r\n", "\n").replace("\r", "\n")
  for bytes in unix_text.split('\n') {
    number += 1
    text = bytes.utf8() else fail BadLine { number, problem: :not_utf8 }
    for line in unicode.split_where(text, is_other_line_break) {
      trimmed = unicode.trim_where(line, is_padding)
      if trimmed.is_empty() or trimmed.starts_with("#") { continue }

      handle(parse_line(line)) catch problem { fail BadLine { number, problem } }
    }
  }
}

// Word processors end lines with these. Text editors don't count them, so line numbers don't.
fn is_other_line_break(c: Char) -> Bool {
  c is '\u{b}' | '\u{c}' | '\u{85}' | '\u{2028}' | '\u{2029}'
}

// The title ends at the last colon, since titles have colons more often than ingredients do.
fn parse_line(line: Str) -> Line {
  var sections = split_outside_brackets(line, ':')
  last = sections.size - 1

  // What's between two colons may be a part of the title, but with a comma it may be ingredients.
  for at in 1..last {
    if split_outside_brackets(sections[at], ',').size > 1 { fail Problem.unclear_title }
  }

  names = listed_names(sections.remove(last))
  if names.is_empty() { fail Problem.no_ingredients }
  Line { title: sections, names }
}

pub fn listed_names(section: Str) -> List<Text> {
  items = split_outside_brackets(section, ',')
  items.map(item => tidied(item)).filter(name => not name.is_empty())
}

// The number of brackets that are open, on a walk through a text.
type Nesting { depth: Int = 0 }

// Steps over a character in its plain form, and returns whether that's outside every pair of
// brackets. A closing bracket with none open is an ordinary character.
fn Nesting.step(edit self, mark: Char) -> Bool {
  match mark {
    '(' => @depth += 1
    ')' if @depth > 0 => @depth -= 1
    else => return @depth == 0
  }

  false
}

// There's always at least one part.
fn split_outside_brackets(text: Str, separator: Char) -> List<Str> {
  var parts = List<Str>(), start = 0, end = 0, nesting = Nesting {}
  loop {
    at = text.skip(end, ordinary_ascii)
    (c, size) = text.decode_char(at) else break
    end = at + size
    mark = plain_form(c)
    is_outside = nesting.step(mark)
    if is_outside and mark == separator {
      parts.push(text[start..at])
      start = end
    }
  }

  if nesting.depth > 0 { fail Problem.open_bracket }
  parts.push(text[start..])
  parts
}

// The words outside a name's brackets. Each aside leaves a space.
pub fn words_outside_brackets(name: Str) -> List<Text> {
  var kept = "", nesting = Nesting {}
  for c in name.chars {
    mark = plain_form(c)
    is_outside = nesting.step(mark)
    if is_outside { kept.push_char(c) } else if mark == '(' { kept.push(' ') }
  }

  visible_words(kept).map(word => copy word)
}
