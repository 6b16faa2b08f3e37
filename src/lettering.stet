// Estimates how wide a text will be, since an SVG's viewer chooses the font.
import unicode

// Widths are measured in units, and the font's size is this many of them.
const units_per_em = 1000

// Helvetica's and Arial's widths from ' ' to '~'.
const ascii_widths = [
  278, 278, 355, 556, 556, 889, 667, 191, 333, 333, 389, 584, 278, 333, 278, 278,
  556, 556, 556, 556, 556, 556, 556, 556, 556, 556, 278, 278, 584, 584, 584, 556,
  1015, 667, 667, 722, 722, 667, 611, 778, 722, 278, 500, 667, 556, 833, 722, 778,
  667, 778, 722, 667, 611, 722, 667, 944, 667, 667, 611, 278, 278, 278, 469, 556,
  333, 556, 556, 500, 556, 556, 278, 556, 556, 222, 222, 500, 222, 833, 556, 556,
  556, 556, 333, 500, 278, 556, 500, 722, 500, 500, 500, 334, 260, 334, 584,
]

// Common lower-case letters that are about as wide as an m.
const broad_letters = "æœψωфшщыюљњҗҡҥӕաթխպտփֆև"

// Beyond ASCII, this errs on the wide side.
fn width_of(c: Char) -> Int {
  if ascii_widths.get(Int(c) - 32) is some(width) { return width }

  columns = unicode.char_width(c)
  may_be_emoji = unicode.category(c) == :other_symbol
  is_drawn_as_box = unicode.category(c) == :control
  if columns == 2 or may_be_emoji { return 1400 }
  if columns == 0 and not is_drawn_as_box { return 0 }

  is_narrow = unicode.is_letter(c) and not unicode.is_upper(c) and not broad_letters.chars.has(c)
  if is_narrow { 700 } else { 1060 }
}

fn width_in_units(text: Str) -> Int {
  var units = 0
  unaccented = unicode.nfd(text)
  for c in unaccented.chars { units += width_of(c) }

  units
}

pub fn text_width(text: Str, font_size: Int) -> Int {
  (width_in_units(text) * font_size).ceil_div(units_per_em)
}

// The largest font size at which the text is no wider than `room`.
pub fn size_to_fit(text: Str, room: Int) -> Int { room * units_per_em / width_in_units(text) }

expect text_width("jalapeño", 13) == text_width("jalapeno", 13)
expect text_width("dill", 100) == 123
expect size_to_fit("dill", 123) == 100 and size_to_fit("dill", 122) == 99
expect text_width("豆腐", 10) >= 20
