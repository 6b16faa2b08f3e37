import ./pairings { RecipeCount }

const names: List<Text> = ["salt & <pepper>", "egg"]

test "a name can't break out of its text" {
  block = Block { rows: [0], name_band: 100 }
  tag = Pen { names, full_strength: 1 }.tag(block, block.outline())
  expect tag.text().contains(">salt &amp; &lt;pepper&gt;</text>")
}

test "more recipes make a darker cell and a wider curve" {
  pen = Pen { names, full_strength: 10 }
  expect pen.cell(0, 0, 2, neutral).text().contains("fill-opacity='0.40'")
  expect pen.cell(0, 0, 10, neutral).text().contains("fill-opacity='1.00'")
  expect pen.stroke_width(2) == "1.5" and pen.stroke_width(10) == "4.4"
}

fn printed_in_cell(recipes: Int) -> Text {
  cell = Pen { names, full_strength: 10 }.cell(0, 0, recipes, neutral).text()
  expect cell.count("<text") == 1
  cell.trim_suffix("</text>").cut_last('>').1 else ""
}

test "large counts are in thousands or millions" {
  counts: List<Int> = [999, 1000, 1599, 9999, 10_000, 12_900, 999_999, 1_000_000, 1_250_000]
  expect counts.map(count => printed_in_cell(count)).join(" ")
    == "999 1.0k 1.5k 9.9k 10k 12k 999k 1.0M 1.2M"
}

test "every cell shows its count, never too high, and less than a tenth too low" (
  count: RecipeCount,
) {
  printed = printed_in_cell(count)
  zeros = if printed.ends_with("M") { 6 } else if printed.ends_with("k") { 3 } else { 0 }
  (whole, decimal) = printed.trim_suffix("M").trim_suffix("k").cut('.')
  digits = decimal else ""
  shown = "{whole}{digits}{"0".repeat(zeros - digits.size)}".to_int() else panic("not a number")
  expect shown <= count and count - shown < count.ceil_div(10)
}
