const names: List<Text> = ["salt & <pepper>", "egg"]

test "a name can't break out of its text" {
  block = Block { rows: [0], name_band: 100 }
  tag = Pen { names, full_strength: 1 }.tag(block, block.outline())
  expect tag.text().contains(">salt &amp; &lt;pepper&gt;</text>")
}

test "more recipes make a darker cell and a wider curve" {
  pen = Pen { names, full_strength: 10 }
  expect pen.cell(0, 0, 2, neutral).text().contains("fill-opacity='0.40'")
  expect pen.cell(0, 0, 10, neutral).text().contains("fill-opacity='1.00'")
  expect pen.stroke_width(2) == "1.5" and pen.stroke_width(10) == "4.4"
}
