// Draws one grid, tag or curve as SVG.
import markup
import ./blocks { Block, cell_size, name_padding }
import ./diagram { Fill }
import ./geometry { Point, Rect }
import ./lettering { size_to_fit }
import ./pairings { Pairing }
import ./routes { Route }

pub const paper = "#fdfaf3"
pub const text_color = "#2e2925"
pub const neutral = "#857b70"

const count_size = 10
const count_room = cell_size - 4

const inks: List<Text> = [
  "#b8392a", "#1f6f9c", "#47792a", "#a86400", "#7a4a9e",
  "#0d7a72", "#b03a72", "#7d5233", "#4153ab", "#6f7014",
  "#4a5f6b", "#c2500f",
]

pub fn grid_ink(grid: Int) -> Text { inks[grid % inks.size] }

// A pairing with `full_strength` recipes or more gets the darkest cell or the widest curve.
pub data Pen { names: [Text], full_strength: Int }

// From 0 to 1.
fn Pen.strength(self, recipes: Int) -> F64 {
  F64(min(recipes, @full_strength)) / F64(@full_strength)
}

pub fn Pen.stroke_width(self, recipes: Int) -> Text { (0.8 + 3.6 * @strength(recipes)).to_fixed(1) }

fn Pen.tooltip(self, pairing: Pairing) -> Html {
  recipes = pairing.recipes.with_noun("recipe", "recipes")
  "<title>{@names[pairing.first]} + {@names[pairing.second]}: {recipes}</title>"
}

pub fn Pen.grid(self, block: Block, cells: [Pairing], box: Rect, ink: Str) -> Html {
  side = box.width()
  band = block.name_band
  var stripes = List<Html>(), rules = "", labels = List<Html>(), offset_of = Map<Int, Int>()
  for row, ingredient in block.rows {
    at = block.offset(row)
    offset_of[ingredient] = at
    rules.add("M{band} {at}H{side}M{at} {band}V{side}")

    // The stripes stop short of the cells, where they would make an empty one look filled.
    if row % 2 == 0 {
      stripes.push("<rect x='0' y='{at}' width='{band}' height='{cell_size}'/>")
      stripes.push("<rect x='{at}' y='0' width='{cell_size}' height='{band}'/>")
    }

    baseline = at + cell_size / 2 + 4
    near_grid = band - name_padding
    labels.push("""
      <text class='row' x='{near_grid}' y='{baseline}' text-anchor='end'>{@names[ingredient]}</text>
      <text class='column' x='{-near_grid}' y='{baseline}' transform='rotate(-90)'>{@names[ingredient]}</text>

      """)
  }

  var filled = List<Html>()
  for pairing in cells {
    one = offset_of[pairing.first]
    other = offset_of[pairing.second]
    above = @cell(one, other, pairing.recipes, ink)
    below = @cell(other, one, pairing.recipes, ink)
    filled.push("<g class='cells'>{@tooltip(pairing)}{above}{below}</g>\n")
  }

  """
    <g class='grid' transform='translate({box.left} {box.top})'>
    <rect width='{side}' height='{side}' fill='white'/>
    <path d='M0 0H{side}V{band}H{band}V{side}H0Z' fill='{ink}' fill-opacity='0.06'/>
    <g fill='{ink}' fill-opacity='0.1'>{stripes}</g>
    <path d='{rules}' fill='none' stroke='{ink}' stroke-opacity='0.18'/>
    <path d='M{band} {band}L{side} {side}' stroke='{ink}' stroke-opacity='0.3'/>
    {density_label(block, cells.size, ink)}
    {labels}{filled}<rect width='{side}' height='{side}' rx='2' fill='none' stroke='{ink}' stroke-width='1.2'/>
    </g>

    """
}

fn density_label(block: Block, filled: Int, ink: Str) -> Html {
  fill = Fill(filled, block.rows.size)
  middle = block.name_band / 2
  """
    <g class='corner' text-anchor='middle' fill='{ink}'>
    <text x='{middle}' y='{middle + 1}' font-size='22' font-weight='bold'>{fill.percent()}%</text>
    <text x='{middle}' y='{middle + 16}' font-size='10'>{fill.filled} of {fill.possible}</text>
    </g>
    """
}

// The text for a cell's count, and its font size. From 1,000, it's in thousands or millions,
// rounded down, with one decimal below ten.
fn count_label(recipes: Int) -> (Text, Int) {
  // Three digits always fit at the full size, which saves measuring most cells.
  if recipes < 1000 { return ("{recipes}", count_size) }

  (unit, letter) = if recipes < 1_000_000 { (1000, 'k') } else { (1_000_000, 'M') }
  whole = recipes / unit
  decimal: Text = if whole < 10 { ".{recipes % unit * 10 / unit}" } else { "" }
  label = "{whole}{decimal}{letter}"
  size = min(count_size, size_to_fit(label, count_room))
  (label, size)
}

// A filled cell shows its count.
pub fn Pen.cell(self, left: Int, top: Int, recipes: Int, ink: Str) -> Html {
  opacity = 0.25 + 0.75 * @strength(recipes)
  digit_color = if opacity > 0.72 { "white" } else { text_color }
  (label, size) = count_label(recipes)
  count: Html = "<text x='{left + cell_size / 2}' y='{top + 10 + size / 2}' font-size='{size}' text-anchor='middle' fill='{digit_color}'>{label}</text>"

  "<rect x='{left + 1}' y='{top + 1}' width='{cell_size - 2}' height='{cell_size - 2}' rx='3' fill='{ink}' fill-opacity='{opacity.to_fixed(2)}'/>{count}"
}

pub fn Pen.tag(self, block: Block, box: Rect) -> Html {
  """
    <g class='tag' transform='translate({box.left} {box.top})'>
    <rect width='{box.width()}' height='{cell_size}' rx='{cell_size / 2}' fill='white' stroke='{neutral}'/>
    <text x='{box.width() / 2}' y='{cell_size / 2 + 4}' text-anchor='middle'>{@names[block.rows[0]]}</text>
    </g>

    """
}

pub fn Pen.curve(self, pairing: Pairing, route: Route, ink: Str) -> Html {
  var course = "M{coordinates(route.from)}"
  for piece in route.pieces {
    course.add(
      " C{coordinates(piece.start_handle)} {coordinates(piece.end_handle)} {coordinates(piece.end)}"
    )
  }

  "<path class='curve' d='{course}' stroke='{ink}' stroke-width='{@stroke_width(pairing.recipes)}'>{@tooltip(pairing)}</path>\n"
}

// Marks the place where a curve meets a block.
pub fn dot(at: Point, ink: Str) -> Html {
  "<circle cx='{at.x.to_fixed(0)}' cy='{at.y.to_fixed(0)}' r='3.5' fill='{ink}'/>\n"
}

fn coordinates(at: Point) -> Text { "{at.x.to_fixed(1)},{at.y.to_fixed(1)}" }
