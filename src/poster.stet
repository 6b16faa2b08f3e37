// Lays out a diagram, and puts it on a page with a heading and a key.
import markup
import ./blocks { Parts, cell_size, name_size }
import ./cookbook { Cookbook }
import ./diagram { Diagram }
import ./drawing { Pen, dot, grid_ink, neutral, paper, text_color }
import ./geometry { Rect }
import ./layout { Layout }
import ./lettering { text_width }
import ./pairings { Pairing, Percent, Threshold }

// The choices that the poster tells its reader about.
pub data Caption { title: Str, threshold: Threshold, density: Percent }

const margin = 56
const title_size = 40
const summary_size = 16
const heading_height = 150
const key_width = 780
const key_height = 140

// The counts of recipes at the two ends of the shading.
type Scale { fewest: Int, full_strength: Int }

type Heading { title: Str, summary: Text }

// The shifts move the figure from its own coordinates to the page's.
type Page { width: Int, height: Int, key_top: Int, shift_x: Int, shift_y: Int }

// The part of the page between the heading and the key.
type Figure { shapes: Html, bounds: Rect }

pub fn render(book: Cookbook, diagram: Diagram, caption: Caption) -> Text {
  // The diagram shows just the pairings that qualify, each once, by the numbers that the key
  // prints.
  proved require every pairing: Pairing {
    diagram.times_shown(pairing) == Int(pairing.is_right(book.recipes, caption.threshold))
  }

  proved require every grid in diagram.grids { grid.is_filled_to(caption.density) }
  proved require diagram.has_cells_in_place(), diagram.repeats_no_row()

  scale = Scale(diagram, caption.threshold)
  pen = Pen { names: book.names, full_strength: scale.full_strength }
  parts = Parts(diagram, book.names)
  figure = if parts.blocks.is_empty() {
    empty_figure()
  } else {
    draw_figure(diagram, parts, layout.best(parts), pen)
  }

  heading = Heading { title: caption.title, summary: summary_of(book, diagram, parts) }
  draw_page(heading, figure, draw_key(pen, scale, caption)).xml()
}

fn Scale.new(diagram: Diagram, threshold: Threshold) -> Scale {
  shown = diagram.grids.flat_map(grid => copy grid.cells) + diagram.curves
  counts = shown.map(pairing => pairing.recipes).sorted()
  fewest = counts.first() else threshold.together

  // The top of the scale isn't the largest count, or salt and pepper would leave all the rest pale.
  Scale { fewest, full_strength: counts.get(counts.size * 98 / 100) else fewest }
}

fn summary_of(book: Cookbook, diagram: Diagram, parts: Parts) -> Text {
  paired = parts.blocks.sum(block => block.rows.size)
  cell_count = diagram.grids.sum(grid => grid.cells.size)
  grids = diagram.grids.size.with_noun("grid", "grids")
  [
    book.recipes.size.with_noun("recipe", "recipes"),
    "{paired.with_commas()} of {book.names.size.with_noun("ingredient", "ingredients")} paired",
    "{cell_count.with_noun("pairing", "pairings")} in {grids}",
    diagram.curves.size.with_noun("curve", "curves"),
  ].join(" · ")
}

// The page is just wide enough for its widest part, and the figure is centered on it.
fn Page.new(heading: Heading, figure: Rect) -> Page {
  heading_width =
    max(text_width(heading.title, title_size), text_width(heading.summary, summary_size))
  width = max(figure.width(), max(heading_width, key_width)) + 2 * margin
  key_top = heading_height + figure.height() + 28
  Page {
    width,
    height: key_top + key_height,
    key_top,
    shift_x: (width - figure.width()) / 2 - figure.left,
    shift_y: heading_height - figure.top,
  }
}

fn draw_page(heading: Heading, figure: Figure, key: Html) -> Html {
  Page { width, height, key_top, shift_x, shift_y } = Page(heading, figure.bounds)
  inner_width = width - 2 * margin
  """
    <svg xmlns='http://www.w3.org/2000/svg' width='{width}' height='{height}' viewBox='0 0 {width} {height}' font-family='Helvetica, Arial, Liberation Sans, sans-serif' font-size='{name_size}' fill='{text_color}'>
    <title>{heading.title}</title>
    <rect width='{width}' height='{height}' fill='{paper}'/>
    <text x='{margin}' y='78' font-size='{title_size}'>{heading.title}</text>
    <text x='{margin}' y='106' font-size='{summary_size}' fill='{neutral}'>{heading.summary}</text>
    <path d='M{margin} 124h{inner_width}M{margin} {key_top}h{inner_width}' stroke='{neutral}' stroke-opacity='0.4'/>
    <g class='figure' transform='translate({shift_x} {shift_y})'>
    {figure.shapes}
    </g>
    <g class='key' transform='translate({margin} {key_top + 20})'>
    {key}
    </g>
    </svg>

    """
}

// This is more than the opening tag of any poster needs.
pub const max_opening_bytes = 512

// Every poster has had this opening tag, with its own size. It's spelled out, since posters that
// are already saved don't change with the design.
pub fn has_opening_tag(contents: Str) -> Bool {
  [_, _, _, width, _, height, ..] = contents.split('\'').list() else return false
  contents.starts_with(
    "<svg xmlns='http://www.w3.org/2000/svg' width='{width}' height='{height}' viewBox='0 0 {width} {height}' font-family='Helvetica, Arial, Liberation Sans, sans-serif' font-size='13' fill='#2e2925'>"
  )
}

fn draw_figure(diagram: Diagram, parts: Parts, laid_out: Layout, pen: Pen) -> Figure {
  // This is where the proofs stop. test/poster_contents.py checks what's drawn from here.
  proved require parts.has_grids_of(diagram), parts.has_curves_of(diagram)
  proved require parts.repeats_no_ingredient(), laid_out.is_of(parts)

  var cards = List<Html>(), inks = List<Text>()
  for number, block in parts.blocks {
    box = laid_out.placement.boxes[number]
    if block.is_tag() {
      inks.push(neutral)
      cards.push(pen.tag(block, box))
    } else {
      inks.push(grid_ink(number))
      cards.push(pen.grid(block, diagram.grids[number].cells, box, inks[number]))
    }
  }

  var curves = List<Html>(), dots = List<Html>()
  for number, route in laid_out.routes {
    link = parts.links[number]

    // Grids come before tags, so a curve only has no grid's color if it joins two tags.
    curves.push(pen.curve(diagram.curves[number], route, inks[min(link.from.block, link.to.block)]))
    dots.push(dot(route.from, inks[link.from.block]))
    dots.push(dot(route.to, inks[link.to.block]))
  }

  shapes: Html = """
    <g fill='none' stroke-opacity='0.75' stroke-linejoin='round'>
    {curves}</g>
    {cards}<g stroke='{paper}'>
    {dots}</g>
    """
  Figure { shapes, bounds: laid_out.bounds() }
}

fn empty_figure() -> Figure {
  Figure {
    shapes: "<text y='66' font-size='20' text-anchor='middle'>No two ingredients appear together often enough.</text>",
    bounds: Rect { left: -250, top: 0, right: 250, bottom: 120 },
  }
}

fn draw_key(pen: Pen, scale: Scale, caption: Caption) -> Html {
  Scale { fewest, full_strength } = scale
  var counts: List<Int> = [fewest, fewest + (full_strength - fewest) / 2, full_strength]
  counts.dedup()
  swatches = List.filled_by(counts.size, at => pen.cell(at * cell_size, 0, counts[at], grid_ink(0)))
  together = caption.threshold.together.with_noun("recipe", "recipes")
  overlap: Text = match caption.threshold.overlap {
    0 => ""
    percent => ", and at least {percent}% of the recipes that use either one"
  }

  """
    {swatches}
    <text x='{counts.size * cell_size + 10}' y='15'>A filled cell pairs its row with its column.</text>
    <path d='M360 18C385 18 385 4 410 4' fill='none' stroke='{grid_ink(0)}' stroke-opacity='0.75' stroke-width='{pen.stroke_width(fewest)}'/>
    <text x='422' y='15'>A curve pairs the rows, columns or names at its ends.</text>
    <g fill='{neutral}'>
    <text y='48'>Two ingredients are paired if they share at least {together}{overlap}.</text>
    <text y='68'>Darker cells and wider curves mean more recipes. Each grid has at least {caption.density}% of its possible pairings, as its corner shows.</text>
    </g>
    """
}
