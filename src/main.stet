// The command line, and the order of the work. Only this module, inputs and output read or write
// anything.
import cli
import io
import system
import ./choices { Refusal }
import ./clusters
import ./cookbook { Cookbook, Spelling }
import ./diagram { Diagram }
import ./failure { bad_argument, bad_line }
import ./index
import ./inputs { Input }
import ./layout
import ./naming
import ./output
import ./pairings { Percent, RecipeCount, Threshold }
import ./pantry { Pantry }
import ./poster { Caption }
import ./problems { BadLine }

// Draws an SVG poster of the ingredients that often appear together. Each line of the input is a
// recipe, such as "Pesto: basil, garlic, pine nuts".
data Options {
  files: List<cli.File>,                // the recipes (default: standard input)
  out: cli.File?,                       // where to save the poster (default: standard output)
  together: RecipeCount = 3,            // a pair has to share at least N recipes
  overlap: Percent = 20,                // and at least this part of the recipes that use either one
  density: Percent = 60,                // a grid has at least this part of its possible pairings
  grids: List<Text>,                    // make one grid of these, such as "tomato, basil, garlic"
  title: Text = "What goes with what",  // the poster's heading
  bare: Bool,                           // drop amounts, asides and filler words from names
  pantries: List<cli.File>,             // your own names, with lines such as "tomato: passata"
  names: Bool,                          // list the ingredients and their spellings instead
} where not (names and out is not none), "--names prints its list, so it can't be used with --out"

Options is cli.Cli {
  files as "FILE",
  out as "-o --out FILE",
  together as "-n --together N",
  overlap as "--overlap PERCENT",
  density as "-d --density PERCENT",
  grids as "--grid NAMES",
  pantries as "--pantry FILE"
}

const max_uncrowded_curves = 1000

fn add_input(input: Input, edit own_names: Pantry, edit book: Cookbook) {
  contents = input.read()
  {
    match input.role {
      :pantry => own_names.read(contents)
      :recipes => book.read(contents)
    }
  } catch BadLine { number, problem } {
    fail bad_line("{input.name()}, line {number}: {problem.message()}")
  }
}

fn read_inputs(options: Options) -> (Pantry, Cookbook) {
  pantries = inputs.pantry_inputs(options.pantries)
  recipes = inputs.recipe_inputs(options.files)
  inputs.refuse_pantry_as_recipes(pantries, recipes)

  var own_names = Pantry(), book = Cookbook()
  for input in pantries + recipes {
    output.refuse_replacing_input(options.out, input)
    add_input(input, edit own_names, edit book)
  }

  (own_names, book)
}

fn draw(book: Cookbook, options: Options) -> Text {
  // Nobody waits in silence while more than 1,000 curves are placed and routed.
  claim before layout.best(parts) { parts.links.size <= 1000 or io.print_error called }

  // Each --grid is on the poster, with just the ingredients that it names.
  claim before poster.render(_, drawn, _) {
    every request in options.grids { drawn.has_grid_of(choices.look_up(request, book)) }
  }

  threshold = Threshold { together: options.together, overlap: options.overlap }
  found = pairings.find(book.recipes, book.names.size, threshold)
  proof pairings.each_is_found_once(found, book.recipes, threshold)

  chosen = options.grids.map(request => choices.look_up(request, book))
  choices.check(chosen, book.names, found, options.density)
  if found.is_empty() {
    io.print_error("pairing-blocks: no pair qualifies, so try a lower --together or --overlap")
  }

  cluster_of = clusters.propose_around(chosen, found, book.names.size, options.density)
  diagram = Diagram(found, cluster_of, options.density)
  prove every group in chosen { diagram.has_grid_of(group) } by {
    prove diagram.misses_no_cluster(chosen.size, found, cluster_of, options.density)
  }

  if diagram.curves.size > max_uncrowded_curves {
    crowded = "{diagram.curves.size.with_commas()} curves will be crowded and slow to draw"
    io.print_error("pairing-blocks: {crowded}, so try a higher --together or --overlap")
  }

  poster.render(book, diagram, Caption {
    title: options.title,
    threshold,
    density: options.density,
  })
}

// The steps here and in read_inputs are in the order that NOTES.md gives for the refusals.
fn run(options: Options) {
  // Nothing is written but the poster, and only if every input and the output were accepted.
  claim never uses files except [files.read, io.save_or_print]
  claim before io.save_or_print(_, _) { inputs.refuse_pantry_as_recipes returned _ }
  claim before io.save_or_print(_, _) { output.refuse_replacing_input never failed }
  claim before io.save_or_print(_, _) { add_input never failed and read_inputs returned _ }
  claim before io.save_or_print(_, _) { last output.holds_other_work returned false }

  // Only write_poster completes a save, and only once the poster has been drawn.
  claim never uses io.save_or_print except [output.rehearse_save, output.write_poster]
  claim before output.write_poster(_, _) { draw returned _ }

  // Nobody waits for a poster whose output would have been refused from the start.
  claim before draw(_, _) {
    last output.holds_other_work returned false and output.rehearse_save returned _
  }

  // The list comes with no poster, hint or warning.
  claim if options.names {
    io.save_or_print never called and io.print_error never called
  }

  var (own_names, book) = read_inputs(options)
  if not options.names {
    output.refuse_replacing_other_work(options.out)
    output.rehearse_save(options.out)
  }

  // A plain poster has no use for renaming, which is another pass through the recipes.
  var spellings = List<Spelling>()
  if options.bare or not options.pantries.is_empty() or options.names {
    spellings = book.rename(naming.meanings(book.keyed_names(), own_names, options.bare))
  }

  if options.names {
    output.print_list(index.render(book, spellings))
    return
  }

  svg = draw(book, options) catch Refusal(refusal) {
    fail bad_argument("--grid: {refusal.message()}")
  }

  output.write_poster(options.out, svg)
}

fn main() -> u8 {
  options = cli.read<Options>("pairing-blocks") catch e { return cli.report(e) }
  run(options) catch e {
    return io.report(e.exit_code, "pairing-blocks: {system.unquoted_line(e.message)}")
  }

  0
}
