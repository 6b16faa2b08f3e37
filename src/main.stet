// The command line. This is the only module that reads or writes anything.
import cli
import io
import system
import ./clusters
import ./cookbook { BadLine, Cookbook }
import ./diagram { Diagram }
import ./pairings { Percent, RecipeCount, Threshold }
import ./poster { Caption }

// Draws an SVG poster of the ingredients that often appear together. Each line of the input is a
// recipe, such as "Pesto: basil, garlic, pine nuts".
data Options {
  files: List<cli.File>,                // the recipes (default: standard input)
  together: RecipeCount = 3,            // a pair has to share at least N recipes
  overlap: Percent = 20,                // and at least this part of the recipes that use either one
  density: Percent = 60,                // a grid has at least this part of its possible pairings
  title: Text = "What goes with what",  // the poster's heading
}

Options is cli.Cli {
  files as "FILE",
  together as "-n --together N",
  overlap as "--overlap PERCENT",
  density as "-d --density PERCENT"
}

type Failure { exit_code: u8, message: Text }

const bad_recipe = 1
const bad_argument = 2
const lost_output = 3

// Reads standard input if there's no file.
fn add_recipes(edit book: Cookbook, file: cli.File?) {
  contents = io.reader_or_stdin(file?.path()).read_all() catch e {
    fail Failure { exit_code: bad_argument, message: "{e}" }
  }

  book.read(contents) catch BadLine { number, problem } {
    source = if file is some(named) { named.text() } else { "standard input" }
    fail Failure { exit_code: bad_recipe, message: "{source}, line {number}: {problem.message}" }
  }
}

fn draw(book: Cookbook, options: Options) -> Text {
  threshold = Threshold { together: options.together, overlap: options.overlap }
  found = pairings.find(book.recipes, book.names.size, threshold)
  cluster_of = clusters.propose(found, book.names.size, options.density)
  diagram = Diagram(found, cluster_of, options.density)
  poster.render(book, diagram, Caption {
    title: options.title,
    threshold,
    density: options.density,
  })
}

fn run(options: Options) {
  var book = Cookbook()
  if options.files.is_empty() { add_recipes(edit book, none) }
  for file in options.files { add_recipes(edit book, file) }

  io.with_stdout(add => add(draw(book, options))) catch e {
    fail Failure { exit_code: lost_output, message: "couldn't write the poster: {e}" }
  }
}

fn main() -> u8 {
  options = cli.read<Options>("pairing-blocks") catch e { return cli.report(e) }
  run(options) catch failure {
    return io.report(failure.exit_code, "pairing-blocks: {system.unquoted_line(failure.message)}")
  }

  0
}
