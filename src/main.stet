// The command line. This is the only module that reads or writes anything.
import cli
import io
import system
import ./cookbook { BadLine, Cookbook }
import ./pairings { Percent, RecipeCount, Threshold }

// Lists the ingredients that often appear together.
data Options {
  files: List<cli.File>,      // recipes, one to a line (default: standard input)
  together: RecipeCount = 3,  // a pair has to share at least N recipes
  overlap: Percent = 20,      // and at least this part of the recipes that use either one
}

Options is cli.Cli {
  files as "FILE", together as "-n --together N", overlap as "--overlap PERCENT"
}

type Failure { exit_code: u8, message: Text }

const bad_recipe = 1
const bad_argument = 2

// Reads standard input if there's no file.
fn add_recipes(edit book: Cookbook, file: cli.File?) {
  contents = io.reader_or_stdin(file?.path()).read_all() catch e {
    fail Failure { exit_code: bad_argument, message: "{e}" }
  }

  book.read(contents) catch BadLine { number, problem } {
    source = if file is some(named) { named.text() } else { "standard input" }
    fail Failure { exit_code: bad_recipe, message: "{source}, line {number}: {problem.message}" }
  }
}

fn run(options: Options) {
  var book = Cookbook()
  if options.files.is_empty() { add_recipes(edit book, none) }
  for file in options.files { add_recipes(edit book, file) }

  threshold = Threshold { together: options.together, overlap: options.overlap }
  found = pairings.find(book.recipes, book.names.size, threshold)
  for pairing in found {
    Console.print("{book.names[pairing.first]} + {book.names[pairing.second]}")
  }
}

fn main() -> u8 {
  options = cli.read<Options>("pairing-blocks") catch e { return cli.report(e) }
  run(options) catch failure {
    return io.report(failure.exit_code, "pairing-blocks: {system.unquoted_line(failure.message)}")
  }

  0
}
