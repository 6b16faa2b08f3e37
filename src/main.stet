// The command line. This is the only module that reads or writes anything.
import cli
import io
import system
import ./choices { Refusal }
import ./clusters
import ./cookbook { BadLine, Cookbook, Spelling }
import ./diagram { Diagram }
import ./index
import ./layout
import ./naming
import ./pairings { Percent, RecipeCount, Threshold }
import ./pantry { BadEntry, Pantry }
import ./poster { Caption }

// Draws an SVG poster of the ingredients that often appear together. Each line of the input is a
// recipe, such as "Pesto: basil, garlic, pine nuts".
data Options {
  files: List<cli.File>,                // the recipes (default: standard input)
  out: cli.File?,                       // where to save the poster (default: standard output)
  together: RecipeCount = 3,            // a pair has to share at least N recipes
  overlap: Percent = 20,                // and at least this part of the recipes that use either one
  density: Percent = 60,                // a grid has at least this part of its possible pairings
  grids: List<Text>,                    // make one grid of these, such as "tomato, basil, garlic"
  title: Text = "What goes with what",  // the poster's heading
  bare: Bool,                           // drop amounts, asides and filler words from names
  pantries: List<cli.File>,             // your own names, with lines such as "tomato: passata"
  names: Bool,                          // list the ingredients and their spellings instead
} where not (names and out is not none), "--names prints its list, so it can't be used with --out"

Options is cli.Cli {
  files as "FILE",
  out as "-o --out FILE",
  together as "-n --together N",
  overlap as "--overlap PERCENT",
  density as "-d --density PERCENT",
  grids as "--grid NAMES",
  pantries as "--pantry FILE"
}

// Here, none stands for standard input.
fn Options.recipe_files(self) -> List<cli.File?> {
  if @files.is_empty() { [none] } else { @files.map(file => some(file)) }
}

type Failure { exit_code: u8, message: Text }

const bad_line = 1
const bad_argument = 2
const lost_output = 3

const max_uncrowded_curves = 1000

fn cannot_write(cause: io.Error) -> Failure {
  Failure { exit_code: lost_output, message: "couldn't write the poster: {cause}" }
}

// Reads standard input if there's no file. Refuses an input that saving to `out` would replace.
fn read_input(file: cli.File?, kind: Str, out: cli.File?) -> List<u8> {
  if file is some(named) {
    refuse_if_output(io.stat(named.path()), kind, out)
    io.reader(named.path()).read_all()
  } else if io.open_stdin() is some(redirected) {
    refuse_if_output(redirected.stat(), kind, out)
    redirected.read_all()
  } else {
    // This may still be a file, if it's open for writing too or some of it has been read.
    if out is not none { refuse_if_output(io.stat("/dev/stdin"), kind, out) }
    io.read_stdin()
  }
}

fn refuse_if_output(input: io.Stat?, kind: Str, out: cli.File?) {
  (some(source), some(named)) = (input, out) else return
  existing = io.stat(named.path()) catch e { fail cannot_write(e) }
  if existing is some(target) and target.kind == :file and source.is_same_file(target) {
    fail Failure {
      exit_code: bad_argument,
      message: "the poster would replace the {kind} in {named.text()}",
    }
  }
}

fn cannot_read(cause: io.Error) -> Failure {
  Failure { exit_code: bad_argument, message: "{cause}" }
}

fn name_of(file: cli.File?) -> Str {
  if file is some(named) { named.text() } else { "standard input" }
}

fn refused_line(file: cli.File?, number: Int, message: Str) -> Failure {
  Failure { exit_code: bad_line, message: "{name_of(file)}, line {number}: {message}" }
}

// This is none for an input that can't be reached, which is reported when it's read.
fn look_at(file: cli.File?) -> io.Stat? {
  io.stat(file?.path() else "/dev/stdin") catch _ { none }
}

fn refuse_pantry_as_recipes(recipe_files: [cli.File?], pantries: [cli.File]) {
  sources = recipe_files.filter_map(file => (copy file, try look_at(file)))
  for named in pantries {
    own = look_at(named) else continue
    for (file, source) in sources {
      if source.kind == :file and source.is_same_file(own) {
        fail Failure {
          exit_code: bad_argument,
          message: "the pantry {named.text()} is also given as recipes ({name_of(file)})",
        }
      }
    }
  }
}

fn add_recipes(edit book: Cookbook, file: cli.File?, out: cli.File?) {
  contents = read_input(file, "recipes", out) catch io.Error(e) { fail cannot_read(e) }
  book.read(contents) catch BadLine { number, problem } {
    fail refused_line(file, number, problem.message)
  }
}

fn read_pantries(files: [cli.File], out: cli.File?) -> Pantry {
  var own_names = Pantry(), seen = List<io.Stat>()
  for file in files {
    // Reading one again would add nothing, and a named pipe would wait for ever.
    if look_at(file) is some(source) {
      if seen.any(earlier => earlier.is_same_file(source)) { continue }
      seen.push(source)
    }

    contents = read_input(file, "pantry", out) catch io.Error(e) { fail cannot_read(e) }
    own_names.read(contents) catch e {
      fail match e {
        BadLine(bad) => refused_line(file, bad.number, bad.problem.message)
        BadEntry(bad) => refused_line(file, bad.number, bad.problem.message())
      }
    }
  }

  own_names
}

fn draw(book: Cookbook, options: Options) -> Text {
  // Nobody waits in silence while more than 1,000 curves are placed and routed.
  claim before layout.best(parts) { parts.links.size <= 1000 or io.print_error called }

  // Each --grid is on the poster, with just the ingredients that it names.
  claim before poster.render(_, drawn, _) {
    every request in options.grids { drawn.has_grid_of(choices.look_up(request, book)) }
  }

  threshold = Threshold { together: options.together, overlap: options.overlap }
  found = pairings.find(book.recipes, book.names.size, threshold)
  proof pairings.each_is_found_once(found, book.recipes, threshold)

  chosen = options.grids.map(request => choices.look_up(request, book))
  choices.check(chosen, book.names, found, options.density)
  if found.is_empty() {
    io.print_error("pairing-blocks: no pair qualifies, so try a lower --together or --overlap")
  }

  cluster_of = clusters.propose_around(chosen, found, book.names.size, options.density)
  diagram = Diagram(found, cluster_of, options.density)
  prove every group in chosen { diagram.has_grid_of(group) } by {
    prove diagram.misses_no_cluster(chosen.size, found, cluster_of, options.density)
  }

  if diagram.curves.size > max_uncrowded_curves {
    crowded = "{diagram.curves.size.with_commas()} curves will be crowded and slow to draw"
    io.print_error("pairing-blocks: {crowded}, so try a higher --together or --overlap")
  }

  poster.render(book, diagram, Caption {
    title: options.title,
    threshold,
    density: options.density,
  })
}

// A pipe doesn't say which file its recipes came from, so a file is only replaced if it's empty or
// is a poster.
fn is_safe_to_write(out: cli.File?) -> Bool {
  named = out else return true
  is_printed = named.text() is "/dev/stdout" | "/dev/fd/1"
  target = io.stat(named.path()) else return true
  if is_printed or target.kind != :file or target.size == 0 { return true }

  start = io.open(named.path()).reader(max_bytes: poster.max_opening_bytes).read_all()
  poster.has_opening_tag(start.utf8_lossy())
}

fn refuse_if_unsafe(out: cli.File?) {
  if not is_safe_to_write(out) {
    fail Failure {
      exit_code: bad_argument,
      message: "--out names a file that isn't a poster. If you don't need it, remove it first",
    }
  }
}

type Abandoned {}

// Begins a save and abandons it, which fails as the real one would, and leaves no file.
fn rehearse_save(out: cli.File?) {
  claim io.save_or_print never returned _

  // A pipe or a device isn't opened, since its reader would take that for the whole poster.
  named = out else return
  if io.stat(named.path()) is some(target) and target.kind is not :file | :folder { return }

  io.save_or_print(named.path(), _ => fail Abandoned {}) catch Abandoned(_) {}
}

fn check_output(out: cli.File?) {
  refuse_if_unsafe(out)
  rehearse_save(out)
}

fn write_poster(svg: Str, out: cli.File?) {
  // A check from before the poster was drawn won't do, since a file may have appeared since.
  claim before io.save_or_print(_, _) { last is_safe_to_write returned true }

  refuse_if_unsafe(out)
  io.save_or_print(out?.path(), add => add(svg))
}

fn print_list(list: Str) {
  io.write_stdout(list) catch e {
    fail Failure { exit_code: lost_output, message: "couldn't write the list: {e}" }
  }
}

fn run(options: Options) {
  // Nothing is written but the poster, and only if every input and the output were accepted.
  claim never uses files except [files.read, io.save_or_print]
  claim before io.save_or_print(_, _) { add_recipes never failed and refuse_if_output never failed }
  claim before io.save_or_print(_, _) { read_pantries returned _ }
  claim before io.save_or_print(_, _) { refuse_pantry_as_recipes returned _ }
  claim before io.save_or_print(_, _) { last is_safe_to_write returned true }

  // Only write_poster completes a save, and only once the poster has been drawn.
  claim never uses io.save_or_print except [rehearse_save, write_poster]
  claim before write_poster(_, _) { draw returned _ }

  // Nobody waits for a poster whose output would have been refused from the start.
  claim before draw(_, _) {
    last is_safe_to_write returned true and rehearse_save returned _
  }

  // The list comes with no poster, hint or warning.
  claim if options.names {
    io.save_or_print never called and io.print_error never called
  }

  recipe_files = options.recipe_files()
  refuse_pantry_as_recipes(recipe_files, options.pantries)

  own_names = read_pantries(options.pantries, options.out)
  var book = Cookbook()
  for file in recipe_files { add_recipes(edit book, file, options.out) }
  if not options.names {
    check_output(options.out) catch io.Error(e) { fail cannot_write(e) }
  }

  // A plain poster has no use for renaming, which is another pass through the recipes.
  var spellings = List<Spelling>()
  if options.bare or not options.pantries.is_empty() or options.names {
    spellings = book.rename(naming.meanings(book.keyed_names(), own_names, options.bare))
  }

  if options.names {
    print_list(index.render(book, spellings))
    return
  }

  svg = draw(book, options) catch Refusal(refusal) {
    fail Failure { exit_code: bad_argument, message: "--grid: {refusal.message()}" }
  }

  write_poster(svg, options.out) catch io.Error(e) { fail cannot_write(e) }
}

fn main() -> u8 {
  options = cli.read<Options>("pairing-blocks") catch e { return cli.report(e) }
  run(options) catch failure {
    return io.report(failure.exit_code, "pairing-blocks: {system.unquoted_line(failure.message)}")
  }

  0
}
