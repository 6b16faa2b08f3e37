// The files that the command reads, and whether two of them are really one.
import cli
import io
import system { Stdin }
import ./failure { Failure, bad_argument }

pub type Role = pantry | recipes

// With no file, it's standard input.
pub data Input { role: Role, file: cli.File? }

pub fn Input.name(self) -> Str {
  if @file is some(named) { named.text() } else { "standard input" }
}

// This is none if the file is missing.
pub fn Input.stat(self) -> io.Stat? {
  if @file is some(named) { return io.stat(named.path()) }
  if Stdin.stat_file() is :ok(redirected) { return redirected }

  // This may still be a file, if it's open for writing too or some of it has been read.
  io.stat("/dev/stdin")
}

// An input that can't be looked at is reported later, in its turn to be read.
fn Input.stat_if_reachable(self) -> io.Stat? {
  @stat() catch _ { none }
}

pub fn Input.read(self) -> List<u8> {
  io.reader_or_stdin(@file?.path()).read_all() catch e { fail cannot_read(e) }
}

pub fn cannot_read(cause: io.Error) -> Failure { bad_argument("{cause}") }

// Only a regular file has contents that could be lost or mistaken. A special one, such as a pipe or
// a terminal, may well have two uses.
pub type Sameness = different | same_regular_file | same_special_file

// Whether two names lead to one file, by whatever paths or links.
pub fn sameness(one: io.Stat?, other: io.Stat?) -> Sameness {
  (some(first), some(second)) = (one, other) else return :different
  if not first.is_same_file(second) { return :different }
  if first.kind == :file { :same_regular_file } else { :same_special_file }
}

pub fn recipe_inputs(files: [cli.File]) -> List<Input> {
  if files.is_empty() { return [Input { role: :recipes, file: none }] }
  files.map(file => Input { role: :recipes, file })
}

// Each pantry is only listed once. Reading it again would add nothing, and a named pipe would wait
// for ever.
pub fn pantry_inputs(files: [cli.File]) -> List<Input> {
  var pantries = List<Input>(), seen = List<io.Stat?>()
  for file in files {
    pantry = Input { role: :pantry, file }
    found = pantry.stat_if_reachable()
    if seen.any(earlier => sameness(earlier, found) is not :different) { continue }

    pantries.push(pantry)
    seen.push(found)
  }

  pantries
}

pub fn refuse_pantry_as_recipes(pantries: [Input], recipes: [Input]) {
  sources = recipes.map(input => input.stat_if_reachable())
  for pantry in pantries {
    own = pantry.stat_if_reachable()
    at = sources.find_where(source => sameness(source, own) is :same_regular_file) else continue
    fail bad_argument("the pantry {pantry.name()} is also given as recipes ({recipes[at].name()})")
  }
}
