// Writes the poster or the list, and keeps --out from replacing a file that it mustn't. An `out` of
// none stands for standard output.
import cli
import io
import ./failure { Failure, bad_argument, lost_output }
import ./inputs { Input, cannot_read, sameness }
import ./poster

fn cannot_write(cause: io.Error) -> Failure { lost_output("couldn't write the poster: {cause}") }

// This is none if nothing is there yet.
fn stat_of(out: cli.File) -> io.Stat? {
  io.stat(out.path()) catch e { fail cannot_write(e) }
}

pub fn refuse_replacing_input(out: cli.File?, input: Input) {
  named = out else return

  // An input that's missing is the first thing to report, which happens when it's read.
  source = (input.stat() catch e { fail cannot_read(e) }) else return
  if sameness(source, stat_of(named)) is :same_regular_file {
    fail bad_argument("the poster would replace the {input.role.name} in {named.text()}")
  }
}

// A pipe doesn't say which file its recipes came from, so comparing the inputs isn't enough.
pub fn refuse_replacing_other_work(out: cli.File?) {
  if holds_other_work(out) {
    fail bad_argument(
      "--out names a file that isn't a poster. If you don't need it, remove it first"
    )
  }
}

// Whether saving would replace a file that's neither empty nor a poster.
fn holds_other_work(out: cli.File?) -> Bool {
  named = out else return false
  target = stat_of(named) else return false
  if is_printed(named) or target.kind != :file or target.size == 0 { return false }

  start = io.open(named.path()).reader(max_bytes: poster.max_opening_bytes).read_all() catch e {
    fail cannot_write(e)
  }

  not poster.has_opening_tag(start.utf8_lossy())
}

// io.save_or_print prints to these names. So even if standard output goes to a file, the poster is
// added to what's there, and replaces nothing.
fn is_printed(out: cli.File) -> Bool { out.text() is "/dev/stdout" | "/dev/fd/1" }

type Abandoned {}

// Begins a save and abandons it, which fails as the real one would, and leaves no file.
pub fn rehearse_save(out: cli.File?) {
  claim io.save_or_print never returned _

  // A pipe or a device isn't opened, since its reader would take that for the whole poster.
  named = out else return
  if stat_of(named) is some(target) and target.kind is not :file | :folder { return }

  io.save_or_print(named.path(), _ => fail Abandoned {}) catch e {
    if e is io.Error(cause) { fail cannot_write(cause) }
  }
}

pub fn write_poster(out: cli.File?, svg: Str) {
  // A check from before the poster was drawn won't do, since a file may have appeared since.
  claim before io.save_or_print(_, _) { last holds_other_work returned false }

  refuse_replacing_other_work(out)
  io.save_or_print(out?.path(), add => add(svg)) catch e { fail cannot_write(e) }
}

pub fn print_list(list: Str) {
  io.write_stdout(list) catch e { fail lost_output("couldn't write the list: {e}") }
}
