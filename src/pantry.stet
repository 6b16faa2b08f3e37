// A cook's own names, from the files that --pantry gives.
import ./lines { Line, each_line, listed_names }
import ./names { Meaning, Name }
import ./problems { Problem }

// Names and fillers are held as their keys. `word_counts` has the length of each name, in words.
pub type Pantry {
  pub readonly meanings: Map<Text, Meaning> = Map(),
  pub readonly fillers: Set<Text> = Set(),
  pub readonly word_counts: Set<Int> = Set(),
}

pub fn Pantry.new() -> Pantry { Pantry {} }

// Adds the lines of one file.
pub fn Pantry.read(edit self, contents: [u8]) { each_line(contents, line => @add_line(line)) }

fn Pantry.add_line(edit self, line: Line) {
  names = line.names.map(typed => Name(typed))
  if line.title.is_empty() {
    for name in names { @define(name, :counted(name)) }
    return
  }

  title = only_name(line.title)
  match title.key {
    "~" => for name in names { @add_filler(name) }
    "-" => for name in names { @define(name, :left_out) }
    else => {
      @define(title, :counted(title))

      // An earlier line may have typed the title another way, and that's how it's drawn.
      meaning = @meanings[title.key]
      for name in names { @define(name, meaning) }
    }
  }
}

fn only_name(title: [Str]) -> Name {
  [section] = title else fail Problem.bad_title
  names = listed_names(section) catch _ { fail Problem.bad_title }
  [typed] = names else fail Problem.bad_title
  Name(typed)
}

fn Pantry.add_filler(edit self, word: Name) {
  if word.key.has(' ') { fail Problem.long_filler(word.drawn) }
  _ = @fillers.add(word.key)
}

// A name never changes its meaning, so the order of the lines doesn't matter.
fn Pantry.define(edit self, name: Name, meaning: Meaning) {
  _ = @word_counts.add(name.key.words().count())
  earlier = @meanings.get_or_insert(name.key, meaning)
  if earlier.key() != meaning.key() { fail Problem.clash(name.drawn, earlier) }
}
