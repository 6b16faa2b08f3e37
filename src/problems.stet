// What can be wrong with a line of recipes or of a pantry.
import ./names { Meaning }

pub data BadLine { number: Int, problem: Problem }

pub type Problem =
  | not_utf8
  | no_ingredients
  | unclear_title
  | open_bracket
  // Only a pantry has the rest.
  | bad_title
  | long_filler(Text)
  | clash(Text, earlier: Meaning)

pub fn Problem.message(self) -> Text {
  match self {
    :not_utf8 => "the line isn't UTF-8"
    :no_ingredients =>
      "the recipe has no ingredients (write it on one line, as in Pesto: basil, garlic)"
    :unclear_title => "it isn't clear which colon ends the title (keep only that one)"
    :open_bracket => "a bracket is still open at the end of the recipe (close it on the same line)"
    :bad_title => "the title has to be exactly one name (as in tomato: passata)"
    :long_filler(name) => "a filler has to be one word, and \"{name}\" isn't"
    :clash(name, :counted(ingredient)) => "\"{name}\" already counts as \"{ingredient.drawn}\""
    :clash(name, :left_out) => "\"{name}\" is already left out"
  }
}
