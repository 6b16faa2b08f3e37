// Decides what each name in the recipes counts as.
import ./names { Meaning, Name }
import ./pantry { Pantry }
import ./shortening { shortened }

pub fn meanings(names: [Name], pantry: Pantry, is_bare: Bool) -> List<Meaning> {
  if not is_bare {
    return names.map(name => pantry.meanings.get(name.key) else :counted(name))
  }

  short_names = names.map(name => shortened(name, pantry))
  known = with_plurals_joined(short_names.filter_map(name => copy name), pantry)
  short_names.map(name => if name is some(short) { copy known[short.key] } else { :left_out })
}

// The meaning of each of these names and of the pantry's, by their keys.
fn with_plurals_joined(take names: List<Name>, pantry: Pantry) -> Map<Text, Meaning> {
  // A singular is shorter than its plural, so it's settled first, wherever the recipes have it. The
  // sort is stable, so a name is still drawn as it was first typed.
  names.sort_by_int(name => name.key.size)

  var known = pantry.meanings
  for name in names {
    if known.has(name.key) { continue }

    singular = singulars(name.key).first_where(key => known.has(key))
    known[name.key] = if singular is some(key) { known[key] } else { :counted(name) }
  }

  known
}

// What a name could be the plural of, in the order that they're tried.
fn singulars(key: Str) -> List<Text> {
  [("s", ""), ("es", ""), ("ies", "y")].filter_map(((plural, singular)) => {
    "{try key.strip_suffix(plural)}{singular}"
  })
}
