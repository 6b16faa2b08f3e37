// The grids that a cook asks for with --grid, and the reasons that a request can't be met.
import ./cookbook { Cookbook, Ingredient }
import ./diagram { Fill, is_dense_enough, min_grid_size }
import ./lines { listed_names }
import ./names { Name }
import ./pairings { Pairing, Percent }

pub type Refusal =
  | open_bracket(request: Text)
  | unknown(name: Text)
  | unpaired(name: Text)
  | in_two_grids(name: Text)
  | too_small(names: Text)
  | too_sparse(names: Text, fill: Fill)

pub fn Refusal.message(self) -> Text {
  match self {
    :open_bracket(request) => "a bracket is still open at the end of \"{request}\""
    :unknown(name) => "\"{name}\" isn't one of your ingredients (--names lists them)"
    :unpaired(name) =>
      "\"{name}\" has no qualifying pairing, so try a lower --together or --overlap"
    :in_two_grids(name) => "\"{name}\" can't be in two grids"
    :too_small(names) => "\"{names}\" has fewer than three ingredients"
    :too_sparse(names, fill) => {
      remedy = "so try --density {fill.percent()}"
      "\"{names}\" has only {fill.filled} of its {fill.possible} possible pairings, {remedy}"
    }
  }
}

// The ingredients that one --grid names.
pub fn look_up(request: Str, book: Cookbook) -> Set<Ingredient> {
  claim if succeeds {
    every ingredient in result { ingredient < book.names.size }
  }

  listed = listed_names(request) catch _ { fail Refusal.open_bracket(request) }
  names = listed.map(typed => Name(typed))
  Set.of(names.map(name => book.find(name) else fail Refusal.unknown(name.drawn)))
}

spec fn can_be_grid(group: Set<Ingredient>, pairings: [Pairing], density: Percent) -> Bool {
  is_dense_enough(group, pairings, density) and group.size >= 3 and every ingredient in group {
    any pairing in pairings { pairing.first == ingredient or pairing.second == ingredient }
  }
}

pub spec fn share_no_ingredient(chosen: [Set<Ingredient>]) -> Bool {
  every at, group in chosen {
    every earlier in 0..at {
      every ingredient in group { not chosen[earlier].has(ingredient) }
    }
  }
}

// Fails unless each group can be a grid.
pub fn check(chosen: [Set<Ingredient>], names: [Text], pairings: [Pairing], density: Percent) {
  claim succeeds
    == (share_no_ingredient(chosen)
      and every group in chosen { can_be_grid(group, pairings, density) })

  var taken = Set<Ingredient>()
  for at, group in chosen {
    invariant share_no_ingredient(chosen[..at])
    invariant every earlier in 0..at { can_be_grid(chosen[earlier], pairings, density) }
    invariant every each: Ingredient {
      taken.has(each) == any earlier in 0..at { chosen[earlier].has(each) }
    }

    if group.size < min_grid_size { fail Refusal.too_small(names_of(group, names)) }

    for ingredient in group {
      if taken.has(ingredient) { fail Refusal.in_two_grids(names[ingredient]) }
      if not pairings.any(each => each.first == ingredient or each.second == ingredient) {
        fail Refusal.unpaired(names[ingredient])
      }
    }

    filled = pairings.count(each => group.has(each.first) and group.has(each.second))
    fill = Fill(filled, group.size)
    if not fill.meets(density) { fail Refusal.too_sparse(names_of(group, names), fill) }

    taken.add_all(group)
  }
}

fn names_of(group: Set<Ingredient>, names: [Text]) -> Text {
  group.map(ingredient => copy names[ingredient]).join(", ")
}
