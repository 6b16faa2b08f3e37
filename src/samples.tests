// Cookbooks, pantries and networks of pairings, for the tests of several modules.
import random
import ./blocks { Parts }
import ./clusters
import ./cookbook { Cookbook }
import ./diagram { Diagram }
import ./pairings { Pairing, Percent }
import ./pantry { Pantry }

pub type IngredientCount = Int where 0 <= it <= 14

// Pairs each ingredient with every other one in its group. No two groups may share a pair.
pub fn all_paired(groups: [List<Size>]) -> List<Pairing> {
  var found = List<Pairing>()
  for group in groups {
    for at, first in group {
      for second in group[at + 1..] { found.push(Pairing { first, second, recipes: 1 }) }
    }
  }

  found
}

// Each pair has the same chance of being a pairing.
pub data Network { size: IngredientCount, chance: Percent, seed: u32 }

pub fn Network.pairings(self) -> List<Pairing> {
  var rng = random.new(@seed), found = List<Pairing>()
  for first in 0..@size {
    for second in first + 1..@size {
      if rng.below(100) < @chance {
        found.push(Pairing { first, second, recipes: rng.between(1, 9) })
      }
    }
  }

  found
}

pub fn Network.parts(self, density: Percent) -> Parts {
  found = @pairings()
  names = List.filled_by(@size, each => "name{"x".repeat(each)}")
  cluster_of = clusters.propose_around([], found, @size, density)
  Parts(Diagram(found, cluster_of, density), names)
}

pub fn cookbook_of(contents: [u8]) -> Cookbook {
  var book = Cookbook()
  book.read(contents)
  book
}

pub fn pantry_of(contents: Str) -> Pantry {
  var own_names = Pantry()
  own_names.read(contents)
  own_names
}
