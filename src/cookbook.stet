// Holds the recipes and their ingredients, and renames those.
import ./lines { each_line }
import ./names { Meaning, Name, as_drawn, key_of }

// An ingredient is known by its position in the cookbook's names.
pub type Ingredient = Size

// This holds a set, so an ingredient that's listed twice counts once.
pub data Recipe { ingredients: Set<Ingredient> }

// A name that the cookbook had before it was renamed, and the ingredient that it's now a spelling
// of. That's none if it was left out.
pub data Spelling { text: Text, ingredient: Ingredient? }

// As the recipes are read, each different name in them becomes an ingredient, so "egg" and "2 eggs"
// are two. `rename` then merges and drops ingredients, and numbers them again. Before and after,
// `names` has each ingredient's name as it's drawn.
pub type Cookbook {
  pub readonly names: List<Text> = [],
  pub readonly recipes: List<Recipe> = [],
  by_key: Map<Text, Ingredient> = Map(),
}
  claim are_numbered_below(@recipes, @names.size)
  claim every _, ingredient in @by_key { ingredient < @names.size }

pub spec fn are_numbered_below(recipes: [Recipe], limit: Int) -> Bool {
  every recipe in recipes {
    every ingredient in recipe.ingredients { ingredient < limit }
  }
}

pub fn Cookbook.new() -> Cookbook { Cookbook {} }

// Adds the recipes of one file.
pub fn Cookbook.read(edit self, contents: [u8]) {
  each_line(contents, line => @add_recipe(line.names))
}

fn Cookbook.add_recipe(edit self, names: [Text]) {
  var ingredients = Set<Ingredient>()
  for name in names { _ = ingredients.add(@find_or_add(name)) }
  @recipes.push(Recipe { ingredients })
}

pub fn Cookbook.find(self, name: Name) -> Ingredient? { @by_key.get(name.key) }

fn Cookbook.find_or_add(edit self, name: Str) -> Ingredient {
  key = key_of(name)
  @by_key.get(key) else @add(Name { key, drawn: as_drawn(name) })
}

fn Cookbook.add(edit self, take name: Name) -> Ingredient {
  added = @names.size
  @by_key[take name.key] = added
  @names.push(take name.drawn)
  added
}

// These are in the order of `names`, since a Map keeps the order that its keys were added in.
pub fn Cookbook.keyed_names(self) -> List<Name> {
  @by_key.map((key, ingredient) => Name { key, drawn: @names[ingredient] })
}

// Replaces each name with its meaning. The result has a spelling for each former ingredient, at
// that ingredient's position.
pub fn Cookbook.rename(edit self, meanings: [Meaning]) -> List<Spelling> {
  require meanings.size == @names.size

  // No spelling is lost, and none is left out or joined to another unless its meaning says so.
  claim result.size == meanings.size
  claim every at, spelling in result {
    spelling.text == (old @names)[at]
      and (spelling.ingredient is none) == (meanings[at] is :left_out)
  }

  claim every at, spelling in result {
    every other in 0..at {
      (spelling.ingredient == result[other].ingredient)
        == (meanings[at].key() == meanings[other].key())
    }
  }

  claim are_among(result, @names.size)

  // Every recipe stays, and has an ingredient just if it had one of its spellings.
  claim @recipes.size == (old @recipes).size
  claim every at, recipe in @recipes { recipe.is_renumbered((old @recipes)[at], result) }

  var renamed = Cookbook(), spellings = List<Spelling>()
  for at, meaning in meanings {
    invariant every earlier, spelling in spellings {
      match meanings[earlier] {
        :counted(name) =>
          renamed.by_key.has(name.key) and spelling.ingredient == renamed.by_key.get(name.key)
        :left_out => spelling.ingredient is none
      }
    }

    invariant every key, number in renamed.by_key {
      every other_key, other in renamed.by_key { key == other_key or number != other }
    }

    ingredient: Ingredient? = match meaning {
      :counted(name) => renamed.by_key.get(name.key) else renamed.add(name)
      :left_out => none
    }

    spellings.push(Spelling { text: @names[at], ingredient })
  }

  for edit recipe in @recipes { recipe = recipe.renumbered(spellings) }
  @names = renamed.names
  @by_key = renamed.by_key
  spellings
}

pub spec fn are_among(spellings: [Spelling], ingredient_count: Int) -> Bool {
  every spelling in spellings {
    if spelling.ingredient is some(ingredient) { ingredient < ingredient_count }
  }
}

spec fn Recipe.is_renumbered(self, before: Recipe, spellings: [Spelling]) -> Bool {
  every ingredient: Ingredient {
    @ingredients.has(ingredient) == any former in before.ingredients {
      former < spellings.size and spellings[former].ingredient == ingredient
    }
  }
}

fn Recipe.renumbered(self, spellings: [Spelling]) -> Recipe {
  claim result.is_renumbered(self, spellings)

  var ingredients = Set<Ingredient>()
  for former in @ingredients {
    if spellings[former].ingredient is some(ingredient) { _ = ingredients.add(ingredient) }
  }

  Recipe { ingredients }
}
