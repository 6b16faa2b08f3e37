// How the marks in a recipe are read.
import server/scenarios
import ../main { expect_refused, no_pair_hint, refusal, saved_poster, with_tool }

test "brackets keep an ingredient whole on the poster" with scenarios {
  with_tool(() => {
    salad = "Salad: tomatoes (ripe (red, not green), diced; cold)\n"
    expect saved_poster("-n 1", salad, no_pair_hint).contains("0 of 1 ingredient paired")

    sour = "# sours (the best\n1) Sour: whiskey, lemon, syrup (1:1)\n"
    poster = saved_poster("-n 1", sour)
    expect poster.contains("3 of 3 ingredients paired · 3 pairings in 1 grid")
    for name in ["whiskey", "lemon", "syrup (1:1)"] { expect poster.contains(">{name}</text>") }
  })
}

test "a bracket that's left open is a bad line" with scenarios {
  with_tool(() => {
    recipes = "Pesto: basil, garlic\nSalad: tomatoes (ripe,\ndiced), basil\n"
    open = "a bracket is still open at the end of the recipe (close it on the same line)"
    expect_refused("-n 1", recipes, refusal(1, "standard input, line 2: {open}"))
  })
}

test "the marks may be mixed, and a bad line is as bad in any of them" with scenarios {
  with_tool(() => {
    unclear = "it isn't clear which colon ends the title (keep only that one)"
    pie = "Pie: flour; butter; filling: apples\n"
    expect_refused("-n 1", pie, refusal(1, "standard input, line 1: {unclear}"))

    grains = "Rice: water (1:2), salt\nOats: milk （1：2), salt\nBarley: stock (1:2), salt\n"
    expect saved_poster("-n 2", grains, no_pair_hint).contains("0 of 4 ingredients paired")
  })
}

test "a full stop or an apostrophe doesn't make another ingredient" with scenarios {
  with_tool(() => {
    empty = "the recipe has no ingredients (write it on one line, as in Pesto: basil, garlic)"
    expect_refused("-n 1", "麻婆豆腐：，、；،;。\n", refusal(1, "standard input, line 1: {empty}"))

    repeats = "Dip: za’atar, Za'atar., za‘atar . ., ...\n豆腐，豆腐。\n"
    expect saved_poster("-n 1", repeats, no_pair_hint).contains("0 of 2 ingredients paired")
  })
}
