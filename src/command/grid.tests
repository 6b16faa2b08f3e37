// The grids that --grid makes, and those that it refuses.
import server/scenarios { CommandResult, read_file, run_command, write_file }
import ../main { expect_refused, listed, pesto, refusal, saved_poster, with_tool }

const sample_recipes: [u8] = embed "../../examples/recipes.txt"
const ring = "basil, tomato\ntomato, garlic\ngarlic, olive oil\nolive oil, basil\ngarlic, ginger\n"
const sauce = "Sauce: basil, garlic, tomato, onion, oregano\n"

// The poster's grids, in order. Each is its names, sorted.
fn grids_on(poster: Str) -> List<Text> {
  cards = poster.split_text("<g class='grid'").list()
  cards[1..].map(card => {
    rows = card.lines().filter(line => line.contains("<text class='row'"))
    rows.map(row => copy row.trim_suffix("</text>").cut_last('>').1 else "").sorted().join(", ")
  })
}

fn bad_grid(reason: Str) -> CommandResult { refusal(2, "--grid: {reason}") }

test "--grid makes a grid that the search would pass over" with scenarios {
  with_tool(() => {
    expect grids_on(saved_poster("-n 1", ring)).is_empty()

    poster = saved_poster("--grid 'Basil, tomato; garlic, olive oil., basil' -n 1", ring)
    expect grids_on(poster) == ["basil, garlic, olive oil, tomato"]
    expect poster.contains(">4 of 6</text>") and poster.contains("4 pairings in 1 grid · 1 curve<")
    expect poster.contains("<title>garlic + ginger: 1 recipe</title></path>")
    expect saved_poster("--grid 'olive oil, garlic, tomato, basil' -n 1", ring) == poster
  })
}

test "two chosen grids can split a cluster, by the names that --names lists" with scenarios {
  pancake = "Savoury pancake: 1 egg, 1 cup flour, milk, 200 ml passata, fresh basil, 2 cloves garlic, salt\n"
  with_tool(() => {
    write_file("pantry.txt", "tomato: passata\n-: salt\n")
    grids = "--grid 'egg, flour, milk' --grid 'tomato, basil, garlic'"
    poster = saved_poster("--bare --pantry pantry.txt {grids} -n 1", pancake)
    expect grids_on(poster) == ["egg, flour, milk", "basil, garlic, tomato"]
    expect poster.count(">3 of 3</text>") == 2
    expect poster.contains("6 pairings in 2 grids · 9 curves")
  })
}

test "the ingredients that aren't chosen are still clustered" with scenarios {
  with_tool(() => {
    poster = saved_poster("--grid 'b, d, f' -n 1", "a, b, c, d, e, f\nx, y, z\n")
    expect grids_on(poster) == ["b, d, f", "a, c, e", "x, y, z"]
  })
}

test "olive oil joins the sample's grid of tomato, basil and garlic" with scenarios {
  with_tool(() => {
    poster = saved_poster("--grid 'tomato, basil, garlic, olive oil'", sample_recipes)
    expect grids_on(poster)[0] == "basil, garlic, olive oil, tomato"
  })
}

test "thresholds that are met exactly are met" with scenarios {
  recipes = "basil, garlic, tomato\nbasil\nbasil\nbasil\n"
  with_tool(() => {
    poster = saved_poster("--grid 'basil, garlic, tomato' -n 1 --overlap 25 -d 100", recipes)
    expect grids_on(poster) == ["basil, garlic, tomato"] and poster.contains(">3 of 3</text>")
  })
}

test "a grid needs three ingredients, and can't share one" with scenarios {
  with_tool(() => {
    too_few = "has fewer than three ingredients"
    expect_refused(
      "--grid 'basil, BASIL, garlic' -n 1",
      sauce,
      bad_grid("\"basil, garlic\" {too_few}"),
    )
    expect_refused("--grid '' -n 1", sauce, bad_grid("\"\" {too_few}"))
    expect_refused(
      "--grid 'basil, garlic, tomato' --grid 'onion, oregano, tomato' -n 1",
      sauce,
      bad_grid("\"tomato\" can't be in two grids"),
    )
  })
}

test "a grid's names aren't shortened or looked up in the pantry" with scenarios {
  name = each("2 eggs", "passata", "salt", "saffron")
  with_tool(() => {
    write_file("pantry.txt", "tomato: passata\n-: salt\nsaffron\n")
    expect_refused(
      "--bare --pantry pantry.txt --grid 'basil, garlic, onion, {name}' -n 1",
      "Bake: basil, garlic, passata, onion, 2 eggs, salt\n",
      bad_grid("\"{name}\" isn't one of your ingredients (--names lists them)"),
    )

    expect_refused(
      "--bare --grid 'basil, garlic, tomato, onion, 2 eggs' -n 1",
      "Bake: basil, garlic, tomato, onion, 2 eggs\n",
      bad_grid("\"2 eggs\" isn't one of your ingredients (--names lists them)"),
    )
  })
}

test "an ingredient with no pairing can't be chosen, and that's the only message" with scenarios {
  with_tool(() => {
    unpaired =
      bad_grid("\"saffron\" has no qualifying pairing, so try a lower --together or --overlap")
    with_tea = sauce + "Tea: saffron\n"
    expect_refused(
      "--grid 'basil, garlic, tomato, onion, oregano, saffron' -n 1",
      with_tea,
      unpaired,
    )
    expect_refused("--grid 'saffron, mint, sage' -n 1", "saffron\nmint\nsage\n", unpaired)
  })
}

test "a chosen grid has to meet the density, and is told which one it would meet" with scenarios {
  with_tool(() => {
    grid = "--grid 'basil, tomato, garlic, olive oil'"
    sparse = "\"basil, tomato, garlic, olive oil\" has only 4 of its 6 possible pairings"
    expect_refused("{grid} -d 67 -n 1", ring, bad_grid("{sparse}, so try --density 66"))
    expect saved_poster("{grid} -d 66 -n 1", ring).contains(">4 of 6</text>")

    empty = saved_poster("--grid 'tomato, olive oil, ginger' -d 0 -n 1", ring)
    expect empty.contains(">0 of 3</text>") and empty.contains("0 pairings in 1 grid · 5 curves")
  })
}

test "a refused grid prints no poster, and leaves the old one" with scenarios {
  with_tool(() => {
    before = saved_poster("-n 1", pesto)
    expect run_command("pesto -n 1 --grid 'basil (torn, garlic' {each("", "-o poster.svg")}")
      == bad_grid("a bracket is still open at the end of \"basil (torn, garlic\"")
    expect read_file("poster.svg") == before
  })
}

test "--names ignores --grid" with scenarios {
  request = each("basil, saffron", "basil (torn", "")
  with_tool(() => {
    expect run_command("--names --grid '{request}'", input: "garlic, basil\nbasil\n")
      == listed(["2 | basil | basil", "1 | garlic | garlic"])
  })
}
