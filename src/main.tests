// These tests run the real main on a simulated machine.
import server/scenarios { CommandResult, read_file, run_command, write_file }
import ./problems { Problem }

pub const pesto = "Pesto: basil, garlic, pine nuts\n"

pub fn with_tool(scene: fn()) {
  scenarios.run(main, autostart: false, files: [("pesto", pesto), ("bad", "egg\nToast:\n")], scene)
}

pub fn refusal(exit_code: u8, message: Str) -> CommandResult {
  CommandResult { exit_code, stderr: "pairing-blocks: {message}\n" }
}

// `place` is a file and a line, as in "bad, line 2".
pub fn refused_line(place: Str, problem: Problem) -> CommandResult {
  refusal(1, "{place}: {problem.message()}")
}

// What's printed for --names, given each line's fields with " | " between them.
pub fn listed(lines: [Str]) -> CommandResult {
  CommandResult { stdout: lines.map(line => line.replace(" | ", "\t") + "\n").join("") }
}

pub const no_pair_hint =
  "pairing-blocks: no pair qualifies, so try a lower --together or --overlap\n"

// Runs a command that has to save a poster, and say nothing but `stderr`.
pub fn saved_poster(arguments: Str, recipes: [u8], stderr: Str = "") -> Text {
  expect run_command("{arguments} -o poster.svg", input: recipes) == CommandResult { stderr }
  read_file("poster.svg") else panic("the poster wasn't saved")
}

// Runs a command that has to be refused, and save no poster.
pub fn expect_refused(arguments: Str, recipes: [u8], expected: CommandResult) {
  expect run_command("{arguments} -o poster.svg", input: recipes) == expected
  expect read_file("poster.svg") is none
}

test "input that can't be used is named, and nothing is printed" with scenarios {
  with_tool(() => {
    expect run_command("pesto x") == refusal(2, "\"x\": no such file or folder")
    expect run_command("", input: [0xff])
      == refusal(1, "standard input, line 1: the line isn't UTF-8")
    expect run_command("pesto bad") == refused_line("bad, line 2", :no_ingredients)
  })
}

test "the heading counts what's drawn" with scenarios {
  with_tool(() => {
    poster = run_command("pesto pesto pesto --title Ours").stdout
    expect poster.contains(">Ours</text>")
    expect poster.contains(
      "3 recipes · 3 of 3 ingredients paired · 3 pairings in 1 grid · 0 curves"
    )
  })
}

test "the defaults are those in README.md" with scenarios {
  with_tool(() => {
    recipes = pesto.repeat(3)
    result = run_command("", input: recipes)
    expect result == run_command("--together 3 --overlap 20 --density 60", input: recipes)
    expect result.stdout.contains(">What goes with what</text>")
    expect result.stdout.contains("share at least 3 recipes, and at least 20% of the recipes")
    expect result.stdout.contains("Each grid has at least 60% of")
  })
}

test "a poster with no pairings says so" with scenarios {
  with_tool(() => {
    result = run_command(each("", "pesto", "pesto -n 9223372036854775807"))
    expect result.exit_code == 0 and result.stdout.contains("No two ingredients")
    expect result.stderr.contains("try a lower --together")
  })
}

test "brackets keep an ingredient whole on the poster" with scenarios {
  with_tool(() => {
    salad = "Salad: tomatoes (ripe (red, not green), diced; cold)\n"
    expect saved_poster("-n 1", salad, no_pair_hint).contains("0 of 1 ingredient paired")

    sour = "# sours (the best\n1) Sour: whiskey, lemon, syrup (1:1)\n"
    poster = saved_poster("-n 1", sour)
    expect poster.contains("3 of 3 ingredients paired · 3 pairings in 1 grid")
    for name in ["whiskey", "lemon", "syrup (1:1)"] { expect poster.contains(">{name}</text>") }
  })
}

test "a bracket that's left open is a bad line" with scenarios {
  with_tool(() => {
    recipes = "Pesto: basil, garlic\nSalad: tomatoes (ripe,\ndiced), basil\n"
    open = "a bracket is still open at the end of the recipe (close it on the same line)"
    expect_refused("-n 1", recipes, refusal(1, "standard input, line 2: {open}"))
  })
}

test "the marks may be mixed, and a bad line is as bad in any of them" with scenarios {
  with_tool(() => {
    unclear = "it isn't clear which colon ends the title (keep only that one)"
    pie = "Pie: flour; butter; filling: apples\n"
    expect_refused("-n 1", pie, refusal(1, "standard input, line 1: {unclear}"))

    grains = "Rice: water (1:2), salt\nOats: milk （1：2), salt\nBarley: stock (1:2), salt\n"
    expect saved_poster("-n 2", grains, no_pair_hint).contains("0 of 4 ingredients paired")
  })
}

test "a full stop or an apostrophe doesn't make another ingredient" with scenarios {
  with_tool(() => {
    empty = "the recipe has no ingredients (write it on one line, as in Pesto: basil, garlic)"
    expect_refused("-n 1", "麻婆豆腐：，、；،;。\n", refusal(1, "standard input, line 1: {empty}"))

    repeats = "Dip: za’atar, Za'atar., za‘atar . ., ...\n豆腐，豆腐。\n"
    expect saved_poster("-n 1", repeats, no_pair_hint).contains("0 of 2 ingredients paired")
  })
}

test "numbers that are out of range are refused" with scenarios {
  with_tool(() => {
    result = run_command(each("-d 101", "-d 0.6", "-d -1", "--overlap 101", "-n 0"))
    expect result.exit_code == 2 and result.stdout == ""
  })
}

test "one very common pair doesn't leave the other cells pale" with scenarios {
  stew = List.filled_by(12, each => "vegetable {each}").join(", ")
  with_tool(() => {
    poster = run_command("-n 1", input: "salt, pepper\n".repeat(50) + stew).stdout
    expect poster.count("fill-opacity='1.00'") >= 12 * 11
  })
}

test "a count of 1,000 or more is in its cells and in the key" with scenarios {
  with_tool(() => {
    write_file("r.txt", "a,b,c\n".repeat(533))
    poster = saved_poster("r.txt r.txt r.txt", "")
    (figure, key) = poster.cut_text("<g class='key'")
    expect figure.count(">1.5k</text>") == 6 and key?.count(">1.5k</text>") == 1
    expect figure.count(": 1,599 recipes</title>") == 3
  })
}

test "--names lists each ingredient as it's typed, with no hint" with scenarios {
  recipes = """
    Salad: Tomatoes (ripe, diced), BASIL, basil., 2 eggs
    # a comment
    Dip: za’atar, basil, egg
    Bread: Za'atar; Éclair

    """
  with_tool(() => {
    expect run_command("--names", input: recipes) == listed([
      "2 | basil | basil",
      "2 | za’atar | za’atar",
      "1 | 2 eggs | 2 eggs",
      "1 | egg | egg",
      "1 | tomatoes (ripe, diced) | tomatoes (ripe, diced)",
      "1 | éclair | éclair",
    ])
  })
}

test "--names is refused with --out, and prints nothing after a bad line" with scenarios {
  with_tool(() => {
    result = run_command("--names -o names.txt", input: "onion, egg\n")
    expect result.exit_code == 2 and result.stdout == "" and result.stderr.contains("--out")
    expect read_file("names.txt") is none
    expect run_command("--names pesto bad") == refused_line("bad, line 2", :no_ingredients)
  })
}

test "a pantry alone only matches whole names" with scenarios {
  recipes = "Jalapeno, jalapenos, salt, 1 tsp salt\nripe jalapeño, JALAPEÑO\n"
  with_tool(() => {
    write_file("pantry.txt", "jalapeño: jalapeno\n-: salt\n~: ripe\n")
    expect run_command("--pantry pantry.txt --names", input: recipes) == listed([
      "2 | jalapeño | jalapeno, jalapeño",
      "1 | 1 tsp salt | 1 tsp salt",
      "1 | jalapenos | jalapenos",
      "1 | ripe jalapeño | ripe jalapeño",
      "0 | - | salt",
    ])
  })
}

test "the heading counts emptied recipes, but no name that's left out or unused" with scenarios {
  with_tool(() => {
    write_file("pantry.txt", "Tomato: passata\n-: salt\nsaffron\n")
    poster = run_command("--pantry pantry.txt -n 1", input: "passata, basil, salt\nsalt").stdout
    expect poster.contains("2 recipes · 2 of 2 ingredients paired")
    expect poster.contains("tomato + basil: 1 recipe")
  })
}

test "a pantry that can't be used is named" with scenarios {
  with_tool(() => {
    expect run_command("pesto --pantry x") == refusal(2, "\"x\": no such file or folder")
    expect run_command("pesto --pantry bad") == refused_line("bad, line 2", :no_ingredients)

    write_file("pantry.txt", "onion: scallion\nscallion: spring onion\n")
    expect run_command("--pantry pantry.txt --names", input: "onion, egg\n")
      == refusal(1, "pantry.txt, line 2: \"scallion\" already counts as \"onion\"")

    write_file("pantry.txt", "-: salt\nsalt\n")
    expect run_command("pesto --pantry pantry.txt")
      == refusal(1, "pantry.txt, line 2: \"salt\" is already left out")
  })
}

test "a pantry that's also given as recipes is refused" with scenarios {
  with_tool(() => {
    write_file("ours.txt", "tomato: passata\n")
    expect run_command("pesto ./ours.txt --pantry ours.txt {each("--names", "", "-o poster.svg")}")
      == refusal(2, "the pantry ours.txt is also given as recipes (./ours.txt)")
    expect read_file("poster.svg") is none
  })
}

test "pantries add up, and one may be given twice" with scenarios {
  recipes = """
    Sauce: 200 ml passata, salt, basil
    Salad: 6 ripe cherry tomatoes, 1 tomato, fresh basil
    Soup: 2 ripe tomatoes, leek

    """
  with_tool(() => {
    write_file("a.txt", "tomato: passata\n~: ripe")
    write_file("b.txt", "-: salt\ntomato: cherry tomatoes\n")
    pantries = "--pantry a.txt --pantry b.txt --pantry a.txt"
    expect run_command("--bare {pantries} --names", input: recipes) == listed([
      "3 | tomato | 200 ml passata, 6 ripe cherry tomatoes, 1 tomato, 2 ripe tomatoes",
      "2 | basil | basil, fresh basil",
      "1 | leek | leek",
      "0 | - | salt",
    ])
  })
}

test "a clash between pantries is a bad line of the later one" with scenarios {
  with_tool(() => {
    write_file("a.txt", "# shared\n-: water\ntomato: passata\n")
    write_file("b.txt", "-: salt\nsauce: passata\n")
    expect run_command("--pantry a.txt --pantry b.txt --names", input: pesto)
      == refusal(1, "b.txt, line 2: \"passata\" already counts as \"tomato\"")
  })
}

test "no pantry is replaced or read as recipes, wherever it stands" with scenarios {
  pantries = each("--pantry a.txt --pantry b.txt", "--pantry b.txt --pantry a.txt")
  with_tool(() => {
    write_file("a.txt", "")
    write_file("b.txt", "-: salt\n")
    expect run_command("{pantries} -n 1 -o a.txt", input: pesto)
      == refusal(2, "the poster would replace the pantry in a.txt")
    expect read_file("a.txt") == ""
    expect run_command("{pantries} pesto b.txt")
      == refusal(2, "the pantry b.txt is also given as recipes (b.txt)")
  })
}

// Some of these clash, and some only differ in how a name is typed.
const pantry_lines: List<Text> = [
  "za’atar: zatar", "Za'atar: thyme", "thyme", "-: salt", "-: zatar", "~: ripe", "egg: ova",
  "# ours",
]

type PantryLine = Int where 0 <= it < 8

test "pantries are read as if their lines were in one" (files: List<List<PantryLine>>)
    with scenarios {
  recipes = "1 tsp zatar, thyme, salt, 2 ripe eggs, ova\n"
  with_tool(() => {
    var pantries = "", joined = "", places = List<Text>()
    for number, lines in files {
      contents = lines.map(line => "{pantry_lines[line]}\n").join("")
      write_file("part{number}", contents)
      pantries.add(" --pantry part{number}")
      joined.add(contents)
      for at in 0..lines.size { places.push("part{number}, line {at + 1}:") }
    }

    write_file("joined", joined)
    var expected = run_command("--bare --names --pantry joined", input: recipes)
    for at, place in places {
      expected.stderr = expected.stderr.replace("joined, line {at + 1}:", place)
    }

    expect run_command("--bare --names{pantries}", input: recipes) == expected
  })
}

test "--bare drops amounts, asides and fillers" with scenarios {
  recipes = """
    Sauce: 2 Tbsp. olive oil, 3 large cloves of garlic, minced, 1 (28 oz) can crushed tomatoes, salt to taste
    Stew: 1,5 l stock, 2-3 garlic cloves, 2 cloves, 1½ cups cream of tartar, olive(the best)oil
    Pakora: gram flour 200g, a pinch of salt, 2% milk, （to serve）

    """
  with_tool(() => {
    expect run_command("--bare --names", input: recipes) == listed([
      "2 | garlic | 3 large cloves of garlic, 2-3 garlic cloves",
      "2 | olive oil | 2 tbsp. olive oil, olive(the best)oil",
      "2 | salt | salt to taste, a pinch of salt",
      "1 | 2% milk | 2% milk",
      "1 | cloves | 2 cloves",
      "1 | cream of tartar | 1½ cups cream of tartar",
      "1 | gram flour | gram flour 200g",
      "1 | stock | 5 l stock",
      "1 | tomatoes | 1 (28 oz) can crushed tomatoes",
      "0 | - | minced, 1, （to serve）",
    ])
  })
}

test "a plural joins a singular from any file" with scenarios {
  with_tool(() => {
    write_file("a.txt", "2 eggs, 3 tomatoes, cherries, lentils, bay leaves\n")
    write_file("b.txt", "1 egg, 2 eggs, tomato, bay leaf\n1 cherry, basil. (torn), Basil\n")
    expect run_command("--bare --names a.txt b.txt") == listed([
      "2 | cherry | cherries, 1 cherry",
      "2 | egg | 2 eggs, 1 egg",
      "2 | tomato | 3 tomatoes, tomato",
      "1 | basil | basil. (torn), basil",
      "1 | bay leaf | bay leaf",
      "1 | bay leaves | bay leaves",
      "1 | lentils | lentils",
    ])
  })
}

test "--bare, --pantry and --names work together" with scenarios {
  own_names = """
    # ours
    Cilantro: coriander leaves
    5 spice, minced beef, peppers, pepper (black)
    shrimp: prawn
    -: salt, water
    ~: ripe, EL
    cilantro: dhania
    saffron

    """
  recipes = """
    A: 2 tsp 5 spice (optional), 500g minced beef, 1 lb beef, 2 ripe peppers, pepper
    B: 2 EL dhania, fresh coriander leaves, 12 large prawns, Pepper (black), 1 tsp salt
    C: 2 cups water, salt
    D: shrimp, 1 tsp pepper (black)

    """
  with_tool(() => {
    write_file("pantry.txt", own_names)
    expect run_command("--bare --pantry pantry.txt --names", input: recipes) == listed([
      "2 | pepper | pepper, 1 tsp pepper (black)",
      "2 | shrimp | 12 large prawns, shrimp",
      "1 | 5 spice | 2 tsp 5 spice (optional)",
      "1 | beef | 1 lb beef",
      "1 | cilantro | 2 el dhania, fresh coriander leaves",
      "1 | minced beef | 500g minced beef",
      "1 | pepper (black) | pepper (black)",
      "1 | peppers | 2 ripe peppers",
      "0 | - | 1 tsp salt, 2 cups water, salt",
    ])
  })
}

test "pinches and bunches are units, and a pantry name doesn't protect its plural" with scenarios {
  recipes = """
    2 pinches of salt, 2 Bunches parsley, 2 pound cakes
    a pinch of salt, parsley 3bunches, 1 pound cake

    """
  with_tool(() => {
    write_file("pantry.txt", "pound cake\n")
    expect run_command("--bare --pantry pantry.txt --names", input: recipes) == listed([
      "2 | parsley | 2 bunches parsley, parsley 3bunches",
      "2 | salt | 2 pinches of salt, a pinch of salt",
      "1 | cakes | 2 pound cakes",
      "1 | pound cake | 1 pound cake",
    ])

    write_file("pantry.txt", "pound cake: pound cakes\n")
    expect run_command("--bare --pantry pantry.txt --names", input: "2 pound cakes")
      == listed(["1 | pound cake | 2 pound cakes"])
  })
}

test "an ingredient that's spelled three ways doesn't pair with itself" with scenarios {
  recipes =
    "Sauce: 2 tomatoes, diced, 200 ml passata, 1 tomato (green), a pinch of salt\nBrine: salt\n"
  with_tool(() => {
    write_file("pantry.txt", "tomato: passata\n-: salt\n")
    poster = saved_poster("--bare --pantry pantry.txt -n 1", recipes, no_pair_hint)
    expect poster.contains("2 recipes · 0 of 1 ingredient paired")
  })
}

const as_written: [u8] = embed "../examples/as_written.txt"
const sample_recipes: [u8] = embed "../examples/recipes.txt"
const sample_pantry: [u8] = embed "../examples/pantry.txt"

test "the example in README.md prints what it shows" with scenarios {
  with_tool(() => {
    write_file("pantry.txt", sample_pantry)
    expect run_command("--bare --pantry pantry.txt --names", input: as_written) == listed([
      "2 | egg | 2 large eggs, 1 egg",
      "2 | tomato | 200 ml passata, 3 ripe tomatoes (cut small)",
      "1 | 5 spice | 2 tsp 5 spice",
      "1 | garlic | 3 cloves garlic",
      "0 | - | minced, salt to taste",
    ])
  })
}

// The poster's grids, in order. Each is its names, sorted.
fn grids_on(poster: Str) -> List<Text> {
  cards = poster.split_text("<g class='grid'").list()
  cards[1..].map(card => {
    rows = card.lines().filter(line => line.contains("<text class='row'"))
    rows.map(row => copy row.trim_suffix("</text>").cut_last('>').1 else "").sorted().join(", ")
  })
}

const ring = "basil, tomato\ntomato, garlic\ngarlic, olive oil\nolive oil, basil\ngarlic, ginger\n"

test "--grid makes a grid that the search would pass over" with scenarios {
  with_tool(() => {
    expect grids_on(saved_poster("-n 1", ring)).is_empty()

    poster = saved_poster("--grid 'Basil, tomato; garlic, olive oil., basil' -n 1", ring)
    expect grids_on(poster) == ["basil, garlic, olive oil, tomato"]
    expect poster.contains(">4 of 6</text>") and poster.contains("4 pairings in 1 grid · 1 curve<")
    expect poster.contains("<title>garlic + ginger: 1 recipe</title></path>")
    expect saved_poster("--grid 'olive oil, garlic, tomato, basil' -n 1", ring) == poster
  })
}

test "two chosen grids can split a cluster, by the names that --names lists" with scenarios {
  pancake = "Savoury pancake: 1 egg, 1 cup flour, milk, 200 ml passata, fresh basil, 2 cloves garlic, salt\n"
  with_tool(() => {
    write_file("pantry.txt", "tomato: passata\n-: salt\n")
    grids = "--grid 'egg, flour, milk' --grid 'tomato, basil, garlic'"
    poster = saved_poster("--bare --pantry pantry.txt {grids} -n 1", pancake)
    expect grids_on(poster) == ["egg, flour, milk", "basil, garlic, tomato"]
    expect poster.count(">3 of 3</text>") == 2
    expect poster.contains("6 pairings in 2 grids · 9 curves")
  })
}

test "the ingredients that aren't chosen are still clustered" with scenarios {
  with_tool(() => {
    poster = saved_poster("--grid 'b, d, f' -n 1", "a, b, c, d, e, f\nx, y, z\n")
    expect grids_on(poster) == ["b, d, f", "a, c, e", "x, y, z"]
  })
}

fn bad_grid(reason: Str) -> CommandResult { refusal(2, "--grid: {reason}") }

const sauce = "Sauce: basil, garlic, tomato, onion, oregano\n"

test "a grid needs three ingredients, and can't share one" with scenarios {
  with_tool(() => {
    too_few = "has fewer than three ingredients"
    expect_refused(
      "--grid 'basil, BASIL, garlic' -n 1",
      sauce,
      bad_grid("\"basil, garlic\" {too_few}"),
    )
    expect_refused("--grid '' -n 1", sauce, bad_grid("\"\" {too_few}"))
    expect_refused(
      "--grid 'basil, garlic, tomato' --grid 'onion, oregano, tomato' -n 1",
      sauce,
      bad_grid("\"tomato\" can't be in two grids"),
    )
  })
}

test "a grid's names aren't shortened or looked up in the pantry" with scenarios {
  name = each("2 eggs", "passata", "salt", "saffron")
  with_tool(() => {
    write_file("pantry.txt", "tomato: passata\n-: salt\nsaffron\n")
    expect_refused(
      "--bare --pantry pantry.txt --grid 'basil, garlic, onion, {name}' -n 1",
      "Bake: basil, garlic, passata, onion, 2 eggs, salt\n",
      bad_grid("\"{name}\" isn't one of your ingredients (--names lists them)"),
    )

    expect_refused(
      "--bare --grid 'basil, garlic, tomato, onion, 2 eggs' -n 1",
      "Bake: basil, garlic, tomato, onion, 2 eggs\n",
      bad_grid("\"2 eggs\" isn't one of your ingredients (--names lists them)"),
    )
  })
}

test "an ingredient with no pairing can't be chosen, and that's the only message" with scenarios {
  with_tool(() => {
    unpaired =
      bad_grid("\"saffron\" has no qualifying pairing, so try a lower --together or --overlap")
    with_tea = sauce + "Tea: saffron\n"
    expect_refused(
      "--grid 'basil, garlic, tomato, onion, oregano, saffron' -n 1",
      with_tea,
      unpaired,
    )
    expect_refused("--grid 'saffron, mint, sage' -n 1", "saffron\nmint\nsage\n", unpaired)
  })
}

test "a chosen grid has to meet the density, and is told which one it would meet" with scenarios {
  with_tool(() => {
    grid = "--grid 'basil, tomato, garlic, olive oil'"
    sparse = "\"basil, tomato, garlic, olive oil\" has only 4 of its 6 possible pairings"
    expect_refused("{grid} -d 67 -n 1", ring, bad_grid("{sparse}, so try --density 66"))
    expect saved_poster("{grid} -d 66 -n 1", ring).contains(">4 of 6</text>")

    empty = saved_poster("--grid 'tomato, olive oil, ginger' -d 0 -n 1", ring)
    expect empty.contains(">0 of 3</text>") and empty.contains("0 pairings in 1 grid · 5 curves")
  })
}

test "a refused grid prints no poster, and leaves the old one" with scenarios {
  with_tool(() => {
    before = saved_poster("-n 1", pesto)
    expect run_command("pesto -n 1 --grid 'basil (torn, garlic' {each("", "-o poster.svg")}")
      == bad_grid("a bracket is still open at the end of \"basil (torn, garlic\"")
    expect read_file("poster.svg") == before
  })
}

test "--names ignores --grid" with scenarios {
  request = each("basil, saffron", "basil (torn", "")
  with_tool(() => {
    expect run_command("--names --grid '{request}'", input: "garlic, basil\nbasil\n")
      == listed(["2 | basil | basil", "1 | garlic | garlic"])
  })
}

test "olive oil joins the sample's grid of tomato, basil and garlic" with scenarios {
  with_tool(() => {
    poster = saved_poster("--grid 'tomato, basil, garlic, olive oil'", sample_recipes)
    expect grids_on(poster)[0] == "basil, garlic, olive oil, tomato"
  })
}

test "thresholds that are met exactly are met" with scenarios {
  recipes = "basil, garlic, tomato\nbasil\nbasil\nbasil\n"
  with_tool(() => {
    poster = saved_poster("--grid 'basil, garlic, tomato' -n 1 --overlap 25 -d 100", recipes)
    expect grids_on(poster) == ["basil, garlic, tomato"] and poster.contains(">3 of 3</text>")
  })
}

test "a missing folder is reported after a bad line, and before a bad --grid" with scenarios {
  with_tool(() => {
    expect run_command("-n 1 -o nofolder/p.svg", input: pesto + "Toast:\n")
      == refused_line("standard input, line 2", :no_ingredients)

    result = run_command("--grid 'basil, saffron' -n 1 -o nofolder/p.svg", input: pesto)
    expect result.exit_code == 3 and result.stdout == "" and result.stderr.contains("nofolder")
  })
}

test "an --out that's an input is reported before that input's bad line" with scenarios {
  recipes = pesto + "Toast:\n"
  with_tool(() => {
    write_file("recipes.txt", recipes)
    expect run_command("recipes.txt -o ./recipes.txt")
      == refusal(2, "the poster would replace the recipes in ./recipes.txt")
    expect read_file("recipes.txt") == recipes
  })
}

test "a pantry's bad line is reported before one in the recipes" with scenarios {
  with_tool(() => {
    write_file("recipes.txt", "Toast:\n")
    write_file("pantry.txt", "tomato: passata\n\n~: ripe, very ripe\n")
    expect run_command("recipes.txt --pantry pantry.txt --names")
      == refusal(1, "pantry.txt, line 3: a filler has to be one word, and \"very ripe\" isn't")
  })
}

test "a file of pasted text that's named twice counts twice" with scenarios {
  recipes = "\u{feff}A: 2 İrmik (fine (no. 1), dry), a) leek （raw）\r\n"
    + "B: irmik, olive(the best)oil\u{2028}C: OLIVE\u{a0}OIL, garlic, gar\u{ad}lic\r"
  with_tool(() => {
    write_file("r.txt", recipes)
    expect run_command("--bare --names r.txt r.txt") == listed([
      "4 | irmik | 2 irmik (fine (no. 1), dry), irmik",
      "4 | olive oil | olive(the best)oil, olive oil",
      "2 | a) leek | a) leek （raw）",
      "2 | garlic | garlic",
    ])
  })
}

const empty_poster = """
  <svg xmlns='http://www.w3.org/2000/svg' width='892' height='438' viewBox='0 0 892 438' font-family='Helvetica, Arial, Liberation Sans, sans-serif' font-size='13' fill='#2e2925'>
  <title>Salt &amp; pepper</title>
  <rect width='892' height='438' fill='#fdfaf3'/>
  <text x='56' y='78' font-size='40'>Salt &amp; pepper</text>
  <text x='56' y='106' font-size='16' fill='#857b70'>1 recipe · 0 of 3 ingredients paired · 0 pairings in 0 grids · 0 curves</text>
  <path d='M56 124h780M56 298h780' stroke='#857b70' stroke-opacity='0.4'/>
  <g class='figure' transform='translate(446 150)'>
  <text y='66' font-size='20' text-anchor='middle'>No two ingredients appear together often enough.</text>
  </g>
  <g class='key' transform='translate(56 318)'>
  <rect x='1' y='1' width='20' height='20' rx='3' fill='#b8392a' fill-opacity='1.00'/><text x='11' y='14' font-size='8' text-anchor='middle' fill='white'>999k</text>
  <text x='32' y='15'>A filled cell pairs its row with its column.</text>
  <path d='M360 18C385 18 385 4 410 4' fill='none' stroke='#b8392a' stroke-opacity='0.75' stroke-width='4.4'/>
  <text x='422' y='15'>A curve pairs the rows, columns or names at its ends.</text>
  <g fill='#857b70'>
  <text y='48'>Two ingredients are paired if they share at least 999,999 recipes.</text>
  <text y='68'>Darker cells and wider curves mean more recipes. Each grid has at least 75% of its possible pairings, as its corner shows.</text>
  </g>
  </g>
  </svg>

  """

test "the heading and the key follow the options, even with no pairings" with scenarios {
  with_tool(() => {
    result = run_command("-n 999999 --overlap 0 -d 75 --title 'Salt & pepper'", input: pesto)
    expect result.exit_code == 0 and result.stdout == empty_poster
    expect result.stderr.contains("qualifies")
  })
}
