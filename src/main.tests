// These tests run the real main on a simulated machine.
import server/scenarios { CommandResult, read_file, run_command, write_file }
import ./problems { Problem }

pub const pesto = "Pesto: basil, garlic, pine nuts\n"

pub fn with_tool(scene: fn()) {
  scenarios.run(main, autostart: false, files: [("pesto", pesto), ("bad", "egg\nToast:\n")], scene)
}

pub fn refusal(exit_code: u8, message: Str) -> CommandResult {
  CommandResult { exit_code, stderr: "pairing-blocks: {message}\n" }
}

// `place` is a file and a line, as in "bad, line 2".
pub fn refused_line(place: Str, problem: Problem) -> CommandResult {
  refusal(1, "{place}: {problem.message()}")
}

// What's printed for --names, given each line's fields with " | " between them.
pub fn listed(lines: [Str]) -> CommandResult {
  CommandResult { stdout: lines.map(line => line.replace(" | ", "\t") + "\n").join("") }
}

pub const no_pair_hint =
  "pairing-blocks: no pair qualifies, so try a lower --together or --overlap\n"

// Runs a command that has to save a poster, and say nothing but `stderr`.
pub fn saved_poster(arguments: Str, recipes: [u8], stderr: Str = "") -> Text {
  expect run_command("{arguments} -o poster.svg", input: recipes) == CommandResult { stderr }
  read_file("poster.svg") else panic("the poster wasn't saved")
}

// Runs a command that has to be refused, and save no poster.
pub fn expect_refused(arguments: Str, recipes: [u8], expected: CommandResult) {
  expect run_command("{arguments} -o poster.svg", input: recipes) == expected
  expect read_file("poster.svg") is none
}

test "input that can't be used is named, and nothing is printed" with scenarios {
  with_tool(() => {
    expect run_command("pesto x") == refusal(2, "\"x\": no such file or folder")
    expect run_command("", input: [0xff])
      == refusal(1, "standard input, line 1: the line isn't UTF-8")
    expect run_command("pesto bad") == refused_line("bad, line 2", :no_ingredients)
  })
}

test "brackets keep an ingredient whole on the poster" with scenarios {
  with_tool(() => {
    salad = "Salad: tomatoes (ripe (red, not green), diced; cold)\n"
    expect saved_poster("-n 1", salad, no_pair_hint).contains("0 of 1 ingredient paired")

    sour = "# sours (the best\n1) Sour: whiskey, lemon, syrup (1:1)\n"
    poster = saved_poster("-n 1", sour)
    expect poster.contains("3 of 3 ingredients paired · 3 pairings in 1 grid")
    for name in ["whiskey", "lemon", "syrup (1:1)"] { expect poster.contains(">{name}</text>") }
  })
}

test "a bracket that's left open is a bad line" with scenarios {
  with_tool(() => {
    recipes = "Pesto: basil, garlic\nSalad: tomatoes (ripe,\ndiced), basil\n"
    open = "a bracket is still open at the end of the recipe (close it on the same line)"
    expect_refused("-n 1", recipes, refusal(1, "standard input, line 2: {open}"))
  })
}

test "the marks may be mixed, and a bad line is as bad in any of them" with scenarios {
  with_tool(() => {
    unclear = "it isn't clear which colon ends the title (keep only that one)"
    pie = "Pie: flour; butter; filling: apples\n"
    expect_refused("-n 1", pie, refusal(1, "standard input, line 1: {unclear}"))

    grains = "Rice: water (1:2), salt\nOats: milk （1：2), salt\nBarley: stock (1:2), salt\n"
    expect saved_poster("-n 2", grains, no_pair_hint).contains("0 of 4 ingredients paired")
  })
}

test "a full stop or an apostrophe doesn't make another ingredient" with scenarios {
  with_tool(() => {
    empty = "the recipe has no ingredients (write it on one line, as in Pesto: basil, garlic)"
    expect_refused("-n 1", "麻婆豆腐：，、；،;。\n", refusal(1, "standard input, line 1: {empty}"))

    repeats = "Dip: za’atar, Za'atar., za‘atar . ., ...\n豆腐，豆腐。\n"
    expect saved_poster("-n 1", repeats, no_pair_hint).contains("0 of 2 ingredients paired")
  })
}

test "numbers that are out of range are refused" with scenarios {
  with_tool(() => {
    result = run_command(each("-d 101", "-d 0.6", "-d -1", "--overlap 101", "-n 0"))
    expect result.exit_code == 2 and result.stdout == ""
  })
}

test "--names lists each ingredient as it's typed, with no hint" with scenarios {
  recipes = """
    Salad: Tomatoes (ripe, diced), BASIL, basil., 2 eggs
    # a comment
    Dip: za’atar, basil, egg
    Bread: Za'atar; Éclair

    """
  with_tool(() => {
    expect run_command("--names", input: recipes) == listed([
      "2 | basil | basil",
      "2 | za’atar | za’atar",
      "1 | 2 eggs | 2 eggs",
      "1 | egg | egg",
      "1 | tomatoes (ripe, diced) | tomatoes (ripe, diced)",
      "1 | éclair | éclair",
    ])
  })
}

test "--names is refused with --out, and prints nothing after a bad line" with scenarios {
  with_tool(() => {
    result = run_command("--names -o names.txt", input: "onion, egg\n")
    expect result.exit_code == 2 and result.stdout == "" and result.stderr.contains("--out")
    expect read_file("names.txt") is none
    expect run_command("--names pesto bad") == refused_line("bad, line 2", :no_ingredients)
  })
}

test "a pantry alone only matches whole names" with scenarios {
  recipes = "Jalapeno, jalapenos, salt, 1 tsp salt\nripe jalapeño, JALAPEÑO\n"
  with_tool(() => {
    write_file("pantry.txt", "jalapeño: jalapeno\n-: salt\n~: ripe\n")
    expect run_command("--pantry pantry.txt --names", input: recipes) == listed([
      "2 | jalapeño | jalapeno, jalapeño",
      "1 | 1 tsp salt | 1 tsp salt",
      "1 | jalapenos | jalapenos",
      "1 | ripe jalapeño | ripe jalapeño",
      "0 | - | salt",
    ])
  })
}

test "the heading counts emptied recipes, but no name that's left out or unused" with scenarios {
  with_tool(() => {
    write_file("pantry.txt", "Tomato: passata\n-: salt\nsaffron\n")
    poster = run_command("--pantry pantry.txt -n 1", input: "passata, basil, salt\nsalt").stdout
    expect poster.contains("2 recipes · 2 of 2 ingredients paired")
    expect poster.contains("tomato + basil: 1 recipe")
  })
}

test "a pantry that can't be used is named" with scenarios {
  with_tool(() => {
    expect run_command("pesto --pantry x") == refusal(2, "\"x\": no such file or folder")
    expect run_command("pesto --pantry bad") == refused_line("bad, line 2", :no_ingredients)

    write_file("pantry.txt", "onion: scallion\nscallion: spring onion\n")
    expect run_command("--pantry pantry.txt --names", input: "onion, egg\n")
      == refusal(1, "pantry.txt, line 2: \"scallion\" already counts as \"onion\"")

    write_file("pantry.txt", "-: salt\nsalt\n")
    expect run_command("pesto --pantry pantry.txt")
      == refusal(1, "pantry.txt, line 2: \"salt\" is already left out")
  })
}

test "a pantry that's also given as recipes is refused" with scenarios {
  with_tool(() => {
    write_file("ours.txt", "tomato: passata\n")
    expect run_command("pesto ./ours.txt --pantry ours.txt {each("--names", "", "-o poster.svg")}")
      == refusal(2, "the pantry ours.txt is also given as recipes (./ours.txt)")
    expect read_file("poster.svg") is none
  })
}

test "pantries add up, and one may be given twice" with scenarios {
  recipes = """
    Sauce: 200 ml passata, salt, basil
    Salad: 6 ripe cherry tomatoes, 1 tomato, fresh basil
    Soup: 2 ripe tomatoes, leek

    """
  with_tool(() => {
    write_file("a.txt", "tomato: passata\n~: ripe")
    write_file("b.txt", "-: salt\ntomato: cherry tomatoes\n")
    pantries = "--pantry a.txt --pantry b.txt --pantry a.txt"
    expect run_command("--bare {pantries} --names", input: recipes) == listed([
      "3 | tomato | 200 ml passata, 6 ripe cherry tomatoes, 1 tomato, 2 ripe tomatoes",
      "2 | basil | basil, fresh basil",
      "1 | leek | leek",
      "0 | - | salt",
    ])
  })
}

test "a clash between pantries is a bad line of the later one" with scenarios {
  with_tool(() => {
    write_file("a.txt", "# shared\n-: water\ntomato: passata\n")
    write_file("b.txt", "-: salt\nsauce: passata\n")
    expect run_command("--pantry a.txt --pantry b.txt --names", input: pesto)
      == refusal(1, "b.txt, line 2: \"passata\" already counts as \"tomato\"")
  })
}

test "no pantry is replaced or read as recipes, wherever it stands" with scenarios {
  pantries = each("--pantry a.txt --pantry b.txt", "--pantry b.txt --pantry a.txt")
  with_tool(() => {
    write_file("a.txt", "")
    write_file("b.txt", "-: salt\n")
    expect run_command("{pantries} -n 1 -o a.txt", input: pesto)
      == refusal(2, "the poster would replace the pantry in a.txt")
    expect read_file("a.txt") == ""
    expect run_command("{pantries} pesto b.txt")
      == refusal(2, "the pantry b.txt is also given as recipes (b.txt)")
  })
}

// Some of these clash, and some only differ in how a name is typed.
const pantry_lines: List<Text> = [
  "za’atar: zatar", "Za'atar: thyme", "thyme", "-: salt", "-: zatar", "~: ripe", "egg: ova",
  "# ours",
]

type PantryLine = Int where 0 <= it < 8

test "pantries are read as if their lines were in one" (files: List<List<PantryLine>>)
    with scenarios {
  recipes = "1 tsp zatar, thyme, salt, 2 ripe eggs, ova\n"
  with_tool(() => {
    var pantries = "", joined = "", places = List<Text>()
    for number, lines in files {
      contents = lines.map(line => "{pantry_lines[line]}\n").join("")
      write_file("part{number}", contents)
      pantries.add(" --pantry part{number}")
      joined.add(contents)
      for at in 0..lines.size { places.push("part{number}, line {at + 1}:") }
    }

    write_file("joined", joined)
    var expected = run_command("--bare --names --pantry joined", input: recipes)
    for at, place in places {
      expected.stderr = expected.stderr.replace("joined, line {at + 1}:", place)
    }

    expect run_command("--bare --names{pantries}", input: recipes) == expected
  })
}

test "--bare drops amounts, asides and fillers" with scenarios {
  recipes = """
    Sauce: 2 Tbsp. olive oil, 3 large cloves of garlic, minced, 1 (28 oz) can crushed tomatoes, salt to taste
    Stew: 1,5 l stock, 2-3 garlic cloves, 2 cloves, 1½ cups cream of tartar, olive(the best)oil
    Pakora: gram flour 200g, a pinch of salt, 2% milk, （to serve）

    """
  with_tool(() => {
    expect run_command("--bare --names", input: recipes) == listed([
      "2 | garlic | 3 large cloves of garlic, 2-3 garlic cloves",
      "2 | olive oil | 2 tbsp. olive oil, olive(the best)oil",
      "2 | salt | salt to taste, a pinch of salt",
      "1 | 2% milk | 2% milk",
      "1 | cloves | 2 cloves",
      "1 | cream of tartar | 1½ cups cream of tartar",
      "1 | gram flour | gram flour 200g",
      "1 | stock | 5 l stock",
      "1 | tomatoes | 1 (28 oz) can crushed tomatoes",
      "0 | - | minced, 1, （to serve）",
    ])
  })
}

test "a plural joins a singular from any file" with scenarios {
  with_tool(() => {
    write_file("a.txt", "2 eggs, 3 tomatoes, cherries, lentils, bay leaves\n")
    write_file("b.txt", "1 egg, 2 eggs, tomato, bay leaf\n1 cherry, basil. (torn), Basil\n")
    expect run_command("--bare --names a.txt b.txt") == listed([
      "2 | cherry | cherries, 1 cherry",
      "2 | egg | 2 eggs, 1 egg",
      "2 | tomato | 3 tomatoes, tomato",
      "1 | basil | basil. (torn), basil",
      "1 | bay leaf | bay leaf",
      "1 | bay leaves | bay leaves",
      "1 | lentils | lentils",
    ])
  })
}

test "--bare, --pantry and --names work together" with scenarios {
  own_names = """
    # ours
    Cilantro: coriander leaves
    5 spice, minced beef, peppers, pepper (black)
    shrimp: prawn
    -: salt, water
    ~: ripe, EL
    cilantro: dhania
    saffron

    """
  recipes = """
    A: 2 tsp 5 spice (optional), 500g minced beef, 1 lb beef, 2 ripe peppers, pepper
    B: 2 EL dhania, fresh coriander leaves, 12 large prawns, Pepper (black), 1 tsp salt
    C: 2 cups water, salt
    D: shrimp, 1 tsp pepper (black)

    """
  with_tool(() => {
    write_file("pantry.txt", own_names)
    expect run_command("--bare --pantry pantry.txt --names", input: recipes) == listed([
      "2 | pepper | pepper, 1 tsp pepper (black)",
      "2 | shrimp | 12 large prawns, shrimp",
      "1 | 5 spice | 2 tsp 5 spice (optional)",
      "1 | beef | 1 lb beef",
      "1 | cilantro | 2 el dhania, fresh coriander leaves",
      "1 | minced beef | 500g minced beef",
      "1 | pepper (black) | pepper (black)",
      "1 | peppers | 2 ripe peppers",
      "0 | - | 1 tsp salt, 2 cups water, salt",
    ])
  })
}

test "pinches and bunches are units, and a pantry name doesn't protect its plural" with scenarios {
  recipes = """
    2 pinches of salt, 2 Bunches parsley, 2 pound cakes
    a pinch of salt, parsley 3bunches, 1 pound cake

    """
  with_tool(() => {
    write_file("pantry.txt", "pound cake\n")
    expect run_command("--bare --pantry pantry.txt --names", input: recipes) == listed([
      "2 | parsley | 2 bunches parsley, parsley 3bunches",
      "2 | salt | 2 pinches of salt, a pinch of salt",
      "1 | cakes | 2 pound cakes",
      "1 | pound cake | 1 pound cake",
    ])

    write_file("pantry.txt", "pound cake: pound cakes\n")
    expect run_command("--bare --pantry pantry.txt --names", input: "2 pound cakes")
      == listed(["1 | pound cake | 2 pound cakes"])
  })
}

test "an ingredient that's spelled three ways doesn't pair with itself" with scenarios {
  recipes =
    "Sauce: 2 tomatoes, diced, 200 ml passata, 1 tomato (green), a pinch of salt\nBrine: salt\n"
  with_tool(() => {
    write_file("pantry.txt", "tomato: passata\n-: salt\n")
    poster = saved_poster("--bare --pantry pantry.txt -n 1", recipes, no_pair_hint)
    expect poster.contains("2 recipes · 0 of 1 ingredient paired")
  })
}

const as_written: [u8] = embed "../examples/as_written.txt"
const sample_pantry: [u8] = embed "../examples/pantry.txt"

test "the example in README.md prints what it shows" with scenarios {
  with_tool(() => {
    write_file("pantry.txt", sample_pantry)
    expect run_command("--bare --pantry pantry.txt --names", input: as_written) == listed([
      "2 | egg | 2 large eggs, 1 egg",
      "2 | tomato | 200 ml passata, 3 ripe tomatoes (cut small)",
      "1 | 5 spice | 2 tsp 5 spice",
      "1 | garlic | 3 cloves garlic",
      "0 | - | minced, salt to taste",
    ])
  })
}

test "a missing folder is reported after a bad line, and before a bad --grid" with scenarios {
  with_tool(() => {
    expect run_command("-n 1 -o nofolder/p.svg", input: pesto + "Toast:\n")
      == refused_line("standard input, line 2", :no_ingredients)

    result = run_command("--grid 'basil, saffron' -n 1 -o nofolder/p.svg", input: pesto)
    expect result.exit_code == 3 and result.stdout == "" and result.stderr.contains("nofolder")
  })
}

test "an --out that's an input is reported before that input's bad line" with scenarios {
  recipes = pesto + "Toast:\n"
  with_tool(() => {
    write_file("recipes.txt", recipes)
    expect run_command("recipes.txt -o ./recipes.txt")
      == refusal(2, "the poster would replace the recipes in ./recipes.txt")
    expect read_file("recipes.txt") == recipes
  })
}

test "a pantry's bad line is reported before one in the recipes" with scenarios {
  with_tool(() => {
    write_file("recipes.txt", "Toast:\n")
    write_file("pantry.txt", "tomato: passata\n\n~: ripe, very ripe\n")
    expect run_command("recipes.txt --pantry pantry.txt --names")
      == refusal(1, "pantry.txt, line 3: a filler has to be one word, and \"very ripe\" isn't")
  })
}

test "a file of pasted text that's named twice counts twice" with scenarios {
  recipes = "\u{feff}A: 2 İrmik (fine (no. 1), dry), a) leek （raw）\r\n"
    + "B: irmik, olive(the best)oil\u{2028}C: OLIVE\u{a0}OIL, garlic, gar\u{ad}lic\r"
  with_tool(() => {
    write_file("r.txt", recipes)
    expect run_command("--bare --names r.txt r.txt") == listed([
      "4 | irmik | 2 irmik (fine (no. 1), dry), irmik",
      "4 | olive oil | olive(the best)oil, olive oil",
      "2 | a) leek | a) leek （raw）",
      "2 | garlic | garlic",
    ])
  })
}
