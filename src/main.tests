// These tests run the real main on a simulated machine.
import server/scenarios { CommandResult, read_file, run_command, write_file }
import ./problems { Problem }

pub const pesto = "Pesto: basil, garlic, pine nuts\n"

pub fn with_tool(scene: fn()) {
  scenarios.run(main, autostart: false, files: [("pesto", pesto), ("bad", "egg\nToast:\n")], scene)
}

pub fn refusal(exit_code: u8, message: Str) -> CommandResult {
  CommandResult { exit_code, stderr: "pairing-blocks: {message}\n" }
}

// `place` is a file and a line, as in "bad, line 2".
pub fn refused_line(place: Str, problem: Problem) -> CommandResult {
  refusal(1, "{place}: {problem.message()}")
}

// What's printed for --names, given each line's fields with " | " between them.
pub fn listed(lines: [Str]) -> CommandResult {
  CommandResult { stdout: lines.map(line => line.replace(" | ", "\t") + "\n").join("") }
}

pub const no_pair_hint =
  "pairing-blocks: no pair qualifies, so try a lower --together or --overlap\n"

// Runs a command that has to save a poster, and say nothing but `stderr`.
pub fn saved_poster(arguments: Str, recipes: [u8], stderr: Str = "") -> Text {
  expect run_command("{arguments} -o poster.svg", input: recipes) == CommandResult { stderr }
  read_file("poster.svg") else panic("the poster wasn't saved")
}

// Runs a command that has to be refused, and save no poster.
pub fn expect_refused(arguments: Str, recipes: [u8], expected: CommandResult) {
  expect run_command("{arguments} -o poster.svg", input: recipes) == expected
  expect read_file("poster.svg") is none
}

test "input that can't be used is named, and nothing is printed" with scenarios {
  with_tool(() => {
    expect run_command("pesto x") == refusal(2, "\"x\": no such file or folder")
    expect run_command("", input: [0xff])
      == refusal(1, "standard input, line 1: the line isn't UTF-8")
    expect run_command("pesto bad") == refused_line("bad, line 2", :no_ingredients)
  })
}

test "brackets keep an ingredient whole on the poster" with scenarios {
  with_tool(() => {
    salad = "Salad: tomatoes (ripe (red, not green), diced; cold)\n"
    expect saved_poster("-n 1", salad, no_pair_hint).contains("0 of 1 ingredient paired")

    sour = "# sours (the best\n1) Sour: whiskey, lemon, syrup (1:1)\n"
    poster = saved_poster("-n 1", sour)
    expect poster.contains("3 of 3 ingredients paired · 3 pairings in 1 grid")
    for name in ["whiskey", "lemon", "syrup (1:1)"] { expect poster.contains(">{name}</text>") }
  })
}

test "a bracket that's left open is a bad line" with scenarios {
  with_tool(() => {
    recipes = "Pesto: basil, garlic\nSalad: tomatoes (ripe,\ndiced), basil\n"
    open = "a bracket is still open at the end of the recipe (close it on the same line)"
    expect_refused("-n 1", recipes, refusal(1, "standard input, line 2: {open}"))
  })
}

test "the marks may be mixed, and a bad line is as bad in any of them" with scenarios {
  with_tool(() => {
    unclear = "it isn't clear which colon ends the title (keep only that one)"
    pie = "Pie: flour; butter; filling: apples\n"
    expect_refused("-n 1", pie, refusal(1, "standard input, line 1: {unclear}"))

    grains = "Rice: water (1:2), salt\nOats: milk （1：2), salt\nBarley: stock (1:2), salt\n"
    expect saved_poster("-n 2", grains, no_pair_hint).contains("0 of 4 ingredients paired")
  })
}

test "a full stop or an apostrophe doesn't make another ingredient" with scenarios {
  with_tool(() => {
    empty = "the recipe has no ingredients (write it on one line, as in Pesto: basil, garlic)"
    expect_refused("-n 1", "麻婆豆腐：，、；،;。\n", refusal(1, "standard input, line 1: {empty}"))

    repeats = "Dip: za’atar, Za'atar., za‘atar . ., ...\n豆腐，豆腐。\n"
    expect saved_poster("-n 1", repeats, no_pair_hint).contains("0 of 2 ingredients paired")
  })
}

test "numbers that are out of range are refused" with scenarios {
  with_tool(() => {
    result = run_command(each("-d 101", "-d 0.6", "-d -1", "--overlap 101", "-n 0"))
    expect result.exit_code == 2 and result.stdout == ""
  })
}

test "--names lists each ingredient as it's typed, with no hint" with scenarios {
  recipes = """
    Salad: Tomatoes (ripe, diced), BASIL, basil., 2 eggs
    # a comment
    Dip: za’atar, basil, egg
    Bread: Za'atar; Éclair

    """
  with_tool(() => {
    expect run_command("--names", input: recipes) == listed([
      "2 | basil | basil",
      "2 | za’atar | za’atar",
      "1 | 2 eggs | 2 eggs",
      "1 | egg | egg",
      "1 | tomatoes (ripe, diced) | tomatoes (ripe, diced)",
      "1 | éclair | éclair",
    ])
  })
}

test "--names is refused with --out, and prints nothing after a bad line" with scenarios {
  with_tool(() => {
    result = run_command("--names -o names.txt", input: "onion, egg\n")
    expect result.exit_code == 2 and result.stdout == "" and result.stderr.contains("--out")
    expect read_file("names.txt") is none
    expect run_command("--names pesto bad") == refused_line("bad, line 2", :no_ingredients)
  })
}

test "a missing folder is reported after a bad line, and before a bad --grid" with scenarios {
  with_tool(() => {
    expect run_command("-n 1 -o nofolder/p.svg", input: pesto + "Toast:\n")
      == refused_line("standard input, line 2", :no_ingredients)

    result = run_command("--grid 'basil, saffron' -n 1 -o nofolder/p.svg", input: pesto)
    expect result.exit_code == 3 and result.stdout == "" and result.stderr.contains("nofolder")
  })
}

test "an --out that's an input is reported before that input's bad line" with scenarios {
  recipes = pesto + "Toast:\n"
  with_tool(() => {
    write_file("recipes.txt", recipes)
    expect run_command("recipes.txt -o ./recipes.txt")
      == refusal(2, "the poster would replace the recipes in ./recipes.txt")
    expect read_file("recipes.txt") == recipes
  })
}

test "a pantry's bad line is reported before one in the recipes" with scenarios {
  with_tool(() => {
    write_file("recipes.txt", "Toast:\n")
    write_file("pantry.txt", "tomato: passata\n\n~: ripe, very ripe\n")
    expect run_command("recipes.txt --pantry pantry.txt --names")
      == refusal(1, "pantry.txt, line 3: a filler has to be one word, and \"very ripe\" isn't")
  })
}
