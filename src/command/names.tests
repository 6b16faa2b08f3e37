// The list that --names prints.
import server/scenarios { read_file, run_command }
import ../main { listed, refused_line, with_tool }

test "--names lists each ingredient as it's typed, with no hint" with scenarios {
  recipes = """
    Salad: Tomatoes (ripe, diced), BASIL, basil., 2 eggs
    # a comment
    Dip: za’atar, basil, egg
    Bread: Za'atar; Éclair

    """
  with_tool(() => {
    expect run_command("--names", input: recipes) == listed([
      "2 | basil | basil",
      "2 | za’atar | za’atar",
      "1 | 2 eggs | 2 eggs",
      "1 | egg | egg",
      "1 | tomatoes (ripe, diced) | tomatoes (ripe, diced)",
      "1 | éclair | éclair",
    ])
  })
}

test "--names is refused with --out, and prints nothing after a bad line" with scenarios {
  with_tool(() => {
    result = run_command("--names -o names.txt", input: "onion, egg\n")
    expect result.exit_code == 2 and result.stdout == "" and result.stderr.contains("--out")
    expect read_file("names.txt") is none
    expect run_command("--names pesto bad") == refused_line("bad, line 2", :no_ingredients)
  })
}
