// Options and inputs that can't be used, and which is reported if there are several.
import server/scenarios { read_file, run_command, write_file }
import ../main { pesto, refusal, refused_line, with_tool }

test "numbers that are out of range are refused" with scenarios {
  with_tool(() => {
    result = run_command(each("-d 101", "-d 0.6", "-d -1", "--overlap 101", "-n 0"))
    expect result.exit_code == 2 and result.stdout == ""
  })
}

test "input that can't be used is named, and nothing is printed" with scenarios {
  with_tool(() => {
    expect run_command("pesto x") == refusal(2, "\"x\": no such file or folder")
    expect run_command("", input: [0xff])
      == refusal(1, "standard input, line 1: the line isn't UTF-8")
    expect run_command("pesto bad") == refused_line("bad, line 2", :no_ingredients)
  })
}

test "a pantry's bad line is reported before one in the recipes" with scenarios {
  with_tool(() => {
    write_file("recipes.txt", "Toast:\n")
    write_file("pantry.txt", "tomato: passata\n\n~: ripe, very ripe\n")
    expect run_command("recipes.txt --pantry pantry.txt --names")
      == refusal(1, "pantry.txt, line 3: a filler has to be one word, and \"very ripe\" isn't")
  })
}

test "an --out that's an input is reported before that input's bad line" with scenarios {
  recipes = pesto + "Toast:\n"
  with_tool(() => {
    write_file("recipes.txt", recipes)
    expect run_command("recipes.txt -o ./recipes.txt")
      == refusal(2, "the poster would replace the recipes in ./recipes.txt")
    expect read_file("recipes.txt") == recipes
  })
}

test "a missing folder is reported after a bad line, and before a bad --grid" with scenarios {
  with_tool(() => {
    expect run_command("-n 1 -o nofolder/p.svg", input: pesto + "Toast:\n")
      == refused_line("standard input, line 2", :no_ingredients)

    result = run_command("--grid 'basil, saffron' -n 1 -o nofolder/p.svg", input: pesto)
    expect result.exit_code == 3 and result.stdout == "" and result.stderr.contains("nofolder")
  })
}
