// What a pantry does, and how several pantries add up.
import server/scenarios { read_file, run_command, write_file }
import ../main { listed, pesto, refusal, refused_line, with_tool }

// Some of these clash, and some only differ in how a name is typed.
const pantry_lines: List<Text> = [
  "za’atar: zatar", "Za'atar: thyme", "thyme", "-: salt", "-: zatar", "~: ripe", "egg: ova",
  "# ours",
]

type PantryLine = Int where 0 <= it < 8

test "a pantry alone only matches whole names" with scenarios {
  recipes = "Jalapeno, jalapenos, salt, 1 tsp salt\nripe jalapeño, JALAPEÑO\n"
  with_tool(() => {
    write_file("pantry.txt", "jalapeño: jalapeno\n-: salt\n~: ripe\n")
    expect run_command("--pantry pantry.txt --names", input: recipes) == listed([
      "2 | jalapeño | jalapeno, jalapeño",
      "1 | 1 tsp salt | 1 tsp salt",
      "1 | jalapenos | jalapenos",
      "1 | ripe jalapeño | ripe jalapeño",
      "0 | - | salt",
    ])
  })
}

test "the heading counts emptied recipes, but no name that's left out or unused" with scenarios {
  with_tool(() => {
    write_file("pantry.txt", "Tomato: passata\n-: salt\nsaffron\n")
    poster = run_command("--pantry pantry.txt -n 1", input: "passata, basil, salt\nsalt").stdout
    expect poster.contains("2 recipes · 2 of 2 ingredients paired")
    expect poster.contains("tomato + basil: 1 recipe")
  })
}

test "a pantry that can't be used is named" with scenarios {
  with_tool(() => {
    expect run_command("pesto --pantry x") == refusal(2, "\"x\": no such file or folder")
    expect run_command("pesto --pantry bad") == refused_line("bad, line 2", :no_ingredients)

    write_file("pantry.txt", "onion: scallion\nscallion: spring onion\n")
    expect run_command("--pantry pantry.txt --names", input: "onion, egg\n")
      == refusal(1, "pantry.txt, line 2: \"scallion\" already counts as \"onion\"")

    write_file("pantry.txt", "-: salt\nsalt\n")
    expect run_command("pesto --pantry pantry.txt")
      == refusal(1, "pantry.txt, line 2: \"salt\" is already left out")
  })
}

test "a pantry that's also given as recipes is refused" with scenarios {
  with_tool(() => {
    write_file("ours.txt", "tomato: passata\n")
    expect run_command("pesto ./ours.txt --pantry ours.txt {each("--names", "", "-o poster.svg")}")
      == refusal(2, "the pantry ours.txt is also given as recipes (./ours.txt)")
    expect read_file("poster.svg") is none
  })
}

test "no pantry is replaced or read as recipes, wherever it stands" with scenarios {
  pantries = each("--pantry a.txt --pantry b.txt", "--pantry b.txt --pantry a.txt")
  with_tool(() => {
    write_file("a.txt", "")
    write_file("b.txt", "-: salt\n")
    expect run_command("{pantries} -n 1 -o a.txt", input: pesto)
      == refusal(2, "the poster would replace the pantry in a.txt")
    expect read_file("a.txt") == ""
    expect run_command("{pantries} pesto b.txt")
      == refusal(2, "the pantry b.txt is also given as recipes (b.txt)")
  })
}

test "pantries add up, and one may be given twice" with scenarios {
  recipes = """
    Sauce: 200 ml passata, salt, basil
    Salad: 6 ripe cherry tomatoes, 1 tomato, fresh basil
    Soup: 2 ripe tomatoes, leek

    """
  with_tool(() => {
    write_file("a.txt", "tomato: passata\n~: ripe")
    write_file("b.txt", "-: salt\ntomato: cherry tomatoes\n")
    pantries = "--pantry a.txt --pantry b.txt --pantry a.txt"
    expect run_command("--bare {pantries} --names", input: recipes) == listed([
      "3 | tomato | 200 ml passata, 6 ripe cherry tomatoes, 1 tomato, 2 ripe tomatoes",
      "2 | basil | basil, fresh basil",
      "1 | leek | leek",
      "0 | - | salt",
    ])
  })
}

test "a clash between pantries is a bad line of the later one" with scenarios {
  with_tool(() => {
    write_file("a.txt", "# shared\n-: water\ntomato: passata\n")
    write_file("b.txt", "-: salt\nsauce: passata\n")
    expect run_command("--pantry a.txt --pantry b.txt --names", input: pesto)
      == refusal(1, "b.txt, line 2: \"passata\" already counts as \"tomato\"")
  })
}

test "pantries are read as if their lines were in one" (files: List<List<PantryLine>>)
    with scenarios {
  recipes = "1 tsp zatar, thyme, salt, 2 ripe eggs, ova\n"
  with_tool(() => {
    var pantries = "", joined = "", places = List<Text>()
    for number, lines in files {
      contents = lines.map(line => "{pantry_lines[line]}\n").join("")
      write_file("part{number}", contents)
      pantries.add(" --pantry part{number}")
      joined.add(contents)
      for at in 0..lines.size { places.push("part{number}, line {at + 1}:") }
    }

    write_file("joined", joined)
    var expected = run_command("--bare --names --pantry joined", input: recipes)
    for at, place in places {
      expected.stderr = expected.stderr.replace("joined, line {at + 1}:", place)
    }

    expect run_command("--bare --names{pantries}", input: recipes) == expected
  })
}
