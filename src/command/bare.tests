// How --bare shortens and joins names, alone and with a pantry.
import server/scenarios { run_command, write_file }
import ../main { listed, no_pair_hint, saved_poster, with_tool }

const as_written: [u8] = embed "../../examples/as_written.txt"
const sample_pantry: [u8] = embed "../../examples/pantry.txt"

test "--bare drops amounts, asides and fillers" with scenarios {
  recipes = """
    Sauce: 2 Tbsp. olive oil, 3 large cloves of garlic, minced, 1 (28 oz) can crushed tomatoes, salt to taste
    Stew: 1,5 l stock, 2-3 garlic cloves, 2 cloves, 1½ cups cream of tartar, olive(the best)oil
    Pakora: gram flour 200g, a pinch of salt, 2% milk, （to serve）

    """
  with_tool(() => {
    expect run_command("--bare --names", input: recipes) == listed([
      "2 | garlic | 3 large cloves of garlic, 2-3 garlic cloves",
      "2 | olive oil | 2 tbsp. olive oil, olive(the best)oil",
      "2 | salt | salt to taste, a pinch of salt",
      "1 | 2% milk | 2% milk",
      "1 | cloves | 2 cloves",
      "1 | cream of tartar | 1½ cups cream of tartar",
      "1 | gram flour | gram flour 200g",
      "1 | stock | 5 l stock",
      "1 | tomatoes | 1 (28 oz) can crushed tomatoes",
      "0 | - | minced, 1, （to serve）",
    ])
  })
}

test "a plural joins a singular from any file" with scenarios {
  with_tool(() => {
    write_file("a.txt", "2 eggs, 3 tomatoes, cherries, lentils, bay leaves\n")
    write_file("b.txt", "1 egg, 2 eggs, tomato, bay leaf\n1 cherry, basil. (torn), Basil\n")
    expect run_command("--bare --names a.txt b.txt") == listed([
      "2 | cherry | cherries, 1 cherry",
      "2 | egg | 2 eggs, 1 egg",
      "2 | tomato | 3 tomatoes, tomato",
      "1 | basil | basil. (torn), basil",
      "1 | bay leaf | bay leaf",
      "1 | bay leaves | bay leaves",
      "1 | lentils | lentils",
    ])
  })
}

test "--bare, --pantry and --names work together" with scenarios {
  own_names = """
    # ours
    Cilantro: coriander leaves
    5 spice, minced beef, peppers, pepper (black)
    shrimp: prawn
    -: salt, water
    ~: ripe, EL
    cilantro: dhania
    saffron

    """
  recipes = """
    A: 2 tsp 5 spice (optional), 500g minced beef, 1 lb beef, 2 ripe peppers, pepper
    B: 2 EL dhania, fresh coriander leaves, 12 large prawns, Pepper (black), 1 tsp salt
    C: 2 cups water, salt
    D: shrimp, 1 tsp pepper (black)

    """
  with_tool(() => {
    write_file("pantry.txt", own_names)
    expect run_command("--bare --pantry pantry.txt --names", input: recipes) == listed([
      "2 | pepper | pepper, 1 tsp pepper (black)",
      "2 | shrimp | 12 large prawns, shrimp",
      "1 | 5 spice | 2 tsp 5 spice (optional)",
      "1 | beef | 1 lb beef",
      "1 | cilantro | 2 el dhania, fresh coriander leaves",
      "1 | minced beef | 500g minced beef",
      "1 | pepper (black) | pepper (black)",
      "1 | peppers | 2 ripe peppers",
      "0 | - | 1 tsp salt, 2 cups water, salt",
    ])
  })
}

test "pinches and bunches are units, and a pantry name doesn't protect its plural" with scenarios {
  recipes = """
    2 pinches of salt, 2 Bunches parsley, 2 pound cakes
    a pinch of salt, parsley 3bunches, 1 pound cake

    """
  with_tool(() => {
    write_file("pantry.txt", "pound cake\n")
    expect run_command("--bare --pantry pantry.txt --names", input: recipes) == listed([
      "2 | parsley | 2 bunches parsley, parsley 3bunches",
      "2 | salt | 2 pinches of salt, a pinch of salt",
      "1 | cakes | 2 pound cakes",
      "1 | pound cake | 1 pound cake",
    ])

    write_file("pantry.txt", "pound cake: pound cakes\n")
    expect run_command("--bare --pantry pantry.txt --names", input: "2 pound cakes")
      == listed(["1 | pound cake | 2 pound cakes"])
  })
}

test "an ingredient that's spelled three ways doesn't pair with itself" with scenarios {
  recipes =
    "Sauce: 2 tomatoes, diced, 200 ml passata, 1 tomato (green), a pinch of salt\nBrine: salt\n"
  with_tool(() => {
    write_file("pantry.txt", "tomato: passata\n-: salt\n")
    poster = saved_poster("--bare --pantry pantry.txt -n 1", recipes, no_pair_hint)
    expect poster.contains("2 recipes · 0 of 1 ingredient paired")
  })
}

test "the example in README.md prints what it shows" with scenarios {
  with_tool(() => {
    write_file("pantry.txt", sample_pantry)
    expect run_command("--bare --pantry pantry.txt --names", input: as_written) == listed([
      "2 | egg | 2 large eggs, 1 egg",
      "2 | tomato | 200 ml passata, 3 ripe tomatoes (cut small)",
      "1 | 5 spice | 2 tsp 5 spice",
      "1 | garlic | 3 cloves garlic",
      "0 | - | minced, salt to taste",
    ])
  })
}

test "a file of pasted text that's named twice counts twice" with scenarios {
  recipes = "\u{feff}A: 2 İrmik (fine (no. 1), dry), a) leek （raw）\r\n"
    + "B: irmik, olive(the best)oil\u{2028}C: OLIVE\u{a0}OIL, garlic, gar\u{ad}lic\r"
  with_tool(() => {
    write_file("r.txt", recipes)
    expect run_command("--bare --names r.txt r.txt") == listed([
      "4 | irmik | 2 irmik (fine (no. 1), dry), irmik",
      "4 | olive oil | olive(the best)oil, olive oil",
      "2 | a) leek | a) leek （raw）",
      "2 | garlic | garlic",
    ])
  })
}
