// Which files --out replaces, and which it keeps.
import server/scenarios { read_file, run_command, write_file }
import ../main { no_pair_hint, pesto, refusal, saved_poster, with_tool }
import ../problems { BadLine }
import ../samples { cookbook_of }

const not_a_poster = "--out names a file that isn't a poster. If you don't need it, remove it first"

const logo = """
  <svg xmlns='http://www.w3.org/2000/svg' width='40' height='40' viewBox='0 0 40 40'>
  <title>Our logo</title>
  <circle cx='20' cy='20' r='16'/>
  </svg>

  """

// Users have posters like this one, so it stays as it is when the design changes.
const earlier_poster = """
  <svg xmlns='http://www.w3.org/2000/svg' width='892' height='438' viewBox='0 0 892 438' font-family='Helvetica, Arial, Liberation Sans, sans-serif' font-size='13' fill='#2e2925'>
  <title>Last week</title>
  <rect width='892' height='438' fill='#fdfaf3'/>
  <text x='56' y='78' font-size='40'>Last week</text>
  <text x='56' y='106' font-size='16' fill='#857b70'>1 recipe · 0 of 2 ingredients paired · 0 pairings in 0 grids · 0 curves</text>
  <path d='M56 124h780M56 298h780' stroke='#857b70' stroke-opacity='0.4'/>
  <g class='figure' transform='translate(446 150)'>
  <text y='66' font-size='20' text-anchor='middle'>No two ingredients appear together often enough.</text>
  </g>
  <g class='key' transform='translate(56 318)'>
  <rect x='1' y='1' width='20' height='20' rx='3' fill='#b8392a' fill-opacity='1.00'/><text x='11' y='15' font-size='10' text-anchor='middle' fill='white'>3</text>
  <text x='32' y='15'>A filled cell pairs its row with its column.</text>
  <path d='M360 18C385 18 385 4 410 4' fill='none' stroke='#b8392a' stroke-opacity='0.75' stroke-width='4.4'/>
  <text x='422' y='15'>A curve pairs the rows, columns or names at its ends.</text>
  <g fill='#857b70'>
  <text y='48'>Two ingredients are paired if they share at least 3 recipes, and at least 20% of the recipes that use either one.</text>
  <text y='68'>Darker cells and wider curves mean more recipes. Each grid has at least 60% of its possible pairings, as its corner shows.</text>
  </g>
  </g>
  </svg>

  """

// The first seven are an earlier poster's, in order.
const svg_attributes: List<Text> = [
  "xmlns='http://www.w3.org/2000/svg'",
  "width='892'",
  "height='438'",
  "viewBox='0 0 892 438'",
  "font-family='Helvetica, Arial, Liberation Sans, sans-serif'",
  "font-size='13'",
  "fill='#2e2925'",
  "font-family='Helvetica'",
  "font-size='14'",
  "fill='#2e2926'",
  "width='100%'",
  "id='logo'",
  "",
]

type Position = Int where 0 <= it < 7
type Attribute = Int where 0 <= it < 13

fn has_bad_line(recipes: Str) -> Bool {
  _ = cookbook_of(recipes) catch BadLine(_) { return true }
  false
}

fn expect_kept(contents: Str) {
  write_file("logo.svg", contents)
  expect run_command("-n 1 -o logo.svg", input: pesto) == refusal(2, not_a_poster)
  expect read_file("logo.svg") == contents
}

fn expect_replaced(contents: Str) {
  write_file("poster.svg", contents)
  expect saved_poster("-n 1", pesto) == run_command("pesto -n 1").stdout
}

test "a saved poster is the same as a printed one" with scenarios {
  with_tool(() => {
    expect saved_poster("pesto -n 1", "") == run_command("-n 1", input: pesto).stdout
  })
}

test "saving never replaces recipes, and a failed run leaves the old poster" with scenarios {
  with_tool(() => {
    expect run_command("pesto -o ./pesto")
      == refusal(2, "the poster would replace the recipes in ./pesto")
    expect read_file("pesto") == pesto

    before = saved_poster("pesto", "", no_pair_hint)
    expect run_command("bad -o poster.svg").exit_code == 1
    expect read_file("poster.svg") == before
    expect run_command("pesto -o nowhere/poster.svg").exit_code == 3
  })
}

test "an input is safe wherever it stands among the others" with scenarios {
  with_tool(() => {
    write_file("toast", "bread, butter")
    inputs = each("toast pesto", "pesto toast", "pesto toast pesto")
    expect run_command("{inputs} -o toast")
      == refusal(2, "the poster would replace the recipes in toast")
    expect read_file("toast") == "bread, butter"
  })
}

test "a file of recipes survives --out, whatever the command was given" (more: Text)
    with scenarios {
  recipes = pesto + more
  with_tool(() => {
    write_file("mine", recipes)

    // `-o *.txt` makes the first file the output, and only the others inputs.
    inputs = each("", "pesto", "mine")
    piped = each("", recipes[..], "basil, garlic")
    result = run_command("-o mine {inputs}", input: piped)
    expect read_file("mine") == recipes
    expect result.exit_code == if inputs == "" and has_bad_line(piped) { 1 } else { 2 }
  })
}

test "saving never replaces the pantry, even if it's empty or begins like a poster" with scenarios {
  contents = each("-: salt\n", "", "<svg >: egg\n", earlier_poster.cut('\n').0)
  with_tool(() => {
    write_file("mine", contents)
    expect run_command("pesto -n 1 --pantry mine -o ./mine")
      == refusal(2, "the poster would replace the pantry in ./mine")
    expect read_file("mine") == contents
  })
}

test "a drawing that isn't a poster is kept" with scenarios {
  with_tool(() => {
    expect_kept(`<svg xmlns="http://www.w3.org/2000/svg"><circle r="4"/></svg>`)
    expect_kept(logo)
  })
}

test "a drawing is kept, however much it shares with a poster" (
  changes: List<(Position, Attribute)>,
  shapes: Text,
) with scenarios {
  var attributes = copy svg_attributes[..7]
  for (at, other) in changes { attributes[at] = svg_attributes[other] }
  if attributes == svg_attributes[..7] { attributes.push("id='logo'") }

  // It may even have a poster inside it.
  body = each(shapes[..], earlier_poster)
  with_tool(() => expect_kept("<svg {attributes.join(" ")}>\n{body}</svg>\n"))
}

test "a poster that an earlier version saved is replaced" with scenarios {
  with_tool(() => expect_replaced(earlier_poster))
}

test "every poster that the command makes is replaced" (recipes: Text, title_size: u8)
    with scenarios {
  with_tool(() => {
    // This is empty if there's a bad line.
    made = run_command("-n 1 --title='{"é".repeat(title_size)}'", input: recipes).stdout
    expect_replaced(made)
  })
}
