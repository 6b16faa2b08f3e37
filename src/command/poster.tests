// What the poster says, and how it shows counts.
import server/scenarios { run_command, write_file }
import ../main { pesto, saved_poster, with_tool }

const empty_poster = """
  <svg xmlns='http://www.w3.org/2000/svg' width='892' height='438' viewBox='0 0 892 438' font-family='Helvetica, Arial, Liberation Sans, sans-serif' font-size='13' fill='#2e2925'>
  <title>Salt &amp; pepper</title>
  <rect width='892' height='438' fill='#fdfaf3'/>
  <text x='56' y='78' font-size='40'>Salt &amp; pepper</text>
  <text x='56' y='106' font-size='16' fill='#857b70'>1 recipe · 0 of 3 ingredients paired · 0 pairings in 0 grids · 0 curves</text>
  <path d='M56 124h780M56 298h780' stroke='#857b70' stroke-opacity='0.4'/>
  <g class='figure' transform='translate(446 150)'>
  <text y='66' font-size='20' text-anchor='middle'>No two ingredients appear together often enough.</text>
  </g>
  <g class='key' transform='translate(56 318)'>
  <rect x='1' y='1' width='20' height='20' rx='3' fill='#b8392a' fill-opacity='1.00'/><text x='11' y='14' font-size='8' text-anchor='middle' fill='white'>999k</text>
  <text x='32' y='15'>A filled cell pairs its row with its column.</text>
  <path d='M360 18C385 18 385 4 410 4' fill='none' stroke='#b8392a' stroke-opacity='0.75' stroke-width='4.4'/>
  <text x='422' y='15'>A curve pairs the rows, columns or names at its ends.</text>
  <g fill='#857b70'>
  <text y='48'>Two ingredients are paired if they share at least 999,999 recipes.</text>
  <text y='68'>Darker cells and wider curves mean more recipes. Each grid has at least 75% of its possible pairings, as its corner shows.</text>
  </g>
  </g>
  </svg>

  """

test "the heading counts what's drawn" with scenarios {
  with_tool(() => {
    poster = run_command("pesto pesto pesto --title Ours").stdout
    expect poster.contains(">Ours</text>")
    expect poster.contains(
      "3 recipes · 3 of 3 ingredients paired · 3 pairings in 1 grid · 0 curves"
    )
  })
}

test "the defaults are those in README.md" with scenarios {
  with_tool(() => {
    recipes = pesto.repeat(3)
    result = run_command("", input: recipes)
    expect result == run_command("--together 3 --overlap 20 --density 60", input: recipes)
    expect result.stdout.contains(">What goes with what</text>")
    expect result.stdout.contains("share at least 3 recipes, and at least 20% of the recipes")
    expect result.stdout.contains("Each grid has at least 60% of")
  })
}

test "a poster with no pairings says so" with scenarios {
  with_tool(() => {
    result = run_command(each("", "pesto", "pesto -n 9223372036854775807"))
    expect result.exit_code == 0 and result.stdout.contains("No two ingredients")
    expect result.stderr.contains("try a lower --together")
  })
}

test "the heading and the key follow the options, even with no pairings" with scenarios {
  with_tool(() => {
    result = run_command("-n 999999 --overlap 0 -d 75 --title 'Salt & pepper'", input: pesto)
    expect result.exit_code == 0 and result.stdout == empty_poster
    expect result.stderr.contains("qualifies")
  })
}

test "one very common pair doesn't leave the other cells pale" with scenarios {
  stew = List.filled_by(12, each => "vegetable {each}").join(", ")
  with_tool(() => {
    poster = run_command("-n 1", input: "salt, pepper\n".repeat(50) + stew).stdout
    expect poster.count("fill-opacity='1.00'") >= 12 * 11
  })
}

test "a count of 1,000 or more is in its cells and in the key" with scenarios {
  with_tool(() => {
    write_file("r.txt", "a,b,c\n".repeat(533))
    poster = saved_poster("r.txt r.txt r.txt", "")
    (figure, key) = poster.cut_text("<g class='key'")
    expect figure.count(">1.5k</text>") == 6 and key?.count(">1.5k</text>") == 1
    expect figure.count(": 1,599 recipes</title>") == 3
  })
}
