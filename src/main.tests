// These tests run the real main on a simulated machine.
import server/scenarios { CommandResult, run_command }

const pesto = "Pesto: basil, garlic, pine nuts\n"

fn with_tool(scene: fn()) {
  scenarios.run(main, autostart: false, files: [("pesto", pesto), ("bad", "egg\nToast:\n")], scene)
}

fn refusal(exit_code: u8, message: Str) -> CommandResult {
  CommandResult { exit_code, stderr: "pairing-blocks: {message}\n" }
}

test "input that can't be used is named, and nothing is printed" with scenarios {
  with_tool(() => {
    expect run_command("pesto x") == refusal(2, "\"x\": no such file or folder")
    expect run_command("", input: [0xff])
      == refusal(1, "standard input, line 1: the line isn't UTF-8")
    expect run_command("pesto bad")
      == refusal(1, "bad, line 2: {cookbook.Problem.no_ingredients.message}")
  })
}

test "the heading counts what's drawn" with scenarios {
  with_tool(() => {
    poster = run_command("pesto pesto pesto --title Ours").stdout
    expect poster.contains(">Ours</text>")
    expect poster.contains(
      "3 recipes · 3 of 3 ingredients paired · 3 pairings in 1 grid · 0 curves"
    )
  })
}

test "a poster with no pairings says so" with scenarios {
  with_tool(() => {
    result = run_command(each("", "pesto"))
    expect result.exit_code == 0 and result.stdout.contains("No two ingredients")
  })
}
