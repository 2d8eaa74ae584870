// These tests run the real main on a simulated machine, for its command line and its refusals.
// What it prints for a valid game is in plain_runs.tests, fix_runs.tests and round_fix_runs.tests.
import server/scenarios { CommandResult, run_command, start_command }
import ./samples { gem_market, jeweler, ring_shop }

pub fn with_tool(scene: fn()) {
  scenarios.run(main, autostart: false, files: [("jeweler.txt", jeweler)], scene)
}

// The command line

test "the sample in --help can be run" with scenarios {
  with_tool(() => {
    lines = run_command("--help").stdout.lines()
    sample = lines[lines.find_where(line => line.starts_with("items")) else 0..lines.size - 3]
    expect sample.size == 11
    expect run_command("", input: sample.join("\n")).stdout.starts_with("Exploit found.")
    expect run_command("--fix", input: sample.join("\n")).stdout.starts_with("Fix found.")
  })
}

const readme: [u8] = embed "../README.md"

fn is_shown_in_readme(text: Str) -> Bool {
  block = text.lines().map(line => if line.is_empty() { "\n" } else { "    {line}\n" }).join("")
  readme.contains("\n\n{block}\n")
}

test "README.md shows its first game, and what the tool prints for it" with scenarios {
  with_tool(() => {
    expect is_shown_in_readme(ring_shop)
    expect is_shown_in_readme(run_command(each("", "--fix"), input: ring_shop).stdout)
    expect is_shown_in_readme(run_command("", input: ring_shop + "exclusive Haggler, Miser").stdout)
  })
}

test "the two options can't be given together" with scenarios {
  with_tool(() => {
    file = each(" jeweler.txt", "")
    input = "items gold, gem\nbuy gem: 10 gold -> 1 gem\n"
    expect run_command("--fix --print-fixed{file}", input) == CommandResult {
      exit_code: 2,
      stderr: "goldloop: --fix and --print-fixed can't be given together (see --help)\n",
    }
  })
}

test "a reader that goes away ends the tool with 141" with scenarios {
  with_tool(() => {
    process = start_command("{each("", "--fix ", "--print-fixed ")}jeweler.txt")
    process.close_output()
    expect process.wait_for_exit(1m) == 141
  })
}

// Mistakes in a file

test "bad input gets no verdict" with scenarios {
  with_tool(() => {
    expect run_command("", input: jeweler + "sell ore: 1 oar -> 9 gold") == CommandResult {
      exit_code: 2,
      stderr: "goldloop: line 5: 'oar' isn't on any 'items' line\n",
    }

    expect run_command("")
      == CommandResult { exit_code: 2, stderr: "goldloop: there are no actions to search\n" }
    expect run_command("x")
      == CommandResult { exit_code: 2, stderr: "goldloop: \"x\": no such file or folder\n" }
    expect run_command("a b").exit_code == 2
  })
}

test "a mistake's line number counts comments and blank lines" with scenarios {
  input = """
    # A typo mustn't hide a loop.

    items gold, gem
    buy gem: 10 gold -> 1 gem
    sell gem: 1 gems -> 12 gold

    """

  with_tool(() => {
    expect run_command("", input) == CommandResult {
      exit_code: 2,
      stderr: "goldloop: line 5: 'gems' isn't on any 'items' line\n",
    }
  })
}

test "an action that's named by one of the notation's words is refused" with scenarios {
  with_tool(() => {
    expect run_command("", input: "items a\ntags items\nitems: 1 a -> 2 a\n") == CommandResult {
      exit_code: 2,
      stderr: "goldloop: line 3: an action can't begin with 'items'\n",
    }

    input = """
      items a
      tags exclusive
      craft b [exclusive]: 2 a -> 1 a
      exclusive[craft]: 1 a -> 2 a

      """

    expect run_command("", input) == CommandResult {
      exit_code: 2,
      stderr: "goldloop: line 4: an action can't begin with 'exclusive'\n",
    }
  })
}

test "a wrong 'adjust' line is refused, with or without an option" with scenarios {
  input = gem_market(5, 4, "adjust sell yields -1\nadjust buy costs -10%\n")

  with_tool(() => {
    expect run_command(each("", "--fix", "--print-fixed"), input) == CommandResult {
      exit_code: 2,
      stderr: "goldloop: line 5: a fix may only lower yields and raise costs\n",
    }
  })
}

test "a wrong ending is refused, with or without an option" with scenarios {
  (line, rules) = each(
    (4, "adjust sell yields -100%; multiples of 0\n"),
    (5, "adjust buy costs +10; multiples of 5\nadjust sell yields -100%; multiples of 2.5\n"),
  )

  stderr = "goldloop: line {line}: expected only an ending such as 'multiples of 5' after the ';', "
    + "with a whole number that's at least 1\n"

  with_tool(() => {
    expect run_command(each("", "--fix", "--print-fixed"), input: gem_market(10, 12, rules))
      == CommandResult { exit_code: 2, stderr }
  })
}
