// These tests run the real main on a simulated machine.
import server/scenarios { CommandResult, run_command, start_command }

const jeweler = """
  items gold, ore, ring, anvil
  buy ore: 9 gold -> 2 ore
  craft ring: 3 ore -> 1 ring; needs 1 anvil
  sell ring: 1 ring -> 12 gold

  """

fn with_tool(scene: fn()) {
  scenarios.run(main, autostart: false, files: [("jeweler.txt", jeweler)], scene)
}

test "an exploit is printed step by step, with the perks' amounts" with scenarios {
  stdout = """
    Exploit found.

    Perks: Haggler
    Start with: 27 gold, 1 anvil

    1. buy ore, 3 times
       each time: 9 gold -> 2 ore
       you have:  6 ore, 1 anvil
    2. craft ring, 2 times
       each time: 3 ore -> 1 ring; needs 1 anvil
       you have:  2 ring, 1 anvil
    3. sell ring, 2 times
       each time: 1 ring -> 14 gold
       you have:  28 gold, 1 anvil

    Each round gains 1 gold, and uses nothing up.

    """

  with_tool(() => {
    expect run_command("", input: jeweler + "perk Haggler: sell yields +20%")
      == CommandResult { exit_code: 1, stdout }
  })
}

test "an exploit may need no perks and no inventory" with scenarios {
  stdout = """
    Exploit found.

    Perks: none
    Start with: nothing

    1. craft wish, once
       each time: nothing -> 1 gold
       you have:  1 gold

    Each round gains 1 gold, and uses nothing up.

    """

  with_tool(() => {
    expect run_command("-", input: "items gold\ncraft wish: nothing -> 1 gold")
      == CommandResult { exit_code: 1, stdout }
  })
}

test "a clean verdict has exact values" with scenarios {
  stdout = """
    No loop exists. No action makes a profit under these values, in gold.

      gold    1
      ore     4
      ring   12
      anvil   1

    """

  with_tool(() => {
    expect run_command("jeweler.txt") == CommandResult { stdout }
  })
}

test "values that depend on perks are given case by case" with scenarios {
  perks = "perk Miser: buy costs -1\nperk Haggler: sell yields +1\nexclusive Miser, Haggler"
  stdout = """
    No loop exists. No action makes a profit under these values, in gold.
    They depend on the player's perks. Every legal choice falls in one of 2 cases.

    Case 1, without Miser:
      gold      1
      ore    13/3  about 4.33
      ring     13
      anvil     1

    Case 2, with Miser: as case 1, but
      ore    4
      ring  12

    """

  with_tool(() => {
    expect run_command("", input: jeweler + perks) == CommandResult { stdout }
  })
}

const riverwood: [u8] = embed "../examples/riverwood.txt"

test "the example has a loop until Smelter excludes both trading perks" with scenarios {
  text = riverwood.utf8_lossy()
  with_tool(() => {
    expect run_command("", input: text).stdout
      .contains("Perks: Haggler, Smelter\nStart with: 54 gold, 1 hammer\n")
    expect run_command("", input: text + "exclusive Haggler, Smelter").stdout
      .contains("Perks: Regular, Smelter\n")
    expect run_command("", input: text + "exclusive Haggler, Regular, Smelter").exit_code == 0
  })
}

test "bad input gets no verdict" with scenarios {
  with_tool(() => {
    expect run_command("", input: jeweler + "sell ore: 1 oar -> 9 gold") == CommandResult {
      exit_code: 2,
      stderr: "goldloop: line 5: 'oar' isn't on any 'items' line\n",
    }

    expect run_command("")
      == CommandResult { exit_code: 2, stderr: "goldloop: there are no actions to search\n" }
    expect run_command("x")
      == CommandResult { exit_code: 2, stderr: "goldloop: \"x\": no such file or folder\n" }
    expect run_command("a b").exit_code == 2
  })
}

test "the sample in --help can be run" with scenarios {
  with_tool(() => {
    lines = run_command("--help").stdout.lines()
    sample = lines[lines.find_where(line => line.starts_with("items")) else 0..lines.size - 1]
    expect sample.size == 9
    expect run_command("", input: sample.join("\n")).stdout.starts_with("Exploit found.")
  })
}

test "a reader that goes away ends the tool with 141" with scenarios {
  with_tool(() => {
    process = start_command("jeweler.txt")
    process.close_output()
    expect process.wait_for_exit(1m) == 141
  })
}
