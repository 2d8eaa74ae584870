// What the command prints with --fix and --print-fixed.
import server/scenarios { CommandResult, read_file, run_command, write_file }
import ./main { with_tool }
import ./samples { gem_market, ring_shop }

// The report of a fix

test "--fix lowers a sale if the file doesn't say what may change" with scenarios {
  stdout = """
    Fix found.

    line 6: sell ring yields 11 gold, was 12

    No loop exists. No action makes a profit under these values, in gold.
    They hold for every legal choice of perks.

      gold    1
      ore     4
      ring   12
      anvil   1

    """

  with_tool(() => {
    write_file("game.txt", ring_shop)
    expect run_command("--fix game.txt") == CommandResult { stdout }
    expect read_file("game.txt") == ring_shop
  })
}

test "--fix changes nothing in a clean game" with scenarios {
  input = ring_shop + "exclusive Haggler, Miser\nadjust buy costs +3\n"
  stdout = """
    No change is needed.

    No loop exists. No action makes a profit under these values, in gold.
    They depend on the player's perks. Every legal choice falls in one of 2 cases.

    Case 1, without Haggler:
      gold    1
      ore     4
      ring   12
      anvil   1

    Case 2, with Haggler: as case 1, but
      ore   13/3  about 4.33
      ring    13

    """

  with_tool(() => {
    expect run_command("--fix", input) == CommandResult { stdout }
  })
}

const trading_post = """
  items gold, gem, pelt
  buy gem: 100 gold -> 1 gem
  sell gem: 1 gem -> 130 gold
  buy pelt: 40 gold -> 1 pelt
  sell pelt: 1 pelt -> 42 gold
  adjust sell yields -12.5%

  """

test "--fix lists its changes in the file's order" with scenarios {
  input = trading_post + "adjust buy costs +50 gold\n"
  stdout = """
    Fix found.

    line 2: buy gem costs 114 gold, was 100
    line 3: sell gem yields 114 gold, was 130
    line 5: sell pelt yields 40 gold, was 42

    No loop exists. No action makes a profit under these values, in gold.

      gold    1
      gem   114
      pelt   40

    """

  with_tool(() => {
    expect run_command("--fix", input) == CommandResult { stdout }
  })
}

test "--fix leaves a pinned amount, and gives up earlier actions first" with scenarios {
  input = """
    items gold, crate, ore, gem, pelt
    adjust sell yields -50%
    adjust sell ore yields -0
    buy crate: 19 gold -> 1 crate
    salvage crate: 1 crate -> 1 ore, 1 gem, 1 pelt
    sell ore: 1 ore -> 8 gold
    sell gem: 1 gem -> 9 gold
    sell pelt: 1 pelt -> 7 gold

    """

  stdout = """
    Fix found.

    line 7: sell gem yields 5 gold, was 9
    line 8: sell pelt yields 6 gold, was 7

    No loop exists. No action makes a profit under these values, in gold.

      gold    1
      crate  19
      ore     8
      gem     5
      pelt    6

    """

  with_tool(() => {
    expect run_command("--fix", input) == CommandResult { stdout }
  })
}

test "an action's rows go from left to right, whatever their rank" with scenarios {
  input = """
    items gold, a, b
    craft  a b [sell]: 1 a, 1 b -> 9 b, 3 gold, 2 a
    adjust craft yields -100% gold
    adjust craft yields -7 b
    adjust craft costs +1
    adjust craft yields -0 a
    """

  with_tool(() => {
    expect run_command("--fix", input: input + "\nbuy a: 1 b -> 1 a\nbuy b: 1 a -> 1 b").stdout
        .lines()[2..7]
      == [
        "line 2: craft a b costs 2 a, was 1",
        "line 2: craft a b costs 2 b, was 1",
        "line 2: craft a b yields 2 b, was 9",
        "line 2: craft a b yields 0 gold, was 3",
        "",
      ]
  })
}

// The fixed file

fn armory(salvage: Str) -> Text {
  [
    "# Salvage gives 10 bar back.",
    "items gold, bar, gem, Sword #10",
    "",
    "craft Sword #10: 10 bar -> 1 Sword #10",
    "salvage Sword #10:  1 Sword #10  ->  {salvage}   # was 10 bar, 1 gem",
    "buy gem: 50 gold -> 1 gem",
    "perk Thrifty: craft costs -20%",
    "perk Scrapper: salvage yields +1 bar",
    "exclusive Thrifty, Scrapper",
    "adjust salvage yields -100% gem",
    "adjust salvage yields -5 bar",
  ].join("\r\n")
}

test "--print-fixed changes only the numbers, and nothing in a clean game" with scenarios {
  (before, after) = (armory("10 bar,  1 gem"), armory("8 bar,  0 gem"))
  with_tool(() => {
    write_file("game.txt", before)
    expect run_command("--print-fixed game.txt") == CommandResult { stdout: after }
    expect read_file("game.txt") == before
    expect run_command("--print-fixed -", input: after) == CommandResult { stdout: after }
    expect run_command("", input: after).exit_code == 0
  })
}

test "--print-fixed drops the leading zeros of just the number that it changes" with scenarios {
  input = "items gold, gem\nbuy gem: 010 gold -> 01 gem\ncraft coins [sell]: 01 gem -> 015 gold\n"
  stdout = "items gold, gem\nbuy gem: 010 gold -> 01 gem\ncraft coins [sell]: 01 gem -> 10 gold\n"
  with_tool(() => {
    expect run_command("--print-fixed", input) == CommandResult { stdout }
  })
}

// When no fix is found

test "--fix shows the exploit at the limits if there's no fix" with scenarios {
  input = trading_post + "adjust buy costs +10 gold\n"
  stdout = """
    No fix is within the limits. With every amount at its limit:

    Exploit found.

    Perks: none
    Start with: 110 gold

    1. buy gem, once
       each time: 110 gold -> 1 gem
       you have:  1 gem
    2. sell gem, once
       each time: 1 gem -> 114 gold
       you have:  114 gold

    Each round gains 4 gold, and uses nothing up.

    """

  with_tool(() => {
    expect run_command("--fix", input) == CommandResult { exit_code: 1, stdout }
  })
}

test "--print-fixed prints nothing if there's no fix" with scenarios {
  input = """
    items gold, bar, sword
    craft sword: 2 bar -> 1 sword
    salvage sword: 1 sword -> 3 bar
    sell sword: 1 sword -> 5 gold

    """

  with_tool(() => {
    expect run_command("--print-fixed", input)
      == CommandResult { exit_code: 1, stderr: "goldloop: no fix is within the limits\n" }
  })
}

// A gem that sells for 0 sells for 12 to a player with both perks.
fn with_flat_prices(percent: Str) -> Text {
  effects = "sell yields {percent}; sell yields +6"
  gem_market(10, 15, "perk A: {effects}\nperk B: {effects}\n")
}

const flat_price_exploit = """
  Exploit found.

  Perks: A, B
  Start with: 10 gold

  1. buy gem, once
     each time: 10 gold -> 1 gem
     you have:  1 gem
  2. sell gem, once
     each time: 1 gem -> 12 gold
     you have:  12 gold

  Each round gains 2 gold, and uses nothing up.

  """

test "with perks past -100%, a fix isn't said to be impossible" with scenarios {
  input = with_flat_prices("-60%")
  with_tool(() => {
    expect run_command("--fix", input) == CommandResult {
      exit_code: 1,
      stdout: "No fix was found, but a smaller change might do. With every amount at its limit:\n\n"
        + flat_price_exploit,
    }

    expect run_command("--print-fixed", input) == CommandResult {
      exit_code: 1,
      stderr: "goldloop: no fix was found, but a smaller change might do\n",
    }
  })
}

test "with perks at exactly -100%, no fix is within the limits" with scenarios {
  input = with_flat_prices("-50%")
  with_tool(() => {
    expect run_command("--fix", input) == CommandResult {
      exit_code: 1,
      stdout: "No fix is within the limits. With every amount at its limit:\n\n{flat_price_exploit}",
    }

    expect run_command("--print-fixed", input)
      == CommandResult { exit_code: 1, stderr: "goldloop: no fix is within the limits\n" }
  })
}
