// These tests run the real main on a simulated machine.
import server/scenarios { CommandResult, read_file, run_command, start_command, write_file }
import ./samples { gem_market }

const jeweler = """
  items gold, ore, ring, anvil
  buy ore: 9 gold -> 2 ore
  craft ring: 3 ore -> 1 ring; needs 1 anvil
  sell ring: 1 ring -> 12 gold

  """

fn with_tool(scene: fn()) {
  scenarios.run(main, autostart: false, files: [("jeweler.txt", jeweler)], scene)
}

test "an exploit is printed step by step, with the perks' amounts" with scenarios {
  stdout = """
    Exploit found.

    Perks: Haggler
    Start with: 27 gold, 1 anvil

    1. buy ore, 3 times
       each time: 9 gold -> 2 ore
       you have:  6 ore, 1 anvil
    2. craft ring, 2 times
       each time: 3 ore -> 1 ring; needs 1 anvil
       you have:  2 ring, 1 anvil
    3. sell ring, 2 times
       each time: 1 ring -> 14 gold
       you have:  28 gold, 1 anvil

    Each round gains 1 gold, and uses nothing up.

    """

  with_tool(() => {
    expect run_command("", input: jeweler + "perk Haggler: sell yields +20%")
      == CommandResult { exit_code: 1, stdout }
  })
}

test "an exploit may need no perks and no inventory" with scenarios {
  stdout = """
    Exploit found.

    Perks: none
    Start with: nothing

    1. craft wish, once
       each time: nothing -> 1 gold
       you have:  1 gold

    Each round gains 1 gold, and uses nothing up.

    """

  with_tool(() => {
    expect run_command("-", input: "items gold\ncraft wish: nothing -> 1 gold")
      == CommandResult { exit_code: 1, stdout }
  })
}

test "a clean verdict has exact values" with scenarios {
  stdout = """
    No loop exists. No action makes a profit under these values, in gold.

      gold    1
      ore     4
      ring   12
      anvil   1

    """

  with_tool(() => {
    expect run_command("jeweler.txt") == CommandResult { stdout }
  })
}

test "values that depend on perks are given case by case" with scenarios {
  perks = "perk Miser: buy costs -1\nperk Haggler: sell yields +1\nexclusive Miser, Haggler"
  stdout = """
    No loop exists. No action makes a profit under these values, in gold.
    They depend on the player's perks. Every legal choice falls in one of 2 cases.

    Case 1, without Miser:
      gold      1
      ore    13/3  about 4.33
      ring     13
      anvil     1

    Case 2, with Miser: as case 1, but
      ore    4
      ring  12

    """

  with_tool(() => {
    expect run_command("", input: jeweler + perks) == CommandResult { stdout }
  })
}

const riverwood: [u8] = embed "../examples/riverwood.txt"

test "the example has a loop until Smelter excludes both trading perks" with scenarios {
  text = riverwood.utf8_lossy()
  with_tool(() => {
    expect run_command("", input: text).stdout
      .contains("Perks: Haggler, Smelter\nStart with: 54 gold, 1 hammer\n")
    expect run_command("", input: text + "exclusive Haggler, Smelter").stdout
      .contains("Perks: Regular, Smelter\n")
    expect run_command("", input: text + "exclusive Haggler, Regular, Smelter").exit_code == 0
  })
}

test "bad input gets no verdict" with scenarios {
  with_tool(() => {
    expect run_command("", input: jeweler + "sell ore: 1 oar -> 9 gold") == CommandResult {
      exit_code: 2,
      stderr: "goldloop: line 5: 'oar' isn't on any 'items' line\n",
    }

    expect run_command("")
      == CommandResult { exit_code: 2, stderr: "goldloop: there are no actions to search\n" }
    expect run_command("x")
      == CommandResult { exit_code: 2, stderr: "goldloop: \"x\": no such file or folder\n" }
    expect run_command("a b").exit_code == 2
  })
}

test "an action that's named by one of the notation's words is refused" with scenarios {
  with_tool(() => {
    expect run_command("", input: "items a\ntags items\nitems: 1 a -> 2 a\n") == CommandResult {
      exit_code: 2,
      stderr: "goldloop: line 3: an action can't begin with 'items'\n",
    }

    input = """
      items a
      tags exclusive
      craft b [exclusive]: 2 a -> 1 a
      exclusive[craft]: 1 a -> 2 a

      """

    expect run_command("", input) == CommandResult {
      exit_code: 2,
      stderr: "goldloop: line 4: an action can't begin with 'exclusive'\n",
    }
  })
}

test "the sample in --help can be run" with scenarios {
  with_tool(() => {
    lines = run_command("--help").stdout.lines()
    sample = lines[lines.find_where(line => line.starts_with("items")) else 0..lines.size - 3]
    expect sample.size == 11
    expect run_command("", input: sample.join("\n")).stdout.starts_with("Exploit found.")
    expect run_command("--fix", input: sample.join("\n")).stdout.starts_with("Fix found.")
  })
}

test "a reader that goes away ends the tool with 141" with scenarios {
  with_tool(() => {
    process = start_command("{each("", "--fix ", "--print-fixed ")}jeweler.txt")
    process.close_output()
    expect process.wait_for_exit(1m) == 141
  })
}

const ring_shop = """
  items gold, ore, ring, anvil
  tags jewelry

  buy ore: 9 gold -> 2 ore
  craft ring [jewelry]: 3 ore -> 1 ring; needs 1 anvil
  sell ring [jewelry]: 1 ring -> 12 gold
  salvage ring: 1 ring -> 1 ore, 2 gold

  perk Haggler: sell [jewelry] yields +10% gold
  perk Miser: buy costs -1

  """

test "--fix lowers a sale if the file doesn't say what may change" with scenarios {
  stdout = """
    Fix found.

    line 6: sell ring yields 11 gold, was 12

    No loop exists. No action makes a profit under these values, in gold.
    They hold for every legal choice of perks.

      gold    1
      ore     4
      ring   12
      anvil   1

    """

  with_tool(() => {
    write_file("game.txt", ring_shop)
    expect run_command("--fix game.txt") == CommandResult { stdout }
    expect read_file("game.txt") == ring_shop
  })
}

test "--fix changes nothing in a clean game" with scenarios {
  input = ring_shop + "exclusive Haggler, Miser\nadjust buy costs +3\n"
  stdout = """
    No change is needed.

    No loop exists. No action makes a profit under these values, in gold.
    They depend on the player's perks. Every legal choice falls in one of 2 cases.

    Case 1, without Haggler:
      gold    1
      ore     4
      ring   12
      anvil   1

    Case 2, with Haggler: as case 1, but
      ore   13/3  about 4.33
      ring    13

    """

  with_tool(() => {
    expect run_command("--fix", input) == CommandResult { stdout }
  })
}

const trading_post = """
  items gold, gem, pelt
  buy gem: 100 gold -> 1 gem
  sell gem: 1 gem -> 130 gold
  buy pelt: 40 gold -> 1 pelt
  sell pelt: 1 pelt -> 42 gold
  adjust sell yields -12.5%

  """

test "--fix lists its changes in the file's order" with scenarios {
  input = trading_post + "adjust buy costs +50 gold\n"
  stdout = """
    Fix found.

    line 2: buy gem costs 114 gold, was 100
    line 3: sell gem yields 114 gold, was 130
    line 5: sell pelt yields 40 gold, was 42

    No loop exists. No action makes a profit under these values, in gold.

      gold    1
      gem   114
      pelt   40

    """

  with_tool(() => {
    expect run_command("--fix", input) == CommandResult { stdout }
  })
}

test "--fix shows the exploit at the limits if there's no fix" with scenarios {
  input = trading_post + "adjust buy costs +10 gold\n"
  stdout = """
    No fix is within the limits. With every amount at its limit:

    Exploit found.

    Perks: none
    Start with: 110 gold

    1. buy gem, once
       each time: 110 gold -> 1 gem
       you have:  1 gem
    2. sell gem, once
       each time: 1 gem -> 114 gold
       you have:  114 gold

    Each round gains 4 gold, and uses nothing up.

    """

  with_tool(() => {
    expect run_command("--fix", input) == CommandResult { exit_code: 1, stdout }
  })
}

test "--fix leaves a pinned amount, and gives up earlier actions first" with scenarios {
  input = """
    items gold, crate, ore, gem, pelt
    adjust sell yields -50%
    adjust sell ore yields -0
    buy crate: 19 gold -> 1 crate
    salvage crate: 1 crate -> 1 ore, 1 gem, 1 pelt
    sell ore: 1 ore -> 8 gold
    sell gem: 1 gem -> 9 gold
    sell pelt: 1 pelt -> 7 gold

    """

  stdout = """
    Fix found.

    line 7: sell gem yields 5 gold, was 9
    line 8: sell pelt yields 6 gold, was 7

    No loop exists. No action makes a profit under these values, in gold.

      gold    1
      crate  19
      ore     8
      gem     5
      pelt    6

    """

  with_tool(() => {
    expect run_command("--fix", input) == CommandResult { stdout }
  })
}

test "an action's rows go from left to right, whatever their rank" with scenarios {
  input = """
    items gold, a, b
    craft  a b [sell]: 1 a, 1 b -> 9 b, 3 gold, 2 a
    adjust craft yields -100% gold
    adjust craft yields -7 b
    adjust craft costs +1
    adjust craft yields -0 a
    """

  with_tool(() => {
    expect run_command("--fix", input: input + "\nbuy a: 1 b -> 1 a\nbuy b: 1 a -> 1 b").stdout
        .lines()[2..7]
      == [
        "line 2: craft a b costs 2 a, was 1",
        "line 2: craft a b costs 2 b, was 1",
        "line 2: craft a b yields 2 b, was 9",
        "line 2: craft a b yields 0 gold, was 3",
        "",
      ]
  })
}

fn armory(salvage: Str) -> Text {
  [
    "# Salvage gives 10 bar back.",
    "items gold, bar, gem, Sword #10",
    "",
    "craft Sword #10: 10 bar -> 1 Sword #10",
    "salvage Sword #10:  1 Sword #10  ->  {salvage}   # was 10 bar, 1 gem",
    "buy gem: 50 gold -> 1 gem",
    "perk Thrifty: craft costs -20%",
    "perk Scrapper: salvage yields +1 bar",
    "exclusive Thrifty, Scrapper",
    "adjust salvage yields -100% gem",
    "adjust salvage yields -5 bar",
  ].join("\r\n")
}

test "--print-fixed changes only the numbers, and nothing in a clean game" with scenarios {
  (before, after) = (armory("10 bar,  1 gem"), armory("8 bar,  0 gem"))
  with_tool(() => {
    write_file("game.txt", before)
    expect run_command("--print-fixed game.txt") == CommandResult { stdout: after }
    expect read_file("game.txt") == before
    expect run_command("--print-fixed -", input: after) == CommandResult { stdout: after }
    expect run_command("", input: after).exit_code == 0
  })
}

test "--print-fixed prints nothing if there's no fix" with scenarios {
  input = """
    items gold, bar, sword
    craft sword: 2 bar -> 1 sword
    salvage sword: 1 sword -> 3 bar
    sell sword: 1 sword -> 5 gold

    """

  with_tool(() => {
    expect run_command("--print-fixed", input)
      == CommandResult { exit_code: 1, stderr: "goldloop: no fix is within the limits\n" }
  })
}

// A gem that sells for 0 sells for 12 to a player with both perks.
fn with_flat_prices(percent: Str) -> Text {
  effects = "sell yields {percent}; sell yields +6"
  gem_market(10, 15, "perk A: {effects}\nperk B: {effects}\n")
}

const flat_price_exploit = """
  Exploit found.

  Perks: A, B
  Start with: 10 gold

  1. buy gem, once
     each time: 10 gold -> 1 gem
     you have:  1 gem
  2. sell gem, once
     each time: 1 gem -> 12 gold
     you have:  12 gold

  Each round gains 2 gold, and uses nothing up.

  """

test "with perks past -100%, a fix isn't said to be impossible" with scenarios {
  input = with_flat_prices("-60%")
  with_tool(() => {
    expect run_command("--fix", input) == CommandResult {
      exit_code: 1,
      stdout: "No fix was found, but a smaller change might do. With every amount at its limit:\n\n"
        + flat_price_exploit,
    }

    expect run_command("--print-fixed", input) == CommandResult {
      exit_code: 1,
      stderr: "goldloop: no fix was found, but a smaller change might do\n",
    }
  })
}

test "with perks at exactly -100%, no fix is within the limits" with scenarios {
  input = with_flat_prices("-50%")
  with_tool(() => {
    expect run_command("--fix", input) == CommandResult {
      exit_code: 1,
      stdout: "No fix is within the limits. With every amount at its limit:\n\n{flat_price_exploit}",
    }

    expect run_command("--print-fixed", input)
      == CommandResult { exit_code: 1, stderr: "goldloop: no fix is within the limits\n" }
  })
}

test "a wrong 'adjust' line is refused, with or without an option" with scenarios {
  input = gem_market(5, 4, "adjust sell yields -1\nadjust buy costs -10%\n")

  with_tool(() => {
    expect run_command(each("", "--fix", "--print-fixed"), input) == CommandResult {
      exit_code: 2,
      stderr: "goldloop: line 5: a fix may only lower yields and raise costs\n",
    }
  })
}

test "the two options can't be given together" with scenarios {
  with_tool(() => {
    expect run_command("--fix --print-fixed jeweler.txt") == CommandResult {
      exit_code: 2,
      stderr: "goldloop: --fix and --print-fixed can't be given together (see --help)\n",
    }
  })
}

test "--fix keeps a changed price round, and leaves the others as written" with scenarios {
  input = """
    items gold, gem, pelt
    buy gem: 100 gold -> 1 gem
    sell gem: 1 gem -> 130 gold
    buy pelt: 40 gold -> 1 pelt
    sell pelt: 1 pelt -> 33 gold
    perk Haggler: sell yields +10%
    adjust sell yields -100% gold; multiples of 5

    """

  stdout = """
    Fix found.

    line 3: sell gem yields 90 gold, was 130

    No loop exists. No action makes a profit under these values, in gold.
    They hold for every legal choice of perks.

      gold   1
      gem   99
      pelt  36

    """

  with_tool(() => {
    expect run_command("--fix", input) == CommandResult { stdout }
  })
}

test "--fix changes an earlier amount less once a later one is round" with scenarios {
  input = gem_market(100, 130, "adjust sell yields -20\nadjust buy costs +50; multiples of 25\n")

  stdout = """
    Fix found.

    line 2: buy gem costs 125 gold, was 100
    line 3: sell gem yields 125 gold, was 130

    No loop exists. No action makes a profit under these values, in gold.

      gold    1
      gem   125

    """

  with_tool(() => {
    expect run_command("--fix", input) == CommandResult { stdout }
  })
}

test "--fix goes by the ending of the line that an amount belongs to" with scenarios {
  input = """
    items gold, gem, bread
    tags food
    buy gem: 47 gold -> 1 gem
    sell gem: 1 gem -> 60 gold
    buy bread [food]: 7 gold -> 1 bread
    sell bread [food]: 1 bread -> 9 gold
    adjust sell yields -100%; multiples of 10
    adjust sell [food] yields -100%

    """

  stdout = """
    Fix found.

    line 4: sell gem yields 40 gold, was 60
    line 6: sell bread yields 7 gold, was 9

    No loop exists. No action makes a profit under these values, in gold.

      gold    1
      gem    40
      bread   7

    """

  with_tool(() => {
    expect run_command("--fix", input) == CommandResult { stdout }
  })
}

test "--fix shows the exploit at the limits if no round number is a fix" with scenarios {
  input = gem_market(100, 130, "adjust sell yields -10; multiples of 5\n")

  stdout = """
    No fix is within the limits. With every amount at its limit:

    Exploit found.

    Perks: none
    Start with: 100 gold

    1. buy gem, once
       each time: 100 gold -> 1 gem
       you have:  1 gem
    2. sell gem, once
       each time: 1 gem -> 120 gold
       you have:  120 gold

    Each round gains 20 gold, and uses nothing up.

    """

  with_tool(() => {
    expect run_command("--fix", input) == CommandResult { exit_code: 1, stdout }
  })
}

test "a round fix's limit is the last multiple that it can reach" with scenarios {
  input = gem_market(
    98,
    130,
    "adjust sell yields -33; multiples of 5\nadjust buy costs +1; multiples of 5\n",
  )

  with_tool(() => {
    report = run_command("--fix", input)
    expect report.exit_code == 1 and report.stdout.starts_with("No fix is within the limits.")
    expect report.stdout.contains(" 98 gold -> 1 gem\n")
      and report.stdout.contains(" 1 gem -> 100 gold\n")
    expect run_command("--print-fixed", input)
      == CommandResult { exit_code: 1, stderr: "goldloop: no fix is within the limits\n" }
  })
}

fn pebble_stall(gem: Int, pebble: Int) -> Text {
  [
    "items gold, gem, pebble",
    "buy gem: 48 gold -> 1 gem",
    "sell gem:    1 gem    -> {gem} gold  # 55 since the beta",
    "buy pebble: 3 gold -> 1 pebble",
    "sell pebble: 1 pebble ->  {pebble} gold",
    "",
    "adjust sell yields -100% gold ;  multiples of 5 # shop rule",
    "",
  ].join("\r\n")
}

test "--print-fixed writes round numbers, and leaves the ending as it was" with scenarios {
  with_tool(() => {
    write_file("game.txt", pebble_stall(55, 4))
    expect run_command("--print-fixed game.txt") == CommandResult { stdout: pebble_stall(45, 0) }
  })
}

test "a plain run ignores an ending" with scenarios {
  input = gem_market(10, 12, "adjust sell yields -100%; multiples of 5\n")

  stdout = """
    Exploit found.

    Perks: none
    Start with: 10 gold

    1. buy gem, once
       each time: 10 gold -> 1 gem
       you have:  1 gem
    2. sell gem, once
       each time: 1 gem -> 12 gold
       you have:  12 gold

    Each round gains 2 gold, and uses nothing up.

    """

  with_tool(() => {
    expect run_command("", input) == CommandResult { exit_code: 1, stdout }
  })
}

test "a wrong ending is refused, with or without an option" with scenarios {
  (line, rules) = each(
    (4, "adjust sell yields -100%; multiples of 0\n"),
    (5, "adjust buy costs +10; multiples of 5\nadjust sell yields -100%; multiples of 2.5\n"),
  )

  stderr = "goldloop: line {line}: expected only an ending such as 'multiples of 5' after the ';', "
    + "with a whole number that's at least 1\n"

  with_tool(() => {
    expect run_command(each("", "--fix", "--print-fixed"), input: gem_market(10, 12, rules))
      == CommandResult { exit_code: 2, stderr }
  })
}

// Each group is a choice of one large bonus, or both of two small ones.
fn forks(groups: Int) -> Text {
  List
    .filled_by(groups, at => {
      "perk A{at}: sell yields +3%\nperk B{at}: sell yields +1%\nperk C{at}: sell yields +1%\n"
        + "exclusive A{at}, B{at}\nexclusive A{at}, C{at}\n"
    })
    .join("")
}

test "forty perks that each exclude two others are fixed at once" with scenarios {
  with_tool(() => {
    expect run_command("--print-fixed", input: gem_market(1000, 900) + forks(40))
      == CommandResult { stdout: gem_market(1000, 454) + forks(40) }
    expect run_command("", input: gem_market(1000, 561) + forks(26)).stdout
      .contains("They hold for every legal choice of perks.")
  })
}

// A game of four items, with 28 ranks of one perk that has a catch.
fn sword_smithy(price: Int) -> Text {
  ranks = List.filled_by(28, rank => "perk L{rank}: craft yields +6%; craft costs +5%\n")
  "items gold, ore, bar, sword\nbuy ore: 10 gold -> 1 ore\ncraft bar: 6 ore -> 5 bar\n"
    + "craft sword: 6 bar -> 3 sword\nsell sword: 1 sword -> {price} gold\n{ranks.join("")}"
}

test "28 ranks of a perk are fixed at once, and make at most 29 cases" with scenarios {
  with_tool(() => {
    expect run_command("--print-fixed", input: sword_smithy(30))
      == CommandResult { stdout: sword_smithy(21) }

    verdict = run_command("", input: sword_smithy(21))
    expect verdict.exit_code == 0 and verdict.stdout.count("\nCase ") <= 29
  })
}

// Twenty small choices between buying and selling.
fn small_pairs() -> Text {
  List
    .filled_by(20, at => {
      "perk B{at}: buy costs -1%\nperk S{at}: sell yields +1%\nexclusive B{at}, S{at}\n"
    })
    .join("")
}

const big_pair =
  "perk Buyer: buy costs -40%\nperk Seller: sell yields +70%\nexclusive Buyer, Seller\n"

test "one big choice makes 2 cases, before or after twenty small ones" with scenarios {
  input = gem_market(1000, 330) + each(big_pair + small_pairs(), small_pairs() + big_pair)
  stdout = """
    No loop exists. No action makes a profit under these values, in gold.
    They depend on the player's perks. Every legal choice falls in one of 2 cases.

    Case 1, without Buyer:
      gold    1
      gem   627

    Case 2, with Buyer: as case 1, but
      gem  396

    """

  with_tool(() => {
    expect run_command("", input) == CommandResult { stdout }
    expect run_command("--print-fixed", input) == CommandResult { stdout: input }
  })
}
