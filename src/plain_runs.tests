// What the command prints with no option.
import server/scenarios { CommandResult, run_command, write_file }
import ./main { with_tool }
import ./samples { gem_market, jeweler, ring_shop }

// Exploits

test "an exploit is printed step by step, with the perks' amounts" with scenarios {
  stdout = """
    Exploit found.

    Perks: Haggler
    Start with: 27 gold, 1 anvil

    1. buy ore, 3 times
       each time: 9 gold -> 2 ore
       you have:  6 ore, 1 anvil
    2. craft ring, 2 times
       each time: 3 ore -> 1 ring; needs 1 anvil
       you have:  2 ring, 1 anvil
    3. sell ring, 2 times
       each time: 1 ring -> 14 gold
       you have:  28 gold, 1 anvil

    Each round gains 1 gold, and uses nothing up.

    """

  with_tool(() => {
    expect run_command("", input: jeweler + "perk Haggler: sell yields +20%")
      == CommandResult { exit_code: 1, stdout }
  })
}

test "an exploit names each perk that it needs" with scenarios {
  stdout = """
    Exploit found.

    Perks: Haggler, Miser
    Start with: 24 gold, 1 anvil

    1. buy ore, 3 times
       each time: 8 gold -> 2 ore
       you have:  6 ore, 1 anvil
    2. craft ring, 2 times
       each time: 3 ore -> 1 ring; needs 1 anvil
       you have:  2 ring, 1 anvil
    3. sell ring, 2 times
       each time: 1 ring -> 13 gold
       you have:  26 gold, 1 anvil

    Each round gains 2 gold, and uses nothing up.

    """

  with_tool(() => {
    write_file("game.txt", ring_shop)
    expect run_command("game.txt") == CommandResult { exit_code: 1, stdout }
  })
}

test "an exploit may need no perks and no inventory" with scenarios {
  stdout = """
    Exploit found.

    Perks: none
    Start with: nothing

    1. craft wish, once
       each time: nothing -> 1 gold
       you have:  1 gold

    Each round gains 1 gold, and uses nothing up.

    """

  with_tool(() => {
    expect run_command("-", input: "items gold\ncraft wish: nothing -> 1 gold")
      == CommandResult { exit_code: 1, stdout }
  })
}

test "an exploit may hang on a half that's rounded up, and on a perk named 'none'" with scenarios {
  input = gem_market(10, 8, "perk none: sell yields +31.25%\nround yields nearest\n")
  stdout = """
    Exploit found.

    Perks: none [the perk with that name]
    Start with: 10 gold

    1. buy gem, once
       each time: 10 gold -> 1 gem
       you have:  1 gem
    2. sell gem, once
       each time: 1 gem -> 11 gold
       you have:  11 gold

    Each round gains 1 gold, and uses nothing up.

    """

  with_tool(() => {
    expect run_command("-", input) == CommandResult { exit_code: 1, stdout }
  })
}

test "an exploit's numbers are printed in full" with scenarios {
  (buy, sell) = ("1000000000000000000000000000000", "1000000000000000000000000000001")
  stdout = """
    Exploit found.

    Perks: none
    Start with: {buy} gold

    1. buy gem, once
       each time: {buy} gold -> 1 gem
       you have:  1 gem
    2. sell gem, once
       each time: 1 gem -> {sell} gold
       you have:  {sell} gold

    Each round gains 1 gold, and uses nothing up.

    """

  with_tool(() => {
    expect run_command("", input: gem_market(buy, sell)) == CommandResult { exit_code: 1, stdout }
  })
}

test "a plain run ignores an ending" with scenarios {
  input = gem_market(10, 12, "adjust sell yields -100%; multiples of 5\n")

  stdout = """
    Exploit found.

    Perks: none
    Start with: 10 gold

    1. buy gem, once
       each time: 10 gold -> 1 gem
       you have:  1 gem
    2. sell gem, once
       each time: 1 gem -> 12 gold
       you have:  12 gold

    Each round gains 2 gold, and uses nothing up.

    """

  with_tool(() => {
    expect run_command("", input) == CommandResult { exit_code: 1, stdout }
  })
}

const riverwood: [u8] = embed "../examples/riverwood.txt"

test "the example has a loop until Smelter excludes both trading perks" with scenarios {
  text = riverwood.utf8_lossy()
  with_tool(() => {
    expect run_command("", input: text).stdout
      .contains("Perks: Haggler, Smelter\nStart with: 54 gold, 1 hammer\n")
    expect run_command("", input: text + "exclusive Haggler, Smelter").stdout
      .contains("Perks: Regular, Smelter\n")
    expect run_command("", input: text + "exclusive Haggler, Regular, Smelter").exit_code == 0
  })
}

// Clean verdicts

test "a clean verdict has exact values" with scenarios {
  stdout = """
    No loop exists. No action makes a profit under these values, in gold.

      gold    1
      ore     4
      ring   12
      anvil   1

    """

  with_tool(() => {
    expect run_command("jeweler.txt") == CommandResult { stdout }
  })
}

test "values are in the first item, and may be fractions" with scenarios {
  input = "items caps, bolt\nbuy bolts: 10 caps -> 3 bolt\nsell bolts: 3 bolt -> 10 caps\n"
  stdout = """
    No loop exists. No action makes a profit under these values, in caps.

      caps     1
      bolt  10/3  about 3.33

    """

  with_tool(() => { expect run_command("", input) == CommandResult { stdout } })
}

test "values that depend on perks are given case by case" with scenarios {
  perks = "perk Miser: buy costs -1\nperk Haggler: sell yields +1\nexclusive Miser, Haggler"
  stdout = """
    No loop exists. No action makes a profit under these values, in gold.
    They depend on the player's perks. Every legal choice falls in one of 2 cases.

    Case 1, without Miser:
      gold      1
      ore    13/3  about 4.33
      ring     13
      anvil     1

    Case 2, with Miser: as case 1, but
      ore    4
      ring  12

    """

  with_tool(() => {
    expect run_command("", input: jeweler + perks) == CommandResult { stdout }
  })
}

test "perks with the same effects are counted, even if they're worded differently" with scenarios {
  ranks = """
    perk Rank 1: sell yields +1; buy costs +1
    perk Rank 2: buy gem costs +1 gold; sell gem yields +1
    perk Rank 3: sell yields +1; buy costs +1
    """

  stdout = """
    No loop exists. No action makes a profit under these values, in gold.
    They depend on the player's perks. Every legal choice falls in one of 2 cases.

    Case 1, with 0 to 1 of (Rank 1, Rank 2, Rank 3):
      gold   1
      gem   10

    Case 2, with 2 to 3 of (Rank 1, Rank 2, Rank 3): as case 1, but
      gem  12

    """

  with_tool(() => {
    expect run_command("", input: gem_market(10, 9, ranks)) == CommandResult { stdout }
  })
}
