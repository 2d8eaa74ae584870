// What the command prints for a fix whose `adjust` lines end with `multiples of`.
import server/scenarios { CommandResult, run_command, write_file }
import ./main { with_tool }
import ./samples { gem_market }

test "--fix keeps a changed price round, and leaves the others as written" with scenarios {
  input = """
    items gold, gem, pelt
    buy gem: 100 gold -> 1 gem
    sell gem: 1 gem -> 130 gold
    buy pelt: 40 gold -> 1 pelt
    sell pelt: 1 pelt -> 33 gold
    perk Haggler: sell yields +10%
    adjust sell yields -100% gold; multiples of 5

    """

  stdout = """
    Fix found.

    line 3: sell gem yields 90 gold, was 130

    No loop exists. No action makes a profit under these values, in gold.
    They hold for every legal choice of perks.

      gold   1
      gem   99
      pelt  36

    """

  with_tool(() => {
    expect run_command("--fix", input) == CommandResult { stdout }
  })
}

test "--fix changes an earlier amount less once a later one is round" with scenarios {
  input = gem_market(100, 130, "adjust sell yields -20\nadjust buy costs +50; multiples of 25\n")

  stdout = """
    Fix found.

    line 2: buy gem costs 125 gold, was 100
    line 3: sell gem yields 125 gold, was 130

    No loop exists. No action makes a profit under these values, in gold.

      gold    1
      gem   125

    """

  with_tool(() => {
    expect run_command("--fix", input) == CommandResult { stdout }
  })
}

test "--fix goes by the ending of the line that an amount belongs to" with scenarios {
  input = """
    items gold, gem, bread
    tags food
    buy gem: 47 gold -> 1 gem
    sell gem: 1 gem -> 60 gold
    buy bread [food]: 7 gold -> 1 bread
    sell bread [food]: 1 bread -> 9 gold
    adjust sell yields -100%; multiples of 10
    adjust sell [food] yields -100%

    """

  stdout = """
    Fix found.

    line 4: sell gem yields 40 gold, was 60
    line 6: sell bread yields 7 gold, was 9

    No loop exists. No action makes a profit under these values, in gold.

      gold    1
      gem    40
      bread   7

    """

  with_tool(() => {
    expect run_command("--fix", input) == CommandResult { stdout }
  })
}

test "--fix shows the exploit at the limits if no round number is a fix" with scenarios {
  input = gem_market(100, 130, "adjust sell yields -10; multiples of 5\n")

  stdout = """
    No fix is within the limits. With every amount at its limit:

    Exploit found.

    Perks: none
    Start with: 100 gold

    1. buy gem, once
       each time: 100 gold -> 1 gem
       you have:  1 gem
    2. sell gem, once
       each time: 1 gem -> 120 gold
       you have:  120 gold

    Each round gains 20 gold, and uses nothing up.

    """

  with_tool(() => {
    expect run_command("--fix", input) == CommandResult { exit_code: 1, stdout }
  })
}

test "a round fix's limit is the last multiple that it can reach" with scenarios {
  input = gem_market(
    98,
    130,
    "adjust sell yields -33; multiples of 5\nadjust buy costs +1; multiples of 5\n",
  )

  with_tool(() => {
    report = run_command("--fix", input)
    expect report.exit_code == 1 and report.stdout.starts_with("No fix is within the limits.")
    expect report.stdout.contains(" 98 gold -> 1 gem\n")
      and report.stdout.contains(" 1 gem -> 100 gold\n")
    expect run_command("--print-fixed", input)
      == CommandResult { exit_code: 1, stderr: "goldloop: no fix is within the limits\n" }
  })
}

fn pebble_stall(gem: Int, pebble: Int) -> Text {
  [
    "items gold, gem, pebble",
    "buy gem: 48 gold -> 1 gem",
    "sell gem:    1 gem    -> {gem} gold  # 55 since the beta",
    "buy pebble: 3 gold -> 1 pebble",
    "sell pebble: 1 pebble ->  {pebble} gold",
    "",
    "adjust sell yields -100% gold ;  multiples of 5 # shop rule",
    "",
  ].join("\r\n")
}

test "--print-fixed writes round numbers, and leaves the ending as it was" with scenarios {
  with_tool(() => {
    write_file("game.txt", pebble_stall(55, 4))
    expect run_command("--print-fixed game.txt") == CommandResult { stdout: pebble_stall(45, 0) }
  })
}
