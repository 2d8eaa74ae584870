import random
import ./notation
import ./samples { gem_market }

// Sums up a verdict as the exploit's perks, or as the number of tables of values.
fn summary(text: Str) -> Text {
  game = notation.read(text)
  match judge(game) {
    :exploit(exploit) => "exploit [{exploit.build.map(perk => game.perks[perk].name).join(", ")}]"
    :clean(valuation) => "clean {table_count(valuation)}"
  }
}

fn table_count(valuation: Valuation) -> Int {
  match valuation {
    :values(_) => 1
    :split(_, if_taken, if_skipped) => table_count(if_taken) + table_count(if_skipped)
  }
}

test "a loop may need two perks, and is gone if they exclude each other" {
  perks = "perk A: buy costs -2\nperk B: sell yields +2\n"
  expect summary(gem_market(10, 8)) == "clean 1"
  expect summary(gem_market(10, 8) + perks) == "exploit [A, B]"
  expect summary(gem_market(10, 8) + perks + "exclusive A, B") == "clean 2"
}

test "rivals on the same action need only one table" {
  expect summary(
    gem_market(10, 8) + "perk A: sell yields +2\nperk B: sell yields +2\nexclusive A, B"
  ) == "clean 1"
}

test "a perk's penalty counts on another action too" {
  expect summary(gem_market(10, 8) + "perk A: sell yields +5; buy costs +3") == "clean 2"
  expect summary(gem_market(10, 8) + "perk A: sell yields +5; buy costs +2") == "exploit [A]"
}

test "perks that share a rival can be combined" {
  perks = "perk A: sell yields +2\nperk B: buy costs -2\nperk C: sell yields +1\n"
  expect summary(gem_market(10, 8) + perks + "exclusive A, B\nexclusive A, C") == "exploit [B, C]"
}

test "an exploit names no perk that it could do without" {
  perks = "perk A: sell yields +1\nperk B: sell yields +3\nperk C: buy yields +0%\n"
  expect summary(gem_market(10, 8) + perks) == "exploit [B]"

  // With both perks, the loop sells two gems for each one that it pays for. B alone is enough, but
  // only in other proportions.
  doubled = "perk A: buy yields +1; buy costs +7\nperk B: sell yields +3\n"
  expect summary(gem_market(10, 8) + doubled) == "exploit [B]"
}

test "rounding alone can make a loop" {
  perk = "perk A: sell yields +26%\n"
  expect summary(gem_market(10, 8) + perk) == "clean 1"
  expect summary(gem_market(10, 8) + perk + "round yields up") == "exploit [A]"
}

test "something for nothing is a loop, and nothing for nothing isn't" {
  expect summary(gem_market(10, 8) + "craft gem: nothing -> 1 gem") == "exploit []"
  expect summary(gem_market(10, 8) + "craft air: nothing -> nothing") == "clean 1"
}

// Ranking an idle split last of all would give this game 3 cases, which is as true, but another
// report.
test "an idle split outranks one that's estimated to more than double the loop's profit" {
  expect summary("""
    items gold, ore, bar, gem, pelt
    sell ring: 59 pelt, 76 bar -> 17 gem, 197 ore
    craft ring: 74 gem, 202 ore -> 59 pelt, 76 bar
    perk A: craft costs -2.5%; sell costs -25%
    perk B: craft costs -4.5%; sell costs -6.5%; craft yields +11%
    perk C: sell yields +3 gem; sell costs -3%; sell yields +3
    perk D: sell costs -8%; craft costs +6%
    perk E: sell costs +13%; craft yields +24.5%
    perk F: sell costs -16%; craft yields +3
    """)
    == "clean 6"
}

// A relic that a pair of rivals would trade at a profit together. Each such pair doubles the cases.
fn dilemma(number: Int) -> List<Text> {
  [
    "items relic {number}",
    "buy relic {number}: 100 gold -> 1 relic {number}",
    "sell relic {number}: 1 relic {number} -> 80 gold",
    "perk Buyer {number}: buy relic {number} costs -15",
    "perk Seller {number}: sell relic {number} yields +15",
    "exclusive Buyer {number}, Seller {number}",
  ]
}

test "a loop of two steps is found among thirty pairs of rivals" {
  lines = List.filled_by(30, number => dilemma(number).join("\n"))
  text = "{gem_market(10, 8)}{lines.join("\n")}\nperk Z: buy relic 0 costs -9\nexclusive Z, Buyer 0"
  expect summary(text) == "exploit [Seller 0, Z]"
}

test "a loop that needs a few perks is found, whichever rivals they have" {
  var rng = random.new(each(0..12))
  pairs = List.filled_by(24, number => number)
  var lines = pairs.flat_map(dilemma), needed = List<Text>()
  for number in rng.sample(pairs, rng.between(1, 3)) {
    needed.push("{if rng.chance(0.5) { "Buyer" } else { "Seller" }} {number}")
  }

  for edit line in lines {
    if needed.any(perk => line.starts_with("perk {perk}:")) { line.add("; buy prize costs -1") }
  }

  lines.extend([
    "items prize",
    "buy prize: 1000 gold -> 1 prize",
    "sell prize: 1 prize -> {1000 - needed.size} gold",
    "perk Fence: sell prize yields +1",
  ])

  rng.shuffle(edit lines)
  game = notation.read(gem_market(10, 8) + lines.join("\n"))
  expect judge(game) is :exploit(exploit)
    and Set.of(exploit.build.map(perk => game.perks[perk].name)) == Set.of(needed + ["Fence"])
}
