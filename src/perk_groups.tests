import ./notation
import ./samples { gem_market }

test "perks are alike if they'd change every amount alike, whatever its number" {
  game = notation.read("""
    items gold, ore
    buy ore: 10 gold -> 1 ore
    sell ore: 1 ore -> 10 gold
    perk A: sell yields +10%; buy costs +1
    perk B: buy ore costs +1 gold; sell yields +4%; sell yields +6%
    perk C: sell yields +1; buy costs +1
    perk D: sell yields +10%; buy yields +1
    perk E: sell yields +10%; buy costs +1
    exclusive A, C
    """)

  expect "{game.perks.map(perk => perk.like_perks)}"
    == "[[0, 1, 4], [0, 1, 4], [2], [3], [0, 1, 4]]"
}

test "an effect that comes to nothing sets a perk apart, if it matches another amount" {
  perks = """
    perk A: sell yields +1
    perk B: sell yields +1; buy yields +0
    perk C: sell yields +1; sell yields +0
    """

  game = notation.read(gem_market(10, 8, perks))
  expect "{game.perks.map(perk => perk.like_perks)}" == "[[0, 2], [1], [0, 2]]"
}

test "rivals' changes end up side by side" {
  perks = ["A", "B", "C", "D"]
    .map(name => "perk {name}: sell gem yields +1; sell gem costs +1\n")
    .join("")
  sale = notation.read("{gem_market(10, 8)}{perks}exclusive A, C\nexclusive B, D").actions[1]
  for amount in sale.costs + sale.yields {
    expect "{amount.changes.map(change => change.perk)}" == "[0, 2, 1, 3]"
  }
}
