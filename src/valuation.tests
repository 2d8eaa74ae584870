import ./cases { at_least }
import ./notation
import ./samples { gem_market, having }

// A gem is worth 8 gold to a Buyer, and 10 to a Seller. No action has a pebble.
const traders = "items pebble\nperk Buyer: buy costs -2\nperk Seller: sell yields +2\n"

fn table_of(values: [Int]) -> Valuation { :values(values.map(value => Integer.from_int(value))) }

fn passes(valuation: Valuation) -> Bool {
  valuation.passes_check(notation.read(gem_market(10, 8, traders + "exclusive Buyer, Seller")))
}

test "values may depend on a perk" {
  expect passes(:split(having(0), table_of([1, 8, 1]), table_of([1, 10, 1])))
  expect passes(:split(having(1), table_of([1, 10, 1]), table_of([1, 8, 1])))
}

test "no build may be left with a profit" {
  expect not passes(table_of([1, each(7..=11), 1]))
  expect not passes(:split(having(0), table_of([1, 8, 1]), table_of([1, 9, 1])))
  expect not passes(:split(having(0), table_of([1, 9, 1]), table_of([1, 10, 1])))
  expect not passes(:split(having(2), table_of([1, 8, 1]), table_of([1, 10, 1])))
}

test "perks that don't exclude each other have to be covered together" {
  expect not Valuation.split(having(0), table_of([1, 8, 1]), table_of([1, 10, 1]))
    .passes_check(notation.read(gem_market(10, 8, traders)))
}

test "values may depend on how many of some perks a player has" {
  ranks = ["A", "B", "C"].map(name => "perk {name}: buy costs +1; sell yields +1\n")
  game = notation.read(gem_market(10, 9, ranks.join("")))

  // With n perks, a gem has to be worth 9 + n or 10 + n.
  (least, few, many) = (each(0..=4), each(9..=13), each(9..=13))
  threshold = at_least(least, [0, 1, 2])
  expect Valuation.split(threshold, table_of([1, many]), table_of([1, few])).passes_check(game)
    == (least == 2 and few == 10 and many == 12)
}

test "every item needs a value above zero" {
  expect not passes(table_of([0, 0, 0]))
  expect not passes(:split(having(0), table_of([1, 8, each(0, -1)]), table_of([1, 10, 1])))
  expect not passes(:split(having(0), table_of([1, 8]), table_of([1, 10])))
}

test "values for one build needn't suit any other" {
  game = notation.read(gem_market(10, 8, traders))
  expect table_of([1, 8, 1]).rules_out_loops(game, [0])
  expect not table_of([1, 8, 1]).rules_out_loops(game, [1])
  expect not table_of([1, each(7..=11), 1]).rules_out_loops(game, [0, 1])
}
