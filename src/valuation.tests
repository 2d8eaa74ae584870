import ./notation

// A gem is worth 8 gold to a Buyer, and 10 to a Seller.
const market = """
  items gold, gem, pebble
  buy gem: 10 gold -> 1 gem
  sell gem: 1 gem -> 8 gold
  perk Buyer: buy costs -2
  perk Seller: sell yields +2

  """

fn table_of(values: [Int]) -> Valuation { :values(values.map(value => Integer.from_int(value))) }

fn passes(valuation: Valuation) -> Bool {
  valuation.passes_check(notation.read(market + "exclusive Buyer, Seller"))
}

test "values may depend on a perk" {
  expect passes(:split(0, table_of([1, 8, 1]), table_of([1, 10, 1])))
  expect passes(:split(1, table_of([1, 10, 1]), table_of([1, 8, 1])))
}

test "no build may be left with a profit" {
  expect not passes(table_of([1, each(7..=11), 1]))
  expect not passes(:split(0, table_of([1, 8, 1]), table_of([1, 9, 1])))
  expect not passes(:split(0, table_of([1, 9, 1]), table_of([1, 10, 1])))
  expect not passes(:split(2, table_of([1, 8, 1]), table_of([1, 10, 1])))
}

test "perks that don't exclude each other have to be covered together" {
  expect not Valuation.split(0, table_of([1, 8, 1]), table_of([1, 10, 1]))
    .passes_check(notation.read(market))
}

test "every item needs a value above zero" {
  expect not passes(table_of([0, 0, 0]))
  expect not passes(:split(0, table_of([1, 8, each(0, -1)]), table_of([1, 10, 1])))
  expect not passes(:split(0, table_of([1, 8]), table_of([1, 10])))
}

test "values for one build needn't suit any other" {
  game = notation.read(market)
  expect table_of([1, 8, 1]).rules_out_loops(game, [0])
  expect not table_of([1, 8, 1]).rules_out_loops(game, [1])
  expect not table_of([1, each(7..=11), 1]).rules_out_loops(game, [0, 1])
}
