import ./audit
import ./cases { at_least }
import ./notation
import ./samples { count_outcomes, gem_market, having }
import ./search
import ./toy { Toy, scale_for }

fn report_on(text: Str) -> Text {
  game = notation.read(text)
  write(game, search.judge(game))
}

fn draw_toy(seed: u64) -> Toy { Toy(seed, scale_for(seed)) }

// Holds the printed verdict to the model, and returns what kind it was.
fn try_toy(toy: Toy, seed: u64) -> Text {
  report = report_on(toy.written(seed))
  if report.starts_with("Exploit") {
    build = audit.replay(toy, report)

    // Without any one of the perks, there have to be values that the model finds no profit under.
    for dropped in build {
      weaker = toy.fixed_at(build.filter(perk => perk != dropped))
      expect audit.verify(weaker, report_on(weaker.written(seed))) == 1
    }

    match build.size {
      0 => "no perks"
      1 => "one perk"
      else => "more perks"
    }
  } else {
    match audit.verify(toy, report) {
      1 => "one table"
      2 => "two tables"
      else => "more tables"
    }
  }
}

test "a printed verdict stands up in the model" (seed: u64) { _ = try_toy(draw_toy(seed), seed) }

test "the model's games reach every kind of verdict" {
  set_time_limit(120s)
  counts = count_outcomes(6000, seed => try_toy(draw_toy(seed), seed))
  expect counts.size == 6 and counts.all((_, count) => count >= 50)
}

test "a printed verdict that may count perks stands up in the model" (seed: u64) {
  _ = try_toy(draw_toy(seed).with_like_perks(seed), seed)
}

test "the model's games with like perks often have cases that count them" {
  set_time_limit(120s)
  var counted = 0
  for seed in 0..1500 {
    toy = draw_toy(u64(seed)).with_like_perks(u64(seed))
    _ = try_toy(toy, u64(seed))
    if report_on(toy.written(u64(seed))).contains(" of (") { counted += 1 }
  }

  expect counted >= 100
}

test "a later case lists how it differs from the first, and not from the one before" {
  game = notation.read("""
    items gold, gem
    buy gem: 10 gold -> 1 gem
    perk A: buy costs -1
    perk B: buy costs -1
    """)

  (cheap, dear) = ([2, 7].map(Integer.from_int), [2, 16].map(Integer.from_int))
  valuation = Valuation.split(
    having(0),
    :split(having(1), :values(dear), :values(cheap)),
    :split(having(1), :values(cheap), :values(dear)),
  )
  expect write(game, :clean(valuation)) == """
    No loop exists. No action makes a profit under these values, in gold.
    They depend on the player's perks. Every legal choice falls in one of 4 cases.

    Case 1, without A, without B:
      gold  1
      gem   8

    Case 2, without A, with B: as case 1, but
      gem  7/2  about 3.50

    Case 3, with A, without B: as case 1, but
      gem  7/2  about 3.50

    Case 4, with A, with B: as case 1.

    """
}

test "a heading counts like perks once, however often they were split" {
  game = notation.read("""
    items gold, gem
    buy gem: 10 gold -> 1 gem
    perk A: buy costs -1
    perk B: buy costs -2
    perk C: buy costs -1
    perk D: buy costs -1
    """)

  table = Valuation.values([1, 5].map(Integer.from_int))
  valuation = Valuation.split(
    at_least(1, [0, 2, 3]),
    :split(having(1), :split(at_least(3, [0, 2, 3]), table, table), table),
    table,
  )

  expect write(game, :clean(valuation)).lines().filter(line => line.starts_with("Case")) == [
    "Case 1, with 0 to 0 of (A, C, D):",
    "Case 2, with 1 to 3 of (A, C, D), without B: as case 1.",
    "Case 3, with 1 to 2 of (A, C, D), with B: as case 1.",
    "Case 4, with 3 to 3 of (A, C, D), with B: as case 1.",
  ]
}

test "an exploit that needs a perk named 'none' doesn't say that it needs no perks" {
  report = report_on(gem_market(10, 8, "perk none: sell yields +5"))
  expect report.starts_with("Exploit found.") and not report.lines().has("Perks: none")
}

test "an exploit with a perk never reads like one without, whatever the perk's name" {
  without = report_on(gem_market(10, 13))
  for phrase in without.split_in(ascii_set("\n:,[]>")) {
    if phrase.is_blank() { continue }
    with_perk = report_on(gem_market(10, 8, "perk {phrase}: sell yields +5"))
    expect with_perk.starts_with("Exploit found.") and with_perk != without
  }
}

test "a value that's too large for a float is still printed exactly" {
  huge = "1" + "0".repeat(400)
  report =
    report_on("items gold, gem\nbuy gem: {huge} gold -> 3 gem\nsell gem: 3 gem -> {huge} gold")
  expect report.lines().last() == "  gem   {huge}/3"
}

test "a margin of one in 10^400 is printed as an exploit, and breaking even isn't" {
  price = "1" + "0".repeat(400)
  market = gem_market(price, price)
  expect report_on(market).starts_with("No loop exists.")

  report = report_on(market + "perk Haggler: sell yields +1")
  expect report.contains("Perks: Haggler\nStart with: {price} gold\n")
  expect report.ends_with("Each round gains 1 gold, and uses nothing up.\n")
}
