import random
import ./audit
import ./report
import ./samples { count_outcomes, fixed, gem_market }
import ./toy { Leeway, Toy, perks, scale_for }

test "what's listed first is given up first" {
  (sell, buy) = ("adjust sell yields -3\n", "adjust buy costs +4\n")
  expect fixed(gem_market(10, 15, sell + buy)) == gem_market(12, 12, sell + buy)
  expect fixed(gem_market(10, 15, buy + sell)) == gem_market(14, 14, buy + sell)
  expect fixed(gem_market(10, 17, buy + sell)) == gem_market(14, 14, buy + sell)
  expect fixed(gem_market(10, 18, buy + sell)) is none
}

test "a perk's percentage is of the new number, and is rounded" {
  perk = "perk A: sell yields +50%\n"
  expect fixed(gem_market(10, 90, perk)) == gem_market(10, 7, perk)
  expect fixed(gem_market(10, 90, perk + "round yields up"))
    == gem_market(10, 6, perk + "round yields up")
}

test "an amount gets its change back when one that outranks it has to change after all" {
  // Under A alone, the gem's sale would fall to 5. But under B, gems have to cost more.
  file = """
    items gold, gem, ring
    buy gem: BUY gold -> 1 gem
    sell gem: 1 gem -> SELL gold
    craft ring: 1 gem -> 1 ring
    sell ring: 1 ring -> 10 gold
    adjust sell gem yields -100%
    adjust buy costs +9
    exclusive A, B

    """

  (a, b) = ("perk A: sell gem yields +5\n", "perk B: sell ring yields +3\n")
  game = file + each(a + b, b + a)
  expect fixed(game.replace("BUY", "10").replace("SELL", "9"))
    == game.replace("BUY", "13").replace("SELL", "8")
}

test "a fix is exact for numbers of any size" {
  price = "1" + "0".repeat(100)
  expect fixed(gem_market(price, "7".repeat(120))) == gem_market(price, price)
}

test "a perk past -100% that makes an amount smaller than zero hides no better fix" {
  rules = "perk A: buy yields -150%; sell yields -150%\nperk B: sell yields +1"
  expect fixed(gem_market(10, 15, rules)) == gem_market(10, 9, rules)
}

test "a fix is clean even where a larger change helps the player" {
  // With A, a sale yields 20 less its number, so only 10 will do.
  rules = "perk A: sell yields -200%; sell yields +20\nadjust sell yields "
  expect fixed(gem_market(10, 15, rules + "-5")) == gem_market(10, 10, rules + "-5")
  expect fixed(gem_market(10, 10, rules + "-6")) == gem_market(10, 10, rules + "-6")
  expect fixed(gem_market(10, 15, rules + "-4")) is none
}

const in_fives = "adjust sell yields -100%; multiples of 5\n"

test "a changed number is round, and one that needn't change stays as it's written" {
  expect fixed(gem_market(47, 63, in_fives)) == gem_market(47, 45, in_fives)
  expect fixed(gem_market(47, 48, in_fives)) == gem_market(47, 45, in_fives)
  expect fixed(gem_market(47, 47, in_fives)) == gem_market(47, 47, in_fives)
  expect fixed(gem_market(3, 4, in_fives)) == gem_market(3, 0, in_fives)
}

test "it's the number in the file that's round, before perks" {
  rules = in_fives + "perk A: sell yields +3"
  expect fixed(gem_market(47, 63, rules)) == gem_market(47, 40, rules)
}

test "a later amount's round number can spare an earlier one its change" {
  rules = "adjust sell yields -5; multiples of 2\nadjust buy costs +50; multiples of 25"
  expect fixed(gem_market(101, 123, rules)) == gem_market(125, 123, rules)
  expect fixed(gem_market(101, 127, rules)) == gem_market(125, 124, rules)
}

test "there's no fix if only a number that isn't round would do" {
  rules = "adjust sell yields -{each(4, 7)}; multiples of 5"
  expect fixed(gem_market(49, 53, rules)) is none
}

test "a unit can be of any size" {
  zeros = "0".repeat(6000)
  rules = "adjust buy costs +9{zeros}; multiples of 2{zeros}"
  expect fixed(gem_market("1", "3{zeros}", rules)) == gem_market("4{zeros}", "3{zeros}", rules)
}

test "the check refuses a new number that isn't round" {
  game = notation.read(gem_market(47, 63, in_fives))
  expect passes_check(game, notation.read(gem_market(47, each(63, 60, 0), in_fives)))
  expect not passes_check(game, notation.read(gem_market(47, each(65, 58, 47), in_fives)))
}

test "the check refuses any other change" {
  rules = "perk A: sell yields +10%\nadjust sell yields -3\ncraft gem: 9 gold -> 0 gem; needs 1 gem"
  file = gem_market(10, 15, rules)
  game = notation.read(file)
  expect passes_check(game, notation.read(gem_market(10, each(12, 15), rules)))

  (before, after) = each(
    ("15 gold", "11 gold"),
    ("15 gold", "16 gold"),
    ("15 gold", "15 gem"),
    ("10 gold", "12 gold"),
    ("1 gem ->", "12 gem ->"),
    ("needs 1", "needs 2"),
    ("10%", "11%"),
  )

  expect not passes_check(game, notation.read(file.replace(before, after)))
}

fn is_clean(toy: Toy, seed: u64) -> Bool {
  search.judge(notation.read(toy.written(seed))) is :clean(_)
}

// A step takes an amount to the next number that it may have.
fn with_changes(take toy: Toy, leeways: [Leeway], steps: [Int]) -> Toy {
  for at, leeway in leeways {
    number = toy.choices(leeway)[steps[at]]
    toy.number(leeway) = number
  }

  toy
}

// Tries every change in README.md's order of preference, so the last amount is the slowest to move.
fn first_fix(toy: Toy, seed: u64, leeways: [Leeway], most: [Int]) -> List<Int>? {
  var steps = most.map(_ => 0)
  while not is_clean(with_changes(toy, leeways, steps), seed) {
    next = try List.filled_by(steps.size, at => steps[at] < most[at]).find(true)
    steps[next] += 1
    for at in 0..next { steps[at] = 0 }
  }

  steps
}

// Returns how many changes there are to try, or 1000 if there are more.
fn choice_count(most: [Int]) -> Int {
  var choices = 1
  for count in most { choices = min(choices * (count + 1), 1000) }
  choices
}

// Holds a drawn game's fix to the model, and returns what kind it was.
fn try_toy(toy: Toy, seed: u64) -> Text {
  (file, leeways) = (toy.written(seed), toy.leeways(seed))
  most = leeways.map(leeway => toy.choices(leeway).size - 1)
  game = notation.read(file)
  Mended { outcome, draft } = mend(file, game)
  steps = List.filled_by(game.allowances.size, at => {
    number = draft.game.amount(game.allowances[at].place).base
    toy.choices(leeways[at]).find(number.to_int() else panic("too large for the model"))
      else panic("{number} isn't round, or is past its limit")
  })

  changed = with_changes(toy, leeways, steps)
  expect draft.file.utf8() == changed.written(seed)
  expect (outcome is :already_clean) == is_clean(toy, seed)
  if outcome is :already_clean {
    expect steps.sum() == 0 and draft.verdict is :clean(_)
    return "clean"
  }

  expect is_clean(changed, seed) == (draft.verdict is :clean(_))
  if draft.verdict is :exploit(_) { expect steps == most }
  if leeways.any(leeway => toy.may_backfire(leeway)) { return "may backfire" }

  if choice_count(most) <= 40 {
    expect (first_fix(toy, seed, leeways, most) else most) == steps
  }

  if draft.verdict is :exploit(_) { return "no fix" }

  // One step less leaves a loop, even with all that are given up earlier at their limits.
  for at, count in steps {
    if count == 0 { continue }
    less = most[..at] + [count - 1] + steps[at + 1..]
    expect not is_clean(with_changes(toy, leeways, less), seed)
  }

  if steps.count(count => count > 0) == 1 { "one change" } else { "more changes" }
}

fn expect_every_fix(counts: Map<Text, Int>) {
  for outcome in ["clean", "no fix", "one change", "more changes"] {
    expect (counts.get(outcome) else 0) >= 50
  }
}

fn try_adjustable(seed: u64) -> Text { try_toy(Toy.adjustable(seed, scale_for(seed)), seed) }

test "a drawn game gets the fix that the model ranks first" (seed: u64) { _ = try_adjustable(seed) }

test "the model's games reach every kind of fix" {
  set_time_limit(120s)
  expect_every_fix(count_outcomes(1000, try_adjustable))
}

fn try_with_endings(seed: u64) -> Text { try_toy(Toy.with_endings(seed, scale_for(seed)), seed) }

test "a drawn game gets the round fix that the model ranks first" (seed: u64) {
  _ = try_with_endings(seed)
}

test "the model's games with endings reach every kind of fix" {
  set_time_limit(120s)
  expect_every_fix(count_outcomes(1200, seed => {
    if Toy.with_endings(seed).adjustments.is_empty() { "no ending" } else { try_with_endings(seed) }
  }))
}

test "a drawn game with like perks gets the fix that the model ranks first" (seed: u64) {
  _ = try_toy(Toy.adjustable(seed, scale: 8).with_like_perks(seed), seed)
}

test "a fix is clean and allowed when a perk turns an amount around" (seed: u64, which: u8) {
  var toy = each(Toy.adjustable(seed, scale: 8), Toy.with_endings(seed, scale: 8))
  leeways = toy.leeways(seed)
  if leeways.is_empty() { return }
  toy.turn_around(leeways[Int(which) % leeways.size])
  _ = try_toy(toy, seed)
}

// Draws a game with few fixes to try, in which one or two perks take about all of an amount.
fn near_backfire(seed: u64) -> Toy {
  var toy = Toy.adjustable(seed), rng = random.stream(seed, 4)
  for leeway in rng.sample(toy.leeways(seed), min(2, toy.leeways(seed).size)) {
    shares: List<List<Int>> = [[100], [101], [200], [50, 50], [60, 60], [90, 90]]
    for at, percent in shares[rng.below(shares.size)] {
      toy.swap_for_items(leeway, perks[at], percent)
    }
  }

  toy
}

// Holds the first line of a report with no fix to the model, and returns what kind it was.
fn try_refusal(seed: u64) -> Text {
  toy = near_backfire(seed)
  (file, leeways) = (toy.written(seed), toy.leeways(seed))
  game = notation.read(file)
  (heading, rest) = report.write_fix(game, mend(file, game)).cut_text("\n\n")
  opening = heading.strip_suffix(" With every amount at its limit:") else return "fixed"
  exploit = rest else panic("the exploit is missing")

  most = leeways.map(leeway => toy.choices(leeway).size - 1)
  build = audit.replay(with_changes(toy, leeways, most), exploit)
  is_in_doubt = leeways.any(leeway => {
    exploit.contains(". {toy.recipes[leeway.recipe].name}, ")
      and leeway.limit != toy.number(leeway)
      and toy.percentage(leeway, build) < -1_000_000
  })

  if choice_count(most) <= 100 and first_fix(toy, seed, leeways, most) is not none {
    expect opening != "No fix is within the limits."
  }

  expect opening
    == if is_in_doubt {
      "No fix was found, but a smaller change might do."
    } else {
      "No fix is within the limits."
    }

  if is_in_doubt { "in doubt" } else { "certain" }
}

test "a fix is only said to be impossible if it is" (seed: u64) { _ = try_refusal(seed) }

test "the model's games reach both ways of having no fix" {
  set_time_limit(120s)
  counts = count_outcomes(600, try_refusal)
  expect counts.size == 3 and counts.all((_, count) => count >= 30)
}
