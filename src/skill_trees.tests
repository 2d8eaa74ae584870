// Games with far too many builds to try, whose verdicts are simple all the same. Each has to be
// answered within a test's usual limit. A drawn one has a plain model that knows how it was made.
import random
import server/scenarios { CommandResult, run_command }
import ./main { with_tool }
import ./notation
import ./report
import ./samples { fixed, gem_market }
import ./search

// Returns how many cases a plain run prints for a clean game.
fn case_count(file: Str) -> Int {
  game = notation.read(file)
  verdict = search.judge(game)
  expect verdict is :clean(_)
  max(1, report.write(game, verdict).count("\nCase "))
}

// Groups of rivals

// Each group is a choice of one large bonus, or both of two small ones.
fn forks(groups: Int) -> Text {
  List
    .filled_by(groups, at => {
      "perk A{at}: sell yields +3%\nperk B{at}: sell yields +1%\nperk C{at}: sell yields +1%\n"
        + "exclusive A{at}, B{at}\nexclusive A{at}, C{at}\n"
    })
    .join("")
}

test "forty perks that each exclude two others are fixed at once" with scenarios {
  with_tool(() => {
    expect run_command("--print-fixed", input: gem_market(1000, 900) + forks(40))
      == CommandResult { stdout: gem_market(1000, 454) + forks(40) }
    expect run_command("", input: gem_market(1000, 561) + forks(26)).stdout
      .contains("They hold for every legal choice of perks.")
  })
}

// Adds a few sale bonuses, any two of which may be rivals. Returns the most that a player can have.
fn add_group(edit lines: List<Text>, edit rng: random.Rng, name: Str) -> Int {
  bonuses = List.filled_by(rng.between(2, 5), _ => rng.between(1, 6))
  var builds: List<List<Int>> = [[]]
  for perk, bonus in bonuses {
    lines.push("perk {name}{perk}: sell yields +{bonus}%")
    rivals = List.filled_by(perk, other => other).filter(_ => rng.chance(0.5))
    for rival in rivals { lines.push("exclusive {name}{perk}, {name}{rival}") }
    legal = builds.filter(build => not rivals.any(rival => build.has(rival)))
    builds.append(legal.map(build => build + [perk]))
  }

  builds.map(build => build.sum(perk => bonuses[perk])).max() else panic("no perks is a build")
}

test "groups of rivals don't multiply the work, whatever their shapes and their order" {
  var rng = random.new(each(0..20)), lines = List<Text>(), percent = 100
  for group in 0..30 {
    percent += add_group(edit lines, edit rng, "Group {group} perk ")
  }

  rng.shuffle(edit lines)

  var price = 900
  while price * percent / 100 > 1000 { price -= 1 }
  expect fixed(gem_market(1000, 900, lines.join("\n"))) == gem_market(1000, price, lines.join("\n"))
}

// Ranks of one perk

// A game of four items, with 28 ranks of one perk that has a catch.
fn sword_smithy(price: Int) -> Text {
  ranks = List.filled_by(28, rank => "perk L{rank}: craft yields +6%; craft costs +5%\n")
  "items gold, ore, bar, sword\nbuy ore: 10 gold -> 1 ore\ncraft bar: 6 ore -> 5 bar\n"
    + "craft sword: 6 bar -> 3 sword\nsell sword: 1 sword -> {price} gold\n{ranks.join("")}"
}

test "28 ranks of a perk are fixed at once, and make at most 29 cases" with scenarios {
  with_tool(() => {
    expect run_command("--print-fixed", input: sword_smithy(30))
      == CommandResult { stdout: sword_smithy(21) }

    verdict = run_command("", input: sword_smithy(21))
    expect verdict.exit_code == 0 and verdict.stdout.count("\nCase ") <= 29
  })
}

// Ore is bought, made into bars and then swords, and sold. Each rank raises what both recipes
// yield, and also what they cost or else what ore does.
data Smithy { recipes: List<(Int, Int)>, ranks: Int, bonus: Int, penalty: Int, is_ore_dearer: Bool }

fn Smithy.written(self, price: Int, seed: u64) -> Text {
  var rng = random.new(seed)
  var lines = List.filled_by(@ranks, rank => {
    var effects: List<Text> = [
      "craft yields +{@bonus}%",
      "{if @is_ore_dearer { "buy" } else { "craft" }} costs +{@penalty}%",
    ]

    rng.shuffle(edit effects)
    "perk Rank {rank}: {effects.join("; ")}"
  })

  lines.extend([
    "items gold, ore, bar, sword",
    "buy ore: 10 gold -> 1 ore",
    "craft bar: {@recipes[0].0} ore -> {@recipes[0].1} bar",
    "craft sword: {@recipes[1].0} bar -> {@recipes[1].1} sword",
    "sell sword: 1 sword -> {price} gold",
  ])

  rng.shuffle(edit lines)
  lines.join("\n")
}

// Returns the most that a sword can sell for, to a player with this many ranks.
fn Smithy.break_even(self, taken: Int) -> Int {
  (of_yields, of_costs) = (100 + taken * @bonus, 100 + taken * @penalty)
  var spent = if @is_ore_dearer { (10 * of_costs).ceil_div(100) } else { 10 }, made = 1
  for (cost, count) in @recipes {
    spent *= if @is_ore_dearer { cost } else { (cost * of_costs).ceil_div(100) }
    made *= count * of_yields / 100
  }

  spent / made
}

test "ranks of one perk make no more cases than there are numbers of them" {
  seed = u64(each(0..30))
  var rng = random.new(seed)
  bonus = rng.between(3, 9)
  smithy = Smithy {
    recipes: List.filled_by(2, _ => (rng.between(4, 9), rng.between(2, 6))),
    ranks: rng.between(20, 40),
    bonus,
    penalty: bonus - rng.below(3) + if seed % 3 == 0 { 4 * bonus } else { 0 },
    is_ore_dearer: seed % 3 == 0,
  }

  price = List.filled_by(smithy.ranks + 1, taken => smithy.break_even(taken)).min()
    else panic("a player may take no ranks")

  expect fixed(smithy.written(999, seed)) == smithy.written(price, seed)
  expect case_count(smithy.written(price, seed)) <= smithy.ranks + 1
}

// Small choices around a decisive one

// Twenty small choices between buying and selling.
fn small_pairs() -> Text {
  List
    .filled_by(20, at => {
      "perk B{at}: buy costs -1%\nperk S{at}: sell yields +1%\nexclusive B{at}, S{at}\n"
    })
    .join("")
}

const big_pair =
  "perk Buyer: buy costs -40%\nperk Seller: sell yields +70%\nexclusive Buyer, Seller\n"

test "one big choice makes 2 cases, before or after twenty small ones" with scenarios {
  input = gem_market(1000, 330) + each(big_pair + small_pairs(), small_pairs() + big_pair)
  stdout = """
    No loop exists. No action makes a profit under these values, in gold.
    They depend on the player's perks. Every legal choice falls in one of 2 cases.

    Case 1, without Buyer:
      gold    1
      gem   627

    Case 2, with Buyer: as case 1, but
      gem  396

    """

  with_tool(() => {
    expect run_command("", input) == CommandResult { stdout }
    expect run_command("--print-fixed", input) == CommandResult { stdout: input }
  })
}

// A choice between cheaper purchases and dearer sales, in hundredths of a percent. It's about one
// good, or all of them.
data Pair { good: Int?, discount: Int, bonus: Int }

fn Pair.lines(self, number: Int) -> List<Text> {
  good = @good.map(at => " good {at}") else ""
  (discount, bonus) = (percent_text(@discount), percent_text(@bonus))
  [
    "perk Buyer {number}: buy{good} costs -{discount}",
    "perk Seller {number}: sell{good} yields +{bonus}",
    "exclusive Buyer {number}, Seller {number}",
  ]
}

fn percent_text(hundredths: Int) -> Text { "{hundredths / 100}.{(hundredths % 100).zero_pad(2)}%" }

// Returns the most that a good can sell for, if a player may have all the perks but the first
// pair's two together.
fn highest_price(pairs: [Pair], good: Int, cost: Int) -> Int {
  own = pairs.filter(pair => (pair.good else good) == good)
  (paid, got) = (10_000 - own.sum(pair => pair.discount), 10_000 + own.sum(pair => pair.bonus))
  if (pairs[0].good else good) != good { return cost * paid / got }
  min(cost * paid / (got - pairs[0].bonus), cost * (paid + pairs[0].discount) / got)
}

test "a game that one choice settles has 2 cases, in any order of its lines" {
  var rng = random.new(each(0..12)), pairs = List<Pair>()
  goods = 8
  match each("small pairs", "big pair for one good", "larger pairs for each good") {
    "larger pairs for each good" => {
      pairs.push(Pair {
        good: none,
        discount: rng.between(900, 1100),
        bonus: rng.between(1300, 1500),
      })

      for good in 0..goods {
        pairs.push(Pair { good, discount: rng.between(1500, 2000), bonus: rng.between(2000, 3000) })
      }
    }
    kind => {
      good: Int? = if kind == "small pairs" { none } else { rng.below(goods) }
      pairs.push(Pair { good, discount: rng.between(3000, 4000), bonus: rng.between(5000, 7000) })
      for _ in 0..20 {
        pairs.push(Pair { good: none, discount: rng.between(10, 100), bonus: rng.between(10, 100) })
      }
    }
  }

  var lines = List<Text>()
  for number, pair in pairs { lines.append(pair.lines(number)) }
  for good in 0..goods {
    cost = rng.between(100, 5000)
    lines.extend([
      "items good {good}",
      "buy good {good}: {cost} gold -> 1 good {good}",
      "sell good {good}: 1 good {good} -> {highest_price(pairs, good, cost)} gold",
    ])
  }

  rng.shuffle(edit lines)
  expect case_count("items gold\n{lines.join("\n")}") == 2
}
