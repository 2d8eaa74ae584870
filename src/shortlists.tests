import random
import ./cases { Quota }
import ./notation
import ./tradeoffs { search_alone }

const perk_count = 7

// Draws recipes of different sizes, and perks that change them all, with catches and rivals.
fn draw_game(edit rng: random.Rng) -> Game {
  var lines: List<Text> = [
    "items gold, ore, ring",
    "craft one: {rng.below(90)} gold -> {rng.below(90)} ring",
    "craft two: {rng.below(90)} gold, {rng.below(9)} ore -> {rng.below(90)} ring",
    "craft three: {rng.below(9)} ore -> {rng.below(9)} ring, {rng.below(9)} gold",
  ]

  for perk in 0..perk_count {
    effects = List.filled_by(rng.between(1, 3), _ => {
      bonus = if rng.chance(0.3) { "{rng.below(4)}" } else { "{rng.below(30)}%" }
      "craft {["costs", "yields"][rng.below(2)]} {["+", "+", "-"][rng.below(3)]}{bonus}"
    })

    lines.push("perk {perk}: {effects.join("; ")}")
    for rival in 0..perk {
      if rng.chance(0.25) { lines.push("exclusive {perk}, {rival}") }
    }
  }

  notation.read(lines.join("\n"))
}

// Draws up to two quotas, and may take or skip another perk.
fn draw_case(edit rng: random.Rng, game: Game) -> Case {
  var perks = List.filled_by(perk_count, perk => Size(perk)), case = Case {}
  rng.shuffle(edit perks)
  for group in perks.chunks(3) {
    if rng.chance(0.4) { continue }
    least = rng.below(group.size + 1)
    case = case.within(game, Quota { perks: group, least, most: rng.between(least, group.size) })
  }

  case
}

fn builds_in(game: Game, case: Case) -> List<List<Size>> {
  var builds: List<List<Size>> = [[]]
  for perk in 0..perk_count { builds.append(builds.map(build => build + [perk])) }
  builds.filter(build => {
    game.allows(build)
      and case.taken.all(perk => build.has(perk))
      and not case.skipped.any(perk => build.has(perk))
      and case.quotas.all(quota => {
        quota.least <= build.count(perk => quota.perks.has(perk)) <= quota.most
      })
  })
}

fn profit_of(action: Action, values: [Int], build: [Size]) -> Int {
  action.items()
    .sum(item => values[item] * (action.gain(item, build).to_int() else panic("it's small")))
}

test "each action gets the case's most profitable build, from one shortlist" (seed: u64) {
  var rng = random.new(seed), known = List<Shortlist>()
  game = draw_game(edit rng)
  case = draw_case(edit rng, game)
  values = List.filled_by(3, _ => rng.between(1, 9))
  builds = builds_in(game, case)
  for action in game.actions {
    most = builds.map(build => profit_of(action, values, build)).max() else 0
    match best_build(game, action, values.map(Integer.from_int), case, edit known) {
      some(:profit(build)) => {
        expect builds.has(build.sorted()) and most > 0 and profit_of(action, values, build) == most
      }
      some(:no_profit) => expect most <= 0
      none => panic("seven perks don't make too many choices")
    }
  }

  expect known.size == 1
}

test "without a shortlist, a profitable build is found if the case has one" (seed: u64) {
  var rng = random.new(seed)
  game = draw_game(edit rng)
  case = draw_case(edit rng, game)
  values = List.filled_by(3, _ => rng.between(1, 9))
  for action in game.actions {
    profitable = builds_in(game, case).filter(build => profit_of(action, values, build) > 0)
    match search_alone(game, action, values.map(Integer.from_int), case) {
      :profit(build) => expect profitable.has(build.sorted())
      :no_profit => expect profitable.is_empty()
    }
  }
}
