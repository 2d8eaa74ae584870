import random
import ./notation

const perk_count = 7

// Draws recipes of different sizes, and perks that change them all, with catches and rivals.
fn draw_game(edit rng: random.Rng) -> Game {
  var lines: List<Text> = [
    "items gold, ore, ring",
    "craft one: {rng.below(90)} gold -> {rng.below(90)} ring",
    "craft two: {rng.below(90)} gold, {rng.below(9)} ore -> {rng.below(90)} ring",
    "craft three: {rng.below(9)} ore -> {rng.below(9)} ring, {rng.below(9)} gold",
  ]

  for perk in 0..perk_count {
    effects = List.filled_by(rng.between(1, 3), _ => {
      bonus = if rng.chance(0.3) { "{rng.below(4)}" } else { "{rng.below(30)}%" }
      "craft {["costs", "yields"][rng.below(2)]} {["+", "+", "-"][rng.below(3)]}{bonus}"
    })

    lines.push("perk {perk}: {effects.join("; ")}")
    for rival in 0..perk {
      if rng.chance(0.25) { lines.push("exclusive {perk}, {rival}") }
    }
  }

  notation.read(lines.join("\n"))
}

fn legal_builds(game: Game) -> List<List<Size>> {
  var builds: List<List<Size>> = [[]]
  for perk in 0..perk_count { builds.append(builds.map(build => build + [perk])) }
  builds.filter(build => game.allows(build))
}

fn profit_of(action: Action, values: [Int], build: [Size]) -> Int {
  action.items()
    .sum(item => values[item] * (action.gain(item, build).to_int() else panic("it's small")))
}

test "each action gets its most profitable build, from one shortlist" (seed: u64) {
  var rng = random.new(seed), known = List<Shortlist>()
  game = draw_game(edit rng)
  values = List.filled_by(3, _ => rng.between(1, 9))
  for action in game.actions {
    most = legal_builds(game).map(build => profit_of(action, values, build)).max()
      else panic("it's legal to take no perks")

    match best_build(game, action, values.map(Integer.from_int), Case {}, edit known) {
      some(:profit(build)) => {
        expect game.allows(build) and most > 0 and profit_of(action, values, build) == most
      }
      some(:no_profit) => expect most <= 0
      none => panic("seven perks don't make too many choices")
    }
  }

  expect known.size == 1
}
