import random
import ./notation
import ./profit { profitable_trades }

fn smithy(perks: [Text]) -> Game {
  notation.read("items gold, ore, ring\ncraft ring: 70 gold, 31 ore -> 90 ring\n{perks.join("\n")}")
}

fn values_with(ring: Int) -> List<Integer> { [1000, 1000, ring].map(Integer.from_int) }

fn build_for(game: Game, ring: Int) -> List<Size>? {
  prospect = search_alone(game, game.actions[0], values_with(ring), Case {})
  if prospect is :profit(build) { build } else { none }
}

// Returns the most that a ring can be worth before this build makes a profit.
fn break_even(game: Game, build: [Size]) -> Int {
  [gold, ore, rings] = [0, 1, 2].map(item => game.actions[0].gain(item, build).to_int() else 0)
    else panic("there are three items")

  1000 * -(gold + ore) / rings
}

// The proof allows an answer of "maybe" every time. That would be safe, but slow.
test "a profit is ruled out exactly when no build makes one" (seed: u64) {
  var rng = random.new(seed), lines = List<Text>(), builds: List<List<Size>> = [[]]
  for perk in 0..7 {
    price = ["+{rng.below(20)}%", "+{rng.below(9)} ore", "-{rng.below(9)}% gold"][rng.below(3)]
    lines.push("perk {perk}: craft yields +{rng.between(1, 15)}%; craft costs {price}")
    builds.append(builds.map(build => build + [perk]))
  }

  game = smithy(
    lines + ["exclusive 0, 3, 5", "exclusive 1, 6", "exclusive 1, 2", "round yields nearest"]
  )
  limit = builds.filter(build => game.allows(build)).map(build => break_even(game, build)).min()
    else panic("it's legal to take no perks")

  expect not may_profit(game, game.actions[0], values_with(limit), Case {})
  expect may_profit(game, game.actions[0], values_with(limit + 1), Case {})
  expect build_for(game, limit + 1) is some(build) and break_even(game, build) == limit
}

test "sixty perks with a catch don't take 2^60 steps" {
  perks = List.filled_by(60, perk => "perk {perk}: craft yields +5%; craft costs +10%")
  game = smithy(perks + ["round yields {each("down", "nearest", "up")}"])
  expect build_for(game, break_even(game, [])) is none
  expect build_for(game, break_even(game, []) + 1) is not none
}

test "thirty choices between a bonus and a discount don't take 2^30 steps" {
  game = smithy(List.filled_by(30, tier => {
    "perk More {tier}: craft yields +10%\nperk Less {tier}: craft costs -1 gold\n"
      + "exclusive More {tier}, Less {tier}"
  }))

  limit = break_even(game, List.filled_by(30, tier => Size(2 * tier)))
  expect build_for(game, limit) is none and build_for(game, limit + 1) is not none
}

test "with too many unbeaten choices, the case is split and the answer is still exact" {
  set_time_limit(120s)

  // Each set of these perks adds a different number, and breaks even.
  perks = List.filled_by(
    14,
    perk => "perk {perk}: craft yields +{1 << perk}; craft costs +{1 << perk} ore",
  )
  game = notation.read(
    "items ore, ring\ncraft ring: 1 ore -> 1 ring\n{perks.reversed().join("\n")}\n"
      + "perk Last: craft yields +100000; craft costs +100000"
  )
  (action, values) = (game.actions[0], [1, 1].map(Integer.from_int))
  expect may_profit(game, action, values, Case {})
  expect search_alone(game, action, values, Case {}) is :no_profit
  expect profitable_trades(game, values, Case {}).is_empty()
}
