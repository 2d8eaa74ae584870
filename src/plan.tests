import ./notation

fn steps_of(game: Game, times: [Int]) -> List<Step> {
  List.filled_by(times.size, at => Step {
    action: game.actions[at],
    times: Integer.from_int(times[at]),
  })
}

fn arranged(text: Str, times: [Int]) -> Text {
  game = notation.read(text)
  exploit = arrange(game, steps_of(game, times), [])
  expect exploit.passes_check(game)
  inventory = exploit.inventory.map(count => "{count}").join(" ")
  "{inventory}: {exploit.steps.map(step => step.action.name).join(", ")}"
}

test "a loop starts from money and tools where it can" {
  text = """
    items gold, ore, ring, anvil
    sell ring: 1 ring -> 70 gold
    craft ring: 3 ore -> 1 ring; needs 1 anvil
    buy ore: 40 gold -> 2 ore
    """

  expect arranged(text, [2, 2, 3]) == "120 0 0 1: buy ore, craft ring, sell ring"
}

test "a loop with no money starts from the fewest goods" {
  text = "items gold, scrap, axe\ncraft axe: 4 scrap -> 1 axe\nsalvage axe: 1 axe -> 5 scrap"
  expect arranged(text, [1, 1]) == "0 0 1: salvage axe, craft axe"
}

test "a step that feeds itself only needs its first cost" {
  expect arranged("items seed\ncraft seeds: 2 seed -> 3 seed", [1000]) == "2: craft seeds"
}

test "an item that's bought for a tool isn't brought as well" {
  text = """
    items gold, rod
    craft coin: nothing -> 9 gold; needs 1 rod
    buy rod: 5 gold -> 1 rod
    """

  expect arranged(text, [1, 1]) == "5 0: buy rod, craft coin"
}

fn shortened(text: Str, times: [Int]) -> Text {
  game = notation.read(text)
  steps = shorten(game, steps_of(game, times), [])
  expect arrange(game, steps, []).passes_check(game)
  steps.map(step => "{step.times}").join(" ")
}

const awkward = """
  items gold, ore, bar, ring
  buy ore: 10 gold -> 11 ore
  craft bar: 13 ore -> 7 bar
  craft ring: 5 bar -> 1 ring

  """

test "a loop is shorter if it may leave ingredients over" {
  expect shortened(awkward + "sell ring: 1 ring -> 30 gold", [65, 55, 77, 77]) == "2 1 1 1"
}

test "a thin margin can pay for fewer leftovers" {
  expect shortened(awkward + "sell ring: 1 ring -> 9 gold", [65, 55, 77, 77]) == "6 5 7 7"
}

test "a loop that won't shorten in time keeps its exact counts" {
  text = "items gold, gem\nbuy gem: 99999 gold -> 100000 gem\nsell gem: 99999 gem -> 99999 gold"
  expect shortened(text, [99999, 100000]) == "99999 100000"
}
