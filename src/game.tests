import ./samples { stack }

test "a tool is needed but not used up" {
  action = Action {
    name: "hone",
    costs: [stack(2, 0)],
    yields: [stack(5, 0)],
    tools: [stack(1, 0), stack(1, 1)],
  }

  expect action.need(0, []).to_int() == 3 and action.gain(0, []).to_int() == 3
  expect action.need(1, []).to_int() == 1 and action.gain(1, []).to_int() == 0
}

test "a build can't have rivals, or a perk that doesn't exist" {
  perks: List<Perk> = [
    Perk { name: "a", rivals: [1] },
    Perk { name: "b", rivals: [0] },
    Perk { name: "c", rivals: [] },
  ]

  game = Game { items: [], actions: [], perks }
  expect game.allows([]) and game.allows([0, 2]) and game.allows([2, 1])
  expect not game.allows([1, 2, 0]) and not game.allows([3])
}
