import ./samples { stack }

// Ten items. Perk 0 adds 1.5 of them, perk 1 adds 0.4, and perk 2 takes 20 away.
fn ten(rounding: Rounding, build: [Size]) -> Int? {
  changes = [(0, 1_500_000), (1, 400_000), (2, -20_000_000)].map(((perk, millionths)) => {
    bonus = Bonus.millionths_of_base(Integer.from_int(millionths / 10))
    Change { perk, bonus, millionths: Integer.from_int(millionths) }
  })

  Amount { ..stack(10, 0), changes, rounding }.count(build).to_int()
}

test "with no perks, an amount is its base" { expect ten(each(Rounding.all), []) == 10 }

test "a fraction of an item is rounded, with a half going up" {
  expect ten(:down, [0]) == 11 and ten(:nearest, [0]) == 12 and ten(:up, [0]) == 12
  expect ten(:down, [1]) == 10 and ten(:nearest, [1]) == 10 and ten(:up, [1]) == 11
}

test "a millionth of an item can decide how it's rounded" {
  counts = [1, 499_999, 500_000, 999_999].map(millionths => {
    Rounding.all
      .map(rounding => "{Amount { ..stack(0, 0), rounding }.plus(Integer.from_int(millionths))}")
      .join("")
  })

  expect counts == ["001", "001", "011", "011"]
}

test "changes are added up before they're rounded" { expect ten(:up, [0, 1]) == 12 }

test "an amount stops at zero" { expect ten(each(Rounding.all), [0, 2]) == 0 }

test "a tool is needed but not used up" {
  action = Action {
    name: "hone",
    costs: [stack(2, 0)],
    yields: [stack(5, 0)],
    tools: [stack(1, 0), stack(1, 1)],
  }

  expect action.need(0, []).to_int() == 3 and action.gain(0, []).to_int() == 3
  expect action.need(1, []).to_int() == 1 and action.gain(1, []).to_int() == 0
}

test "a build can't have rivals, or a perk that doesn't exist" {
  perks: List<Perk> = [
    Perk { name: "a", rivals: [1] },
    Perk { name: "b", rivals: [0] },
    Perk { name: "c", rivals: [] },
  ]

  game = Game { items: [], actions: [], perks }
  expect game.allows([]) and game.allows([0, 2]) and game.allows([2, 1])
  expect not game.allows([1, 2, 0]) and not game.allows([3])
}
