import ./samples { stack }

// Ten items. Perk 0 adds 1.5 of them, perk 1 adds 0.4, and perk 2 takes 20 away.
fn ten(rounding: Rounding, build: [Size]) -> Int? {
  var amount = stack(10, 0, rounding)
  for perk, share in [150_000, 40_000, -2_000_000] {
    amount.add_bonus(perk, :millionths_of_base(Integer.from_int(share)))
  }

  amount.count(build).to_int()
}

test "with no perks, an amount is its base" { expect ten(each(Rounding.all), []) == 10 }

test "a fraction of an item is rounded, with a half going up" {
  expect ten(:down, [0]) == 11 and ten(:nearest, [0]) == 12 and ten(:up, [0]) == 12
  expect ten(:down, [1]) == 10 and ten(:nearest, [1]) == 10 and ten(:up, [1]) == 11
}

test "a millionth of an item can decide how it's rounded" {
  counts = [1, 499_999, 500_000, 999_999].map(millionths => {
    Rounding.all
      .map(rounding => "{stack(0, 0, rounding).plus(Integer.from_int(millionths))}")
      .join("")
  })

  expect counts == ["001", "001", "011", "011"]
}

test "changes are added up before they're rounded" { expect ten(:up, [0, 1]) == 12 }

test "an amount stops at zero" { expect ten(each(Rounding.all), [0, 2]) == 0 }
