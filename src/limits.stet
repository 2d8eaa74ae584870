// How far a fix may move an amount, and when moving it further could help the player.
import big { Integer }
import ./amounts { Amount, Bonus, Change, million }

// Returns the furthest that a number may move, in whole steps, with this bonus as its limit.
pub fn limit_of(bonus: Bonus, base: Integer) -> Integer {
  spec allowed = bonus.exact(base.value())
  spec moved = (result.value() - base.value()) * million
  claim result.value() >= 0

  // It never oversteps, and one more step would, or else would go below zero.
  claim if base.value() >= 0 {
    if allowed >= 0 {
      0 <= moved <= allowed < moved + million
    } else {
      allowed <= moved <= 0 and (moved - million < allowed or result.value() == 0)
    }
  }

  steps = bonus.millionths(base).div_rem_truncated(Integer.from_int(million))
    else panic("a million isn't zero")

  limit = base.add(steps.quotient)
  if limit.sign() < 0 { Integer.from_int(0) } else { limit }
}

// What the amount would come to if the file had this number.
spec fn exact_at(amount: Amount, base: Int, build: [Size]) -> Int {
  max(
    0,
    (base * million + exact_bonuses(amount.changes, base, build) + amount.rounding.bias).floor_div(
      million
    ),
  )
}

spec fn exact_bonuses(changes: [Change], base: Int, build: [Size]) -> Int {
  changes.sum(change => if build.has(change.perk) { change.bonus.exact(base) } else { 0 })
}

// Returns true if the build's percentages of the amount add up to below -100%.
pub fn may_backfire(amount: Amount, build: [Size]) -> Bool {
  claim result
    == (exact_bonuses(amount.changes, 1, build) - exact_bonuses(amount.changes, 0, build)
      < -million)

  // Otherwise, a larger number in the file never comes to fewer items.
  claim every low: Integer {
    every high: Integer {
      if not result and low.value() <= high.value() {
        exact_at(amount, low.value(), build) <= exact_at(amount, high.value(), build)
      }
    }
  }

  var share = Integer.from_int(million)
  for at, change in amount.changes {
    invariant share.value()
      == million
        + exact_bonuses(amount.changes[..at], 1, build)
        - exact_bonuses(amount.changes[..at], 0, build)
    invariant every base: Integer {
      base.value() * million + exact_bonuses(amount.changes[..at], base.value(), build)
        == base.value() * share.value() + exact_bonuses(amount.changes[..at], 0, build)
    }

    if build.has(change.perk) and change.bonus is :millionths_of_base(more) {
      share = share.add(more)
    }
  }

  share.sign() < 0
}
