// What the two verdicts mean for a player. Nothing here runs: these are proofs that the definitions
// in exploit.stet and valuation.stet rule out what a designer fears.
import big { Integer }
import ./amounts { Amount }
import ./exploit { Exploit, Step, exact_gain, is_loop, never_runs_short }
import ./game { Action, Game, exact_total }
import ./prospects { are_positive, exact_profit, exact_worth }
import ./valuation { Valuation, shows_no_profit }

// The code and its claims round by the same table, so this says what that table has to do.
pub proof fn rounding_does_as_named(amount: Amount, millionths: Int) {
  spec unrounded = amount.base.value() * 1_000_000 + millionths
  spec added = amount.exact_plus(millionths) * 1_000_000 - unrounded
  claim if unrounded <= 0 {
    amount.exact_plus(millionths) == 0
  } else {
    match amount.rounding {
      :down => -1_000_000 < added <= 0
      :nearest => -500_000 < added <= 500_000
      :up => 0 <= added < 1_000_000
    }
  }
}

// After any number of an exploit's actions, even partway through a step, no count is below zero.
pub proof fn replay_stays_at_or_above_zero(
  game: Game,
  exploit: Exploit,
  item: Size,
  at: Size,
  done: Int,
) {
  require exploit.is_playable(game), item < exploit.inventory.size
  require at < exploit.steps.size, 0 <= done <= exploit.steps[at].times.value()
  claim exploit.inventory[item].value()
      + exact_gain(exploit.steps[..at], item, exploit.build)
      + done * exploit.steps[at].action.exact_gain(item, exploit.build)
    >= 0

  spec step = exploit.steps[at]
  spec held = exploit.inventory[item].value() + exact_gain(exploit.steps[..at], item, exploit.build)
  affordable_stays_at_or_above_zero(step, held, item, exploit.build, done)
}

proof fn affordable_stays_at_or_above_zero(
  step: Step,
  held: Int,
  item: Int,
  build: [Size],
  done: Int,
) {
  require step.is_affordable(held, item, build),
    step.times.value() > 0,
    0 <= done <= step.times.value()
  claim held + done * step.action.exact_gain(item, build) >= 0

  // Paying for an action leaves zero or more, and its yields only add to that.
  total_is_not_negative(step.action.yields, item, build)
  total_is_not_negative(step.action.tools, item, build)
}

proof fn total_is_not_negative(amounts: [Amount], item: Int, build: [Size]) {
  claim exact_total(amounts, item, build) >= 0
}

// Whoever can play an exploit's steps in its order began with all of its starting inventory.
pub proof fn no_smaller_inventory_will_do(exploit: Exploit, item: Size, start: Int) {
  require exploit.starts_from_least(), item < exploit.inventory.size
  require never_runs_short(start, exploit.steps, item, exploit.build)
  claim start >= exploit.inventory[item].value()
}

// If a game is called clean, then no steps at all, under any legal build, gain something for
// nothing.
pub proof fn clean_game_has_no_loop(
  game: Game,
  valuation: Valuation,
  steps: List<Step>,
  build: List<Size>,
) {
  require valuation.proves_clean(game), game.is_legal(build)
  claim not is_loop(game, steps, build)

  values_rule_out_loop(game, valuation.values_for(build), steps, build)
}

pub proof fn values_rule_out_loop(game: Game, values: [Integer], steps: [Step], build: [Size]) {
  require shows_no_profit(values, game, build)
  claim not is_loop(game, steps, build)

  // Under these values a loop's gains would be worth something, but none of its steps can profit.
  if is_loop(game, steps, build) {
    steps_make_no_profit(steps, values, build)
    gains_are_worth_something(steps, values, build, values.size)
  }
}

// What the steps' gains of the first `count` items are worth.
spec fn gains_worth(steps: [Step], values: [Integer], build: [Size], count: Int) -> Int {
  if count <= 0 or count > values.size { return 0 }
  gains_worth(steps, values, build, count - 1)
    + values[count - 1].value() * exact_gain(steps, count - 1, build)
}

// The same, for some amounts.
spec fn totals_worth(amounts: [Amount], values: [Integer], build: [Size], count: Int) -> Int {
  if count <= 0 or count > values.size { return 0 }
  totals_worth(amounts, values, build, count - 1)
    + values[count - 1].value() * exact_total(amounts, count - 1, build)
}

proof fn gains_are_worth_something(steps: [Step], values: [Integer], build: [Size], count: Int) {
  require are_positive(values), 0 <= count <= values.size
  require every item in 0..count { exact_gain(steps, item, build) >= 0 }
  claim gains_worth(steps, values, build, count) >= 0
  claim if (any item in 0..count { exact_gain(steps, item, build) > 0 }) {
    gains_worth(steps, values, build, count) > 0
  }

  if count > 0 { gains_are_worth_something(steps, values, build, count - 1) }
}

proof fn steps_make_no_profit(steps: [Step], values: [Integer], build: [Size]) {
  require every step in steps {
    step.times.value() > 0 and exact_profit(step.action, values, build) <= 0
  }

  claim gains_worth(steps, values, build, values.size) <= 0

  if steps.last() is some(step) {
    steps_make_no_profit(steps[..steps.size - 1], values, build)
    last_step_adds(steps, values, build, values.size)

    // So the last step adds its action's profit, once for each time that it's taken.
    worth_by_item(step.action.yields, values, build)
    worth_by_item(step.action.costs, values, build)
  }
}

proof fn last_step_adds(steps: [Step], values: [Integer], build: [Size], count: Int) {
  require steps.size > 0, 0 <= count <= values.size

  spec step = steps[steps.size - 1]
  claim gains_worth(steps, values, build, count)
    == gains_worth(steps[..steps.size - 1], values, build, count) + step.times.value() * (
      totals_worth(step.action.yields, values, build, count)
        - totals_worth(step.action.costs, values, build, count)
    )

  if count > 0 {
    last_step_adds(steps, values, build, count - 1)
    prove exact_gain(steps, count - 1, build)
      == exact_gain(steps[..steps.size - 1], count - 1, build)
        + step.times.value() * step.action.exact_gain(count - 1, build)
  }
}

// Adding up an action's amounts one by one gives the same as adding them up item by item.
proof fn worth_by_item(amounts: [Amount], values: [Integer], build: [Size]) {
  claim totals_worth(amounts, values, build, values.size) == exact_worth(amounts, values, build)

  if amounts.size > 0 {
    worth_by_item(amounts[..amounts.size - 1], values, build)
    last_amount_adds(amounts, values, build, values.size)
  }
}

proof fn last_amount_adds(amounts: [Amount], values: [Integer], build: [Size], count: Int) {
  require amounts.size > 0, 0 <= count <= values.size

  spec amount = amounts[amounts.size - 1]
  claim totals_worth(amounts, values, build, count)
    == totals_worth(amounts[..amounts.size - 1], values, build, count)
      + if amount.item < count { values[amount.item].value() * amount.exact(build) } else { 0 }

  if count > 0 { last_amount_adds(amounts, values, build, count - 1) }
}
