// The values that come with a clean verdict, and the check that they have to pass.
import big { Integer }
import ./cases { Case, Threshold, exact_held, opposite }
import ./exploit { Step, has_no_loop, is_loop }
import ./game { Game }
import ./profit { profitable_trades }
import ./promises { values_rule_out_loop }
import ./prospects { are_positive, exact_profit }

// What each item is worth. That may have to depend on the player's perks.
pub type Valuation =
  | values(List<Integer>)
  | split(threshold: Threshold, if_met: Valuation, if_missed: Valuation)

pub spec fn Valuation.values_for(self, build: [Size]) -> [Integer] {
  match self {
    :values(values) => values
    :split(threshold, if_met, if_missed) => if exact_held(threshold.perks, build)
        >= threshold.least {
      if_met.values_for(build)
    } else {
      if_missed.values_for(build)
    }
  }
}

// Every item is worth more than nothing, and no action makes a profit.
pub spec fn shows_no_profit(values: [Integer], game: Game, build: [Size]) -> Bool {
  values.size == game.items.size
    and are_positive(values)
    and every action in game.actions { exact_profit(action, values, build) <= 0 }
}

pub spec fn Valuation.proves_clean(self, game: Game) -> Bool {
  every build: List<Size> {
    if game.is_legal(build) { shows_no_profit(@values_for(build), game, build) }
  }
}

pub fn Valuation.passes_check(self, game: Game) -> Bool {
  claim if result { @proves_clean(game) }

  @holds_in(game, Case {})
}

// Checks the values for just one build.
pub fn Valuation.rules_out_loops(self, game: Game, build: [Size]) -> Bool {
  claim if result { has_no_loop(game, build) }

  if not game.allows(build) or not @holds_in(game, Case.only(game, build)) { return false }
  prove every steps: List<Step> { not is_loop(game, steps, build) } by {
    values_rule_out_loop(game, @values_for(build), steps, build)
  }

  true
}

fn Valuation.holds_in(self, game: Game, case: Case) -> Bool {
  claim if result {
    every build: List<Size> {
      if case.covers(game, build) { shows_no_profit(@values_for(build), game, build) }
    }
  }

  match self {
    :values(values) => values.size == game.items.size
      and values.all(value => value.sign() > 0)
      and profitable_trades(game, values, case).is_empty()
    :split(threshold, if_met, if_missed) => threshold.perks.all(perk => perk < game.perks.size)
      and if_met.holds_in(game, (copy case).within(game, threshold))
      and if_missed.holds_in(game, (copy case).within(game, opposite(threshold)))
  }
}
