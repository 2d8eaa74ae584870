// What it means for an action to make a profit. The code that finds out is led by profit.stet.
import big { Integer }
import ./amounts { Amount }
import ./cases { Case }
import ./game { Action, Game }

pub spec fn exact_worth(amounts: [Amount], values: [Integer], build: [Size]) -> Int {
  amounts.sum(amount => {
    if amount.item < values.size { values[amount.item].value() * amount.exact(build) } else { 0 }
  })
}

pub spec fn exact_profit(action: Action, values: [Integer], build: [Size]) -> Int {
  exact_worth(action.yields, values, build) - exact_worth(action.costs, values, build)
}

pub spec fn are_positive(values: [Integer]) -> Bool {
  every value in values { value.value() > 0 }
}

// No build in the case lets the action make a profit.
pub spec fn never_profits(game: Game, action: Action, values: [Integer], case: Case) -> Bool {
  every build: List<Size> {
    if are_positive(values) and case.covers(game, build) {
      exact_profit(action, values, build) <= 0
    }
  }
}

// Whether an action can make a profit in a case, and if so, with which build.
pub type Prospect = no_profit | profit(build: List<Size>)
