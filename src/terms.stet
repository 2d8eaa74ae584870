// An action's profit as a sum of terms, and a bound on it from what some perks add to each.
import big { Integer }
import ./amounts { Amount, exact_change }
import ./bounds { Direction }
import ./game { Action }
import ./gauges { Gauge }
import ./prospects { are_positive, exact_profit, exact_worth }

// One of an action's amounts, what its item is worth, and which way the player wants it to go.
pub data Term { amount: read Amount, value: Integer, direction: Direction }

pub spec fn terms_profit(terms: [Term], build: [Size]) -> Int {
  terms.sum(term => term.direction.sign * term.value.value() * term.amount.exact(build))
}

// The build does no better for the player than these totals, on any term.
pub spec fn caps_terms(totals: [Integer], terms: [Term], build: [Size]) -> Bool {
  totals.size >= terms.size and every at, term in terms {
    term.direction.sign * exact_change(term.amount.changes, build)
      <= term.direction.sign * totals[at].value()
  }
}

pub fn terms_of(action: Action, values: [Integer]) -> List<Term> {
  claim if are_positive(values) {
    every term in result { term.value.value() > 0 }
  }

  claim every build: List<Size> {
    terms_profit(result, build) == exact_profit(action, values, build)
  }

  side_terms(action.yields, values, :up) + side_terms(action.costs, values, :down)
}

fn side_terms(amounts: [Amount], values: [Integer], direction: Direction) -> List<Term> {
  claim if are_positive(values) {
    every term in result { term.value.value() > 0 }
  }

  claim every build: List<Size> {
    terms_profit(result, build) == direction.sign * exact_worth(amounts, values, build)
  }

  var terms = List<Term>()
  for amount in amounts {
    terms.push(Term { amount, value: values[amount.item], direction })
  }

  terms
}

// Returns the profit once these millionths are added to the terms' amounts.
pub fn profit_at(terms: [Term], totals: [Integer]) -> Integer {
  claim every build: List<Size> {
    if caps_terms(totals, terms, build) and (every term in terms { term.value.value() > 0 }) {
      terms_profit(terms, build) <= result.value()
    }
  }

  var profit = Integer.from_int(0)
  for at, term in terms {
    invariant every build: List<Size> {
      if caps_terms(totals, terms, build) and (every each in terms { each.value.value() > 0 }) {
        terms_profit(terms[..at], build) <= profit.value()
      }
    }

    worth = term.value.mul(term.amount.plus(totals[at]))
    profit = if term.direction is :up { profit.add(worth) } else { profit.sub(worth) }
  }

  profit
}

// Each gauge shows all that perks add to its term.
pub spec fn are_whole_gauges(gauges: [Gauge], terms: [Term]) -> Bool {
  gauges.size == terms.size and every at, term in terms {
    gauges[at].changes == term.amount.changes and gauges[at].direction == term.direction
  }
}

pub fn whole_gauges(terms: [Term]) -> List<Gauge> {
  claim are_whole_gauges(result, terms)

  terms.map(term => Gauge { changes: term.amount.changes, direction: term.direction })
}
