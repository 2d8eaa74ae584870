// An action's profit as a sum of terms, and the totals that some perks add to those.
import big { Integer }
import ./bounds { Direction, change_bound }
import ./cases { Case }
import ./game { Action, Amount, Game, exact_change, total_change }
import ./prospects { are_positive, exact_profit, exact_worth }

// One of an action's amounts. The direction is 1 for a yield and -1 for a cost.
pub data Term { amount: Amount, value: Integer, direction: Direction }

// What some perks add to each term's amount, in millionths.
pub type Totals = List<Integer>

pub spec fn terms_profit(terms: [Term], build: [Size]) -> Int {
  terms.sum(term => term.direction * term.value.value() * term.amount.exact(build))
}

// The build does no better for the player than these totals, on any term.
pub spec fn is_bound(totals: [Integer], terms: [Term], build: [Size]) -> Bool {
  totals.size >= terms.size and every at, term in terms {
    term.direction * exact_change(term.amount.changes, build) <= term.direction * totals[at].value()
  }
}

pub fn terms_of(action: Action, values: [Integer]) -> List<Term> {
  claim if are_positive(values) {
    every term in result { term.value.value() > 0 }
  }

  claim every build: List<Size> {
    terms_profit(result, build) == exact_profit(action, values, build)
  }

  side_terms(action.yields, values, 1) + side_terms(action.costs, values, -1)
}

fn side_terms(amounts: [Amount], values: [Integer], direction: Direction) -> List<Term> {
  claim if are_positive(values) {
    every term in result { term.value.value() > 0 }
  }

  claim every build: List<Size> {
    terms_profit(result, build) == direction * exact_worth(amounts, values, build)
  }

  var terms = List<Term>()
  for amount in amounts {
    terms.push(Term { amount, value: values[amount.item], direction })
  }

  terms
}

pub fn profit_at(terms: [Term], totals: [Integer]) -> Integer {
  claim every build: List<Size> {
    if is_bound(totals, terms, build) and (every term in terms { term.value.value() > 0 }) {
      terms_profit(terms, build) <= result.value()
    }
  }

  var profit = Integer.from_int(0)
  for at, term in terms {
    invariant every build: List<Size> {
      if is_bound(totals, terms, build) and (every each in terms { each.value.value() > 0 }) {
        terms_profit(terms[..at], build) <= profit.value()
      }
    }

    worth = term.value.mul(term.amount.plus(totals[at]))
    profit = if term.direction > 0 { profit.add(worth) } else { profit.sub(worth) }
  }

  profit
}

// Returns the most that a build in the case could do for each term by itself.
pub fn best_totals(game: Game, terms: [Term], case: Case) -> Totals {
  claim every build: List<Size> {
    if case.covers(game, build) { is_bound(result, terms, build) }
  }

  terms.map(term => change_bound(game, term.amount.changes, case, term.direction))
}

pub fn totals_of(terms: [Term], build: [Size]) -> Totals {
  claim is_bound(result, terms, build)

  terms.map(term => total_change(term.amount.changes, build))
}

pub spec fn is_sum(sum: [Integer], these: [Integer], those: [Integer]) -> Bool {
  sum.size == these.size and every at, total in sum {
    at < those.size and total.value() == these[at].value() + those[at].value()
  }
}

pub fn added(these: [Integer], those: [Integer]) -> Totals {
  claim is_sum(result, these, those)

  List.filled_by(these.size, at => these[at].add(those[at]))
}

// Each of the whole's perks is in just one of the two parts.
pub spec fn is_split(whole: [Size], one: [Size], other: [Size]) -> Bool {
  every perk: Size {
    Int(whole.has(perk)) == Int(one.has(perk)) + Int(other.has(perk))
  }
}

pub proof fn bounds_add(
  sum: [Integer],
  these: [Integer],
  those: [Integer],
  terms: [Term],
  whole: [Size],
  one: [Size],
  other: [Size],
) {
  require is_sum(sum, these, those), is_split(whole, one, other)
  require is_bound(these, terms, one), is_bound(those, terms, other)
  claim is_bound(sum, terms, whole)
}
