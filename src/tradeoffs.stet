// Rules out a profit from an action whose perks each have a catch, like "yields +5%; costs +10%".
//
// The bound in profit.stet takes every bonus and no penalty, so it says little about those. This
// one goes through the choices of perks, and drops each as soon as it can't lead to a profit.
import big { Integer }
import ./cases { Case, others }
import ./choices {
  Frontier, Term, added, among, best_totals, bounds_add, is_bound, max_choices, outside,
}
import ./game { Action, Amount, Game }
import ./profit { Direction, are_positive, exact_profit, exact_worth, never_profits }

pub spec fn terms_profit(terms: [Term], build: [Size]) -> Int {
  terms.sum(term => term.direction * term.value.value() * term.amount.exact(build))
}

// Returns false only if no build in the case makes a profit.
pub fn may_profit(game: Game, action: Action, values: [Integer], case: Case) -> Bool {
  claim if not result { never_profits(game, action, values, case) }

  terms = terms_of(action, values)
  var frontier = Frontier(game, terms, case)
  loop {
    // Whatever a profitable build has of the decided perks, some choice that's kept is as good.
    invariant every build: List<Size> {
      if are_positive(values) and case.covers(game, build) and terms_profit(terms, build) > 0 {
        frontier.covers(game, terms, build)
      }
    }

    if frontier.waiting.is_empty() or frontier.choices.size > max_choices { return true }
    frontier.advance(game, terms)
    frontier = hopeful(game, terms, frontier)

    // The first has a great yield. If it already pays, there's no need to look further.
    boldest = frontier.choices.first() else return false
    if boldest.rest.quotas.is_empty() and profit_at(terms, boldest.totals).sign() > 0 {
      return true
    }
  }
}

pub fn terms_of(action: Action, values: [Integer]) -> List<Term> {
  claim if are_positive(values) {
    every term in result { term.value.value() > 0 }
  }

  claim every build: List<Size> {
    terms_profit(result, build) == exact_profit(action, values, build)
  }

  side_terms(action.yields, values, 1) + side_terms(action.costs, values, -1)
}

fn side_terms(amounts: [Amount], values: [Integer], direction: Direction) -> List<Term> {
  claim if are_positive(values) {
    every term in result { term.value.value() > 0 }
  }

  claim every build: List<Size> {
    terms_profit(result, build) == direction * exact_worth(amounts, values, build)
  }

  var terms = List<Term>()
  for amount in amounts {
    terms.push(Term { amount, value: values[amount.item], direction })
  }

  terms
}

pub fn profit_at(terms: [Term], totals: [Integer]) -> Integer {
  claim every build: List<Size> {
    if is_bound(totals, terms, build) and (every term in terms { term.value.value() > 0 }) {
      terms_profit(terms, build) <= result.value()
    }
  }

  var profit = Integer.from_int(0)
  for at, term in terms {
    invariant every build: List<Size> {
      if is_bound(totals, terms, build) and (every each in terms { each.value.value() > 0 }) {
        terms_profit(terms[..at], build) <= profit.value()
      }
    }

    worth = term.value.mul(term.amount.plus(totals[at]))
    profit = if term.direction > 0 { profit.add(worth) } else { profit.sub(worth) }
  }

  profit
}

// Drops the choices that make no profit even with every bonus that's left, and no penalty.
fn hopeful(game: Game, terms: [Term], take frontier: Frontier) -> Frontier {
  claim every build: List<Size> {
    if (old frontier).covers(game, terms, build)
        and terms_profit(terms, build) > 0
        and (every term in terms { term.value.value() > 0 }) {
      result.covers(game, terms, build)
    }
  }

  Frontier { choices, waiting } = take frontier
  left = Case { skipped: others(game, waiting) }
  hope = best_totals(game, terms, left)
  prove every build: List<Size> {
    if game.is_legal(build) { is_bound(hope, terms, among(build, waiting)) }
  } by {
    prove left.covers(game, among(build, waiting))
  }

  kept = choices.filter(choice => is_hopeful(terms, choice.totals, hope, waiting))
  Frontier { choices: kept, waiting }
}

fn is_hopeful(terms: [Term], totals: [Integer], hope: [Integer], waiting: [Size]) -> Bool {
  claim every build: List<Size> {
    if is_bound(totals, terms, outside(build, waiting))
        and is_bound(hope, terms, among(build, waiting))
        and terms_profit(terms, build) > 0
        and (every term in terms { term.value.value() > 0 }) {
      result
    }
  }

  best = added(totals, hope)
  prove every build: List<Size> {
    if is_bound(totals, terms, outside(build, waiting))
        and is_bound(hope, terms, among(build, waiting)) {
      is_bound(best, terms, build)
    }
  } by {
    bounds_add(best, totals, hope, terms, build, outside(build, waiting), among(build, waiting))
  }

  profit_at(terms, best).sign() > 0
}
