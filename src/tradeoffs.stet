// Searches one action's builds for a profit, when there are too many of them for a shortlist. That
// happens if many perks each have a different catch, like "yields +5%; costs +10%".
import big { Integer }
import ./bounds { glance }
import ./cases { Case, others }
import ./choices { Frontier, among, max_choices, outside }
import ./game { Action, Game }
import ./gauges { Gauge, added, best_totals, bounds_add, is_bound }
import ./prospects { Prospect, are_positive, never_profits }
import ./terms { Term, are_whole_gauges, profit_at, terms_of, terms_profit, whole_gauges }

// Splits the case until it's plain whether the action can make a profit.
pub fn search_alone(game: Game, action: Action, values: [Integer], case: Case) -> Prospect {
  claim if result is :no_profit { never_profits(game, action, values, case) }

  perk = match take glance(game, action, values, case) {
    :sure(prospect) => return prospect
    :doubtful(doubtful) => doubtful
  }

  if not may_profit(game, action, values, case) { return :no_profit }
  if case.deciding(game, perk, true) is some(part)
      and search_alone(game, action, values, part) is :profit(build) {
    return :profit(build)
  }

  search_alone(game, action, values, case.deciding(game, perk, false) else return :no_profit)
}

// Returns false only if no build in the case makes a profit. Unlike a glance, it counts a perk's
// penalty with its bonus, and unlike a shortlist, it drops each choice that can't lead to a profit.
fn may_profit(game: Game, action: Action, values: [Integer], case: Case) -> Bool {
  claim if not result { never_profits(game, action, values, case) }

  terms = terms_of(action, values)
  gauges = whole_gauges(terms)
  var frontier = Frontier(game, gauges, case)
  loop {
    // Whatever a profitable build has of the decided perks, some choice that's kept is as good.
    invariant every build: List<Size> {
      if are_positive(values) and case.covers(game, build) and terms_profit(terms, build) > 0 {
        frontier.covers(game, gauges, build)
      }
    }

    if frontier.waiting.is_empty() or frontier.choices.size > max_choices { return true }
    frontier.advance(game, gauges)
    frontier = hopeful(game, terms, gauges, frontier)

    // The first has a great yield. If it already pays, there's no need to look further.
    boldest = frontier.choices.first() else return false
    if boldest.rest.quotas.is_empty() and profit_at(terms, boldest.totals).sign() > 0 {
      return true
    }
  }
}

// Drops the choices that make no profit even with every bonus that's left, and no penalty.
fn hopeful(game: Game, terms: [Term], gauges: [Gauge], take frontier: Frontier) -> Frontier {
  proved require are_whole_gauges(gauges, terms)
  claim every build: List<Size> {
    if (old frontier).covers(game, gauges, build)
        and terms_profit(terms, build) > 0
        and (every term in terms { term.value.value() > 0 }) {
      result.covers(game, gauges, build)
    }
  }

  Frontier { choices, waiting } = take frontier
  left = Case { skipped: others(game, waiting) }
  hope = best_totals(game, gauges, left)
  prove every build: List<Size> {
    if game.is_legal(build) { is_bound(hope, gauges, among(build, waiting)) }
  } by {
    prove left.covers(game, among(build, waiting))
  }

  kept = choices.filter(choice => is_hopeful(terms, gauges, choice.totals, hope, waiting))
  Frontier { choices: kept, waiting }
}

fn is_hopeful(
  terms: [Term],
  gauges: [Gauge],
  totals: [Integer],
  hope: [Integer],
  waiting: [Size],
) -> Bool {
  claim every build: List<Size> {
    if are_whole_gauges(gauges, terms)
        and is_bound(totals, gauges, outside(build, waiting))
        and is_bound(hope, gauges, among(build, waiting))
        and terms_profit(terms, build) > 0
        and (every term in terms { term.value.value() > 0 }) {
      result
    }
  }

  best = added(totals, hope)
  prove every build: List<Size> {
    if is_bound(totals, gauges, outside(build, waiting))
        and is_bound(hope, gauges, among(build, waiting)) {
      is_bound(best, gauges, build)
    }
  } by {
    bounds_add(best, totals, hope, gauges, build, outside(build, waiting), among(build, waiting))
  }

  profit_at(terms, best).sign() > 0
}
