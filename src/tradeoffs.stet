// Rules out a profit from an action whose perks each have a catch, like "yields +5%; costs +10%".
//
// The bound in profit.stet takes every bonus and no penalty, so it says little about those. This
// one decides the perks in turn, and keeps what each choice so far adds to the action's amounts.
// Many choices add the same, or are beaten on every amount by another, so few have to be kept.
import big { Integer }
import ./cases { Case }
import ./game { Action, Amount, Change, Game, exact_change, total_change }
import ./profit { Direction, are_positive, change_bound, exact_profit, exact_worth }

// If more choices than this are unbeaten, the caller has to split the case. That limits memory.
const max_choices = 4096

// One of an action's amounts. The direction is 1 for a yield and -1 for a cost.
data Term { amount: Amount, value: Integer, direction: Direction }

// What a choice of perks adds to each term's amount, in millionths.
type Totals = List<Integer>

spec fn terms_profit(terms: [Term], build: [Size]) -> Int {
  terms.sum(term => term.direction * term.value.value() * term.amount.exact(build))
}

// The build does no better for the player than these totals, on any term.
spec fn is_bound(totals: [Integer], terms: [Term], build: [Size]) -> Bool {
  totals.size >= terms.size and every at, term in terms {
    term.direction * exact_change(term.amount.changes, build) <= term.direction * totals[at].value()
  }
}

spec fn has_bound(choices: [Totals], terms: [Term], build: [Size]) -> Bool {
  any totals in choices { is_bound(totals, terms, build) }
}

spec fn among(build: [Size], perks: [Size]) -> [Size] { build.filter(perk => perks.has(perk)) }

spec fn outside(build: [Size], perks: [Size]) -> [Size] {
  build.filter(perk => not perks.has(perk))
}

// Returns false only if no build in the case makes a profit. `helpful` has the open perks that are
// worth deciding.
pub fn may_profit(
  game: Game,
  action: Action,
  values: [Integer],
  case: Case,
  helpful: [Size],
) -> Bool {
  claim if not result and are_positive(values) {
    every build: List<Size> {
      if case.covers(game, build) { exact_profit(action, values, build) <= 0 }
    }
  }

  terms = terms_of(action, values)
  var decided = copy case.taken, choices: List<Totals> = [totals_of(terms, case.taken)]
  prove every build: List<Size> {
    if case.covers(game, build) { has_bound(choices, terms, among(build, decided)) }
  } by {
    same_perks_same_bound(choices, terms, case.taken, among(build, decided))
  }

  loop {
    // Whatever a profitable build has of the decided perks, some choice that's kept is as good.
    invariant every build: List<Size> {
      if are_positive(values) and case.covers(game, build) and terms_profit(terms, build) > 0 {
        has_bound(choices, terms, among(build, decided))
      }
    }

    group = next_rivals(game, helpful, decided)
    if group.is_empty() or choices.size > max_choices { return true }
    choices = unbeaten(terms, with_one_of(terms, choices, decided, group))
    decided.extend(group)
    choices = hopeful(game, terms, choices, case, decided)

    // The first has the greatest yield. If it already pays, there's no need to look further.
    boldest = choices.first() else return false
    if profit_at(terms, boldest).sign() > 0 { return true }
  }
}

fn terms_of(action: Action, values: [Integer]) -> List<Term> {
  claim if are_positive(values) {
    every term in result { term.value.value() > 0 }
  }

  claim every build: List<Size> {
    terms_profit(result, build) == exact_profit(action, values, build)
  }

  side_terms(action.yields, values, 1) + side_terms(action.costs, values, -1)
}

fn side_terms(amounts: [Amount], values: [Integer], direction: Direction) -> List<Term> {
  claim if are_positive(values) {
    every term in result { term.value.value() > 0 }
  }

  claim every build: List<Size> {
    terms_profit(result, build) == direction * exact_worth(amounts, values, build)
  }

  var terms = List<Term>()
  for amount in amounts {
    terms.push(Term { amount, value: values[amount.item], direction })
  }

  terms
}

fn totals_of(terms: [Term], build: [Size]) -> Totals {
  claim is_bound(result, terms, build)

  terms.map(term => total_change(term.amount.changes, build))
}

spec fn is_sum(sum: [Integer], these: [Integer], those: [Integer]) -> Bool {
  sum.size == these.size and every at, total in sum {
    at < those.size and total.value() == these[at].value() + those[at].value()
  }
}

fn added(these: [Integer], those: [Integer]) -> Totals {
  claim is_sum(result, these, those)

  List.filled_by(these.size, at => these[at].add(those[at]))
}

fn profit_at(terms: [Term], totals: [Integer]) -> Integer {
  claim every build: List<Size> {
    if is_bound(totals, terms, build) and (every term in terms { term.value.value() > 0 }) {
      terms_profit(terms, build) <= result.value()
    }
  }

  var profit = Integer.from_int(0)
  for at, term in terms {
    invariant every build: List<Size> {
      if is_bound(totals, terms, build) and (every each in terms { each.value.value() > 0 }) {
        terms_profit(terms[..at], build) <= profit.value()
      }
    }

    worth = term.value.mul(term.amount.plus(totals[at]))
    profit = if term.direction > 0 { profit.add(worth) } else { profit.sub(worth) }
  }

  profit
}

spec fn has_at_most_one(build: [Size], group: [Size]) -> Bool {
  every perk in group {
    every other in group {
      if build.has(perk) and build.has(other) { perk == other }
    }
  }
}

// Returns the first of the perks that isn't decided, and others of which a player can't have two.
fn next_rivals(game: Game, perks: [Size], decided: [Size]) -> List<Size> {
  claim every perk in result { not decided.has(perk) }
  claim every build: List<Size> {
    if game.is_legal(build) { has_at_most_one(build, result) }
  }

  var group = List<Size>()
  for perk in perks {
    if not decided.has(perk) and group.all(other => game.perks[perk].rivals.has(other)) {
      group.push(perk)
    }
  }

  group
}

// Returns each choice as it is, and with each one of the group's perks.
fn with_one_of(terms: [Term], choices: [Totals], decided: [Size], group: [Size]) -> List<Totals> {
  proved require every perk in group { not decided.has(perk) }
  claim every build: List<Size> {
    if has_bound(choices, terms, among(build, decided)) and has_at_most_one(build, group) {
      has_bound(result, terms, among(build, decided + group))
    }
  }

  var all = copy choices
  prove every build: List<Size> {
    if has_bound(choices, terms, among(build, decided)) and not group.any(perk => build.has(perk)) {
      has_bound(all, terms, among(build, decided + group))
    }
  } by {
    same_perks_same_bound(choices, terms, among(build, decided), among(build, decided + group))
  }

  for at, perk in group {
    invariant every build: List<Size> {
      if has_bound(choices, terms, among(build, decided))
          and has_at_most_one(build, group)
          and not group[at..].any(later => build.has(later)) {
        has_bound(all, terms, among(build, decided + group))
      }
    }

    change = totals_of(terms, [perk])
    with_perk = choices.map(totals => added(totals, change))
    prove every build: List<Size> {
      if has_bound(choices, terms, among(build, decided))
          and has_at_most_one(build, group)
          and build.has(perk) {
        has_bound(with_perk, terms, among(build, decided + group))
      }
    } by {
      choices_add(
        with_perk,
        choices,
        change,
        terms,
        among(build, decided + group),
        among(build, decided),
        [perk],
      )
    }

    all.append(with_perk)
  }

  all
}

// Drops the choices that make no profit even with every bonus that's left, and no penalty.
fn hopeful(
  game: Game,
  terms: [Term],
  choices: [Totals],
  case: Case,
  decided: [Size],
) -> List<Totals> {
  claim every build: List<Size> {
    if case.covers(game, build)
        and terms_profit(terms, build) > 0
        and (every term in terms { term.value.value() > 0 })
        and has_bound(choices, terms, among(build, decided)) {
      has_bound(result, terms, among(build, decided))
    }
  }

  left = Case { skipped: case.skipped + decided }
  hope = terms.map(term => change_bound(game, term.amount.changes, left, term.direction))
  prove every build: List<Size> {
    if case.covers(game, build) { is_bound(hope, terms, outside(build, decided)) }
  } by {
    prove left.covers(game, outside(build, decided))
  }

  choices.filter(totals => is_hopeful(terms, totals, hope, decided))
}

fn is_hopeful(terms: [Term], totals: [Integer], hope: [Integer], decided: [Size]) -> Bool {
  claim every build: List<Size> {
    if is_bound(totals, terms, among(build, decided))
        and is_bound(hope, terms, outside(build, decided))
        and terms_profit(terms, build) > 0
        and (every term in terms { term.value.value() > 0 }) {
      result
    }
  }

  best = added(totals, hope)
  prove every build: List<Size> {
    if is_bound(totals, terms, among(build, decided))
        and is_bound(hope, terms, outside(build, decided)) {
      is_bound(best, terms, build)
    }
  } by {
    bounds_add(best, totals, hope, terms, build, among(build, decided), outside(build, decided))
  }

  profit_at(terms, best).sign() > 0
}

// Sorts the choices with the best first, and drops each that's no better than the last one kept. If
// the perks are all percentages of whole sides, that finds every choice that's beaten.
fn unbeaten(terms: [Term], take choices: List<Totals>) -> List<Totals> {
  claim every build: List<Size> {
    if has_bound(old choices, terms, build) { has_bound(result, terms, build) }
  }

  choices.sort_with((these, those) => comes_first(terms, these, those))
  var kept = List<Totals>()
  for at, totals in choices {
    invariant every build: List<Size> {
      if has_bound(choices[..at], terms, build) { has_bound(kept, terms, build) }
    }

    if kept.last() is some(last) and is_as_good(terms, last, totals) { continue }
    kept.push(totals)
  }

  kept
}

fn comes_first(terms: [Term], these: Totals, those: Totals) -> Bool {
  for at, term in terms {
    order = these[at].compare(those[at])
    if order != 0 { return order == term.direction }
  }

  false
}

fn is_as_good(terms: [Term], these: Totals, those: Totals) -> Bool {
  claim every build: List<Size> {
    if result and is_bound(those, terms, build) { is_bound(these, terms, build) }
  }

  for at, term in terms {
    if those[at].compare(these[at]) == term.direction { return false }
  }

  true
}

// Each of the whole's perks is in just one of the two parts.
spec fn is_split(whole: [Size], one: [Size], other: [Size]) -> Bool {
  every perk: Size {
    Int(whole.has(perk)) == Int(one.has(perk)) + Int(other.has(perk))
  }
}

proof fn bounds_add(
  sum: [Integer],
  these: [Integer],
  those: [Integer],
  terms: [Term],
  whole: [Size],
  one: [Size],
  other: [Size],
) {
  require is_sum(sum, these, those), is_split(whole, one, other)
  require is_bound(these, terms, one), is_bound(those, terms, other)
  claim is_bound(sum, terms, whole)
}

proof fn choices_add(
  sums: [Totals],
  choices: [Totals],
  change: [Integer],
  terms: [Term],
  whole: [Size],
  one: [Size],
  other: [Size],
) {
  require sums.size == choices.size, every at, sum in sums { is_sum(sum, choices[at], change) }
  require is_split(whole, one, other),
    has_bound(choices, terms, one),
    is_bound(change, terms, other)
  claim has_bound(sums, terms, whole)

  if choices.find_where(totals => is_bound(totals, terms, one)) is some(at) {
    bounds_add(sums[at], choices[at], change, terms, whole, one, other)
  }
}

proof fn same_perks_same_bound(choices: [Totals], terms: [Term], one: [Size], other: [Size]) {
  require every perk: Size { one.has(perk) == other.has(perk) }
  claim has_bound(choices, terms, one) == has_bound(choices, terms, other)
}
