// Lets the actions that perks change in the same way share the work of finding their best builds.
//
// What perks add to an amount is a share of its base, and some whole items. A build that's beaten
// on both is beaten whatever the base is, and whatever the items are worth.
import big { Integer }
import ./amounts { Change, exact_change }
import ./cases { Case }
import ./choices { Choice, Frontier, max_choices }
import ./game { Action, Game }
import ./gauges { Gauge, Totals, is_bound }
import ./prospects { Prospect, are_positive, never_profits }
import ./terms { Term, caps_terms, profit_at, terms_of, terms_profit }

// If no perk has a rival or is like another, a search that knows the values beats a longer list.
const max_unrelated_choices = 256

// The unbeaten choices in a case, or none if there are too many. Each gauge has just the
// percentages that perks add to some terms, or just the whole items.
pub data Shortlist { gauges: List<Gauge>, choices: List<Choice>? }

// Which of the gauges measure a term.
data Reading { shares: Size, flats: Size }

spec fn has_bound(choices: [Choice], gauges: [Gauge], build: [Size]) -> Bool {
  any choice in choices { is_bound(choice.totals, gauges, build) }
}

pub spec fn Shortlist.is_complete(self, game: Game, case: Case) -> Bool {
  every build: List<Size> {
    if case.covers(game, build) and @choices is some(choices) { has_bound(choices, @gauges, build) }
  }
}

spec fn measures(shares: Gauge, flats: Gauge, term: Term) -> Bool {
  shares.direction == term.direction
    and flats.direction == term.direction
    and term.amount.base.value() >= 0
    and every build: List<Size> {
      exact_change(term.amount.changes, build)
        == exact_change(shares.changes, build) * term.amount.base.value()
          + exact_change(flats.changes, build)
    }
}

spec fn are_readings(readings: [Reading], gauges: [Gauge], terms: [Term]) -> Bool {
  readings.size == terms.size and every at, reading in readings {
    reading.shares < gauges.size
      and reading.flats < gauges.size
      and measures(gauges[reading.shares], gauges[reading.flats], terms[at])
  }
}

// Returns the case's most profitable build for the action, or none if there are too many to list.
// `known` has the shortlists that other actions have needed.
pub fn best_build(
  game: Game,
  action: Action,
  values: [Integer],
  case: Case,
  edit known: List<Shortlist>,
) -> Prospect? {
  proved require every shortlist in known { shortlist.is_complete(game, case) }
  claim every shortlist in known { shortlist.is_complete(game, case) }
  claim if result is some(:no_profit) { never_profits(game, action, values, case) }

  terms = terms_of(action, values)
  (gauges, readings) = gauges_of(terms)
  if not known.any(each => each.gauges == gauges) { known.push(Shortlist(game, gauges, case)) }
  shortlist = known.first_where(each => each.gauges == gauges) else panic("it was just added")
  best_of(try shortlist.choices, gauges, readings, terms)
}

fn Shortlist.new(game: Game, gauges: [Gauge], case: Case) -> Shortlist {
  claim result.is_complete(game, case)

  var frontier = Frontier(game, gauges, case)
  are_unrelated = frontier.waiting.all(
    perk => game.perks[perk].rivals.is_empty() and game.perks[perk].like_perks.size == 1
  )
  limit = if are_unrelated { max_unrelated_choices } else { max_choices }
  while not frontier.waiting.is_empty() {
    invariant every build: List<Size> {
      if case.covers(game, build) { frontier.covers(game, gauges, build) }
    }

    if frontier.choices.size > limit { return Shortlist { gauges, choices: none } }
    frontier.advance(game, gauges)
  }

  Shortlist { gauges, choices: take frontier.choices }
}

fn best_of(choices: [Choice], gauges: [Gauge], readings: [Reading], terms: [Term]) -> Prospect {
  proved require are_readings(readings, gauges, terms)
  claim every build: List<Size> {
    if result is :no_profit
        and has_bound(choices, gauges, build)
        and (every term in terms { term.value.value() > 0 }) {
      terms_profit(terms, build) <= 0
    }
  }

  var best = Prospect.no_profit, most = Integer.from_int(0)
  for choice in choices {
    invariant if best is :no_profit { most.value() == 0 }

    profit = profit_at(terms, read_off(choice.totals, gauges, readings, terms))
    if profit.compare(most) > 0 { (best, most) = (:profit(choice.build), profit) }
  }

  best
}

// Turns the gauges' totals into the terms'.
fn read_off(totals: [Integer], gauges: [Gauge], readings: [Reading], terms: [Term]) -> Totals {
  proved require are_readings(readings, gauges, terms)
  claim every build: List<Size> {
    if is_bound(totals, gauges, build) { caps_terms(result, terms, build) }
  }

  List.filled_by(terms.size, at => {
    totals[readings[at].shares].mul(terms[at].amount.base).add(totals[readings[at].flats])
  })
}

// Terms that perks change alike share their gauges, so it doesn't matter how many an action has.
fn gauges_of(terms: [Term]) -> (List<Gauge>, List<Reading>) {
  claim are_readings(result.1, result.0, terms)

  var gauges = List<Gauge>(), readings = List<Reading>()
  for term in terms {
    (shares, flats) = taken_apart(term)
    readings.push(Reading { shares: place(edit gauges, shares), flats: place(edit gauges, flats) })
  }

  (gauges, readings)
}

fn place(edit gauges: List<Gauge>, take wanted: Gauge) -> Size {
  claim (old gauges).is_prefix_of(gauges) and result < gauges.size and gauges[result] == old wanted

  if gauges.find(wanted) is some(at) { return at }
  gauges.push(wanted)
  gauges.size - 1
}

fn taken_apart(term: Term) -> (Gauge, Gauge) {
  claim measures(result.0, result.1, term)

  base = term.amount.base
  if base.sign() < 0 { panic("a count is written with no sign") }
  var shares = List<Change>(), flats = List<Change>()
  for at, change in term.amount.changes {
    invariant every build: List<Size> {
      exact_change(term.amount.changes[..at], build)
        == exact_change(shares, build) * base.value() + exact_change(flats, build)
    }

    if change.bonus is :millionths_of_base(share) {
      shares.push(Change { ..change, millionths: share })
    } else {
      flats.push(change)
    }
  }

  direction = term.direction
  (Gauge { changes: shares, direction }, Gauge { changes: flats, direction })
}
