// Quick bounds on what perks can do for an action. They give each amount its best perks, as though
// a player could have a perk's bonus without its penalty.
import big { Integer }
import ./amounts { Amount, Change, exact_change }
import ./cases { Case }
import ./game { Action, Game }
import ./prospects { Prospect, are_positive, exact_worth, never_profits }

// Which way a number moves: an amount, what some amounts are worth, or an action's profit.
pub table Direction | sign: Int {
  up                | 1
  down              | -1
}

// What can be told without comparing builds. If it's in doubt, deciding the perk will help.
pub type Glance = sure(Prospect) | doubtful(perk: Size)

pub fn glance(game: Game, action: Action, values: [Integer], case: Case) -> Glance {
  claim if result is :sure(:no_profit) { never_profits(game, action, values, case) }

  most_earned = worth_bound(game, action.yields, values, case, :up)
  least_spent = worth_bound(game, action.costs, values, case, :down)
  if most_earned.compare(least_spent) <= 0 { return :sure(:no_profit) }

  // The bounds ignore quotas, so the build that would reach them may not be in the case. Any perk
  // of a quota is worth deciding, since the quota goes away once enough of them are.
  if case.quotas.first() is some(quota) { return :doubtful(quota.perks[0]) }

  // Unless a helpful perk has a catch, taking them all reaches those bounds.
  helpful = perks_pushing(action, :up).filter(perk => case.is_open(perk))
  harmful = perks_pushing(action, :down)
  doubtful = helpful.first_where(perk => { harmful.has(perk) or game.has_rival(perk, helpful) })
    else return :sure(:profit(case.taken + helpful))

  :doubtful(doubtful)
}

// Returns the perks that push the action's profit this way, by changing one of its amounts.
pub fn perks_pushing(action: Action, direction: Direction) -> List<Size> {
  var perks = List<Size>()
  for amount in action.yields {
    for change in amount.changes {
      if change.millionths.sign() == direction.sign { perks.push_unique(change.perk) }
    }
  }

  for amount in action.costs {
    for change in amount.changes {
      if change.millionths.sign() == -direction.sign { perks.push_unique(change.perk) }
    }
  }

  perks
}

// No build in the case takes what the amounts are worth further in this direction than the result.
fn worth_bound(
  game: Game,
  amounts: [Amount],
  values: [Integer],
  case: Case,
  direction: Direction,
) -> Integer {
  claim every build: List<Size> {
    if are_positive(values) and case.covers(game, build) {
      direction.sign * exact_worth(amounts, values, build) <= direction.sign * result.value()
    }
  }

  var worth = Integer.from_int(0)
  for at, amount in amounts {
    invariant every build: List<Size> {
      if are_positive(values) and case.covers(game, build) {
        direction.sign * exact_worth(amounts[..at], values, build) <= direction.sign * worth.value()
      }
    }

    millionths = change_bound(game, amount.changes, case, direction)
    count = amount.plus(millionths)
    prove every build: List<Size> {
      if are_positive(values) and case.covers(game, build) and amount.item < values.size {
        direction.sign * exact_worth(amounts[..at + 1], values, build)
          <= direction.sign * (worth.value() + values[amount.item].value() * count.value())
      }
    } by {
      bound_grows(amounts, at, values, build, direction.sign, worth.value(), millionths.value())
    }

    worth = worth.add(values[amount.item].mul(count))
  }

  worth
}

proof fn bound_grows(
  amounts: [Amount],
  at: Int,
  values: [Integer],
  build: [Size],
  sign: Int,
  worth: Int,
  millionths: Int,
) {
  require sign == 1 or sign == -1
  require 0 <= at < amounts.size, amounts[at].item < values.size, are_positive(values)
  require sign * exact_worth(amounts[..at], values, build) <= sign * worth
  require sign * exact_change(amounts[at].changes, build) <= sign * millionths
  claim sign * exact_worth(amounts[..at + 1], values, build)
    <= sign * (worth + values[amounts[at].item].value() * amounts[at].exact_plus(millionths))

  spec amount = amounts[at]
  prove sign * amount.exact(build) <= sign * amount.exact_plus(millionths)
}

// The same, for what the changes add up to. Of a run of perks that all exclude each other, only the
// strongest is counted. Without that, a glance would seldom settle a game that has such groups.
pub fn change_bound(game: Game, changes: [Change], case: Case, direction: Direction) -> Integer {
  claim every build: List<Size> {
    if case.covers(game, build) {
      direction.sign * exact_change(changes, build) <= direction.sign * result.value()
    }
  }

  var total = Integer.from_int(0), run = List<Size>(), strongest = Integer.from_int(0)
  for at, change in changes {
    invariant direction.sign * strongest.value() >= 0
    invariant every build: List<Size> {
      if case.covers(game, build) {
        direction.sign * exact_change(changes[..at], build)
          <= direction.sign * total.value()
            + if run.any(perk => build.has(perk)) { direction.sign * strongest.value() } else { 0 }
      }
    }

    if case.taken.has(change.perk) {
      total = total.add(change.millionths)
    } else if not case.skipped.has(change.perk) {
      if not run.all(perk => game.perks[change.perk].rivals.has(perk)) {
        total = total.add(strongest)
        run.clear()
        strongest = Integer.from_int(0)
      }

      run.push(change.perk)
      if change.millionths.compare(strongest) == direction.sign { strongest = change.millionths }
    }
  }

  total.add(strongest)
}
