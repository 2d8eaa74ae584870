// Finds out which actions can make a profit in a case, without trying every build.
//
// Each action goes through up to three stages, and stops at the first that has an answer:
//
// 1. `glance` (bounds.stet) takes every bonus and no penalty. That's cheap, and settles nearly all
//    actions. It leaves one in doubt if its helpful perks have catches or rivals, or if the case
//    counts perks.
// 2. `best_build` (shortlists.stet) tries a list of the builds that no other beats. The list
//    doesn't depend on the values or the action's numbers, so hundreds of actions can share it. It
//    gives up if the list grows too long.
// 3. `search_alone` (tradeoffs.stet) decides one perk at a time, and always has an answer. It
//    shares no work, but it knows the values, so `may_profit` can rule out a whole branch of it at
//    once.
//
// The last two are built on terms.stet, which weighs an action's amounts, and choices.stet, which
// lists the unbeaten builds. What all three have to prove is defined in prospects.stet.
import big { Integer }
import ./bounds { glance }
import ./cases { Case }
import ./game { Game }
import ./prospects { never_profits }
import ./shortlists { Shortlist, best_build }
import ./tradeoffs { search_alone }

// An action as one build plays it.
pub data Trade { action: Size, build: List<Size> }

// Returns a build in the case for each action that can make a profit.
pub fn profitable_trades(game: Game, values: [Integer], case: Case) -> List<Trade> {
  claim if result.is_empty() {
    every action in game.actions { never_profits(game, action, values, case) }
  }

  var trades = List<Trade>(), known = List<Shortlist>()
  for at, action in game.actions {
    prospect = match take glance(game, action, values, case) {
      :sure(sure) => sure
      :doubtful(_) => best_build(game, action, values, case, edit known)
        else search_alone(game, action, values, case)
    }

    if prospect is :profit(build) { trades.push(Trade { action: at, build }) }
  }

  trades
}
