// Searches every legal build of a game for a loop.
//
// Trying each build would take too long. So the solver is given an easier game, in which a player
// may pick different perks for each action. Values for that game hold for every build. A loop in it
// is real if one build can play it all, and otherwise the search splits on a perk that's in
// dispute, or on how many a player has of some like perks.
//
// branches.stet solves one case, walk.stet goes through them all, and this makes a verdict of that.
import ./branches { Loop }
import ./cases { Case }
import ./exploit { Exploit, makes_loop, needs_each_perk }
import ./game { Game }
import ./plan
import ./valuation { Valuation }
import ./walk { Walk }

pub type Verdict = exploit(Exploit) | clean(Valuation)

type Finding = looped(Loop) | valued(Valuation)

pub spec fn Verdict.is_true_of(self, game: Game) -> Bool {
  match self {
    :exploit(exploit) => exploit.is_playable(game)
    :clean(valuation) => valuation.proves_clean(game)
  }
}

pub fn judge(game: Game) -> Verdict {
  claim result.is_true_of(game)
  claim if result is :exploit(exploit) {
    exploit.starts_from_least() and needs_each_perk(game, exploit.build)
  }

  match take explore(game, Case {}) {
    :looped(found) => {
      Loop { steps, build } = with_fewest_perks(game, found)
      exploit = plan.arrange(game, plan.shorten(game, steps, build), build)
      if not exploit.passes_check(game) { panic("the exploit that was found can't be played") }
      :exploit(exploit)
    }
    :valued(valuation) => {
      if not valuation.passes_check(game) { panic("the values that were found prove nothing") }
      :clean(valuation)
    }
  }
}

// Drops perks until there's no loop without any one of those left, so that they're all to blame.
fn with_fewest_perks(game: Game, take found: Loop) -> Loop {
  claim needs_each_perk(game, result.build)

  for dropped in found.build {
    build = found.build.filter(perk => perk != dropped)
    if makes_loop(game, found.steps, build) {
      return with_fewest_perks(game, Loop { steps: found.steps, build })
    }

    match take explore(game, Case.only(game, build)) {
      :looped(other) => return with_fewest_perks(game, other)
      :valued(valuation) => if not valuation.rules_out_loops(game, build) {
        panic("the values that were found don't show that a perk is needed")
      }
    }
  }

  found
}

fn explore(game: Game, case: Case) -> Finding {
  var walk = Walk(game, case)
  settle(game, edit walk)
}

// Returns values for all the builds of the walk's next case, or else a loop from anywhere in the
// walk.
fn settle(game: Game, edit walk: Walk) -> Finding {
  threshold = match take walk.step(game) {
    :looped(found) => return :looped(found)
    :values(values) => return :valued(:values(values))
    :disputed(disputed) => disputed
  }

  if_met = match take settle(game, edit walk) {
    :looped(found) => return :looped(found)
    :valued(valuation) => valuation
  }

  match take settle(game, edit walk) {
    :looped(found) => :looped(found)
    :valued(if_missed) => :valued(:split(threshold, if_met, if_missed))
  }
}
