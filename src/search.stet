// Searches every legal build of a game for a loop.
//
// Trying each build would take too long. So the solver is given an easier game, in which a player
// may pick different perks for each action. Values for that game hold for every build. A loop in it
// is real if one build can play it all, and otherwise the search splits on a perk that's in
// dispute.
import big { Integer }
import ./exploit { Exploit, Step, makes_loop, needs_each_perk }
import ./game { Action, Game }
import ./plan
import ./profit { Case, perks_pushing, profitable_build }
import ./simplex { Solver }
import ./sparse { Entry, Vector }
import ./valuation { Valuation }

pub type Verdict = exploit(Exploit) | clean(Valuation)

data Loop { steps: List<Step>, build: List<Size> }

type Finding = looped(Loop) | valued(Valuation)

// An action as one build plays it.
data Trade { action: Size, build: List<Size> }

pub spec fn Verdict.is_true_of(self, game: Game) -> Bool {
  match self {
    :exploit(exploit) => exploit.is_playable(game)
    :clean(valuation) => valuation.proves_clean(game)
  }
}

pub fn judge(game: Game) -> Verdict {
  claim result.is_true_of(game)
  claim if result is :exploit(exploit) {
    exploit.starts_from_least() and needs_each_perk(game, exploit.build)
  }

  match take explore(game, Case {}) {
    :looped(found) => {
      Loop { steps, build } = with_fewest_perks(game, found)
      exploit = plan.arrange(game, plan.shorten(game, steps, build), build)
      if not exploit.passes_check(game) { panic("the exploit that was found can't be played") }
      :exploit(exploit)
    }
    :valued(valuation) => {
      if not valuation.passes_check(game) { panic("the values that were found prove nothing") }
      :clean(valuation)
    }
  }
}

// Drops perks until there's no loop without any one of those left, so that they're all to blame.
fn with_fewest_perks(game: Game, take found: Loop) -> Loop {
  claim needs_each_perk(game, result.build)

  for dropped in found.build {
    build = found.build.filter(perk => perk != dropped)
    if makes_loop(game, found.steps, build) {
      return with_fewest_perks(game, Loop { steps: found.steps, build })
    }

    match take explore(game, Case.only(game, build)) {
      :looped(other) => return with_fewest_perks(game, other)
      :valued(valuation) => if not valuation.rules_out_loops(game, build) {
        panic("the values that were found don't show that a perk is needed")
      }
    }
  }

  found
}

fn explore(game: Game, case: Case) -> Finding {
  var solver = Solver.new(game.items.size), trades = List<Trade>()

  // The solver starts with no perks but the case's own, and is told of another build for an action
  // only when that would spoil its values.
  var fresh = List.filled_by(game.actions.size, action => Trade { action, build: case.taken })
  loop {
    for trade in fresh { solver.add(gains(game.actions[trade.action], trade.build)) }
    trades.extend(fresh)
    match take solver.solve() {
      :mix(mix) => return follow_mix(game, case, trades, mix)
      :values(values) => {
        fresh = profitable_trades(game, values, case)
        if fresh.is_empty() { return :valued(:values(values)) }
      }
    }
  }
}

fn gains(action: Action, build: [Size]) -> Vector {
  Vector.new(action.items().map(item => Entry { at: item, number: action.gain(item, build) }))
}

fn profitable_trades(game: Game, values: [Integer], case: Case) -> List<Trade> {
  var trades = List<Trade>()
  for index, action in game.actions {
    if profitable_build(game, action, values, case) is some(build) {
      trades.push(Trade { action: index, build })
    }
  }

  trades
}

fn follow_mix(game: Game, case: Case, trades: [Trade], mix: Vector) -> Finding {
  used = mix.entries.map(entry => trades[entry.at])
  build = Set.of(used.flat_map(trade => trade.build)).keys().sorted()
  steps = steps_of(game, trades, mix)
  if game.allows(build) and makes_loop(game, steps, build) { return :looped(Loop { steps, build }) }

  perk = disputed_perk(game, used, build)
  if not case.is_open(perk) {
    panic("all of a case's trades agree on the perks that it settles")
  }

  if_taken = match take explore(game, case.taking(game, perk)) {
    :looped(found) => return :looped(found)
    :valued(valuation) => valuation
  }

  match take explore(game, case.skipping(perk)) {
    :looped(found) => :looped(found)
    :valued(if_skipped) => :valued(:split(perk, if_taken, if_skipped))
  }
}

// Returns one step for each action that the mix uses, in the game's order.
fn steps_of(game: Game, trades: [Trade], mix: Vector) -> List<Step> {
  var times = List.filled(game.actions.size, Integer.from_int(0))
  for entry in mix.entries {
    action = trades[entry.at].action
    times[action] = times[action].add(entry.number)
  }

  var steps = List<Step>()
  for index, action in game.actions {
    if not times[index].is_zero() { steps.push(Step { action, times: times[index] }) }
  }

  steps
}

// Returns a perk that one trade relies on, but which excludes or weakens another.
fn disputed_perk(game: Game, used: [Trade], build: [Size]) -> Size {
  build.first_where(perk => {
    game.perks[perk].rivals.any(rival => build.has(rival)) or used.any(trade => {
      not trade.build.has(perk) and perks_pushing(game.actions[trade.action], -1).has(perk)
    })
  }) else panic("with no perk in dispute, one build plays each trade at least as well")
}
