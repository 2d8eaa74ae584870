// Searches every legal build of a game for a loop.
//
// Trying each build would take too long. So the solver is given an easier game, in which a player
// may pick different perks for each action. Values for that game hold for every build. A loop in it
// is real if one build can play it all, and otherwise the search splits on a perk that's in
// dispute, or on how many a player has of some like perks.
import big { Integer }
import random
import ./cases { Case, Quota, Threshold, opposite }
import ./disputes { Dispute, Use }
import ./exploit { Exploit, Step, makes_loop, needs_each_perk }
import ./game { Action, Game }
import ./plan
import ./profit { Trade, profitable_trades }
import ./simplex { Solver }
import ./sparse { Entry, Vector }
import ./valuation { Valuation }

pub type Verdict = exploit(Exploit) | clean(Valuation)

data Loop { steps: List<Step>, build: List<Size> }

type Finding = looped(Loop) | valued(Valuation)

// One case of the search, and the work that's been done on it.
type Branch {
  case: Case,
  solver: Solver,
  trades: List<Trade?>,  // in the solver's order, with none for each that it has withdrawn
}

// What the solver says of a case, without splitting it.
type Answer = looped(Loop) | values(List<Integer>) | disputed(Threshold)

// Looks ahead of the search for a loop. Its seed is fixed, so a game always gets the same report.
type Scout { root: Branch, splits: Int = 0, rng: random.Rng = random.new(0) }

// A look costs about as much as a few splits.
const splits_per_look = 16

pub spec fn Verdict.is_true_of(self, game: Game) -> Bool {
  match self {
    :exploit(exploit) => exploit.is_playable(game)
    :clean(valuation) => valuation.proves_clean(game)
  }
}

pub fn judge(game: Game) -> Verdict {
  claim result.is_true_of(game)
  claim if result is :exploit(exploit) {
    exploit.starts_from_least() and needs_each_perk(game, exploit.build)
  }

  match take explore(game, Case {}) {
    :looped(found) => {
      Loop { steps, build } = with_fewest_perks(game, found)
      exploit = plan.arrange(game, plan.shorten(game, steps, build), build)
      if not exploit.passes_check(game) { panic("the exploit that was found can't be played") }
      :exploit(exploit)
    }
    :valued(valuation) => {
      if not valuation.passes_check(game) { panic("the values that were found prove nothing") }
      :clean(valuation)
    }
  }
}

// Drops perks until there's no loop without any one of those left, so that they're all to blame.
fn with_fewest_perks(game: Game, take found: Loop) -> Loop {
  claim needs_each_perk(game, result.build)

  for dropped in found.build {
    build = found.build.filter(perk => perk != dropped)
    if makes_loop(game, found.steps, build) {
      return with_fewest_perks(game, Loop { steps: found.steps, build })
    }

    match take explore(game, Case.only(game, build)) {
      :looped(other) => return with_fewest_perks(game, other)
      :valued(valuation) => if not valuation.rules_out_loops(game, build) {
        panic("the values that were found don't show that a perk is needed")
      }
    }
  }

  found
}

fn explore(game: Game, case: Case) -> Finding {
  var scout = Scout { root: Branch(game, case) }
  settle(game, copy scout.root, edit scout)
}

// Returns values for all of the branch's builds, or else a loop from anywhere in the search.
fn settle(game: Game, take branch: Branch, edit scout: Scout) -> Finding {
  threshold = match take branch.solve(game) {
    :looped(found) => return :looped(found)
    :values(values) => return :valued(:values(values))
    :disputed(disputed) => disputed
  }

  if scout.look(game) is some(found) { return :looped(found) }

  if_met = match take settle(game, branch.within(game, threshold), edit scout) {
    :looped(found) => return :looped(found)
    :valued(valuation) => valuation
  }

  match take settle(game, branch.within(game, opposite(threshold)), edit scout) {
    :looped(found) => :looped(found)
    :valued(if_missed) => :valued(:split(threshold, if_met, if_missed))
  }
}

// One half of a split may have millions of clean cases, while the other has a plain loop. So now
// and then this follows a random path from the top. It can only find a loop sooner, and has no part
// in a clean verdict.
fn Scout.look(edit self, game: Game) -> Loop? {
  @splits += 1
  if @splits % splits_per_look != 0 { return none }

  _ = @root.solve(game)  // The paths share this work.

  // The odds vary, since a loop may need nearly all of the disputed perks or nearly none.
  odds = @rng.float()
  descend(game, copy @root, odds, edit @rng)
}

// Takes the half that has more perks with these odds.
fn descend(game: Game, take branch: Branch, odds: F64, edit rng: random.Rng) -> Loop? {
  match take branch.solve(game) {
    :looped(found) => found
    :values(_) => none
    :disputed(threshold) => {
      half = if rng.chance(odds) {
        branch.within(game, threshold)
      } else {
        branch.within(game, opposite(threshold))
      }

      descend(game, half, odds, edit rng)
    }
  }
}

// One pass over all of a game's cases, during which the game may change.
pub type Sweep { waiting: List<Branch>, scout: Scout }

pub fn Sweep.new(game: Game) -> Sweep {
  root = Branch(game, Case {})
  Sweep { waiting: [root], scout: Scout { root } }
}

// Goes on until it finds a legal build that has a loop. It stays at that case, and never goes back
// to those that were clean.
pub fn Sweep.next_looping_build(edit self, game: Game) -> List<Size>? {
  while @waiting.size > 0 {
    match take @waiting[@waiting.size - 1].solve(game) {
      :looped(found) => return take found.build
      :values(_) => _ = @waiting.pop()
      :disputed(threshold) => {
        if @scout.look(game) is some(found) { return found.build }
        branch = @waiting.remove(@waiting.size - 1)
        @waiting.push(branch.within(game, opposite(threshold)))
        @waiting.push(branch.within(game, threshold))
      }
    }
  }

  none
}

// Call this for each action whose amounts have changed. Its trades are forgotten, and come back
// with their new amounts once they'd make a profit.
pub fn Sweep.revise(edit self, action: Size) {
  @scout.root.revise(action)
  for edit branch in @waiting { branch.revise(action) }
}

// The solver starts with no perks but the case's own, and is told of another build for an action
// only when that would spoil its values.
fn Branch.new(game: Game, case: Case) -> Branch {
  var branch = Branch { case, solver: Solver.new(game.items.size), trades: [] }
  for action in 0..game.actions.size { branch.add(game, Trade { action, build: copy case.taken }) }
  branch
}

fn Branch.add(edit self, game: Game, trade: Trade) {
  @solver.add(gains(game.actions[trade.action], trade.build))
  @trades.push(trade)
}

fn Branch.revise(edit self, action: Size) {
  for at, edit trade in @trades {
    if trade?.action == action {
      @solver.withdraw(at)
      trade = none
    }
  }
}

// Each half of a split keeps the solver's work, apart from the trades that it rules out.
fn Branch.within(self, game: Game, quota: Quota) -> Branch {
  var solver = copy @solver
  trades = @trades.map(trade => disputes.refit(game, @case, try trade, quota))
  for at, trade in trades {
    if trade is none and @trades[at] is not none { solver.withdraw(at) }
  }

  Branch { case: @case.within(game, quota), solver, trades }
}

fn Branch.solve(edit self, game: Game) -> Answer {
  loop {
    match take @solver.solve() {
      :mix(mix) => return @follow_mix(game, mix)
      :values(values) => {
        fresh = profitable_trades(game, values, @case)
        if fresh.is_empty() { return :values(values) }
        for trade in fresh { @add(game, trade) }
      }
    }
  }
}

pub fn gains(action: Action, build: [Size]) -> Vector {
  Vector.new(action.items().map(item => Entry { at: item, number: action.gain(item, build) }))
}

fn Branch.follow_mix(self, game: Game, mix: Vector) -> Answer {
  uses = mix.entries.map(entry => Use {
    trade: @trades[entry.at] else panic("a trade that's withdrawn isn't made"),
    times: entry.number,
  })

  dispute = Dispute { case: @case, uses, values: @solver.values() }
  if dispute.joint_build(game) is some(build) {
    steps = steps_of(game, uses)
    if makes_loop(game, steps, build) { return :looped(Loop { steps, build }) }
  }

  :disputed(dispute.best_split(game))
}

// Returns one step for each action that the mix uses, in the game's order.
fn steps_of(game: Game, uses: [Use]) -> List<Step> {
  var times = List.filled(game.actions.size, Integer.from_int(0))
  for use in uses {
    action = use.trade.action
    times[action] = times[action].add(use.times)
  }

  var steps = List<Step>()
  for index, action in game.actions {
    if not times[index].is_zero() { steps.push(Step { action, times: times[index] }) }
  }

  steps
}
