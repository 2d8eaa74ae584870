// Searches every legal build of a game for a loop.
//
// Trying each build would take too long. So the solver is given an easier game, in which a player
// may pick different perks for each action. Values for that game hold for every build. A loop in it
// is real if one build can play it all, and otherwise the search splits on a perk that's in
// dispute.
import big { Integer }
import random
import ./cases { Case, Threshold }
import ./exploit { Exploit, Step, makes_loop, needs_each_perk }
import ./game { Action, Game }
import ./plan
import ./profit { Trade, perks_pushing, profitable_trades }
import ./simplex { Solver }
import ./sparse { Entry, Vector }
import ./valuation { Valuation }

pub type Verdict = exploit(Exploit) | clean(Valuation)

data Loop { steps: List<Step>, build: List<Size> }

type Finding = looped(Loop) | valued(Valuation)

// One case of the search, and the work that's been done on it.
type Branch {
  case: Case,
  solver: Solver,
  trades: List<Trade>,  // all that the solver has been told of, in its order
}

// What the solver says of a case, without splitting it.
type Answer = looped(Loop) | values(List<Integer>) | disputed(perk: Size)

// Looks ahead of the search for a loop. Its seed is fixed, so a game always gets the same report.
type Scout { root: Branch, splits: Int = 0, rng: random.Rng = random.new(0) }

// A look costs about as much as a few splits.
const splits_per_look = 16

pub spec fn Verdict.is_true_of(self, game: Game) -> Bool {
  match self {
    :exploit(exploit) => exploit.is_playable(game)
    :clean(valuation) => valuation.proves_clean(game)
  }
}

pub fn judge(game: Game) -> Verdict {
  claim result.is_true_of(game)
  claim if result is :exploit(exploit) {
    exploit.starts_from_least() and needs_each_perk(game, exploit.build)
  }

  match take explore(game, Case {}) {
    :looped(found) => {
      Loop { steps, build } = with_fewest_perks(game, found)
      exploit = plan.arrange(game, plan.shorten(game, steps, build), build)
      if not exploit.passes_check(game) { panic("the exploit that was found can't be played") }
      :exploit(exploit)
    }
    :valued(valuation) => {
      if not valuation.passes_check(game) { panic("the values that were found prove nothing") }
      :clean(valuation)
    }
  }
}

// Drops perks until there's no loop without any one of those left, so that they're all to blame.
fn with_fewest_perks(game: Game, take found: Loop) -> Loop {
  claim needs_each_perk(game, result.build)

  for dropped in found.build {
    build = found.build.filter(perk => perk != dropped)
    if makes_loop(game, found.steps, build) {
      return with_fewest_perks(game, Loop { steps: found.steps, build })
    }

    match take explore(game, Case.only(game, build)) {
      :looped(other) => return with_fewest_perks(game, other)
      :valued(valuation) => if not valuation.rules_out_loops(game, build) {
        panic("the values that were found don't show that a perk is needed")
      }
    }
  }

  found
}

fn explore(game: Game, case: Case) -> Finding {
  var scout = Scout { root: Branch(game, case) }
  settle(game, copy scout.root, edit scout)
}

// Returns values for all of the branch's builds, or else a loop from anywhere in the search.
fn settle(game: Game, take branch: Branch, edit scout: Scout) -> Finding {
  perk = match take branch.solve(game) {
    :looped(found) => return :looped(found)
    :values(values) => return :valued(:values(values))
    :disputed(disputed) => disputed
  }

  if scout.look(game) is some(found) { return :looped(found) }

  if_taken = match take settle(game, branch.taking(game, perk), edit scout) {
    :looped(found) => return :looped(found)
    :valued(valuation) => valuation
  }

  match take settle(game, branch.skipping(perk), edit scout) {
    :looped(found) => :looped(found)
    :valued(if_skipped) =>
      :valued(:split(Threshold { perks: [perk], least: 1 }, if_taken, if_skipped))
  }
}

// One half of a split may have millions of clean cases, while the other has a plain loop. So now
// and then this follows a random path from the top. It can only find a loop sooner, and has no part
// in a clean verdict.
fn Scout.look(edit self, game: Game) -> Loop? {
  @splits += 1
  if @splits % splits_per_look != 0 { return none }

  _ = @root.solve(game)  // The paths share this work.

  // The odds vary, since a loop may need nearly all of the disputed perks or nearly none.
  odds = @rng.float()
  descend(game, copy @root, odds, edit @rng)
}

// Takes each disputed perk with these odds.
fn descend(game: Game, take branch: Branch, odds: F64, edit rng: random.Rng) -> Loop? {
  match take branch.solve(game) {
    :looped(found) => found
    :values(_) => none
    :disputed(perk) => {
      half = if rng.chance(odds) { branch.taking(game, perk) } else { branch.skipping(perk) }
      descend(game, half, odds, edit rng)
    }
  }
}

// One pass over all of a game's cases, during which the game may change.
pub type Sweep { waiting: List<Branch>, scout: Scout }

pub fn Sweep.new(game: Game) -> Sweep {
  root = Branch(game, Case {})
  Sweep { waiting: [root], scout: Scout { root } }
}

// Goes on until it finds a legal build that has a loop. It stays at that case, and never goes back
// to those that were clean.
pub fn Sweep.next_looping_build(edit self, game: Game) -> List<Size>? {
  while @waiting.size > 0 {
    match take @waiting[@waiting.size - 1].solve(game) {
      :looped(found) => return take found.build
      :values(_) => _ = @waiting.pop()
      :disputed(perk) => {
        if @scout.look(game) is some(found) { return found.build }
        branch = @waiting.remove(@waiting.size - 1)
        @waiting.push(branch.skipping(perk))
        @waiting.push(branch.taking(game, perk))
      }
    }
  }

  none
}

// Call this for each action whose amounts have changed.
pub fn Sweep.revise(edit self, game: Game, action: Size) {
  @scout.root.revise(game, action)
  for edit branch in @waiting { branch.revise(game, action) }
}

// The solver starts with no perks but the case's own, and is told of another build for an action
// only when that would spoil its values.
fn Branch.new(game: Game, case: Case) -> Branch {
  var branch = Branch { case, solver: Solver.new(game.items.size), trades: [] }
  for action in 0..game.actions.size { branch.add(game, Trade { action, build: copy case.taken }) }
  branch
}

fn Branch.add(edit self, game: Game, trade: Trade) {
  @solver.add(gains(game.actions[trade.action], trade.build))
  @trades.push(trade)
}

fn Branch.revise(edit self, game: Game, action: Size) {
  for at, trade in @trades {
    if trade.action == action { @solver.withdraw(at) }
  }

  @add(game, Trade { action, build: copy @case.taken })
}

fn Branch.taking(self, game: Game, perk: Size) -> Branch {
  @narrowed(@case.taking(game, perk), trade => spoils(game, perk, trade))
}

fn Branch.skipping(self, perk: Size) -> Branch {
  @narrowed(@case.skipping(perk), trade => trade.build.has(perk))
}

// Each half of a split keeps the solver's work, apart from the trades that it rules out.
fn Branch.narrowed(self, case: Case, is_ruled_out: fn(Trade) -> Bool) -> Branch {
  var solver = copy @solver
  for at, trade in @trades {
    if is_ruled_out(trade) { solver.withdraw(at) }
  }

  Branch { case, solver, trades: copy @trades }
}

fn Branch.solve(edit self, game: Game) -> Answer {
  loop {
    match take @solver.solve() {
      :mix(mix) => return @follow_mix(game, mix)
      :values(values) => {
        fresh = profitable_trades(game, values, @case)
        if fresh.is_empty() { return :values(values) }
        for trade in fresh { @add(game, trade) }
      }
    }
  }
}

pub fn gains(action: Action, build: [Size]) -> Vector {
  Vector.new(action.items().map(item => Entry { at: item, number: action.gain(item, build) }))
}

fn Branch.follow_mix(self, game: Game, mix: Vector) -> Answer {
  used = mix.entries.map(entry => @trades[entry.at])
  build = Set.of(used.flat_map(trade => trade.build)).keys().sorted()
  steps = steps_of(game, @trades, mix)
  if game.allows(build) and makes_loop(game, steps, build) { return :looped(Loop { steps, build }) }

  perk = build.first_where(each => used.any(trade => spoils(game, each, trade)))
    else panic("with no perk in dispute, one build plays each trade at least as well")

  if not @case.is_open(perk) {
    panic("all of a case's trades agree on the perks that it settles")
  }

  :disputed(perk)
}

// Returns one step for each action that the mix uses, in the game's order.
fn steps_of(game: Game, trades: [Trade], mix: Vector) -> List<Step> {
  var times = List.filled(game.actions.size, Integer.from_int(0))
  for entry in mix.entries {
    action = trades[entry.at].action
    times[action] = times[action].add(entry.number)
  }

  var steps = List<Step>()
  for index, action in game.actions {
    if not times[index].is_zero() { steps.push(Step { action, times: times[index] }) }
  }

  steps
}

// Returns true if the perk excludes one that the trade relies on, or would weaken it.
fn spoils(game: Game, perk: Size, trade: Trade) -> Bool {
  game.perks[perk].rivals.any(rival => trade.build.has(rival))
    or (not trade.build.has(perk) and perks_pushing(game.actions[trade.action], -1).has(perk))
}
