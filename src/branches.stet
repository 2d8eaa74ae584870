// Solves one case of the search, as if a player could pick different perks for each action.
import big { Integer }
import ./cases { Case, Quota, Threshold }
import ./disputes { Dispute, Use }
import ./exploit { Step, makes_loop }
import ./game { Action, Game }
import ./profit { Trade, profitable_trades }
import ./simplex { Solver }
import ./sparse { Entry, Vector }

pub data Loop { steps: List<Step>, build: List<Size> }

// One case of the search, and the work that's been done on it.
pub type Branch {
  case: Case,
  solver: Solver,
  trades: List<Trade?>,  // in the solver's order, with none for each that's been dropped
  // The solver is only told of these when it's next needed, since a loop may end the search first.
  dropped: List<Size> = [],
}

// What the solver says of a case, without splitting it.
pub type Answer = looped(Loop) | values(List<Integer>) | disputed(Threshold)

// The solver starts with no perks but the case's own, and is told of another build for an action
// only when that would spoil its values.
pub fn Branch.new(game: Game, case: Case) -> Branch {
  var branch = Branch { case, solver: Solver.new(game.items.size), trades: [] }
  for action in 0..game.actions.size { branch.add(game, Trade { action, build: copy case.taken }) }
  branch
}

fn Branch.add(edit self, game: Game, trade: Trade) {
  @solver.add(gains(game.actions[trade.action], trade.build))
  @trades.push(trade)
}

// Forgets the action's trades. They come back with its new amounts once they'd make a profit.
pub fn Branch.revise(edit self, action: Size) {
  for at, edit trade in @trades {
    if trade?.action == action {
      @dropped.push(at)
      trade = none
    }
  }
}

// Becomes one half of a split. It keeps the solver's work, apart from the trades that it rules out.
pub fn Branch.narrow(edit self, game: Game, quota: Quota) {
  for at, edit trade in @trades {
    trade = disputes.refit(game, @case, trade else continue, quota)
    if trade is none { @dropped.push(at) }
  }

  @case = @case.within(game, quota)
}

pub fn Branch.solve(edit self, game: Game) -> Answer {
  for at in @dropped { @solver.withdraw(at) }
  @dropped.clear()

  loop {
    match take @solver.solve() {
      :mix(mix) => return @follow_mix(game, mix)
      :values(values) => {
        fresh = profitable_trades(game, values, @case)
        if fresh.is_empty() { return :values(values) }
        for trade in fresh { @add(game, trade) }
      }
    }
  }
}

pub fn gains(action: Action, build: [Size]) -> Vector {
  Vector.new(action.items().map(item => Entry { at: item, number: action.gain(item, build) }))
}

fn Branch.follow_mix(self, game: Game, mix: Vector) -> Answer {
  uses = mix.entries.map(entry => Use {
    trade: @trades[entry.at] else panic("a trade that's dropped isn't made"),
    times: entry.number,
  })

  dispute = Dispute { case: @case, uses, values: @solver.values() }
  if dispute.joint_build(game) is some(build) {
    steps = steps_of(game, uses)
    if makes_loop(game, steps, build) { return :looped(Loop { steps, build }) }
  }

  :disputed(dispute.best_split(game))
}

// Returns one step for each action that the mix uses, in the game's order.
fn steps_of(game: Game, uses: [Use]) -> List<Step> {
  var times = List.filled(game.actions.size, Integer.from_int(0))
  for use in uses {
    action = use.trade.action
    times[action] = times[action].add(use.times)
  }

  var steps = List<Step>()
  for index, action in game.actions {
    if not times[index].is_zero() { steps.push(Step { action, times: times[index] }) }
  }

  steps
}
