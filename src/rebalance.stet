// Chooses the numbers of a fix.
//
// A larger change never helps the player. So an amount has to change if there's a loop even when
// all that are given up before it are at their limits. This starts from the written numbers, and
// only changes an amount as far as such a loop forces it to. Once the game is clean, no better fix
// is left. Loops are closed for one build at a time, since that costs far less than judging the
// whole game for each number that's tried.
//
// Perks past -100% can break the premise, and then the fix may not be the best. It's still reached,
// since each build moves some amount toward its limit and leaves those that rank after it alone.
import big { Integer }
import random
import ./bounds { perks_pushing }
import ./branches { gains }
import ./cases { Case }
import ./game { Allowance, Game, Place }
import ./multiples
import ./simplex { Solver }
import ./sparse { Vector }
import ./walk { Walk }

pub type Rebalancer {
  written: Game,
  pub readonly game: Game,    // with the numbers that are chosen so far
  witnesses: List<Witness?>,  // one for each allowance whose amount has changed
  rng: random.Rng = random.new(0),
}

// The loop that there would be if an amount changed by one step less. A step leads to the next
// number that the amount may have, which is its written one or a multiple of its unit.
data Witness { actions: List<Size>, build: List<Size> }

// A game as one build plays it, with a solver that's kept as its numbers change.
type Trial { game: Game, build: List<Size>, solver: Solver }

// The game has to be clean with every amount at its limit.
pub fn Rebalancer.new(game: Game) -> Rebalancer {
  Rebalancer { written: game, game, witnesses: List.filled(game.allowances.size, none) }
}

// Closes the loops in each case in turn, and returns false if there were none. An amount can get
// some of its change back on the way, which may open a loop in a case that was already passed.
pub fn Rebalancer.sweep(edit self) -> Bool {
  var walk = Walk(@game, Case {}), has_changed = false
  while not walk.is_finished() {
    :looped(found) = walk.step(@game) else continue
    for action in @close_loops(filled_out(@game, found.build, edit @rng)) { walk.revise(action) }
    has_changed = true
  }

  has_changed
}

// Adds perks that have no catch, so that one build shows many loops.
fn filled_out(game: Game, take build: List<Size>, edit rng: random.Rng) -> List<Size> {
  harmful = Set.of(game.actions.flat_map(action => perks_pushing(action, :down)))
  var perks = List.filled_by(game.perks.size, perk => Size(perk))
  rng.shuffle(edit perks)
  for perk in perks {
    if not harmful.has(perk) and not game.has_rival(perk, build) { build.push_unique(perk) }
  }

  build
}

// Puts amounts at their limits until this build has no loop, and then gives each one back as far as
// it can, from the last to the first. Returns the actions that changed.
fn Rebalancer.close_loops(edit self, build: [Size]) -> Set<Size> {
  var trial = Trial(@game, build, _ => true), changed = Set<Size>()
  if trial.stubborn_loop(@witnesses.size) is not none { panic("the game is clean at its limits") }

  for rank, allowance in reverse @written.allowances {
    place = allowance.place
    var wanted = copy @game.amount(place).base

    // A change to the loop that held this amount back may call for another number.
    if @witnesses[rank] is some(witness) and witness.actions.any(action => changed.has(action)) {
      var replay = Trial(trial.game, witness.build, action => witness.actions.has(action))
      replay.set(place, allowance.limit)
      @witnesses[rank] = replay.move_toward(rank, @written.amount(place).base)
      wanted = replay.game.amount(place).base
    }

    if trial.move_toward(rank, wanted) is some(witness) { @witnesses[rank] = witness }
    number = trial.game.amount(place).base
    if number != @game.amount(place).base {
      @game.amount(place).rebase(number)
      _ = changed.add(place.action)
    }
  }

  if changed.is_empty() { panic("a build that has a loop calls for some change") }
  changed
}

// The solver's trades are numbered as the game's actions are.
fn Trial.new(game: Game, build: [Size], is_played: fn(Size) -> Bool) -> Trial {
  var solver = Solver.new(game.items.size)
  for at, action in game.actions {
    solver.add(if is_played(at) { gains(action, build) } else { Vector.new([]) })
  }

  Trial { game, build, solver }
}

fn Trial.set(edit self, place: Place, number: Integer) {
  @game.amount(place).rebase(number)
  @solver.replace(place.action, gains(@game.actions[place.action], @build))
}

// Moves an amount as close to the wanted number as loops allow, by bisection. If it stops short,
// this returns the loop that's in the way.
fn Trial.move_toward(edit self, rank: Size, wanted: Integer) -> Witness? {
  Allowance { place, unit, .. } = copy @game.allowances[rank]
  var safe = copy @game.amount(place).base, unsafe = copy wanted
  if safe == wanted { return none }

  @set(place, wanted)
  var witness = try @stubborn_loop(rank)
  while multiples.midway(safe, unsafe, unit) is some(middle) {
    @set(place, middle)
    if @stubborn_loop(rank) is some(found) {
      (unsafe, witness) = (middle, found)
    } else {
      safe = middle
    }
  }

  @set(place, safe)
  witness
}

// Returns a loop that stays when all the amounts before this rank are at their limits. They're only
// put there as loops come up that use them, which leaves most of them alone.
fn Trial.stubborn_loop(edit self, rank: Size) -> Witness? {
  while @solver.solve() is :mix(mix) {
    actions = mix.entries.map(entry => entry.at)
    spare = @game.allowances[..rank].first_where(each => {
      actions.has(each.place.action) and @game.amount(each.place).base != each.limit
    }) else return Witness { actions, build: @build }

    @set(spare.place, spare.limit)
  }

  none
}
