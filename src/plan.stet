// Makes a loop fit to play: cuts its counts down, puts its steps in order, and works out what the
// player has to start with.
import big { Integer }
import ./exploit { Exploit, Step, gain, least_start }
import ./game { Game }

// The first item that a game declares is its money.
pub const money = 0

// How long to look for smaller counts. If that isn't enough, the exact ones are kept.
const max_passes = 10_000

// An exact mix balances its ingredients to the last item, which can take astronomical counts. This
// looks for a loop that's no longer, gains the same items, and may leave some ingredients over. It
// starts from nothing, and keeps making more of whatever is short.
pub fn shorten(game: Game, exact: [Step], build: [Size]) -> List<Step> {
  var steps = exact.map(step => Step { ..step, times: Integer.from_int(0) })
  var surplus =
    List.filled_by(game.items.size, item => { Integer.from_int(-gain(exact, item, build).sign()) })

  for _ in 0..max_passes {
    if surplus.all(count => count.sign() >= 0) {
      return steps.filter(step => not step.times.is_zero())
    }

    for item in 0..surplus.size {
      if surplus[item].sign() >= 0 { continue }
      (at, more) = top_up(steps, exact, item, surplus[item].neg(), build)
      edit step = steps[at]
      step.times = step.times.add(more)
      for changed in step.action.items() {
        surplus[changed] = surplus[changed].add(more.mul(step.action.gain(changed, build)))
      }
    }
  }

  exact
}

// Returns which step to take more often for an item that's short, and by how many times. It never
// goes past the exact mix.
fn top_up(
  steps: [Step],
  exact: [Step],
  item: Size,
  missing: Integer,
  build: [Size],
) -> (Size, Integer) {
  for at, step in steps {
    if not step.action.yields.any(amount => amount.item == item) { continue }
    made = step.action.gain(item, build)
    room = exact[at].times.sub(step.times)
    if made.sign() <= 0 or room.is_zero() { continue }
    wanted = missing.div_rounded(made, :ceiling) else panic("it makes some")
    return (at, if wanted.compare(room) < 0 { wanted } else { room })
  }

  panic("the exact mix makes enough of every item")
}

pub fn arrange(game: Game, take unordered: List<Step>, build: [Size]) -> Exploit {
  claim result.starts_from_least() and result.build == build

  steps = in_order(game, unordered, build)
  inventory = List.filled_by(game.items.size, item => least_start(steps, item, build))
  Exploit { build, inventory, steps }
}

// Any order is playable with a large enough inventory. This looks for one that needs only money and
// tools, by always taking next the step that the player is closest to affording.
fn in_order(game: Game, take unordered: List<Step>, build: [Size]) -> List<Step> {
  is_made = List.filled_by(game.items.size, item => {
    unordered.any(step => step.action.gain(item, build).sign() > 0)
  })

  var waiting = unordered, steps = List<Step>()
  var held = List.filled(game.items.size, Integer.from_int(0))
  while waiting.find_min_by(step => shortfall(step, held, is_made, build)) is some(next) {
    step = waiting.remove(next)
    for item in step.action.items() {
      held[item] = held[item].add(missing_for(step, item, held, build)).add(step.gain(item, build))
    }

    steps.push(step)
  }

  steps
}

fn missing_for(step: Step, item: Size, held: [Integer], build: [Size]) -> Integer {
  missing = step.need(item, build).sub(held[item])
  if missing.sign() > 0 { missing } else { Integer.from_int(0) }
}

// Returns roughly how many goods the player lacks for the step, and then how much money. What no
// step makes isn't counted, since it has to be brought whatever the order.
fn shortfall(step: Step, held: [Integer], is_made: [Bool], build: [Size]) -> (F64, F64) {
  var goods = 0.0, cash = 0.0
  for item in step.action.items() {
    if not is_made[item] { continue }
    missing = missing_for(step, item, held, build).to_float() else F64.infinity()
    if item == money { cash += missing } else { goods += missing }
  }

  (goods, cash)
}
