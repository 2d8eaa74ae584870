// Puts a loop's steps in order, and works out what the player has to start with.
import big { Integer }
import ./exploit { Exploit, Step }
import ./game { Game }

// The first item that a game declares is its money.
pub const money = 0

// Any order is playable with a large enough inventory. This looks for one that needs only money and
// tools, by always taking next the step that the player is closest to affording.
pub fn arrange(game: Game, take unordered: List<Step>, build: [Size]) -> Exploit {
  is_made = List.filled_by(game.items.size, item => {
    unordered.any(step => step.action.gain(item, build).sign() > 0)
  })

  var waiting = unordered, steps = List<Step>()
  var inventory = List.filled(game.items.size, Integer.from_int(0)), held = copy inventory
  while waiting.find_min_by(step => shortfall(step, held, is_made, build)) is some(next) {
    step = waiting.remove(next)
    for item in step.action.items() {
      missing = missing_for(step, item, held, build)
      inventory[item] = inventory[item].add(missing)
      held[item] = held[item].add(missing).add(step.gain(item, build))
    }

    steps.push(step)
  }

  Exploit { build, inventory, steps }
}

fn missing_for(step: Step, item: Size, held: [Integer], build: [Size]) -> Integer {
  missing = step.need(item, build).sub(held[item])
  if missing.sign() > 0 { missing } else { Integer.from_int(0) }
}

// Returns roughly how many goods the player lacks for the step, and then how much money. What no
// step makes isn't counted, since it has to be brought whatever the order.
fn shortfall(step: Step, held: [Integer], is_made: [Bool], build: [Size]) -> (F64, F64) {
  var goods = 0.0, cash = 0.0
  for item in step.action.items() {
    if not is_made[item] { continue }
    missing = missing_for(step, item, held, build).to_float() else F64.infinity()
    if item == money { cash += missing } else { goods += missing }
  }

  (goods, cash)
}
