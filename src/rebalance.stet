// Chooses the numbers of a fix.
//
// A larger change never helps the player, so an amount can change least when all that are given up
// before it are at their limits. This starts with every amount there, and gives each one back as
// far as it can, from the last to the first. Perks past -100% can break that premise. The result is
// still clean then, since a number is only kept if the game was clean with it.
import big { Integer }
import ./game { Game, Place }
import ./search

// `game` is the written one with every amount at its limit, and has to be clean.
pub fn give_back(written: Game, take game: Game) -> Game {
  for allowance in reverse written.allowances {
    place = allowance.place
    var safe = allowance.limit, unsafe = written.amount(place).base
    if safe == unsafe or is_clean_with(edit game, place, unsafe) { continue }
    while safe.sub(unsafe).abs().to_int() != 1 {
      middle = safe.add(unsafe).shr(1)
      if is_clean_with(edit game, place, middle) { safe = middle } else { unsafe = middle }
    }

    game.amount(place).rebase(safe)
  }

  game
}

fn is_clean_with(edit game: Game, place: Place, number: Integer) -> Bool {
  game.amount(place).rebase(number)
  search.judge(game) is :clean(_)
}
