// What a fix is, and the check that each one has to pass before it's printed.
import big { Integer }
import ./amounts { Amount }
import ./edits
import ./exploit { Exploit }
import ./game { Game, Place, Side }
import ./limits { may_backfire }
import ./multiples
import ./notation
import ./rebalance { Rebalancer }
import ./search { Verdict }

pub type Outcome =
  | already_clean
  | fixed
  | ruled_out  // No fix is within the limits.
  | in_doubt   // None was found, but perks past -100% may let a smaller change do.

// A designer's file with new numbers, the game that it describes, and that game's verdict.
pub data Draft { file: List<u8>, game: Game, verdict: Verdict }

// If no fix was found, the draft has every amount at its limit.
pub data Mended { outcome: Outcome, draft: Draft }

// Takes a file, and the game that was read from it.
pub fn mend(file: [u8], game: Game) -> Mended {
  spec draft = result.draft
  claim draft.game == notation.read(draft.file) and draft.verdict.is_true_of(draft.game)
  claim changes_only_as_allowed(game, draft.game)
  claim (result.outcome is :already_clean | :fixed) == (draft.verdict is :clean(_))

  as_written = with_numbers(file, game, game)
  if as_written.verdict is :clean(_) {
    return Mended { outcome: :already_clean, draft: as_written }
  }

  var limited = copy game
  for allowance in game.allowances { limited.amount(allowance.place).rebase(allowance.limit) }
  at_limits = with_numbers(file, game, limited)
  if at_limits.verdict is :exploit(exploit) {
    outcome: Outcome = if is_ruled_out(game, at_limits.game, exploit) {
      :ruled_out
    } else {
      :in_doubt
    }

    return Mended { outcome, draft: at_limits }
  }

  var rebalancer = Rebalancer(game)
  while rebalancer.sweep() {
    fixed = with_numbers(file, game, rebalancer.game)
    if fixed.verdict is :clean(_) { return Mended { outcome: :fixed, draft: fixed } }
  }

  panic("a sweep finds a loop in a game that has one")
}

// Takes the exploit that's left with every amount at its limit. Its steps are a loop under any
// smaller changes too, so there's no fix, unless its perks turn one of those changes around.
fn is_ruled_out(original: Game, at_limits: Game, exploit: Exploit) -> Bool {
  not original.allowances.any(allowance => {
    amount = original.amount(allowance.place)
    allowance.limit != amount.base
      and exploit.steps.any(step => step.action == at_limits.actions[allowance.place.action])
      and may_backfire(amount, exploit.build)
  })
}

// The new file is read and judged afresh, so its verdict is the one that a plain run would give.
fn with_numbers(file: [u8], original: Game, proposed: Game) -> Draft {
  claim result.game == notation.read(result.file) and result.verdict.is_true_of(result.game)
  claim changes_only_as_allowed(original, result.game)

  rewritten = edits.rewrite(file, original, proposed)
  game = notation.read(rewritten) catch _ { panic("only the file's numbers were changed") }
  if not passes_check(original, game) { panic("the fix that was found isn't allowed") }
  Draft { file: rewritten, game, verdict: search.judge(game) }
}

// The games differ only in amounts that may be adjusted. Each new number is a multiple of its unit,
// and isn't past its limit.
pub spec fn changes_only_as_allowed(game: Game, mended: Game) -> Bool {
  mended.items == game.items
    and mended.perks == game.perks
    and mended.actions.size == game.actions.size
    and every index, action in game.actions {
      mended.actions[index].name == action.name
        and mended.actions[index].tools == action.tools
        and are_allowed(game, index, :costs, action.costs, mended.actions[index].costs)
        and are_allowed(game, index, :yields, action.yields, mended.actions[index].yields)
    }
}

spec fn are_allowed(
  game: Game,
  action: Int,
  side: Side,
  before: [Amount],
  after: [Amount],
) -> Bool {
  after.size == before.size and every at, amount in before {
    differs_only_in_base(amount, after[at])
      and (after[at].base.value() == amount.base.value() or any allowance in game.allowances {
        allowance.place.action == action
          and allowance.place.side == side
          and allowance.place.at == at
          and is_between(amount.base.value(), after[at].base.value(), allowance.limit.value())
          and after[at].base.value().floor_mod(allowance.unit.value()) == 0
      })
  }
}

spec fn is_between(written: Int, number: Int, limit: Int) -> Bool {
  min(written, limit) <= number <= max(written, limit)
}

spec fn differs_only_in_base(before: Amount, after: Amount) -> Bool {
  after.item == before.item
    and after.rounding == before.rounding
    and after.changes.size == before.changes.size
    and every at, change in before.changes {
      after.changes[at].perk == change.perk and after.changes[at].bonus == change.bonus
    }
}

fn passes_check(game: Game, mended: Game) -> Bool {
  claim result == changes_only_as_allowed(game, mended)

  if mended.items != game.items or mended.perks != game.perks { return false }
  if mended.actions.size != game.actions.size { return false }
  for index, action in game.actions {
    other = mended.actions[index]
    if other.name != action.name or other.tools != action.tools { return false }
    if not side_passes(game, index, :costs, action.costs, other.costs) { return false }
    if not side_passes(game, index, :yields, action.yields, other.yields) { return false }
  }

  true
}

fn side_passes(game: Game, action: Size, side: Side, before: [Amount], after: [Amount]) -> Bool {
  claim result == are_allowed(game, action, side, before, after)

  if after.size != before.size { return false }
  for at, amount in before {
    if not has_same_rules(amount, after[at]) { return false }
    if not may_move(game, Place { action, side, at }, amount.base, after[at].base) { return false }
  }

  true
}

fn has_same_rules(before: Amount, after: Amount) -> Bool {
  claim result == differs_only_in_base(before, after)

  if after.item != before.item or after.rounding != before.rounding { return false }
  if after.changes.size != before.changes.size { return false }
  for at, change in before.changes {
    if after.changes[at].perk != change.perk or after.changes[at].bonus != change.bonus {
      return false
    }
  }

  true
}

fn may_move(game: Game, place: Place, written: Integer, number: Integer) -> Bool {
  direction = number.compare(written)
  direction == 0 or game.allowances.any(allowance => {
    allowance.place == place
      and number.compare(allowance.limit) != direction
      and multiples.is_multiple(number, allowance.unit)
  })
}
