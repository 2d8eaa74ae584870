import ./notation { read }
import ./toy { Toy }

fn at_limits(take game: Game) -> Game {
  for allowance in copy game.allowances { game.amount(allowance.place).rebase(allowance.limit) }
  game
}

test "a file is rewritten with nothing changed but its numbers" {
  rules = "\r\nitems a-, 7, >b\nadjust sell yields -1 7\nadjust sell costs +991 >b\n\n"
  before = "\u{feff}sell 7 [buy, craft]:007 a-,\t09  >b->010 a- , 010 7;needs 10 7 # -> 1, 10 7"
  after = "\u{feff}sell 7 [buy, craft]:007 a-,\t1000  >b->010 a- , 9 7;needs 10 7 # -> 1, 10 7"
  game = read(before + rules)
  expect rewrite(before + rules, game, game).into_text() == before + rules
  expect rewrite(before + rules, game, at_limits(game)).into_text() == after + rules
}

test "a drawn game with new numbers is the one that its rewritten file has" (seed: u64) {
  var model = Toy.adjustable(seed, each(1, 1_000_000))
  file = model.written(seed)
  for leeway in model.leeways(seed) { model.number(leeway) = leeway.limit }

  mended = at_limits(read(file))
  expect rewrite(file, read(file), mended).into_text() == model.written(seed)
  expect mended.actions == read(model.written(seed)).actions
}
