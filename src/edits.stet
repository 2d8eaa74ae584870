// What a fix changes in a designer's file.
import ./game { Allowance, Game }

// Returns the allowances whose numbers differ in the mended game, in the file's order.
pub fn changed(original: Game, mended: Game) -> List<Allowance> {
  original.allowances
    .filter(
      allowance => mended.amount(allowance.place).base != original.amount(allowance.place).base
    )
    .sorted_by(allowance => allowance.span.start)
}

// Takes the file that the original was read from, and returns it with the mended game's numbers.
// Every other byte stays.
pub fn rewrite(file: [u8], original: Game, mended: Game) -> List<u8> {
  var rewritten = List<u8>(), done = 0
  for allowance in changed(original, mended) {
    rewritten.extend(file[done..allowance.span.start])
    rewritten.extend(mended.amount(allowance.place).base.decimal())
    done = allowance.span.end
  }

  rewritten.extend(file[done..])
  rewritten
}
