// Small games and helpers that the tests of several modules share.
import big { Integer }
import ./cases { Threshold }
import ./fix
import ./game { Amount, Rounding }
import ./notation

// Three lines in which a gem is bought and sold at these prices, and then any other rules.
pub fn gem_market<Price: Shown>(buy: Price, sell: Price, rules: Str = "") -> Text {
  "items gold, gem\nbuy gem: {buy} gold -> 1 gem\nsell gem: 1 gem -> {sell} gold\n{rules}"
}

// An amount that no perk changes.
pub fn stack(count: Int, item: Size, rounding: Rounding = :down) -> Amount {
  Amount { item, base: Integer.from_int(count), rounding }
}

pub fn having(perk: Size) -> Threshold { Threshold { perks: [perk], least: 1 } }

// Returns the file that --print-fixed would print, or none if there's no fix.
pub fn fixed(file: Str) -> Text? {
  mended = fix.mend(file, notation.read(file))
  if mended.verdict is :clean(_) { mended.file.into_text() } else { none }
}

// Tries this many seeds, and returns how often each outcome came up.
pub fn count_outcomes<E>(seeds: Size, try_seed: fn(u64) -> Text fails E) -> Map<Text, Int> {
  var counts = Map<Text, Int>()
  for seed in 0..seeds { counts.increment(try_seed(u64(seed))) }
  counts
}
