// Small games and helpers that the tests of several modules share.
import big { Integer }
import ./amounts { Amount, Rounding }
import ./cases { Threshold, at_least }
import ./fix
import ./notation

// Three lines in which a gem is bought and sold at these prices, and then any other rules.
pub fn gem_market<Price: Shown>(buy: Price, sell: Price, rules: Str = "") -> Text {
  "items gold, gem\nbuy gem: {buy} gold -> 1 gem\nsell gem: 1 gem -> {sell} gold\n{rules}"
}

// A clean game with no perks, in which a ring is made from ore.
pub const jeweler = """
  items gold, ore, ring, anvil
  buy ore: 9 gold -> 2 ore
  craft ring: 3 ore -> 1 ring; needs 1 anvil
  sell ring: 1 ring -> 12 gold

  """

const ring_shop_file: [u8] = embed "../examples/ring_shop.txt"

// README.md's first game, whose two perks make a loop together.
pub const ring_shop: Text = ring_shop_file.utf8_lossy()

// An amount that no perk changes.
pub fn stack(count: Int, item: Size, rounding: Rounding = :down) -> Amount {
  Amount(item, Integer.from_int(count), rounding)
}

pub fn having(perk: Size) -> Threshold { at_least(1, [perk]) }

// Returns the file that --print-fixed would print, or none if there's no fix.
pub fn fixed(file: Str) -> Text? {
  mended = fix.mend(file, notation.read(file))
  if mended.outcome is :already_clean | :fixed { mended.draft.file.into_text() } else { none }
}

// Tries this many seeds, and returns how often each outcome came up.
pub fn count_outcomes<E>(seeds: Size, try_seed: fn(u64) -> Text fails E) -> Map<Text, Int> {
  var counts = Map<Text, Int>()
  for seed in 0..seeds { counts.increment(try_seed(u64(seed))) }
  counts
}
