// What builds are compared on: a few totals that their perks add up to.
import big { Integer }
import ./amounts { Change, exact_change, total_change }
import ./bounds { Direction, change_bound }
import ./cases { Case }
import ./game { Game }

// One total: what each perk adds to it, and which way the player wants it to go.
pub data Gauge { changes: List<Change>, direction: Direction }

// What some perks add to each gauge, in millionths.
pub type Totals = List<Integer>

// The build does no better for the player than these totals, on any gauge.
pub spec fn is_bound(totals: [Integer], gauges: [Gauge], build: [Size]) -> Bool {
  totals.size >= gauges.size and every at, gauge in gauges {
    gauge.direction.sign * exact_change(gauge.changes, build)
      <= gauge.direction.sign * totals[at].value()
  }
}

// Returns the most that a build in the case could do for each gauge by itself.
pub fn best_totals(game: Game, gauges: [Gauge], case: Case) -> Totals {
  claim every build: List<Size> {
    if case.covers(game, build) { is_bound(result, gauges, build) }
  }

  gauges.map(gauge => change_bound(game, gauge.changes, case, gauge.direction))
}

pub fn totals_of(gauges: [Gauge], build: [Size]) -> Totals {
  claim is_bound(result, gauges, build)

  gauges.map(gauge => total_change(gauge.changes, build))
}

pub spec fn is_sum(sum: [Integer], these: [Integer], those: [Integer]) -> Bool {
  sum.size == these.size and every at, total in sum {
    at < those.size and total.value() == these[at].value() + those[at].value()
  }
}

pub fn added(these: [Integer], those: [Integer]) -> Totals {
  claim is_sum(result, these, those)

  List.filled_by(these.size, at => these[at].add(those[at]))
}

// Each of the whole's perks is in just one of the two parts.
pub spec fn is_split(whole: [Size], one: [Size], other: [Size]) -> Bool {
  every perk: Size {
    Int(whole.has(perk)) == Int(one.has(perk)) + Int(other.has(perk))
  }
}

pub proof fn bounds_add(
  sum: [Integer],
  these: [Integer],
  those: [Integer],
  gauges: [Gauge],
  whole: [Size],
  one: [Size],
  other: [Size],
) {
  require is_sum(sum, these, those), is_split(whole, one, other)
  require is_bound(these, gauges, one), is_bound(those, gauges, other)
  claim is_bound(sum, gauges, whole)
}
