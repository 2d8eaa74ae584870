// Round numbers. An amount may keep its written number, or move to a multiple of its unit.
import big { Integer }

// The 5 in "multiples of 5".
pub type Unit = Integer where it.sign() > 0

pub fn is_multiple(number: Integer, unit: Unit) -> Bool {
  claim result == (number.value().floor_mod(unit.value()) == 0)

  at_or_below(number, unit).compare(number) == 0
}

// Returns the furthest multiple on the way to the limit, or the written number if there's none.
pub fn furthest(written: Integer, limit: Integer, unit: Unit) -> Integer {
  spec start = written.value()
  spec end = limit.value()
  claim min(start, end) <= result.value() <= max(start, end)
  claim result.value() == start or result.value().floor_mod(unit.value()) == 0
  claim every count: Int {
    not (result.value() < count * unit.value() <= end)
      and not (end <= count * unit.value() < result.value())
  }

  direction = limit.compare(written)
  multiple = if direction > 0 { at_or_below(limit, unit) } else { at_or_above(limit, unit) }
  if multiple.compare(written) == direction { multiple } else { written }
}

// Returns the middle one of the multiples that are strictly between two numbers, in either order.
pub fn midway(one: Integer, other: Integer, unit: Unit) -> Integer? {
  spec least = min(one.value(), other.value())
  spec most = max(one.value(), other.value())
  claim if result is some(middle) {
    least < middle.value() < most and middle.value().floor_mod(unit.value()) == 0
  } else {
    every count: Int { not (least < count * unit.value() < most) }
  }

  (low, high) = if one.compare(other) < 0 { (one, other) } else { (other, one) }
  (first, last) = (at_or_above(low.add_int(1), unit), at_or_below(high.sub_int(1), unit))
  if first.compare(last) > 0 { return none }
  at_or_below(first.add(last).shr(1), unit)
}

fn at_or_below(number: Integer, unit: Unit) -> Integer {
  claim result.value() == number.value().floor_div(unit.value()) * unit.value()

  division = number.div_rem_floor(unit) else panic("a unit isn't zero")
  division.quotient.mul(unit)
}

fn at_or_above(number: Integer, unit: Unit) -> Integer { at_or_below(number.neg(), unit).neg() }
