// Vectors of whole numbers, most of which are zero.
import big { Integer, Nat }

pub data Entry { at: Size, number: Integer }

// The entries are in order of position, and none of them is zero.
pub type Vector { pub readonly entries: List<Entry> }

// Takes the entries in any order, but only one for each position.
pub fn Vector.new(entries: [Entry]) -> Vector {
  Vector {
    entries: entries.filter(entry => not entry.number.is_zero()).sorted_by(entry => entry.at),
  }
}

pub fn Vector.single(at: Size, number: Int) -> Vector {
  Vector.new([Entry { at, number: Integer.from_int(number) }])
}

// This is quickest when `short` has few entries.
pub fn Vector.dot(self, short: Vector) -> Integer {
  var sum = Integer.from_int(0)
  for wanted in short.entries {
    index = @entries.partition_point(entry => entry.at < wanted.at)
    if @entries.get(index) is some(entry) and entry.at == wanted.at {
      sum = sum.add(entry.number.mul(wanted.number))
    }
  }

  sum
}

pub fn Vector.negated(self) -> Vector {
  Vector { entries: @entries.map(entry => Entry { at: entry.at, number: entry.number.neg() }) }
}

pub fn Vector.sum(self) -> Integer {
  var sum = Integer.from_int(0)
  for entry in @entries { sum = sum.add(entry.number) }
  sum
}

// Returns `left_times * left - right_times * right`, divided by the greatest factor that its
// entries share.
pub fn reduced_difference(
  left_times: Integer,
  left: Vector,
  right_times: Integer,
  right: Vector,
) -> Vector {
  require not left_times.is_zero(), not right_times.is_zero()

  var entries = List<Entry>(), next = 0
  for entry in left.entries {
    while right.entries.get(next) is some(other) and other.at < entry.at {
      entries.push(Entry { at: other.at, number: other.number.mul(right_times).neg() })
      next += 1
    }

    var number = entry.number.mul(left_times)
    if right.entries.get(next) is some(other) and other.at == entry.at {
      number = number.sub(other.number.mul(right_times))
      next += 1
    }

    if not number.is_zero() { entries.push(Entry { at: entry.at, number }) }
  }

  for other in right.entries[next..] {
    entries.push(Entry { at: other.at, number: other.number.mul(right_times).neg() })
  }

  Vector { entries }.reduced()
}

// Divides the entries by the greatest factor that they share.
pub fn Vector.reduced(take self) -> Vector {
  var factor = Nat.zero()
  for entry in @entries {
    factor = factor.gcd(entry.number.magnitude)
    if factor.to_u64() == 1 { return self }
  }

  divisor = factor.to_integer()
  Vector {
    entries: @entries.map(entry => Entry {
      at: entry.at,
      number: exact_quotient(entry.number, divisor),
    }),
  }
}

pub fn exact_quotient(multiple: Integer, factor: Integer) -> Integer {
  claim result.value() * factor.value() == multiple.value()

  division = multiple.div_rem_floor(factor) else panic("a factor isn't zero")
  if not division.remainder.is_zero() { panic("a factor leaves no remainder") }
  take division.quotient
}
