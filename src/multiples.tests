fn whole(number: Int) -> Integer { Integer.from_int(number) }

// Returns the multiples from `low` to `high`, with both ends.
fn listed(low: Int, high: Int, unit: Int) -> List<Int> {
  List.filled_by(max(0, high - low + 1), at => low + at).filter(number => number % unit == 0)
}

test "zero is a multiple of anything" {
  expect is_multiple(whole(0), whole(each(1, 5, 1000)))
  expect is_multiple(whole(45), whole(5)) and not is_multiple(whole(each(1, 44, 46)), whole(5))
}

test "a number goes as far as the last multiple, and never the wrong way" {
  for unit in 1..8 {
    for written in 0..20 {
      for limit in 0..20 {
        last = if limit < written {
          listed(limit, written, unit).first()
        } else {
          listed(written, limit, unit).last()
        }

        expect furthest(whole(written), whole(limit), whole(unit)) == whole(last else written)
      }
    }
  }
}

test "the multiples between two numbers are halved, whether or not those are round" {
  for unit in 1..8 {
    for low in 0..20 {
      for high in low..20 {
        between = listed(low + 1, high - 1, unit)
        middle = between.get((between.size - 1) / 2).map(number => whole(number))
        expect midway(whole(low), whole(high), whole(unit)) == middle
        expect midway(whole(high), whole(low), whole(unit)) == middle
      }
    }
  }
}
