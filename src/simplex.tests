fn vector(numbers: [Int]) -> Vector {
  Vector.new(List.filled_by(numbers.size, at => Entry {
    at,
    number: Integer.from_int(numbers[at]),
  }))
}

fn solver_for(item_count: Size, trades: [List<Int>]) -> Solver {
  var solver = Solver.new(item_count)
  for trade in trades { solver.add(vector(trade)) }
  solver
}

fn outcome(trades: [List<Int>]) -> Outcome {
  var solver = solver_for(trades[0].size, trades)
  solver.solve()
}

fn small(number: Integer) -> Int { number.to_int() else panic("too large for this test") }

// A mix and values can't both exist, so an outcome that stands up is the right one.
fn expect_to_stand_up(found: Outcome, item_count: Size, trades: [List<Int>]) {
  match found {
    :mix(mix) => {
      gains = List.filled_by(item_count, item => {
        mix.entries.sum(entry => small(entry.number) * trades[entry.at][item])
      })

      expect mix.entries.all(entry => entry.number.sign() > 0)
      expect gains.all(gain => gain >= 0) and gains.any(gain => gain > 0)
    }
    :values(values) => {
      expect values.size == item_count and values.all(value => value.sign() > 0)
      for trade in trades {
        expect List.filled_by(item_count, item => trade[item] * small(values[item])).sum() <= 0
      }
    }
  }
}

test "a mix comes in the smallest whole numbers" {
  expect outcome([[-4, 2, 0], [0, -3, 1], [7, 0, -1]]) == :mix(vector([3, 2, 2]))
}

test "a loop that only breaks even has values" {
  expect outcome([[-4, 2, 0], [0, -3, 1], [6, 0, -1]])
    == :values([1, 2, 6].map(value => Integer.from_int(value)))
}

test "a margin that a float would lose is found" {
  price = 1_000_000_000_000_000_000
  expect outcome([[-price, 1], [price + 1, -1]]) is :mix(_)
  expect outcome([[-price, 1], [price, -1]]) is :values(_)
}

test "numbers beyond any float are still exact" {
  price = Integer.from_int(10).pow(400)
  for extra in [0, 1] {
    var solver = Solver.new(2)
    solver.add(Vector.new([
      Entry { at: 0, number: price.neg() },
      Entry { at: 1, number: Integer.from_int(1) },
    ]))
    solver.add(Vector.new([
      Entry { at: 0, number: price.add_int(extra) },
      Entry { at: 1, number: Integer.from_int(-1) },
    ]))
    expect solver.solve()
      == if extra == 1 { :mix(vector([1, 1])) } else { :values([Integer.from_int(1), price]) }
  }
}

test "a gain that's always paid for with something else isn't a loop" {
  expect outcome([[100, -1]]) is :values(_)
}

test "every three trades of -1, 0 or 1 of three items" {
  trades = List.filled_by(27, n => List.filled_by(3, item => n / 3.pow(item) % 3 - 1))
  for first in 0..27 {
    for second in 0..first {
      for third in 0..second {
        chosen = [trades[first], trades[second], trades[third]]
        expect_to_stand_up(outcome(chosen), 3, chosen)
      }
    }
  }
}

type Gain = Int where -9 <= it <= 5

test "the outcome stands up as trades are added" (drawn: List<[Gain; 5]>) {
  trades = drawn.map(trade => trade.map(gain => Int(gain)))
  var solver = Solver.new(5)
  for index, trade in trades {
    solver.add(vector(trade))
    expect_to_stand_up(solver.solve(), 5, trades[..index + 1])
  }
}

test "the outcome stands up as trades are withdrawn" (drawn: List<[Gain; 5]>, order: List<u8>) {
  var trades = drawn.map(trade => trade.map(gain => Int(gain)))
  if trades.is_empty() { return }
  var solver = solver_for(5, trades)
  _ = solver.solve()
  for number in order {
    at = Int(number) % trades.size
    solver.withdraw(at)
    trades[at] = List.filled(5, 0)

    // Sometimes several go at once.
    if number < 192 { expect_to_stand_up(solver.solve(), 5, trades) }
  }
}

test "a loop is gone once one of its trades is withdrawn" {
  var solver = solver_for(3, [[-4, 2, 0], [0, -3, 1], [7, 0, -1], [6, 0, -1]])
  expect solver.solve() is :mix(_)
  solver.withdraw(2)
  expect solver.solve() == :values([1, 2, 6].map(value => Integer.from_int(value)))
}

test "the outcome stands up as trades are replaced" (
  drawn: List<[Gain; 5]>,
  replacements: List<(u8, [Gain; 5])>,
) {
  var trades = drawn.map(trade => trade.map(gain => Int(gain)))
  if trades.is_empty() { return }
  var solver = solver_for(5, trades)
  for (number, gains) in replacements {
    at = Int(number) % trades.size
    trades[at] = gains.map(gain => Int(gain))
    solver.replace(at, vector(trades[at]))
    if number < 192 { expect_to_stand_up(solver.solve(), 5, trades) }
  }
}
