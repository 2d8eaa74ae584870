// Decides, in exact arithmetic, whether some mix of trades gains something and loses nothing. A
// trade is a vector of how much of each item it gains. Either there's such a mix, or there are
// positive values under which no trade makes a profit (Ville's theorem).
//
// This is the revised simplex method, on this problem: start with one of each item, and make any
// fraction of any trade, so as to end with as many items as possible. If there's no limit to that,
// the direction of growth is the mix. Otherwise the dual solution gives the values.
import big { Integer }
import ./sparse { Entry, Vector, exact_quotient, reduced_difference }

pub type Outcome =
  | mix(Vector)            // how many times to make each trade
  | values(List<Integer>)  // what each item is worth

// An unknown: how many of an item are left at the end, or how many times a trade is made.
type Variable = stock(Size) | trade(Size)

// A variable of the basis, with a positive multiple of its row in the basis's inverse. Only ratios
// within a row matter, so the row is kept as the smallest whole numbers that will do.
data Row { variable: Variable, inverse: Vector }

pub type Solver {
  trades: List<Vector>,
  rough_trades: List<List<(Size, F64)>>,  // the same, as floats
  rows: List<Row>,
  // The dual solution: each item's value, and then the denominator that they share. An item's stock
  // can enter the basis if the item is worth less than 1, and a trade can if it makes a profit.
  duals: Vector,
}

pub fn Solver.new(item_count: Size) -> Solver {
  Solver {
    trades: [],
    rough_trades: [],
    rows: List.filled_by(item_count, item => Row {
      variable: :stock(item),
      inverse: Vector.single(item, 1),
    }),
    duals: Vector.new(List.filled_by(item_count + 1, at => Entry {
      at,
      number: Integer.from_int(1),
    })),
  }
}

// Trades are numbered as they're added. The next `solve` goes on from where the last one stopped.
pub fn Solver.add(edit self, take trade: Vector) {
  require (trade.entries.last()?.at else -1) < @rows.size

  @rough_trades.push(trade.entries.map(entry => (entry.at, rough(entry.number))))
  @trades.push(trade)
}

// Forbids a trade. The others keep their numbers, and the next `solve` goes on from close by.
pub fn Solver.withdraw(edit self, trade: Size) {
  // While the trade is being made, keep more of an item in stock so as to make less of it.
  while @rows.find_where(row => row.variable == :trade(trade)) is some(at) {
    item = @rows[at].inverse.entries.first_where(entry => entry.number.sign() > 0)?.at
      else panic("no variable is below zero, so its row has a positive entry")

    rates = @rates(:stock(item))
    @pivot(:stock(item), @leaving(rates) else panic("the trade falls, so it's a limit"), rates)
  }

  @trades[trade] = Vector.new([])
  @rough_trades[trade].clear()
}

// Puts other gains in a trade's place.
pub fn Solver.replace(edit self, trade: Size, take gains: Vector) {
  // If the old trade is being made, the new one takes over first. They're usually so alike that
  // this spares the many pivots of doing without either.
  successor = @trades.size
  @add(gains)
  if @rows.any(row => row.variable == :trade(trade)) {
    rates = @rates(:trade(successor))
    if @leaving(rates) is some(leaving) { @pivot(:trade(successor), leaving, rates) }
  }

  @withdraw(trade)
  _ = @trades.swap_remove(trade)
  _ = @rough_trades.swap_remove(trade)
  if edit @rows.first_where(row => row.variable == :trade(successor)) is some(row) {
    row.variable = :trade(trade)
  }
}

pub fn Solver.solve(edit self) -> Outcome {
  while @entering() is some(variable) {
    rates = @rates(variable)
    leaving = @leaving(rates) else return :mix(@direction(variable, rates))
    @pivot(variable, leaving, rates)
  }

  :values(@values())
}

// Returns the values that the solver has reached. Under them, a mix that it has just found makes a
// profit, though they needn't be positive.
pub fn Solver.values(self) -> List<Integer> {
  var values = List.filled(@rows.size + 1, Integer.from_int(0))
  for entry in @duals.entries { values[entry.at] = entry.number }
  values.truncate(@rows.size)
  values
}

// The variable's coefficients in "stock - gains = 1" for each item, and then minus its weight in
// the objective. Its product with the duals is negative if raising it would help.
fn Solver.column(self, variable: Variable) -> Vector {
  match variable {
    :stock(item) => Vector.new([
      Entry { at: item, number: Integer.from_int(1) },
      Entry { at: @rows.size, number: Integer.from_int(-1) },
    ])
    :trade(trade) => @trades[trade].negated()
  }
}

// Returns how fast each row's variable falls as this one is raised.
fn Solver.rates(self, variable: Variable) -> List<Integer> {
  column = @column(variable)
  @rows.map(row => row.inverse.dot(column))
}

fn Solver.helps(self, variable: Variable) -> Bool { @duals.dot(@column(variable)).sign() < 0 }

// Returns a variable that it would help to raise, if there is one.
fn Solver.entering(self) -> Variable? {
  if @most_promising() is some(variable) and @helps(variable) { return variable }
  for item in 0..@rows.size {
    if @helps(:stock(item)) { return :stock(item) }
  }

  for trade in 0..@trades.size {
    if @helps(:trade(trade)) { return :trade(trade) }
  }

  none
}

// Guesses at the trade with the best profit for its size, which saves many pivots. Floats only
// steer the search: a poor guess costs time, and can't change the answer.
fn Solver.most_promising(self) -> Variable? {
  var values = List.filled(@rows.size + 1, 0.0)
  for entry in @duals.entries { values[entry.at] = rough(entry.number) }

  var best: Variable? = none, best_margin = 0.0
  for trade, gains in @rough_trades {
    var profit = 0.0, turnover = 0.0
    for (item, gain) in gains {
      profit += gain * values[item]
      turnover += (gain * values[item]).abs()
    }

    margin = profit / turnover
    if margin > best_margin { (best, best_margin) = (:trade(trade), margin) }
  }

  best
}

fn rough(number: Integer) -> F64 { number.to_float() else F64(number.sign()) * F64.infinity() }

// Returns the row whose variable reaches zero first, given how fast each one falls.
fn Solver.leaving(self, rates: [Integer]) -> Size? {
  var first: Size? = none
  for row, rate in rates {
    if rate.sign() <= 0 { continue }
    if first is some(other)
        and not is_sooner(@rows[row].inverse, rate, @rows[other].inverse, rates[other]) {
      continue
    }

    first = row
  }

  first
}

// A row's variable stands at the sum of the row, since we start with one of each item. Ties are
// common, and breaking them by the rows' first difference is what stops the method from cycling.
fn is_sooner(row: Vector, rate: Integer, other_row: Vector, other_rate: Integer) -> Bool {
  order = row.sum().mul(other_rate).compare(other_row.sum().mul(rate))
  if order != 0 { return order < 0 }
  difference = reduced_difference(other_rate, row, rate, other_row)
  first = difference.entries.first() else panic("the rows of an inverse are independent")
  first.number.sign() < 0
}

fn Solver.pivot(edit self, entering: Variable, leaving: Size, rates: [Integer]) {
  pivot_row = @rows[leaving].inverse
  for index, edit row in @rows {
    if index != leaving and not rates[index].is_zero() {
      row.inverse = reduced_difference(rates[leaving], row.inverse, rates[index], pivot_row)
    }
  }

  loss = @duals.dot(@column(entering))
  if not loss.is_zero() {
    @duals = reduced_difference(rates[leaving], @duals, loss, pivot_row)
  }

  @rows[leaving].variable = entering
}

// Returns how the trades grow along with a variable that nothing limits, in the smallest whole
// numbers.
fn Solver.direction(self, entering: Variable, rates: [Integer]) -> Vector {
  var fractions = List<(Size, Integer, Integer)>(), common = Integer.from_int(1)
  if entering is :trade(trade) { fractions.push((trade, common, common)) }
  for index, row in @rows {
    if row.variable is :trade(trade) and not rates[index].is_zero() {
      scale = row.inverse.dot(@column(row.variable))
      fractions.push((trade, rates[index].neg(), scale))
      common = common.mul(scale)
    }
  }

  Vector.new(fractions.map(((trade, numerator, denominator)) => {
    Entry { at: trade, number: numerator.mul(exact_quotient(common, denominator)) }
  })).reduced()
}
