// One number in a game's file, and what it comes to once perks have changed it.
import big { Integer }

// How many of one item an action costs, yields or needs.
pub type Amount {
  pub readonly item: Size,
  pub readonly base: Integer,
  pub readonly changes: List<Change>,
  pub readonly rounding: Rounding,
}
  claim every change in @changes {
    change.millionths.value() == change.bonus.exact(@base.value())
  }

// What a perk adds to an amount. The search adds up changes far more often than a base is changed,
// so what the bonus comes to is kept beside it.
pub data Change {
  perk: Size,
  bonus: Bonus,
  millionths: Integer,  // of an item
}

// What an effect such as "+2" or "-12.5%" adds to an amount.
pub type Bonus = items(Integer) | millionths_of_base(Integer)

pub const million = 1_000_000

// To round is to add `bias` millionths and then drop the fraction.
pub table Rounding | bias: Int {
  down             | 0
  nearest          | 500_000
  up               | 999_999
}

pub spec fn Bonus.exact(self, base: Int) -> Int {
  match self {
    :items(count) => count.value() * million
    :millionths_of_base(share) => share.value() * base
  }
}

pub fn Bonus.millionths(self, base: Integer) -> Integer {
  claim result.value() == @exact(base.value())

  match self {
    :items(count) => count.mul_int(million)
    :millionths_of_base(share) => share.mul(base)
  }
}

pub fn Bonus.sign(self) -> Int {
  match self {
    :items(number) | :millionths_of_base(number) => number.sign()
  }
}

pub fn Amount.new(item: Size, take base: Integer, rounding: Rounding) -> Amount {
  Amount { item, base, changes: [], rounding }
}

pub fn Amount.add_bonus(edit self, perk: Size, bonus: Bonus) {
  @changes.push(Change { perk, bonus, millionths: bonus.millionths(@base) })
}

// Makes the amount what it would be if the file had this number.
pub fn Amount.rebase(edit self, base: Integer) {
  @base = base
  for edit change in @changes { change.millionths = change.bonus.millionths(base) }
}

// Puts the changes in the order of these ranks, of which each perk has one.
pub fn Amount.sort_changes(edit self, ranks: [Int]) {
  claim @item == old @item and every build: List<Size> { @exact(build) == (old self).exact(build) }

  @changes.sort_by(change => ranks[change.perk])
}

// The whole number of items that an amount comes to, once this many millionths are added to it.
pub spec fn Amount.exact_plus(self, millionths: Int) -> Int {
  max(0, (@base.value() * million + millionths + @rounding.bias).floor_div(million))
}

pub spec fn exact_change(changes: [Change], build: [Size]) -> Int {
  changes.sum(change => if build.has(change.perk) { change.millionths.value() } else { 0 })
}

pub spec fn Amount.exact(self, build: [Size]) -> Int { @exact_plus(exact_change(@changes, build)) }

pub fn Amount.plus(self, millionths: Integer) -> Integer {
  claim result.value() == @exact_plus(millionths.value())

  total = @base.mul_int(million).add(millionths).add_int(@rounding.bias)
  whole = total.div_rem_floor(Integer.from_int(million)) else panic("a million isn't zero")
  if whole.quotient.sign() < 0 { Integer.from_int(0) } else { whole.quotient }
}

pub fn total_change(changes: [Change], build: [Size]) -> Integer {
  claim result.value() == exact_change(changes, build)

  var millionths = Integer.from_int(0)
  for change in changes {
    if build.has(change.perk) { millionths = millionths.add(change.millionths) }
  }

  millionths
}

pub fn Amount.count(self, build: [Size]) -> Integer {
  claim result.value() == @exact(build)

  @plus(total_change(@changes, build))
}
