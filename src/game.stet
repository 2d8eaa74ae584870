// A game's economy: its items, its actions, and the perks that change what those cost and yield.
//
// Items, actions and perks are referred to by their positions in the Game's lists. A *build* is a
// list of the perks that a player has taken.
import big { Integer }
import ./multiples { Unit }

pub data Game {
  items: List<Text>,
  actions: List<Action>,
  perks: List<Perk>,
  allowances: List<Allowance> = [],  // in the order that the designer would give them up
}

pub data Perk {
  name: Text,
  rivals: List<Size>,     // the perks that it excludes
  kind: List<Size> = [],  // the perks that have the same effects, including itself
}

// A recipe, a trade with a vendor or a salvage rule.
pub data Action {
  name: Text,
  costs: List<Amount>,
  yields: List<Amount>,
  tools: List<Amount>,  // needed on top of the costs, but not used up
}

// How many of one item an action costs, yields or needs.
pub data Amount {
  item: Size,
  base: Integer,
  changes: List<Change> = [],
  rounding: Rounding = :down,
}

// What a perk adds to an amount.
pub data Change {
  perk: Size,
  bonus: Bonus,
  millionths: Integer,  // of an item, which is what the bonus comes to at the amount's base
}

// What an effect such as "+2" or "-12.5%" adds to an amount.
pub type Bonus = items(Integer) | millionths_of_base(Integer)

pub table Side | default_rounding: Rounding {
  costs        | :up
  yields       | :down
}

// Where one of the game's costs or yields is.
pub data Place { action: Size, side: Side, at: Size }

// An amount that a fix may change, the line that it's written on, and the furthest that it may go.
// Any number that it's changed to is a multiple of the unit, and so is the limit, unless that's the
// written number.
pub data Allowance { place: Place, line: Int, limit: Integer, unit: Unit }

pub const million = 1_000_000

// To round is to add `bias` millionths and then drop the fraction.
pub table Rounding | bias: Int {
  down             | 0
  nearest          | 500_000
  up               | 999_999
}

pub spec fn Game.is_legal(self, build: [Size]) -> Bool {
  every perk in build {
    perk < @perks.size and every rival in @perks[perk].rivals { not build.has(rival) }
  }
}

// The whole number of items that an amount comes to, once this many millionths are added to it.
pub spec fn Amount.exact_plus(self, millionths: Int) -> Int {
  max(0, (@base.value() * million + millionths + @rounding.bias).floor_div(million))
}

pub spec fn exact_change(changes: [Change], build: [Size]) -> Int {
  changes.sum(change => if build.has(change.perk) { change.millionths.value() } else { 0 })
}

pub spec fn Amount.exact(self, build: [Size]) -> Int { @exact_plus(exact_change(@changes, build)) }

pub spec fn exact_total(amounts: [Amount], item: Int, build: [Size]) -> Int {
  amounts.sum(amount => if amount.item == item { amount.exact(build) } else { 0 })
}

// How many of the item a player has to hold to take the action.
pub spec fn Action.exact_need(self, item: Int, build: [Size]) -> Int {
  exact_total(@costs, item, build) + exact_total(@tools, item, build)
}

// How many more of the item a player holds after taking the action.
pub spec fn Action.exact_gain(self, item: Int, build: [Size]) -> Int {
  exact_total(@yields, item, build) - exact_total(@costs, item, build)
}

// Returns true if a player may have all of these perks at once.
pub fn Game.allows(self, build: [Size]) -> Bool {
  claim result == @is_legal(build)

  build.all(perk => perk < @perks.size and not @perks[perk].rivals.any(rival => build.has(rival)))
}

// The two lists have the same items, and the same counts of them under every build.
pub spec fn are_alike(these: [Amount], those: [Amount]) -> Bool {
  these.size == those.size and every at, amount in these {
    amount.item == those[at].item
      and every build: List<Size> { amount.exact(build) == those[at].exact(build) }
  }
}

pub spec fn Action.is_like(self, other: Action) -> Bool {
  @name == other.name
    and are_alike(@costs, other.costs)
    and are_alike(@yields, other.yields)
    and @tools == other.tools
}

// Puts the changes of perks that exclude each other side by side, which lets src/profit.stet bound
// them tightly.
pub fn Game.group_rivals(edit self) {
  // The verdict is checked against the game that this leaves, so it has to be the same game.
  claim @items == old @items and @perks == old @perks and @actions.size == (old @actions).size
  claim every at, action in @actions { action.is_like((old @actions)[at]) }

  leaders = List.filled_by(@perks.size, perk => min(perk, @perks[perk].rivals.min() else perk))
  for edit action in @actions {
    sort_changes(edit action.costs, leaders)
    sort_changes(edit action.yields, leaders)
  }
}

fn sort_changes(edit amounts: List<Amount>, leaders: [Int]) {
  claim are_alike(amounts, old amounts)

  for edit amount in amounts { amount.changes.sort_by(change => leaders[change.perk]) }
}

// What all of a perk's effects add to one amount, whatever its base is.
data NetBonus { place: Place, items: Integer, share: Integer }

// Tells each perk which ones have the same effects, however those are worded or ordered.
pub fn Game.find_kinds(edit self) {
  claim @actions == old @actions and @perks.size == (old @perks).size

  var effects = @perks.map(_ => List<NetBonus>())
  for index, action in @actions {
    for side in Side.all {
      for at, amount in action.amounts(side) {
        place = Place { action: index, side, at }
        for change in amount.changes { add_bonus(edit effects[change.perk], place, change.bonus) }
      }
    }
  }

  var kinds = Map<List<NetBonus>, List<Size>>()
  for perk, own in effects { kinds.get_or_insert(own, []).push(perk) }
  for _, kind in kinds {
    for perk in kind { @perks[perk].kind = kind }
  }
}

fn add_bonus(edit effects: List<NetBonus>, place: Place, bonus: Bonus) {
  if effects.last()?.place != place {
    effects.push(NetBonus { place, items: Integer.from_int(0), share: Integer.from_int(0) })
  }

  edit net = effects[effects.size - 1]
  match bonus {
    :items(count) => net.items = net.items.add(count)
    :millionths_of_base(share) => net.share = net.share.add(share)
  }
}

pub fn Action.amounts(self, side: Side) -> edit List<Amount> {
  if side is :costs { @costs } else { @yields }
}

pub fn Game.amount(self, place: Place) -> edit Amount {
  @actions[place.action].amounts(place.side)[place.at]
}

// Makes the amount what it would be if the file had this number.
pub fn Amount.rebase(edit self, base: Integer) {
  @base = base
  for edit change in @changes { change.millionths = change.bonus.millionths(base) }
}

pub spec fn Bonus.exact(self, base: Int) -> Int {
  match self {
    :items(count) => count.value() * million
    :millionths_of_base(share) => share.value() * base
  }
}

pub fn Bonus.millionths(self, base: Integer) -> Integer {
  claim result.value() == @exact(base.value())

  match self {
    :items(count) => count.mul_int(million)
    :millionths_of_base(share) => share.mul(base)
  }
}

// What the amount would come to if the file had this number.
spec fn Amount.exact_at(self, base: Int, build: [Size]) -> Int {
  max(
    0,
    (base * million + exact_bonuses(@changes, base, build) + @rounding.bias).floor_div(million),
  )
}

spec fn exact_bonuses(changes: [Change], base: Int, build: [Size]) -> Int {
  changes.sum(change => if build.has(change.perk) { change.bonus.exact(base) } else { 0 })
}

// Returns true if the build's percentages of the amount add up to below -100%.
pub fn Amount.may_backfire(self, build: [Size]) -> Bool {
  claim result == (exact_bonuses(@changes, 1, build) - exact_bonuses(@changes, 0, build) < -million)

  // Otherwise, a larger number in the file never comes to fewer items.
  claim every low: Integer {
    every high: Integer {
      if not result and low.value() <= high.value() {
        @exact_at(low.value(), build) <= @exact_at(high.value(), build)
      }
    }
  }

  var share = Integer.from_int(million)
  for at, change in @changes {
    invariant share.value()
      == million + exact_bonuses(@changes[..at], 1, build) - exact_bonuses(@changes[..at], 0, build)
    invariant every base: Integer {
      base.value() * million + exact_bonuses(@changes[..at], base.value(), build)
        == base.value() * share.value() + exact_bonuses(@changes[..at], 0, build)
    }

    if build.has(change.perk) and change.bonus is :millionths_of_base(more) {
      share = share.add(more)
    }
  }

  share.sign() < 0
}

pub fn Bonus.sign(self) -> Int {
  match self {
    :items(number) | :millionths_of_base(number) => number.sign()
  }
}

// Returns the furthest that a number may move, in whole steps, with this as its limit.
pub fn Bonus.limit(self, base: Integer) -> Integer {
  spec allowed = @exact(base.value())
  spec moved = (result.value() - base.value()) * million
  claim result.value() >= 0

  // It never oversteps, and one more step would, or else would go below zero.
  claim if base.value() >= 0 {
    if allowed >= 0 {
      0 <= moved <= allowed < moved + million
    } else {
      allowed <= moved <= 0 and (moved - million < allowed or result.value() == 0)
    }
  }

  steps = @millionths(base).div_rem_truncated(Integer.from_int(million))
    else panic("a million isn't zero")

  limit = base.add(steps.quotient)
  if limit.sign() < 0 { Integer.from_int(0) } else { limit }
}

pub fn Amount.plus(self, millionths: Integer) -> Integer {
  claim result.value() == @exact_plus(millionths.value())

  total = @base.mul_int(million).add(millionths).add_int(@rounding.bias)
  whole = total.div_rem_floor(Integer.from_int(million)) else panic("a million isn't zero")
  if whole.quotient.sign() < 0 { Integer.from_int(0) } else { whole.quotient }
}

pub fn total_change(changes: [Change], build: [Size]) -> Integer {
  claim result.value() == exact_change(changes, build)

  var millionths = Integer.from_int(0)
  for change in changes {
    if build.has(change.perk) { millionths = millionths.add(change.millionths) }
  }

  millionths
}

pub fn Amount.count(self, build: [Size]) -> Integer {
  claim result.value() == @exact(build)

  @plus(total_change(@changes, build))
}

fn total(amounts: [Amount], item: Size, build: [Size]) -> Integer {
  claim result.value() == exact_total(amounts, item, build)

  var sum = Integer.from_int(0)
  for amount in amounts {
    if amount.item == item { sum = sum.add(amount.count(build)) }
  }

  sum
}

pub fn Action.need(self, item: Size, build: [Size]) -> Integer {
  claim result.value() == @exact_need(item, build)

  total(@costs, item, build).add(total(@tools, item, build))
}

pub fn Action.gain(self, item: Size, build: [Size]) -> Integer {
  claim result.value() == @exact_gain(item, build)

  total(@yields, item, build).sub(total(@costs, item, build))
}

// Returns each item that the action mentions, once.
pub fn Action.items(self) -> List<Size> {
  var items = List<Size>()
  for amount in @costs { items.push_unique(amount.item) }
  for amount in @yields { items.push_unique(amount.item) }
  for amount in @tools { items.push_unique(amount.item) }
  items
}
