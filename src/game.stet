// A game's economy: its items, its actions, and the perks that change what those cost and yield.
//
// Items, actions and perks are referred to by their positions in the Game's lists. A *build* is a
// list of the perks that a player has taken.
import big { Integer }
import ./amounts { Amount, Rounding }
import ./multiples { Unit }

pub data Game {
  items: List<Text>,
  actions: List<Action>,
  perks: List<Perk>,
  allowances: List<Allowance> = [],  // in the order that the designer would give them up
}

pub data Perk {
  name: Text,
  rivals: List<Size>,           // the perks that it excludes
  like_perks: List<Size> = [],  // the perks that have the same effects, including itself
}

// A recipe, a trade with a vendor or a salvage rule.
pub data Action {
  name: Text,
  costs: List<Amount>,
  yields: List<Amount>,
  tools: List<Amount>,  // needed on top of the costs, but not used up
}

pub table Side | default_rounding: Rounding {
  costs        | :up
  yields       | :down
}

// Where one of the game's costs or yields is.
pub data Place { action: Size, side: Side, at: Size }

// Where a number is written: its line, and the bytes of the file that its digits take up.
pub data Span { line: Int, start: Size, end: Size }

// An amount that a fix may change, where it's written, and the furthest that it may go. Any number
// that it's changed to is a multiple of the unit, and so is the limit, unless that's the written
// number.
pub data Allowance { place: Place, span: Span, limit: Integer, unit: Unit }

pub spec fn Game.is_legal(self, build: [Size]) -> Bool {
  every perk in build {
    perk < @perks.size and every rival in @perks[perk].rivals { not build.has(rival) }
  }
}

pub spec fn exact_total(amounts: [Amount], item: Int, build: [Size]) -> Int {
  amounts.sum(amount => if amount.item == item { amount.exact(build) } else { 0 })
}

// How many of the item a player has to hold to take the action.
pub spec fn Action.exact_need(self, item: Int, build: [Size]) -> Int {
  exact_total(@costs, item, build) + exact_total(@tools, item, build)
}

// How many more of the item a player holds after taking the action.
pub spec fn Action.exact_gain(self, item: Int, build: [Size]) -> Int {
  exact_total(@yields, item, build) - exact_total(@costs, item, build)
}

// Returns true if a player may have all of these perks at once.
pub fn Game.allows(self, build: [Size]) -> Bool {
  claim result == @is_legal(build)

  build.all(perk => perk < @perks.size and not @has_rival(perk, build))
}

// Returns true if the build has a perk that excludes this one.
pub fn Game.has_rival(self, perk: Size, build: [Size]) -> Bool {
  @perks[perk].rivals.any(rival => build.has(rival))
}

pub fn Action.amounts(self, side: Side) -> edit List<Amount> {
  if side is :costs { @costs } else { @yields }
}

pub fn Game.amount(self, place: Place) -> edit Amount {
  @actions[place.action].amounts(place.side)[place.at]
}

fn total(amounts: [Amount], item: Size, build: [Size]) -> Integer {
  claim result.value() == exact_total(amounts, item, build)

  var sum = Integer.from_int(0)
  for amount in amounts {
    if amount.item == item { sum = sum.add(amount.count(build)) }
  }

  sum
}

pub fn Action.need(self, item: Size, build: [Size]) -> Integer {
  claim result.value() == @exact_need(item, build)

  total(@costs, item, build).add(total(@tools, item, build))
}

pub fn Action.gain(self, item: Size, build: [Size]) -> Integer {
  claim result.value() == @exact_gain(item, build)

  total(@yields, item, build).sub(total(@costs, item, build))
}

// Returns each item that the action mentions, once.
pub fn Action.items(self) -> List<Size> {
  var items = List<Size>()
  for amount in @costs { items.push_unique(amount.item) }
  for amount in @yields { items.push_unique(amount.item) }
  for amount in @tools { items.push_unique(amount.item) }
  items
}
