// A plain model of small games, written from README.md and NOTES.md. It calls none of the program's
// code, and its games use every part of the notation.
import random

// Some names look like another name, a count, a comment or a word of the notation.
pub const items: List<Text> = ["gold", "Sword", "Sword #2", "2 épées +1"]
pub const perks: List<Text> = ["Haggler", "haggler", "Iron Will", "with care", "perk #5"]

const verbs: List<Text> = ["craft", "buy", "sell", "salvage", "gather"]
const labels: List<Text> = ["gather", "weapons", "rare"]  // the tags that have to be declared

// How many of each item, in the order of `items`.
pub type Counts = List<Int>

// An action as one build plays it.
pub data Trade { costs: Counts, yields: Counts, tools: Counts }

pub type Side = costs | yields
pub type Rounding = down | nearest | up
pub type Bonus = flat(Int) | percent(ten_thousandths: Int)

pub data Stack { item: Size, count: Int }

pub data Recipe {
  name: Text,
  tags: List<Text>,
  costs: List<Stack>,
  yields: List<Stack>,
  tools: List<Stack>,
}

pub data Effect {
  perk: Text,
  target: Text,
  tags: List<Text>,
  side: Side,
  bonus: Bonus,
  item: Size?,
  multiples_of: Int? = none,  // the ending of an `adjust` line
}

pub data Toy {
  money: Size,
  recipes: List<Recipe>,
  effects: List<Effect> = [],
  exclusions: List<List<Text>> = [],
  roundings: Map<Side, Rounding> = Map(),
  adjustments: List<Effect> = [],  // in the file's order, and with no perk
}

// An amount that a fix may change.
pub data Leeway { recipe: Size, side: Side, at: Size, line: Int, limit: Int, unit: Int }

// What a game means

fn Recipe.stacks(self, side: Side) -> [Stack] {
  if side is :costs { @costs } else { @yields }
}

fn Recipe.all_tags(self) -> List<Text> { @tags + ["{@name.cut(' ').0}"] }

fn Effect.changes(self, recipe: Recipe, side: Side, item: Size) -> Bool {
  @side == side
    and (@item else item) == item
    and (@target == recipe.name or recipe.all_tags().has(@target))
    and @tags.all(tag => recipe.all_tags().has(tag))
}

fn Toy.count(self, recipe: Recipe, side: Side, stack: Stack, build: [Text]) -> Int {
  whole = 100 * 10_000
  var share = whole, flat = 0
  for effect in @effects {
    if not build.has(effect.perk) or not effect.changes(recipe, side, stack.item) { continue }
    match effect.bonus {
      :flat(count) => flat += count
      :percent(ten_thousandths) => share += ten_thousandths
    }
  }

  against_player: Rounding = if side is :costs { :up } else { :down }
  rounded = match @roundings.get(side) else against_player {
    :down => (stack.count * share).floor_div(whole)
    :nearest => (2 * stack.count * share + whole).floor_div(2 * whole)
    :up => (stack.count * share).ceil_div(whole)
  }

  max(0, rounded + flat)
}

pub fn Toy.trade(self, name: Str, build: [Text]) -> Trade {
  recipe = @recipes.first_where(each => each.name == name) else panic("'{name}' isn't an action")
  nothing = List.filled(items.size, 0)
  var trade = Trade { costs: nothing, yields: nothing, tools: nothing }
  for stack in recipe.costs {
    trade.costs[stack.item] = @count(recipe, :costs, stack, build)
  }

  for stack in recipe.yields {
    trade.yields[stack.item] = @count(recipe, :yields, stack, build)
  }

  for stack in recipe.tools { trade.tools[stack.item] = stack.count }
  trade
}

pub fn Toy.allows(self, build: [Text]) -> Bool {
  @exclusions.all(group => group.count(perk => build.has(perk)) <= 1)
}

// Returns true if the perks have the same effects.
pub fn Toy.are_alike(self, one: Str, other: Str) -> Bool {
  all_builds().all(build => {
    build.has(one) or build.has(other) or @recipes.all(recipe => {
      @trade(recipe.name, build + [one]) == @trade(recipe.name, build + [other])
    })
  })
}

// Returns a game with no perks, in which each action is as this build plays it.
pub fn Toy.fixed_at(self, build: [Text]) -> Toy {
  Toy {
    money: @money,
    recipes: @recipes.map(recipe => Recipe {
      ..recipe,
      costs: recipe.costs.map(stack => Stack {
        ..stack,
        count: @count(recipe, :costs, stack, build),
      }),
      yields: recipe.yields.map(stack => Stack {
        ..stack,
        count: @count(recipe, :yields, stack, build),
      }),
    }),
  }
}

// Returns the amounts that a fix may change in the file that this seed writes, by their rank.
pub fn Toy.leeways(self, seed: u64) -> List<Leeway> {
  sales = Effect {
    perk: "",
    target: "sell",
    tags: [],
    side: :yields,
    bonus: :percent(-1_000_000),
    item: none,
  }

  rules: List<Effect> = if @adjustments.is_empty() { [sales] } else { @adjustments }
  names = @lines(seed).map(line => line.cut(':').0.cut('[').0.words().list().join(" "))
  var ranked = List<(Int, Leeway)>()
  for index, recipe in @recipes {
    line = 1 + (names.find(recipe.name) else panic("'{recipe.name}' isn't in the file"))
    for side in Side.all {
      for at, stack in recipe.stacks(side) {
        last = rules.find_last_where(rule => rule.changes(recipe, side, stack.item)) else continue
        steps = match rules[last].bonus {
          :flat(count) => count.abs()
          :percent(ten_thousandths) => stack.count * ten_thousandths.abs() / 1_000_000
        }

        unit = rules[last].multiples_of else 1
        var limit = if side is :costs { stack.count + steps } else { max(0, stack.count - steps) }
        while limit != stack.count and limit % unit != 0 { limit += (stack.count - limit).sign() }
        ranked.push((last, Leeway { recipe: index, side, at, line, limit, unit }))
      }
    }
  }

  ranked.sorted_by(((rule, leeway)) => (rule, leeway.line, leeway.at)).map(pair => pair.1)
}

pub fn Toy.number(self, leeway: Leeway) -> edit Int {
  if leeway.side is :costs {
    @recipes[leeway.recipe].costs[leeway.at].count
  } else {
    @recipes[leeway.recipe].yields[leeway.at].count
  }
}

// Returns each number that the amount may have, from its written one to its limit.
pub fn Toy.choices(self, leeway: Leeway) -> List<Int> {
  var number = copy @number(leeway)
  var choices: List<Int> = [number]
  while number != leeway.limit {
    number += (leeway.limit - number).sign()
    if number % leeway.unit == 0 { choices.push(number) }
  }

  choices
}

// Returns what the build's percentages of the amount add up to, in ten-thousandths of a percent.
pub fn Toy.percentage(self, leeway: Leeway, build: [Text]) -> Int {
  recipe = @recipes[leeway.recipe]
  item = recipe.stacks(leeway.side)[leeway.at].item
  @effects
    .filter(effect => build.has(effect.perk) and effect.changes(recipe, leeway.side, item))
    .sum(effect => if effect.bonus is :percent(share) { share } else { 0 })
}

// Returns true if perks take more than 100% of the amount, and also add whole items to it.
pub fn Toy.may_backfire(self, leeway: Leeway) -> Bool {
  recipe = @recipes[leeway.recipe]
  item = recipe.stacks(leeway.side)[leeway.at].item
  bonuses = @effects.filter(it => it.changes(recipe, leeway.side, item)).map(it => it.bonus)
  bonuses.sum(bonus => if bonus is :percent(share) { min(share, 0) } else { 0 }) < -1_000_000
    and bonuses.any(bonus => bonus is :flat(count) and count > 0)
}

// Returns every set of perks, whether it's legal or not.
pub fn all_builds() -> List<List<Text>> {
  var builds: List<List<Text>> = [[]]
  for perk in perks { builds.append(builds.map(build => build + [perk])) }
  builds
}

// Drawing a game

// Rounding decides a game with small counts, and percentages decide one with larger counts.
pub fn scale_for(seed: u64) -> Int {
  if seed % 3 == 0 { 1 } else { 8 }
}

// Draws actions that lose a little, so that perks often decide the verdict. They cost a few times
// `scale` of each ingredient.
pub fn Toy.new(seed: u64, scale: Int = 1) -> Toy {
  var rng = random.new(seed)
  var toy = Toy { money: rng.below(items.size), recipes: [] }
  worth = items.map(_ => rng.between(1, 3))
  for index in 0..rng.between(4, 7) {
    var recipe = draw_recipe(edit rng, index, worth, scale)

    // An action that nearly undoes the one before leaves so little room that values depend on
    // perks.
    if index % 2 == 1 and rng.chance(0.8) {
      undone = toy.recipes[index - 1]
      recipe.costs = undone.yields.map(stack => Stack { ..stack, count: 4 * stack.count })
      recipe.yields = undone.costs.map(stack => Stack { ..stack, count: 3 * stack.count })
    }

    toy.recipes.push(recipe)
  }

  is_gentle = rng.chance(0.6)
  for perk in perks {
    for _ in 0..rng.between(1, 3) {
      toy.effects.push(draw_effect(edit rng, perk, toy.recipes, is_gentle))
    }
  }

  for _ in 0..rng.below(6) { toy.exclusions.push(rng.sample(perks, rng.between(2, 5))) }
  for side in Side.all {
    if rng.chance(0.4) { toy.roundings[side] = pick(edit rng, Rounding.all) }
  }

  toy
}

// Draws a game with up to five `adjust` lines, which often overlap.
pub fn Toy.adjustable(seed: u64, scale: Int = 1) -> Toy {
  var toy = Toy(seed, scale), rng = random.stream(seed, 2)
  for _ in 0..rng.below(6) {
    effect = draw_effect(edit rng, "", toy.recipes, true)
    sign = if effect.side is :costs { 1 } else { -1 }
    bonus: Bonus = match rng.below(10) {
      0 => :flat(0)
      1..=4 => :flat(sign * rng.below(8 * scale))
      5..=6 => :percent(sign * 125_000 * rng.below(10))
      else => :percent(sign * rng.below(1_000_000))
    }

    toy.adjustments.push(Effect { ..effect, bonus })
  }

  toy
}

// Draws such a game, in which most `adjust` lines have an ending.
pub fn Toy.with_endings(seed: u64, scale: Int = 1) -> Toy {
  var toy = Toy.adjustable(seed, scale), rng = random.stream(seed, 3)
  for edit effect in toy.adjustments {
    if rng.chance(0.8) {
      effect.multiples_of = pick(edit rng, [1, 2, 3, 4, 5, 5, 7, 10, 25])
    }
  }

  toy
}

// Gives some of the perks the effects of one of the first two, and leaves them their own rivals.
pub fn Toy.with_like_perks(take self, seed: u64) -> Toy {
  var rng = random.stream(seed, 5)

  // The second action often undoes the first, so these make values depend on how many are taken.
  for at, perk in perks[..2] {
    if rng.chance(0.4) { continue }
    @effects.retain(effect => effect.perk != perk)
    for (recipe, side) in [(@recipes[at], Side.yields), (@recipes[1 - at], Side.costs)] {
      bonus = Bonus.percent(10_000 * rng.between(15, 40))
      @effects.push(Effect { perk, target: recipe.name, tags: [], side, bonus, item: none })
    }
  }

  for perk in perks[2..] {
    if rng.chance(0.2) { continue }
    model = pick(edit rng, perks[..2])
    @effects.retain(effect => effect.perk != perk)
    @effects.append(@effects.filter(it => it.perk == model).map(it => Effect { ..it, perk }))
  }

  self
}

// Has a perk leave the amount as it's written, but move it the other way when it's adjusted.
pub fn Toy.turn_around(edit self, leeway: Leeway) { @swap_for_items(leeway, perks[0], 200) }

// Has a perk take this percentage of the amount, and add what that comes to as it's written.
pub fn Toy.swap_for_items(edit self, leeway: Leeway, perk: Str, percent: Int) {
  recipe = @recipes[leeway.recipe]
  stack = recipe.stacks(leeway.side)[leeway.at]
  for bonus in [Bonus.percent(-10_000 * percent), Bonus.flat(stack.count * percent / 100)] {
    @effects.push(Effect {
      perk,
      target: recipe.name,
      tags: [],
      side: leeway.side,
      bonus,
      item: stack.item,
    })
  }
}

fn pick<T: Copy>(edit rng: random.Rng, choices: [T]) -> T { choices[rng.below(choices.size)] }

fn draw_stacks(edit rng: random.Rng, size: Size, low: Int, high: Int) -> List<Stack> {
  chosen = rng.sample(List.filled_by(items.size, item => Size(item)), size)
  chosen.map(item => Stack { item, count: rng.between(low, high) })
}

fn draw_recipe(edit rng: random.Rng, index: Int, worth: [Int], scale: Int) -> Recipe {
  var costs = draw_stacks(edit rng, rng.between(1, 2), 2 * scale, 7 * scale)
  var yields = draw_stacks(edit rng, if rng.chance(0.25) { 2 } else { 1 }, 0, 1)
  spent = costs.sum(stack => stack.count * worth[stack.item])
  yields[0].count = max(1, spent * rng.between(78, 102) / 100 / worth[yields[0].item])
  if index > 1 and rng.chance(0.02) { yields.clear() }
  if index > 1 and rng.chance(0.01) { costs.clear() }

  Recipe {
    name: "{pick(edit rng, verbs)} {items[index % items.size]}{" again".repeat(index / items.size)}",
    tags: rng.sample(labels + ["sell"], rng.below(3)),
    costs,
    yields,
    tools: draw_stacks(edit rng, if rng.chance(0.2) { rng.between(1, 2) } else { 0 }, 1, 2),
  }
}

// Draws an effect that matches at least one amount, and is usually a help. A gentle one is seldom
// enough to make a loop by itself.
fn draw_effect(edit rng: random.Rng, perk: Str, recipes: [Recipe], is_gentle: Bool) -> Effect {
  side = pick(edit rng, Side.all)
  recipe = pick(edit rng, recipes.filter(each => not each.stacks(side).is_empty()))
  sign = if (side is :yields) == rng.chance(0.7) { 1 } else { -1 }
  bonus: Bonus = match rng.below(20) {
    _ if is_gentle => :percent(sign * 10_000 * rng.between(8, 16))
    0..=5 => :flat(sign)
    6..=11 => :percent(sign * 10_000 * rng.below(35))
    12..=14 => :percent(sign * 125_000 * rng.below(5))  // These often leave exactly half an item.
    15..=18 => :percent(sign * rng.below(350_000))
    else => if rng.chance(0.5) { :flat(sign * 9) } else { :percent(sign * 1_500_000) }
  }

  Effect {
    perk,
    target: if rng.chance(0.7) { recipe.name } else { pick(edit rng, recipe.all_tags()) },
    tags: rng.sample(recipe.all_tags(), min(rng.below(3), recipe.all_tags().size)),
    side,
    bonus,
    item: if rng.chance(0.3) { pick(edit rng, recipe.stacks(side)).item } else { none },
  }
}

// Writing a game down

fn bracketed(tags: [Text]) -> Text {
  if tags.is_empty() { "" } else { " [{tags.join(", ")}]" }
}

fn listed(stacks: [Stack]) -> Text {
  if stacks.is_empty() { return "nothing" }
  stacks.map(stack => "{stack.count} {items[stack.item]}").join(", ")
}

fn Recipe.written(self) -> Text {
  needs = if @tools.is_empty() { "" } else { "; needs {listed(@tools)}" }
  "{@name}{bracketed(@tags)}: {listed(@costs)} -> {listed(@yields)}{needs}"
}

fn Bonus.written(self) -> Text {
  match self {
    :flat(count) => "{if count < 0 { "-" } else { "+" }}{count.abs()}"
    :percent(share) => {
      var digits = "{share.abs() / 10_000}.{(share.abs() % 10_000).zero_pad(4)}"
      while digits.ends_with("0") { _ = digits.pop() }
      "{if share < 0 { "-" } else { "+" }}{digits.trim_suffix(".")}%"
    }
  }
}

fn Effect.written(self) -> Text {
  item = @item.map(id => " {items[id]}") else ""
  ending = @multiples_of.map(unit => "; multiples of {unit}") else ""
  "{@target}{bracketed(@tags)} {@side.name} {@bonus.written()}{item}{ending}"
}

// Returns the game's lines in an order that the seed picks, with comments and blank lines.
pub fn Toy.lines(self, seed: u64) -> List<Text> {
  var rng = random.stream(seed, 1)
  var goods = items.filter(item => item != items[@money])
  rng.shuffle(edit goods)

  var lines = @recipes.map(recipe => recipe.written())
  lines.extend([
    "items {goods[0]}, {goods[1]}",
    "tags {labels[0]}",
    "tags {labels[1..].join(", ")}",
  ])
  lines.extend(["", "#craft coin: nothing -> 1 gold", "# exclusive {perks.join(", ")}"])
  for side, rounding in @roundings { lines.push("round {side.name} {rounding.name}") }
  for group in @exclusions { lines.push("exclusive {group.join(", ")}") }
  for perk in perks {
    effects = @effects.filter(effect => effect.perk == perk).map(effect => effect.written())
    if not effects.is_empty() { lines.push("perk {perk}: {effects.join("; ")}") }
  }

  rng.shuffle(edit lines)
  other_items = lines.find_where(line => line.starts_with("items")) else panic("it was just added")
  lines.insert(rng.below(other_items + 1), "items {items[@money]}, {goods[2]}")
  var next = 0
  for effect in @adjustments {
    next = rng.between(next, lines.size)
    lines.insert(next, "adjust {effect.written()}")
    next += 1
  }

  lines.map(line => match rng.below(12) {
    0 => " {line.replace(" ", " \t ")} "
    1 => line.replace(", ", ",").replace("; ", ";").replace(": ", ":").replace(" -> ", "->")
    2 => "{line} # , 9 gold; sell yields +9"
    3 => "{line} # "
    4 => "{line}\r"
    else => line
  })
}

pub fn Toy.written(self, seed: u64) -> Text { @lines(seed).join("\n") }
