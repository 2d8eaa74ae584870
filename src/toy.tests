// A plain model of small games, written from README.md. It calls none of the program's arithmetic.
import random

const item_count = 4
const perk_count = 5

pub const items: List<Text> = ["i0", "i1", "i2", "i3"]
pub const perks: List<Text> = ["p0", "p1", "p2", "p3", "p4"]

// How many of each item, in the order of `items`.
pub type Counts = List<Int>

// An action as one build plays it.
pub data Trade { costs: Counts, yields: Counts, tools: Counts }

pub data ToyEffect { perk: Int, action: Int, is_yield: Bool, percent: Int, flat: Int }
pub data ToyAction { costs: List<Int>, yields: List<Int>, tool: Int? }
pub data Toy { actions: List<ToyAction>, effects: List<ToyEffect>, rivals: List<(Int, Int)> }

// Draws actions that lose a little, so that perks often decide the verdict.
pub fn Toy.new(seed: u64) -> Toy {
  var rng = random.new(seed), toy = Toy { actions: [], effects: [], rivals: [] }
  worth = List.filled_by(item_count, _ => 1 + rng.below(3))
  for _ in 0..4 + rng.below(4) {
    var costs = List.filled(item_count, 0), yields = List.filled(item_count, 0)
    for _ in 0..=rng.below(2) { costs[rng.below(item_count)] = 2 + rng.below(6) }
    made = rng.below(item_count)
    spent = List.filled_by(item_count, item => costs[item] * worth[item]).sum()
    yields[made] = max(1, spent * (65 + rng.below(45)) / 100 / worth[made])
    if rng.below(8) == 0 { yields[rng.below(item_count)] += 1 }
    toy.actions.push(ToyAction {
      costs,
      yields,
      tool: if rng.below(5) == 0 { rng.below(item_count) } else { none },
    })
  }

  for perk in 0..perk_count {
    for _ in 0..=rng.below(3) {
      is_yield = rng.below(2) == 0
      sign = if is_yield == (rng.below(4) > 0) { 1 } else { -1 }
      (percent, flat) = if rng.below(3) > 0 { (sign * rng.below(35), 0) } else { (0, sign) }
      toy.effects.push(ToyEffect {
        perk,
        action: rng.below(toy.actions.size),
        is_yield,
        percent,
        flat,
      })
    }

    for rival in 0..perk {
      if rng.below(3) > 0 { toy.rivals.push((perk, rival)) }
    }
  }

  toy
}

fn listed(counts: [Int]) -> Text {
  List
    .filled_by(counts.size, item => "{counts[item]} i{item}")
    .filter(part => not part.starts_with("0"))
    .join(", ")
}

pub fn Toy.written(self) -> Text {
  var text = "items i0, i1, i2, i3\n"
  for index, action in @actions {
    needs = action.tool.map(tool => "; needs 1 i{tool}") else ""
    text.add("craft {index}: {listed(action.costs)} -> {listed(action.yields)}{needs}\n")
  }

  for perk in 0..perk_count {
    effects = @effects.filter(effect => effect.perk == perk).map(effect => {
      sign = if effect.percent + effect.flat < 0 { "" } else { "+" }
      bonus = if effect.flat == 0 { "{effect.percent}%" } else { "{effect.flat}" }
      "craft {effect.action} {if effect.is_yield { "yields" } else { "costs" }} {sign}{bonus}"
    })

    text.add("perk p{perk}: {effects.join("; ")}\n")
  }

  for (perk, rival) in @rivals { text.add("exclusive p{perk}, p{rival}\n") }
  text
}

pub fn Toy.money(self) -> Text { items[0] }

pub fn Toy.action_names(self) -> List<Text> {
  List.filled_by(@actions.size, action => "craft {action}")
}

pub fn Toy.allows(self, build: [Text]) -> Bool {
  not @rivals.any(((perk, rival)) => build.has(perks[perk]) and build.has(perks[rival]))
}

// Returns every set of perks, whether it's legal or not.
pub fn all_builds() -> List<List<Text>> {
  var builds: List<List<Text>> = [[]]
  for perk in perks { builds.append(builds.map(build => build + [perk])) }
  builds
}

pub fn Toy.trade(self, name: Str, build: [Text]) -> Trade {
  action = @action_names().find(name) else panic("'{name}' isn't one of the toy's actions")
  Trade {
    costs: List.filled_by(item_count, item => @count(action, false, item, build)),
    yields: List.filled_by(item_count, item => @count(action, true, item, build)),
    tools: List.filled_by(item_count, item => Int(@actions[action].tool == item)),
  }
}

fn Toy.count(self, action: Int, is_yield: Bool, item: Int, build: [Text]) -> Int {
  base = if is_yield { @actions[action].yields[item] } else { @actions[action].costs[item] }
  if base == 0 { return 0 }
  effects = @effects.filter(
    effect => effect.action == action
      and effect.is_yield == is_yield
      and build.has(perks[effect.perk])
  )
  hundredths = base * (100 + effects.sum(effect => effect.percent))
  rounded = if is_yield { hundredths.floor_div(100) } else { hundredths.ceil_div(100) }
  max(0, rounded + effects.sum(effect => effect.flat))
}
