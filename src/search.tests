import random
import ./notation

// Sums up a verdict as the exploit's perks, or as the number of tables of values.
fn summary(text: Str) -> Text {
  game = notation.read(text)
  match judge(game) {
    :exploit(exploit) => "exploit [{exploit.build.map(perk => game.perks[perk].name).join(", ")}]"
    :clean(valuation) => "clean {table_count(valuation)}"
  }
}

fn table_count(valuation: Valuation) -> Int {
  match valuation {
    :values(_) => 1
    :split(_, if_taken, if_skipped) => table_count(if_taken) + table_count(if_skipped)
  }
}

const market = "items gold, gem\nbuy gem: 10 gold -> 1 gem\nsell gem: 1 gem -> 8 gold\n"

test "a loop may need two perks, and is gone if they exclude each other" {
  perks = "perk A: buy costs -2\nperk B: sell yields +2\n"
  expect summary(market) == "clean 1"
  expect summary(market + perks) == "exploit [A, B]"
  expect summary(market + perks + "exclusive A, B") == "clean 2"
}

test "rivals on the same action need only one table" {
  expect summary(market + "perk A: sell yields +2\nperk B: sell yields +2\nexclusive A, B")
    == "clean 1"
}

test "a perk's penalty counts on another action too" {
  expect summary(market + "perk A: sell yields +5; buy costs +3") == "clean 2"
  expect summary(market + "perk A: sell yields +5; buy costs +2") == "exploit [A]"
}

test "perks that share a rival can be combined" {
  perks = "perk A: sell yields +2\nperk B: buy costs -2\nperk C: sell yields +1\n"
  expect summary(market + perks + "exclusive A, B\nexclusive A, C") == "exploit [B, C]"
}

test "an exploit names no perk that it could do without" {
  perks = "perk A: sell yields +1\nperk B: sell yields +3\nperk C: buy yields +0%\n"
  expect summary(market + perks) == "exploit [B]"

  // With both perks, the loop sells two gems for each one that it pays for. B alone is enough, but
  // only in other proportions.
  doubled = "perk A: buy yields +1; buy costs +7\nperk B: sell yields +3\n"
  expect summary(market + doubled) == "exploit [B]"
}

test "rounding alone can make a loop" {
  perk = "perk A: sell yields +26%\n"
  expect summary(market + perk) == "clean 1"
  expect summary(market + perk + "round yields up") == "exploit [A]"
}

test "something for nothing is a loop, and nothing for nothing isn't" {
  expect summary(market + "craft gem: nothing -> 1 gem") == "exploit []"
  expect summary(market + "craft air: nothing -> nothing") == "clean 1"
}

// A plain model of small games, written from README.md. It calls none of the program's arithmetic.

const item_count = 4
const perk_count = 5

data ToyEffect { perk: Int, action: Int, is_yield: Bool, percent: Int, flat: Int }
data ToyAction { costs: List<Int>, yields: List<Int>, tool: Int? }
data Toy { actions: List<ToyAction>, effects: List<ToyEffect>, rivals: List<(Int, Int)> }

// Draws actions that lose a little, so that perks often decide the verdict.
fn Toy.new(seed: u64) -> Toy {
  var rng = random.new(seed), toy = Toy { actions: [], effects: [], rivals: [] }
  worth = List.filled_by(item_count, _ => 1 + rng.below(3))
  for _ in 0..4 + rng.below(4) {
    var costs = List.filled(item_count, 0), yields = List.filled(item_count, 0)
    for _ in 0..=rng.below(2) { costs[rng.below(item_count)] = 2 + rng.below(6) }
    made = rng.below(item_count)
    spent = List.filled_by(item_count, item => costs[item] * worth[item]).sum()
    yields[made] = max(1, spent * (65 + rng.below(45)) / 100 / worth[made])
    if rng.below(8) == 0 { yields[rng.below(item_count)] += 1 }
    toy.actions.push(ToyAction {
      costs,
      yields,
      tool: if rng.below(5) == 0 { rng.below(item_count) } else { none },
    })
  }

  for perk in 0..perk_count {
    for _ in 0..=rng.below(3) {
      is_yield = rng.below(2) == 0
      sign = if is_yield == (rng.below(4) > 0) { 1 } else { -1 }
      (percent, flat) = if rng.below(3) > 0 { (sign * rng.below(35), 0) } else { (0, sign) }
      toy.effects.push(ToyEffect {
        perk,
        action: rng.below(toy.actions.size),
        is_yield,
        percent,
        flat,
      })
    }

    for rival in 0..perk {
      if rng.below(3) > 0 { toy.rivals.push((perk, rival)) }
    }
  }

  toy
}

fn listed(counts: [Int]) -> Text {
  List
    .filled_by(counts.size, item => "{counts[item]} i{item}")
    .filter(part => not part.starts_with("0"))
    .join(", ")
}

fn Toy.written(self) -> Text {
  var text = "items i0, i1, i2, i3\n"
  for index, action in @actions {
    needs = action.tool.map(tool => "; needs 1 i{tool}") else ""
    text.add("craft {index}: {listed(action.costs)} -> {listed(action.yields)}{needs}\n")
  }

  for perk in 0..perk_count {
    effects = @effects.filter(effect => effect.perk == perk).map(effect => {
      sign = if effect.percent + effect.flat < 0 { "" } else { "+" }
      bonus = if effect.flat == 0 { "{effect.percent}%" } else { "{effect.flat}" }
      "craft {effect.action} {if effect.is_yield { "yields" } else { "costs" }} {sign}{bonus}"
    })

    text.add("perk p{perk}: {effects.join("; ")}\n")
  }

  for (perk, rival) in @rivals { text.add("exclusive p{perk}, p{rival}\n") }
  text
}

fn Toy.allows(self, perks: [Int]) -> Bool {
  not @rivals.any(((perk, rival)) => perks.has(perk) and perks.has(rival))
}

fn Toy.count(self, action: Int, is_yield: Bool, item: Int, perks: [Int]) -> Int {
  base = if is_yield { @actions[action].yields[item] } else { @actions[action].costs[item] }
  if base == 0 { return 0 }
  effects = @effects.filter(
    effect => effect.action == action and effect.is_yield == is_yield and perks.has(effect.perk)
  )
  hundredths = base * (100 + effects.sum(effect => effect.percent))
  rounded = if is_yield { hundredths.floor_div(100) } else { hundredths.ceil_div(100) }
  max(0, rounded + effects.sum(effect => effect.flat))
}

fn small(number: Integer) -> Int { number.to_int() else panic("too large for the model") }

fn Toy.replay(self, exploit: Exploit) {
  perks = exploit.build.map(perk => Int(perk))
  expect @allows(perks)
  start = exploit.inventory.map(small)
  expect start.all(count => count >= 0)
  var held = copy start
  for step in exploit.steps {
    action = step.action.name.trim_prefix("craft ").to_int() else panic("not the toy's action")
    for item in 0..item_count {
      (cost, made) = (@count(action, false, item, perks), @count(action, true, item, perks))
      for _ in 0..small(step.times) {
        held[item] -= cost
        expect held[item] >= Int(@actions[action].tool == item)
        held[item] += made
      }
    }
  }

  expect held != start and every item in 0..item_count { held[item] >= start[item] }
}

fn table_for(valuation: Valuation, perks: [Int]) -> List<Int> {
  match valuation {
    :values(values) => values.map(small)
    :split(perk, if_taken, if_skipped) =>
      table_for(if perks.has(perk) { if_taken } else { if_skipped }, perks)
  }
}

fn Toy.audit(self, valuation: Valuation) {
  for bits in 0..1 << perk_count {
    perks = List.filled_by(perk_count, perk => Int(perk)).filter(perk => ((bits >> perk) & 1) == 1)
    if not @allows(perks) { continue }
    values = table_for(valuation, perks)
    expect values.all(value => value > 0)
    for action in 0..@actions.size {
      expect List
          .filled_by(item_count, item => {
            values[item] * (@count(action, true, item, perks) - @count(action, false, item, perks))
          })
          .sum()
        <= 0
    }
  }
}

// Holds the verdict to the model, and returns what kind it was.
fn try_toy(seed: u64) -> Text {
  toy = Toy(seed)
  match judge(notation.read(toy.written())) {
    :exploit(exploit) => {
      toy.replay(exploit)
      if exploit.build.is_empty() { "no perks" } else { "perks" }
    }
    :clean(valuation) => {
      toy.audit(valuation)
      if valuation is :values(_) { "one table" } else { "several tables" }
    }
  }
}

test "a verdict stands up in the model" (seed: u64) { _ = try_toy(seed) }

test "the model's games reach every kind of verdict" {
  var kinds = Map<Text, Int>()
  for seed in 0..3000 { kinds.increment(try_toy(u64(seed))) }
  expect kinds.size == 4 and kinds.all((_, count) => count >= 50)
}
