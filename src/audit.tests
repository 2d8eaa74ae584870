// Reads a printed verdict as a designer would, and holds every line of it to the model in
// toy.tests.
import ./toy { Counts, Toy, Trade, all_builds, items, perks }

// Returns the rest of a line that has to begin and end like this.
fn between(line: Str, prefix: Str, suffix: Str = "") -> Text {
  line.strip_prefix(prefix)?.strip_suffix(suffix)
    else panic("expected '{prefix}...{suffix}', but found '{line}'")
}

fn number(digits: Str) -> Int { digits.to_int() else panic("'{digits}' isn't a number") }

fn item_named(name: Str) -> Size { items.find(name) else panic("'{name}' isn't an item") }

// Reads "2 ore, 1 anvil" or "nothing".
fn counts_in(text: Str) -> Counts {
  var counts = List.filled(items.size, 0)
  if text == "nothing" { return counts }
  for stack in text.split_text(", ") {
    (digits, name) = stack.cut(' ')
    item = item_named(name else "")
    expect counts[item] == 0 and number(digits) > 0
    counts[item] = number(digits)
  }

  counts
}

// Reads "3 ore -> 1 ring; needs 1 anvil".
fn trade_in(text: Str) -> Trade {
  (exchange, tools) = text.cut_text("; needs ")
  (costs, yields) = exchange.cut_text(" -> ")
  Trade {
    costs: counts_in(costs),
    yields: counts_in(yields else ""),
    tools: counts_in(tools else "nothing"),
  }
}

// Takes the action one time after another. Returns none if the player runs short.
fn play(trade: Trade, times: Int, take held: Counts) -> Counts? {
  for item, edit count in held {
    for _ in 0..times {
      count -= trade.costs[item]
      if count < trade.tools[item] { return none }
      count += trade.yields[item]
    }
  }

  held
}

fn runs_short(steps: [(Trade, Int)], take held: Counts) -> Bool {
  for (trade, times) in steps { held = play(trade, times, held) else return true }
  false
}

// Plays an exploit as it's printed, sees that it can't start from any less, and returns its perks.
pub fn replay(toy: Toy, report: Str) -> List<Text> {
  ["Exploit found.", heading, steps, ending] =
    report.split_text("\n\n").list() else panic("an exploit has four paragraphs")

  [perks_line, start_line] = heading.lines() else panic("the heading has two lines")
  listed = between(perks_line, "Perks: ")
  build = if listed == "none" {
    List<Text>()
  } else {
    listed.split_text(", ").map(name => "{name}")
  }

  expect Set.of(build).size == build.size and build.all(perk => perks.has(perk))
  expect toy.allows(build)

  start = counts_in(between(start_line, "Start with: "))
  var held = copy start, played = List<(Trade, Int)>()
  for index, step in steps.lines().chunks(3).list() {
    (action, how_often) = between(step[0], "{index + 1}. ").cut_text(", ")
    times = if how_often == "once" { 1 } else { number(between(how_often else "", "", " times")) }
    trade = toy.trade(action, build)
    expect times > 0 and trade_in(between(step[1], "   each time: ")) == trade
    held = play(trade, times, held) else panic("the player runs short in step {index + 1}")
    expect counts_in(between(step[2], "   you have:  ")) == held
    played.push((trade, times))
  }

  for item, count in start {
    var less = copy start
    less[item] -= 1
    expect count == 0 or runs_short(played, less)
  }

  extra = List.filled_by(items.size, item => held[item] - start[item])
  expect extra.all(count => count >= 0) and extra.any(count => count > 0)
  expect counts_in(between(ending, "Each round gains ", ", and uses nothing up.\n")) == extra
  build
}

data Fraction { numerator: Int, denominator: Int }

// How many of these perks a build has.
data Condition { names: List<Text>, least: Int, most: Int }

data Case { conditions: List<Condition> = [], values: List<Fraction> }

// Reads "  ore   13/3  about 4.33".
fn row_in(line: Str) -> (Size, Fraction) {
  cells = between(line, "  ").split_text("  ").map(cell => cell.trim()).filter(cell => cell != "")
  (above, below) = cells[1].cut('/')
  (numerator, denominator) = (number(above), number(below else "1"))
  expect numerator > 0 and denominator > 0 and numerator.gcd(denominator) == 1
  expect cells.size == if denominator == 1 { 2 } else { 3 }
  if cells.get(2) is some(rough) {
    hundredths = number(between(rough, "about ").replace(".", ""))
    expect 2 * (hundredths * denominator - 100 * numerator).abs() <= denominator
  }

  (item_named(cells[0]), Fraction { numerator, denominator })
}

// Reads a table that has to list each item once.
fn values_in(lines: [Str]) -> List<Fraction> {
  rows = lines.map(row_in).sorted_by(row => row.0)
  expect rows.map(row => items[row.0]) == items
  rows.map(row => row.1)
}

// Reads a paragraph such as "Case 2, with Haggler: as case 1, but" and the rows below it.
fn case_in(paragraph: Str, earlier: [Case]) -> Case {
  lines = paragraph.lines()
  (conditions, scope) = between(lines[0], "Case {earlier.size + 1}, ").cut(':')
  var case = Case { values: earlier.first()?.values else values_in(lines[1..]) }
  if earlier.is_empty() {
    expect scope == ""
  } else {
    expect scope == if lines.size == 1 { " as case 1." } else { " as case 1, but" }
    for (item, value) in lines[1..].map(row_in) {
      expect value != case.values[item]
      case.values[item] = value
    }
  }

  var rest = "{conditions}, "
  while not rest.is_empty() {
    (condition, after) = rest.cut_text(if rest.cut(',').0.has('(') { "), " } else { ", " })
    case.conditions.push(condition_in(condition))
    rest = after else panic("'{condition}' doesn't end")
  }

  case
}

// Reads "with A", "without A" or "with 1 to 2 of (A, B, C".
fn condition_in(text: Str) -> Condition {
  if text.strip_prefix("without ") is some(name) {
    return Condition { names: [name], least: 0, most: 0 }
  }

  (range, listed) = between(text, "with ").cut_text(" of (")
  names = listed else return Condition { names: [range], least: 1, most: 1 }
  (least, most) = range.cut_text(" to ")
  Condition {
    names: names.split_text(", ").map(name => "{name}"),
    least: number(least),
    most: number(most else ""),
  }
}

fn Case.covers(self, build: [Text]) -> Bool {
  @conditions.all(each => each.least <= build.count(perk => each.names.has(perk)) <= each.most)
}

fn cases_in(toy: Toy, report: Str) -> List<Case> {
  paragraphs = report.split_text("\n\n").list()
  (claimed, scope) = paragraphs[0].cut('\n')
  expect claimed
    == "No loop exists. No action makes a profit under these values, in {items[toy.money]}."
  if paragraphs.size == 2 {
    expect (scope else "")
      == if toy.effects.is_empty() { "" } else { "They hold for every legal choice of perks." }
    return [Case { values: values_in(paragraphs[1].lines()) }]
  }

  var cases = List<Case>()
  for paragraph in paragraphs[1..] { cases.push(case_in(paragraph, cases)) }
  expect scope
    == "They depend on the player's perks. Every legal choice falls in one of {cases.size} cases."
  cases
}

// Returns the profit, multiplied by a denominator that the values share.
fn scaled_profit(trade: Trade, values: [Fraction]) -> Int {
  var shared = 1, profit = 0
  for value in values { shared *= value.denominator / shared.gcd(value.denominator) }
  for item, value in values {
    profit += value.numerator * (shared / value.denominator)
      * (trade.yields[item] - trade.costs[item])
  }

  profit
}

// Tries a clean verdict's values on every action under every legal build. Returns how many cases it
// has.
pub fn verify(toy: Toy, report: Str) -> Int {
  cases = cases_in(toy, report)
  builds = all_builds().filter(build => toy.allows(build))
  for case in cases {
    expect case.values[toy.money] == Fraction { numerator: 1, denominator: 1 }
    expect builds.any(build => case.covers(build))
    for condition in case.conditions {
      expect condition.names.all(
        name => perks.has(name) and toy.are_alike(name, condition.names[0])
      )
    }
  }

  for build in builds {
    [case] = cases.filter(each => each.covers(build)) else panic("{build} isn't in just one case")
    for recipe in toy.recipes {
      expect scaled_profit(toy.trade(recipe.name, build), case.values) <= 0
    }
  }

  cases.size
}
