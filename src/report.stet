// Writes a verdict for a designer to read.
import big { Integer }
import unicode
import ./amounts { Amount }
import ./cases { Quota, with_quota, opposite }
import ./edits
import ./exploit { Exploit }
import ./fix { Mended }
import ./game { Game }
import ./plan { money }
import ./search { Verdict }
import ./sparse { exact_quotient }
import ./valuation { Valuation }

pub fn write(game: Game, verdict: Verdict) -> Text {
  proved require verdict.is_true_of(game)

  match verdict {
    :exploit(exploit) => write_exploit(game, exploit)
    :clean(valuation) => write_clean(game, valuation)
  }
}

pub fn write_fix(original: Game, mended: Mended) -> Text {
  proved require mended.draft.verdict.is_true_of(mended.draft.game)

  at_limits = "With every amount at its limit:\n"
  opening = match mended.outcome {
    :already_clean => "No change is needed.\n"
    :fixed => "Fix found.\n\n{changes_text(original, mended.draft.game)}"
    :ruled_out => "No fix is within the limits. {at_limits}"
    :in_doubt => "No fix was found, but a smaller change might do. {at_limits}"
  }

  "{opening}\n{write(mended.draft.game, mended.draft.verdict)}"
}

// Returns a row for each amount that differs, in the file's order.
fn changes_text(original: Game, mended: Game) -> Text {
  var text = ""
  for allowance in edits.changed(original, mended) {
    place = allowance.place
    (was, now) = (original.amount(place).base, mended.amount(place).base)
    action = original.actions[place.action].name
    item = original.items[original.amount(place).item]
    text.add("line {allowance.span.line}: {action} {place.side.name} {now} {item}, was {was}\n")
  }

  text
}

fn write_exploit(game: Game, exploit: Exploit) -> Text {
  build = exploit.build
  var text = "Exploit found.\n\n"
  text.add("Perks: {perks_text(game, build)}\n")
  text.add("Start with: {inventory_text(game, exploit.inventory)}\n\n")

  var held = copy exploit.inventory
  for index, step in exploit.steps {
    action = step.action
    for item in action.items() { held[item] = held[item].add(step.gain(item, build)) }
    times = if step.times.to_int() == 1 { "once" } else { "{step.times} times" }
    costs = amounts_text(game, action.costs, build)
    yields = amounts_text(game, action.yields, build)
    tools = if action.tools.is_empty() {
      ""
    } else {
      "; needs {amounts_text(game, action.tools, build)}"
    }

    text.add("{index + 1}. {action.name}, {times}\n")
    text.add("   each time: {costs} -> {yields}{tools}\n")
    text.add("   you have:  {inventory_text(game, held)}\n")
  }

  extra = List.filled_by(held.size, item => held[item].sub(exploit.inventory[item]))
  text.add("\nEach round gains {inventory_text(game, extra)}, and uses nothing up.\n")
  text
}

fn perks_text(game: Game, build: [Size]) -> Text {
  match build.map(perk => game.perks[perk].name).join(", ") {
    "" => "none"
    "none" => "none [the perk with that name]"  // No name has a bracket.
    names => names
  }
}

fn inventory_text(game: Game, counts: [Integer]) -> Text {
  stacks_text(game, List.filled_by(counts.size, item => (Size(item), counts[item])))
}

fn amounts_text(game: Game, amounts: [Amount], build: [Size]) -> Text {
  stacks_text(game, amounts.map(amount => (amount.item, amount.count(build))))
}

fn stacks_text(game: Game, stacks: [(Size, Integer)]) -> Text {
  var parts = List<Text>()
  for (item, count) in stacks {
    if not count.is_zero() { parts.push("{count} {game.items[item]}") }
  }

  if parts.is_empty() { "nothing" } else { parts.join(", ") }
}

// A table of values, and the conditions under which it applies, such as "with Haggler".
data Table { conditions: List<Text>, prices: List<Price> }

// A fraction in its lowest terms.
data Price { numerator: Integer, denominator: Integer }

fn write_clean(game: Game, valuation: Valuation) -> Text {
  var text =
    "No loop exists. No action makes a profit under these values, in {game.items[money]}.\n"
  tables = tables_of(game, valuation, [])
  if tables.size > 1 {
    text.add(
      "They depend on the player's perks. Every legal choice falls in one of {tables.size} cases.\n"
    )
  } else if not game.perks.is_empty() {
    text.add("They hold for every legal choice of perks.\n")
  }

  for index, table in tables {
    var rows = List<List<Text>>()
    for item, price in table.prices {
      if index == 0 or price != tables[0].prices[item] { rows.push(price.row(game.items[item])) }
    }

    text.add("\n")
    if tables.size > 1 {
      scope = if index == 0 {
        ":"
      } else if rows.is_empty() {
        ": as case 1."
      } else {
        ": as case 1, but"
      }

      text.add("Case {index + 1}, {table.conditions.join(", ")}{scope}\n")
    }

    for line in unicode.format_table(rows, [:left, :right]).lines() { text.add("  {line}\n") }
  }

  text
}

fn tables_of(game: Game, valuation: Valuation, quotas: [Quota]) -> List<Table> {
  match valuation {
    :values(values) => [
      Table {
        conditions: quotas.map(quota => condition_text(game, quota)),
        prices: values.map(value => Price(value, values[money])),
      },
    ]
    :split(threshold, if_met, if_missed) => {
      tables_of(game, if_missed, with_quota(copy quotas, opposite(threshold)))
        + tables_of(game, if_met, with_quota(copy quotas, threshold))
    }
  }
}

fn condition_text(game: Game, quota: Quota) -> Text {
  if quota.decision() is some((perk, is_taken)) {
    return "{if is_taken { "with" } else { "without" }} {game.perks[perk].name}"
  }

  names = quota.perks.map(perk => game.perks[perk].name)
  "with {quota.least} to {quota.most} of ({names.join(", ")})"
}

fn Price.new(value: Integer, unit: Integer) -> Price {
  claim result.numerator.value() * unit.value() == result.denominator.value() * value.value()
  claim if unit.value() > 0 { result.denominator.value() > 0 }

  factor = value.magnitude.gcd(unit.magnitude).to_integer()
  Price { numerator: exact_quotient(value, factor), denominator: exact_quotient(unit, factor) }
}

// Only the exact fraction proves anything. The decimal beside it is easier to read.
fn Price.row(self, name: Str) -> List<Text> {
  if @denominator.to_int() == 1 { return [name, "{@numerator}"] }
  var row: List<Text> = [name, "{@numerator}/{@denominator}"]
  if @numerator.divide_to_float(@denominator) is some(rough) {
    row.push("about {rough.to_fixed(2)}")
  }

  row
}
