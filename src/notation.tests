import tasks

fn stack(count: Int, item: Size) -> Amount { Amount { item, base: Integer.from_int(count) } }

// Returns the message for lines that come after two good ones.
fn refusal(lines: Str) -> Text {
  _ = read("items gold, ore\nbuy ore: 2 gold -> 1 ore\n{lines}") catch mistake {
    return "{mistake.line else 0}: {mistake.message}"
  }

  "accepted"
}

const smithy = """
  # A smithy
  craft Sword #2 [smithing]: 2 iron ingot, 1 gold -> 1 Sword +1; needs 1 hammer  # a comment
  items gold, iron ingot, Sword +1, hammer
  tags smithing, gather

  gather   ingot: nothing -> 3 iron\tingot
  """

test "reads items and actions, in any order" {
  actions: List<Action> = [
    Action {
      name: "craft Sword #2",
      costs: [stack(2, 1), stack(1, 0)],
      yields: [stack(1, 2)],
      tools: [stack(1, 3)],
    },
    Action { name: "gather ingot", costs: [], yields: [stack(3, 1)], tools: [] },
  ]

  expect read(smithy)
    == Game { items: ["gold", "iron ingot", "Sword +1", "hammer"], actions, perks: [] }
}

test "reads a file from Windows" {
  expect read("\u{feff}" + smithy.replace("\n", "\r\n")) == read(smithy)
}

test "a count can be of any size" {
  digits = "9".repeat(6000)
  expect "{read("items a\nsell a: {digits} a -> nothing").actions[0].costs[0].base}" == digits
}

test "a name has to be declared, and only once" {
  expect refusal("sell ore: 1 ores -> 1 gold") == "3: 'ores' isn't on any 'items' line"
  expect refusal("sell ore [rock]: 1 ore -> 1 gold") == "3: 'rock' isn't on any 'tags' line"
  expect refusal("sel ore: 1 ore -> 1 gold").starts_with("3: an action has to begin with")
  expect refusal("\nitems coal, ore") == "4: the item 'ore' is declared twice"
  expect refusal("buy ore: 1 gold -> 1 ore") == "3: there are two actions named 'buy ore'"
  expect refusal("sell ore: 1 ore, 1 ore -> 1 gold") == "3: 'ore' is listed twice"
  expect refusal("items coal,") == "3: a name is missing"
  expect refusal("items coal; peat") == "3: the name 'coal; peat' can't contain ';'"
  expect refusal("tags hot rock") == "3: the tag 'hot rock' has to be one word"
}

test "a count has to be a whole number" {
  costs = each("ore", "-1 ore", "+1 ore", "1.5 ore", "1,000 ore", "1 ore,", "")
  expect refusal("sell ore: {costs} -> 1 gold").starts_with("3: expected a whole number")
}

test "a line that can't be read is refused" {
  expect refusal(each("hello", "sell ore: 1 ore")).starts_with("3: expected an action")
  expect refusal("sell ore: 1 ore -> 1 gold; 1 ore").starts_with("3: expected tools")
  expect refusal("sell ore [buy: 1 ore -> 1 gold") == "3: the tags have to end with ']'"
  expect refusal("# hidden\rsell ore: 1 ore -> 9 gold") == "3: this line has a control character"
  expect read([10, 255]) fails Mistake { line: 2, .. }
}

test "a file with no actions isn't called clean" {
  expect read(each("", "items gold")) fails Mistake { line: none, .. }
}

test "damaged input is read or refused" (position: u16, new_byte: u8?) {
  var input = copy smithy.bytes
  index = Int(position) % input.size
  if new_byte is some(byte) { input[index] = byte } else { input.truncate(index) }
  _ = tasks.isolated(limits: tasks.Limits { cpu: :total(1s), memory: 1 << 28 }, () => {
    read(input).actions.size catch Mistake(_) { 0 }
  })
}
