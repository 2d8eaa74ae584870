// Reads a game from the text that a designer writes, which README.md describes.
//
// Every name has to be declared, because a misspelled one would cut a loop in two and hide it.
import big { Integer, Nat }
import ./game { Action, Amount, Game }

pub data Mistake { line: Int?, message: Text }

// A line with no comment, and with one space between its words.
data Line { number: Int, text: Text }

type Reader {
  game: Game = Game { items: [], actions: [], perks: [] },
  item_ids: Map<Text, Size> = Map(),
  tags: Set<Text> = Set.of(["craft", "buy", "sell", "salvage"]),
  action_names: Set<Text> = Set(),
}

pub fn read(input: [u8]) -> Game {
  lines = lines_of(input)
  var reader = Reader {}

  // Lines may come in any order, so the ones that others refer to are read first.
  for kind in Kind.all {
    for line in lines {
      if line.kind() == kind { reader.read_line(line) }
    }
  }

  if reader.game.actions.is_empty() {
    fail Mistake { line: none, message: "there are no actions to search" }
  }

  take reader.game
}

fn lines_of(input: [u8]) -> List<Line> {
  var lines = List<Line>()
  for index, bytes in (input.strip_prefix("\u{feff}") else input).split('\n').list() {
    number = index + 1
    written = (bytes.strip_suffix("\r") else bytes).utf8()
      else fail Mistake { line: number, message: "this line isn't UTF-8" }

    if written.chars.any(c => c != '\t' and c.is_unsafe_to_print()) {
      fail Mistake { line: number, message: "this line has a control character" }
    }

    (text, _comment) = written.words().list().join(" ").cut_text(" # ")
    if not text.is_empty() and not text.starts_with("#") { lines.push(Line { number, text }) }
  }

  lines
}

type Kind = items | tags | action

fn Line.kind(self) -> Kind { Kind.from_name(@text.cut(' ').0) else :action }

fn Line.after_keyword(self) -> Str { @text.cut(' ').1 else "" }

fn Line.mistake(self, message: Str) -> Mistake { Mistake { line: @number, message } }

fn Line.name(self, written: Str) -> Text {
  name = written.trim()
  if name.is_empty() { fail @mistake("a name is missing") }
  for mark in [",", ":", ";", "[", "]", "->"] {
    if name.contains(mark) { fail @mistake("the name '{name}' can't contain '{mark}'") }
  }

  name
}

fn Line.names(self, written: Str) -> List<Text> {
  var names = List<Text>()
  for name in written.split(',') { names.push(@name(name)) }
  names
}

fn Reader.read_line(edit self, line: Line) {
  match line.kind() {
    :items => for name in line.names(line.after_keyword()) {
      if @item_ids.has(name) { fail line.mistake("the item '{name}' is declared twice") }
      @item_ids[name] = @game.items.size
      @game.items.push(name)
    }
    :tags => for tag in line.names(line.after_keyword()) {
      if tag.has(' ') { fail line.mistake("the tag '{tag}' has to be one word") }
      _ = @tags.add(tag)
    }
    :action => @read_action(line)
  }
}

// Reads "craft dagger [smithing]: 2 ingot, 1 strap -> 1 dagger; needs 1 hammer".
fn Reader.read_action(edit self, line: Line) {
  shape = "expected an action, such as 'craft ingot: 2 ore -> 1 ingot'"
  (heading, some(body)) = line.text.cut(':') else fail line.mistake(shape)
  (trade, clause) = body.cut(';')
  (costs, some(yields)) = trade.cut_text("->") else fail line.mistake(shape)
  (name, _tags) = @heading(line, heading)
  if not @tags.has(name.cut(' ').0) {
    fail line.mistake("an action has to begin with craft, buy, sell, salvage or a declared tag")
  }

  if not @action_names.add(name) { fail line.mistake("there are two actions named '{name}'") }

  tools = (clause else "needs nothing").trim().strip_prefix("needs ")
    else fail line.mistake("expected tools after the ';', such as 'needs 1 hammer'")

  @game.actions.push(Action {
    name,
    costs: @amounts(line, costs),
    yields: @amounts(line, yields),
    tools: @amounts(line, tools),
  })
}

// Reads "craft dagger [smithing, weapons]" as a name and its tags.
fn Reader.heading(self, line: Line, written: Str) -> (Text, List<Text>) {
  (name, bracketed) = written.trim().cut('[')
  rest = bracketed else return (line.name(name), [])
  tags = line.names(rest.strip_suffix("]") else fail line.mistake("the tags have to end with ']'"))
  for tag in tags {
    if not @tags.has(tag) { fail line.mistake("'{tag}' isn't on any 'tags' line") }
  }

  (line.name(name), tags)
}

// Reads "2 ingot, 1 strap" or "nothing".
fn Reader.amounts(self, line: Line, written: Str) -> List<Amount> {
  var amounts = List<Amount>()
  if written.trim() == "nothing" { return amounts }
  for part in written.split(',') {
    problem = "expected a whole number and an item, such as '2 ore', but found '{part.trim()}'"
    (digits, some(name)) = part.trim().cut(' ') else fail line.mistake(problem)
    base = whole_number(digits) else fail line.mistake(problem)
    item = @item(line, name)
    if amounts.any(amount => amount.item == item) { fail line.mistake("'{name}' is listed twice") }
    amounts.push(Amount { item, base })
  }

  amounts
}

fn Reader.item(self, line: Line, name: Str) -> Size {
  @item_ids.get(name) else fail line.mistake("'{name}' isn't on any 'items' line")
}

fn whole_number(digits: Str) -> Integer? {
  (try Nat.parse_decimal(digits, digits.size)).to_integer()
}
