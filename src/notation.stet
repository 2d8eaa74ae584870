// Reads a game from the text that a designer writes, which README.md describes.
//
// Every name has to be declared, because a misspelled one would cut a loop in two and hide it.
import big { Integer, Nat }
import ./amounts { Amount, Bonus, Rounding, million }
import ./game { Action, Allowance, Game, Perk, Place, Side }
import ./limits { limit_of }
import ./multiples { Unit }
import ./perk_groups

pub data Mistake { line: Int?, message: Text }

// A line with no comment, and with one space between its words.
data Line { number: Int, text: Text }

// One thing that a perk does or a fix may do, such as "sell [weapons] yields +15% gold".
data Effect { target: Text, tags: List<Text>, side: Side, bonus: Bonus, item: Size? }

type Reader {
  game: Game = Game { items: [], actions: [], perks: [] },
  item_ids: Map<Text, Size> = Map(),
  tags: Set<Text> = Set.of(["craft", "buy", "sell", "salvage"]),
  action_tags: Map<Text, List<Text>> = Map(),  // by the action's name
  action_lines: List<Int> = [],
  roundings: Map<Side, Rounding> = Map(),
}

pub fn read(input: [u8]) -> Game {
  claim if succeeds {
    result.actions.size == lines_of(input).count(line => line.kind() is :action)
      and result.perks.size == lines_of(input).count(line => line.kind() is :perk)
  }

  lines = lines_of(input)
  var reader = Reader {}

  // Lines may come in any order, so the ones that others refer to are read first.
  for kind in LineKind.all { reader.read_each(kind, lines) }

  if reader.game.actions.is_empty() {
    fail Mistake { line: none, message: "there are no actions to search" }
  }

  if reader.game.items.is_empty() { fail Mistake { line: none, message: "there are no items" } }

  if not lines.any(line => line.kind() is :adjust) { reader.allow_cheaper_sales() }
  perk_groups.group_rivals(edit reader.game)
  perk_groups.find_like_perks(edit reader.game)
  take reader.game
}

// Takes the file that the game was read from, and returns it with the numbers that the game's
// adjustable amounts now have. Every other byte stays.
pub fn rewrite(input: [u8], game: Game) -> List<u8> {
  var lines = input.split('\n').map(line => concat([line]))
  for allowance in game.allowances {
    edit line = lines[allowance.line - 1]
    (start, end) = find_number(line, allowance.place)
    written = whole_number(line[start..end].utf8_lossy()) else panic("it was read as a number")
    base = game.amount(allowance.place).base
    if base != written { line = concat([line[..start], base.decimal(), line[end..]]) }
  }

  lines.join("\n")
}

const blanks = ascii_set(" \t")
const decimal_digits = ascii_set("0123456789")

// Returns where an amount's number starts and ends in its action's line. No name has any of the
// marks that lead to it, and a comment can only come later.
fn find_number(line: [u8], place: Place) -> (Int, Int) {
  var at = after_mark(line, 0, ":")
  if place.side is :yields { at = after_mark(line, at, "->") }
  for _ in 0..place.at { at = after_mark(line, at, ",") }
  start = line.skip(at, blanks)
  (start, line.skip(start, decimal_digits))
}

fn after_mark(line: [u8], from: Int, mark: Str) -> Int {
  from + (line[from..].find_bytes(mark) else panic("it was read as an action")) + mark.size
}

fn lines_of(input: [u8]) -> List<Line> {
  var lines = List<Line>()
  for index, bytes in (input.strip_prefix("\u{feff}") else input).split('\n').list() {
    number = index + 1
    written = (bytes.strip_suffix("\r") else bytes).utf8()
      else fail Mistake { line: number, message: "this line isn't UTF-8" }

    if written.chars.any(c => c != '\t' and c.is_unsafe_to_print()) {
      fail Mistake { line: number, message: "this line has a control character" }
    }

    text = written.replace("\t", " ").cut_text(" # ").0.words().list().join(" ")
    if not text.is_empty() and not text.starts_with("#") { lines.push(Line { number, text }) }
  }

  lines
}

type LineKind = items | tags | round | action | perk | exclusive | adjust

fn LineKind.begun_by(word: Str) -> LineKind { LineKind.from_name(word) else :action }

fn Line.kind(self) -> LineKind { LineKind.begun_by(@text.cut(' ').0) }

fn Line.after_keyword(self) -> Str { @text.cut(' ').1 else "" }

fn Line.mistake(self, message: Str) -> Mistake { Mistake { line: @number, message } }

fn Line.matches_nothing(self, effect: Str) -> Mistake {
  @mistake("'{effect.trim()}' matches nothing that an action costs or yields")
}

fn Line.name(self, written: Str) -> Text {
  name = written.trim()
  if name.is_empty() { fail @mistake("a name is missing") }
  for mark in [",", ":", ";", "[", "]", "->"] {
    if name.contains(mark) { fail @mistake("the name '{name}' can't contain '{mark}'") }
  }

  name
}

fn Line.names(self, written: Str) -> List<Text> {
  var names = List<Text>()
  for name in written.split(',') { names.push(@name(name)) }
  names
}

fn Reader.read_each(edit self, kind: LineKind, lines: [Line]) {
  claim if fails mistake {
    any line in lines { line.kind() == kind and mistake.line == line.number }
  }

  claim if succeeds {
    @game.actions.size
        == (old @game.actions).size + lines.count(line => line.kind() == kind and kind is :action)
      and @game.perks.size
        == (old @game.perks).size + lines.count(line => line.kind() == kind and kind is :perk)
  }

  for line in lines {
    if line.kind() == kind { @read_line(line) }
  }
}

fn Reader.read_line(edit self, line: Line) {
  claim if fails mistake { mistake.line == line.number }
  claim if succeeds {
    @game.actions.size == (old @game.actions).size + Int(line.kind() is :action)
      and @game.perks.size == (old @game.perks).size + Int(line.kind() is :perk)
  }

  match line.kind() {
    :items => for name in line.names(line.after_keyword()) {
      if @item_ids.has(name) { fail line.mistake("the item '{name}' is declared twice") }
      @item_ids[name] = @game.items.size
      @game.items.push(name)
    }
    :tags => for tag in line.names(line.after_keyword()) {
      if tag.has(' ') { fail line.mistake("the tag '{tag}' has to be one word") }
      if tag.starts_with("#") {
        fail line.mistake("the tag '{tag}' can't begin with '#', which begins a comment")
      }

      _ = @tags.add(tag)
    }
    :round => @read_rounding(line)
    :action => @read_action(line)
    :perk => @read_perk(line)
    :exclusive => @read_exclusion(line)
    :adjust => @read_adjustment(line)
  }
}

// Reads "round yields nearest".
fn Reader.read_rounding(edit self, line: Line) {
  shape = "expected 'round', then 'costs' or 'yields', and then 'down', 'nearest' or 'up'"
  (side_name, some(rounding_name)) = line.after_keyword().cut(' ') else fail line.mistake(shape)
  side = Side.from_name(side_name) else fail line.mistake(shape)
  if @roundings.has(side) {
    fail line.mistake("the rounding of {side.name} is set twice")
  }

  @roundings[side] = Rounding.from_name(rounding_name) else fail line.mistake(shape)
}

fn Reader.rounding(self, side: Side) -> Rounding { @roundings.get(side) else side.default_rounding }

// Reads "craft dagger [smithing]: 2 ingot, 1 strap -> 1 dagger; needs 1 hammer".
fn Reader.read_action(edit self, line: Line) {
  shape = "expected an action, such as 'craft ingot: 2 ore -> 1 ingot'"
  (heading, some(body)) = line.text.cut(':') else fail line.mistake(shape)
  (trade, clause) = body.cut(';')
  (costs, some(yields)) = trade.cut_text("->") else fail line.mistake(shape)
  (name, tags) = @heading(line, heading)
  verb = name.cut(' ').0
  if LineKind.begun_by(verb) is not :action {
    fail line.mistake("an action can't begin with '{verb}'")
  }

  if not @tags.has(verb) {
    fail line.mistake("an action has to begin with craft, buy, sell, salvage or a declared tag")
  }

  if @action_tags.has(name) { fail line.mistake("there are two actions named '{name}'") }
  @action_tags[name] = tags + [verb]
  @action_lines.push(line.number)

  tools = (clause else "needs nothing").trim().strip_prefix("needs ")
    else fail line.mistake("expected tools after the ';', such as 'needs 1 hammer'")

  @game.actions.push(Action {
    name,
    costs: @amounts(line, costs, @rounding(:costs)),
    yields: @amounts(line, yields, @rounding(:yields)),
    tools: @amounts(line, tools, @rounding(:costs)),
  })
}

// Reads "craft dagger [smithing, weapons]" as a name and its tags.
fn Reader.heading(self, line: Line, written: Str) -> (Text, List<Text>) {
  (name, bracketed) = written.trim().cut('[')
  rest = bracketed else return (line.name(name), [])
  tags = line.names(rest.strip_suffix("]") else fail line.mistake("the tags have to end with ']'"))
  for tag in tags {
    if not @tags.has(tag) { fail line.mistake("'{tag}' isn't on any 'tags' line") }
  }

  (line.name(name), tags)
}

// Reads "2 ingot, 1 strap" or "nothing".
fn Reader.amounts(self, line: Line, written: Str, rounding: Rounding) -> List<Amount> {
  var amounts = List<Amount>()
  if written.trim() == "nothing" { return amounts }
  for part in written.split(',') {
    problem = "expected a whole number and an item, such as '2 ore', but found '{part.trim()}'"
    (digits, some(name)) = part.trim().cut(' ') else fail line.mistake(problem)
    base = whole_number(digits) else fail line.mistake(problem)
    item = @item(line, name)
    if amounts.any(amount => amount.item == item) { fail line.mistake("'{name}' is listed twice") }
    amounts.push(Amount(item, base, rounding))
  }

  amounts
}

// Reads "perk Haggler: sell yields +15% gold; buy costs -10%".
fn Reader.read_perk(edit self, line: Line) {
  (written, some(effects)) = line.after_keyword().cut(':')
    else fail line.mistake("expected a perk, such as 'perk Haggler: sell yields +15% gold'")

  name = line.name(written)
  if @perk(name) is not none { fail line.mistake("there are two perks named '{name}'") }

  perk = @game.perks.size
  for part in effects.split(';') {
    effect = @effect(line, part)
    places = @places(effect)
    if places.is_empty() { fail line.matches_nothing(part) }
    for place in places { @game.amount(place).add_bonus(perk, effect.bonus) }
  }

  @game.perks.push(Perk { name, rivals: [] })
}

fn Reader.effect(self, line: Line, written: Str) -> Effect {
  words = written.words().list()
  for at in 1..words.size - 1 {
    side = Side.from_name(words[at]) else continue
    bonus = read_bonus(words[at + 1]) else continue
    (target, tags) = @heading(line, words[..at].join(" "))
    item_name = words[at + 2..].join(" ")
    item: Size? = if item_name.is_empty() { none } else { @item(line, item_name) }
    return Effect { target, tags, side, bonus, item }
  }

  fail line.mistake(
    "expected an effect, such as 'sell yields +12.5%' or 'craft costs -1 ore', "
      + "with at most {percent_places} decimal places, but found '{written.trim()}'"
  )
}

// A percentage with this many decimal places is a whole number of millionths.
const percent_places = 4

// Reads "+2" or "-12.5%".
fn read_bonus(word: Str) -> Bonus? {
  is_negative = word.starts_with("-")
  unsigned = try (word.strip_prefix("+") else word.strip_prefix("-"))
  percent = unsigned.strip_suffix("%") else return :items(try signed_number(is_negative, unsigned))

  (whole, after_point) = percent.cut('.')
  fraction = after_point else "0"
  if whole.is_empty() or fraction.is_empty() or fraction.size > percent_places { return none }
  :millionths_of_base(
    try signed_number(is_negative, "{whole}{fraction.pad_end(percent_places, '0')}")
  )
}

// Returns the amounts that the effect is about, in the file's order.
fn Reader.places(self, effect: Effect) -> List<Place> {
  var places = List<Place>()
  for index, action in @game.actions {
    tags = @action_tags.get(action.name) else panic("every action's tags are recorded")
    is_target = action.name == effect.target or tags.has(effect.target)
    if not is_target or not effect.tags.all(tag => tags.has(tag)) { continue }

    for at, amount in action.amounts(effect.side) {
      if effect.item is some(item) and item != amount.item { continue }
      places.push(Place { action: index, side: effect.side, at })
    }
  }

  places
}

// Reads "adjust sell yields -25% gold; multiples of 5".
fn Reader.read_adjustment(edit self, line: Line) {
  (written, ending) = line.after_keyword().cut(';')
  effect = @effect(line, written)
  if effect.bonus.sign() == if effect.side is :yields { 1 } else { -1 } {
    fail line.mistake("a fix may only lower yields and raise costs")
  }

  places = @places(effect)
  if places.is_empty() { fail line.matches_nothing(written) }
  unit = read_unit(ending else "multiples of 1") else fail line.mistake(
    "expected only an ending such as 'multiples of 5' after the ';', "
      + "with a whole number that's at least 1"
  )

  @allow(places, effect.bonus, unit)
}

// Reads "multiples of 5".
fn read_unit(ending: Str) -> Unit? {
  Unit.of(try whole_number(try ending.trim().strip_prefix("multiples of ")))
}

fn Reader.allow_cheaper_sales(edit self) {
  bonus = Bonus.millionths_of_base(Integer.from_int(-million))
  sales = Effect { target: "sell", tags: [], side: :yields, bonus, item: none }
  @allow(@places(sales), bonus, Integer.from_int(1))
}

// An amount belongs to the last line that matches it, and takes that line's rank.
fn Reader.allow(edit self, places: [Place], bonus: Bonus, unit: Unit) {
  taken_over = Set.of(places)
  @game.allowances.retain(allowance => not taken_over.has(allowance.place))
  for place in places {
    base = @game.amount(place).base
    limit = multiples.furthest(base, limit_of(bonus, base), unit)
    @game.allowances.push(Allowance { place, line: @action_lines[place.action], limit, unit })
  }
}

// Reads "exclusive Haggler, Fence, Smuggler". A player may have at most one of them.
fn Reader.read_exclusion(edit self, line: Line) {
  var group = List<Size>()
  for name in line.names(line.after_keyword()) {
    perk = @perk(name) else fail line.mistake("there's no perk named '{name}'")
    if group.has(perk) { fail line.mistake("'{name}' is listed twice") }
    group.push(perk)
  }

  if group.size < 2 {
    fail line.mistake("expected two or more perks, with commas between them")
  }

  for perk in group {
    for rival in group {
      if rival != perk { @game.perks[perk].rivals.push_unique(rival) }
    }
  }
}

fn Reader.perk(self, name: Str) -> Size? { @game.perks.find_where(perk => perk.name == name) }

fn Reader.item(self, line: Line, name: Str) -> Size {
  @item_ids.get(name) else fail line.mistake("'{name}' isn't on any 'items' line")
}

fn whole_number(digits: Str) -> Integer? {
  (try Nat.parse_decimal(digits, digits.size)).to_integer()
}

fn signed_number(is_negative: Bool, digits: Str) -> Integer? {
  number = try whole_number(digits)
  if is_negative { number.neg() } else { number }
}
