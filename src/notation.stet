// Reads a game from the text that a designer writes, which README.md describes.
//
// Every name has to be declared, because a misspelled one would cut a loop in two and hide it.
import big { Integer, Nat }
import ./amounts { Amount, Bonus, Rounding, million }
import ./game { Action, Allowance, Game, Perk, Place, Side, Span }
import ./limits { limit_of }
import ./multiples { Unit }
import ./perk_groups

pub data Mistake { line: Int?, message: Text }

// A line with no comment, and with one space between its words.
data Line {
  number: Int,
  kind: LineKind,
  text: Text,
  offsets: List<Size>,  // where each byte of the text is in the file
}

// The amounts on one side of an action, and where each one's number is written.
data Listing { amounts: List<Amount> = [], spans: List<Span> = [] }

// Where an action's numbers are written, for a fix to change them.
data ActionSpans { costs: List<Span>, yields: List<Span> }

// One thing that a perk does or a fix may do, such as "sell [weapons] yields +15% gold".
data Effect { target: Text, tags: List<Text>, side: Side, bonus: Bonus, item: Size? }

type Reader {
  game: Game = Game { items: [], actions: [], perks: [] },
  item_ids: Map<Text, Size> = Map(),
  tags: Set<Text> = Set.of(["craft", "buy", "sell", "salvage"]),
  action_tags: Map<Text, List<Text>> = Map(),  // by the action's name
  action_spans: List<ActionSpans> = [],
  roundings: Map<Side, Rounding> = Map(),
}

pub fn read(input: [u8]) -> Game {
  claim if succeeds {
    result.actions.size == lines_of(input).count(line => line.kind is :action)
      and result.perks.size == lines_of(input).count(line => line.kind is :perk)
  }

  lines = lines_of(input)
  var reader = Reader {}

  // Lines may come in any order, so the ones that others refer to are read first.
  for kind in LineKind.all { reader.read_each(kind, lines) }

  if reader.game.actions.is_empty() {
    fail Mistake { line: none, message: "there are no actions to search" }
  }

  if reader.game.items.is_empty() { fail Mistake { line: none, message: "there are no items" } }

  if not lines.any(line => line.kind is :adjust) { reader.allow_cheaper_sales() }
  perk_groups.group_rivals(edit reader.game)
  perk_groups.find_like_perks(edit reader.game)
  take reader.game
}

fn lines_of(input: [u8]) -> List<Line> {
  body = input.strip_prefix("\u{feff}") else input
  var lines = List<Line>(), start = input.size - body.size
  for index, bytes in body.split('\n').list() {
    number = index + 1
    written = (bytes.strip_suffix("\r") else bytes).utf8()
      else fail Mistake { line: number, message: "this line isn't UTF-8" }

    if written.chars.any(c => c != '\t' and c.is_unsafe_to_print()) {
      fail Mistake { line: number, message: "this line has a control character" }
    }

    text = written.replace("\t", " ").cut_text(" # ").0.words().list().join(" ")
    if not text.is_empty() and not text.starts_with("#") {
      kind = LineKind.begun_by(text.cut(' ').0)
      lines.push(Line { number, kind, text, offsets: offsets_of(text, input, start) })
    }

    start += bytes.size + 1
  }

  lines
}

// Finds each byte of a line's text in the file. The line has this start there, and the same bytes
// in the same order, apart from its blanks.
fn offsets_of(text: Str, input: [u8], start: Size) -> List<Size> {
  var offsets = List.filled(text.size, start), at = start
  for column, byte in text.bytes {
    while byte != ' ' and input[at] != byte { at += 1 }
    offsets[column] = at
    at += 1
  }

  offsets
}

type LineKind = items | tags | round | action | perk | exclusive | adjust

fn LineKind.begun_by(word: Str) -> LineKind { LineKind.from_name(word) else :action }

fn Line.after_keyword(self) -> Str { @text.cut(' ').1 else "" }

// Returns where the word that has this column and size is in the file.
fn Line.span(self, column: Size, size: Size) -> Span {
  Span { line: @number, start: @offsets[column], end: @offsets[column] + size }
}

fn Line.mistake(self, message: Str) -> Mistake { Mistake { line: @number, message } }

fn Line.matches_nothing(self, effect: Str) -> Mistake {
  @mistake("'{effect.trim()}' matches nothing that an action costs or yields")
}

fn Line.not_an_amount(self, part: Str) -> Mistake {
  @mistake("expected a whole number and an item, such as '2 ore', but found '{part.trim()}'")
}

fn Line.name(self, written: Str) -> Text {
  name = written.trim()
  if name.is_empty() { fail @mistake("a name is missing") }
  for mark in [",", ":", ";", "[", "]", "->"] {
    if name.contains(mark) { fail @mistake("the name '{name}' can't contain '{mark}'") }
  }

  name
}

fn Line.names(self, written: Str) -> List<Text> {
  var names = List<Text>()
  for name in written.split(',') { names.push(@name(name)) }
  names
}

fn Reader.read_each(edit self, kind: LineKind, lines: [Line]) {
  claim if fails mistake {
    any line in lines { line.kind == kind and mistake.line == line.number }
  }

  claim if succeeds {
    @game.actions.size
        == (old @game.actions).size + lines.count(line => line.kind == kind and kind is :action)
      and @game.perks.size
        == (old @game.perks).size + lines.count(line => line.kind == kind and kind is :perk)
  }

  for line in lines {
    if line.kind == kind { @read_line(line) }
  }
}

fn Reader.read_line(edit self, line: Line) {
  claim if fails mistake { mistake.line == line.number }
  claim if succeeds {
    @game.actions.size == (old @game.actions).size + Int(line.kind is :action)
      and @game.perks.size == (old @game.perks).size + Int(line.kind is :perk)
  }

  match line.kind {
    :items => for name in line.names(line.after_keyword()) {
      if @item_ids.has(name) { fail line.mistake("the item '{name}' is declared twice") }
      @item_ids[name] = @game.items.size
      @game.items.push(name)
    }
    :tags => for tag in line.names(line.after_keyword()) {
      if tag.has(' ') { fail line.mistake("the tag '{tag}' has to be one word") }
      if tag.starts_with("#") {
        fail line.mistake("the tag '{tag}' can't begin with '#', which begins a comment")
      }

      _ = @tags.add(tag)
    }
    :round => @read_rounding(line)
    :action => @read_action(line)
    :perk => @read_perk(line)
    :exclusive => @read_exclusion(line)
    :adjust => @read_adjustment(line)
  }
}

// Reads "round yields nearest".
fn Reader.read_rounding(edit self, line: Line) {
  shape = "expected 'round', then 'costs' or 'yields', and then 'down', 'nearest' or 'up'"
  (side_name, some(rounding_name)) = line.after_keyword().cut(' ') else fail line.mistake(shape)
  side = Side.from_name(side_name) else fail line.mistake(shape)
  if @roundings.has(side) {
    fail line.mistake("the rounding of {side.name} is set twice")
  }

  @roundings[side] = Rounding.from_name(rounding_name) else fail line.mistake(shape)
}

fn Reader.rounding(self, side: Side) -> Rounding { @roundings.get(side) else side.default_rounding }

// Reads "craft dagger [smithing]: 2 ingot, 1 strap -> 1 dagger; needs 1 hammer".
fn Reader.read_action(edit self, line: Line) {
  shape = "expected an action, such as 'craft ingot: 2 ore -> 1 ingot'"
  (heading, some(body)) = line.text.cut(':') else fail line.mistake(shape)
  (trade, clause) = body.cut(';')
  (before, some(after)) = trade.cut_text("->") else fail line.mistake(shape)
  (name, tags) = @heading(line, heading)
  verb = name.cut(' ').0
  if LineKind.begun_by(verb) is not :action {
    fail line.mistake("an action can't begin with '{verb}'")
  }

  if not @tags.has(verb) {
    fail line.mistake("an action has to begin with craft, buy, sell, salvage or a declared tag")
  }

  if @action_tags.has(name) { fail line.mistake("there are two actions named '{name}'") }
  @action_tags[name] = tags + [verb]

  tools_text = clause.map(text => {
    text.trim().strip_prefix("needs ")
      else fail line.mistake("expected tools after the ';', such as 'needs 1 hammer'")
  })

  costs_column = heading.size + ":".size
  costs = @listing(line, before, costs_column, :costs)
  yields = @listing(line, after, costs_column + before.size + "->".size, :yields)
  tools = if tools_text is some(text) {
    @listing(line, text, line.text.size - text.size, :costs)
  } else {
    Listing {}
  }

  @game.actions.push(Action {
    name,
    costs: take costs.amounts,
    yields: take yields.amounts,
    tools: take tools.amounts,
  })

  @action_spans.push(ActionSpans { costs: take costs.spans, yields: take yields.spans })
}

// Reads "craft dagger [smithing, weapons]" as a name and its tags.
fn Reader.heading(self, line: Line, written: Str) -> (Text, List<Text>) {
  (name, bracketed) = written.trim().cut('[')
  rest = bracketed else return (line.name(name), [])
  tags = line.names(rest.strip_suffix("]") else fail line.mistake("the tags have to end with ']'"))
  for tag in tags {
    if not @tags.has(tag) { fail line.mistake("'{tag}' isn't on any 'tags' line") }
  }

  (line.name(name), tags)
}

// Reads "2 ingot, 1 strap" or "nothing", which begins at this column of the line's text.
fn Reader.listing(self, line: Line, written: Str, start: Size, side: Side) -> Listing {
  var listing = Listing {}, column = start
  if written.trim() == "nothing" { return listing }
  for part in written.split(',') {
    (digits, some(name)) = part.trim().cut(' ') else fail line.not_an_amount(part)
    base = whole_number(digits) else fail line.not_an_amount(part)
    item = @item(line, name)
    if listing.amounts.any(amount => amount.item == item) {
      fail line.mistake("'{name}' is listed twice")
    }

    listing.amounts.push(Amount(item, base, @rounding(side)))
    indent = part.size - part.trim_start().size
    listing.spans.push(line.span(column + indent, digits.size))
    column += part.size + ",".size
  }

  listing
}

// Reads "perk Haggler: sell yields +15% gold; buy costs -10%".
fn Reader.read_perk(edit self, line: Line) {
  (written, some(effects)) = line.after_keyword().cut(':')
    else fail line.mistake("expected a perk, such as 'perk Haggler: sell yields +15% gold'")

  name = line.name(written)
  if @perk(name) is not none { fail line.mistake("there are two perks named '{name}'") }

  perk = @game.perks.size
  for part in effects.split(';') {
    effect = @effect(line, part)
    places = @places(effect)
    if places.is_empty() { fail line.matches_nothing(part) }
    for place in places { @game.amount(place).add_bonus(perk, effect.bonus) }
  }

  @game.perks.push(Perk { name, rivals: [] })
}

fn Reader.effect(self, line: Line, written: Str) -> Effect {
  words = written.words().list()
  for at in 1..words.size - 1 {
    side = Side.from_name(words[at]) else continue
    bonus = read_bonus(words[at + 1]) else continue
    (target, tags) = @heading(line, words[..at].join(" "))
    item_name = words[at + 2..].join(" ")
    item: Size? = if item_name.is_empty() { none } else { @item(line, item_name) }
    return Effect { target, tags, side, bonus, item }
  }

  fail line.mistake(
    "expected an effect, such as 'sell yields +12.5%' or 'craft costs -1 ore', "
      + "with at most {percent_places} decimal places, but found '{written.trim()}'"
  )
}

// A percentage with this many decimal places is a whole number of millionths.
const percent_places = 4

// Reads "+2" or "-12.5%".
fn read_bonus(word: Str) -> Bonus? {
  is_negative = word.starts_with("-")
  unsigned = try (word.strip_prefix("+") else word.strip_prefix("-"))
  percent = unsigned.strip_suffix("%") else return :items(try signed_number(is_negative, unsigned))

  (whole, after_point) = percent.cut('.')
  fraction = after_point else "0"
  if whole.is_empty() or fraction.is_empty() or fraction.size > percent_places { return none }
  :millionths_of_base(
    try signed_number(is_negative, "{whole}{fraction.pad_end(percent_places, '0')}")
  )
}

// Returns the amounts that the effect is about, in the file's order.
fn Reader.places(self, effect: Effect) -> List<Place> {
  var places = List<Place>()
  for index, action in @game.actions {
    tags = @action_tags.get(action.name) else panic("every action's tags are recorded")
    is_target = action.name == effect.target or tags.has(effect.target)
    if not is_target or not effect.tags.all(tag => tags.has(tag)) { continue }

    for at, amount in action.amounts(effect.side) {
      if effect.item is some(item) and item != amount.item { continue }
      places.push(Place { action: index, side: effect.side, at })
    }
  }

  places
}

// Reads "adjust sell yields -25% gold; multiples of 5".
fn Reader.read_adjustment(edit self, line: Line) {
  (written, ending) = line.after_keyword().cut(';')
  effect = @effect(line, written)
  if effect.bonus.sign() == if effect.side is :yields { 1 } else { -1 } {
    fail line.mistake("a fix may only lower yields and raise costs")
  }

  places = @places(effect)
  if places.is_empty() { fail line.matches_nothing(written) }
  unit = if ending is some(text) { line.unit(text) } else { Integer.from_int(1) }
  @allow(places, effect.bonus, unit)
}

// Reads "multiples of 5".
fn Line.unit(self, ending: Str) -> Unit {
  if ending.trim().strip_prefix("multiples of ") is some(digits)
      and whole_number(digits) is some(number)
      and Unit.of(number) is some(unit) {
    return unit
  }

  fail @mistake(
    "expected only an ending such as 'multiples of 5' after the ';', "
      + "with a whole number that's at least 1"
  )
}

fn Reader.allow_cheaper_sales(edit self) {
  bonus = Bonus.millionths_of_base(Integer.from_int(-million))
  sales = Effect { target: "sell", tags: [], side: :yields, bonus, item: none }
  @allow(@places(sales), bonus, Integer.from_int(1))
}

// An amount belongs to the last line that matches it, and takes that line's rank.
fn Reader.allow(edit self, places: [Place], bonus: Bonus, unit: Unit) {
  taken_over = Set.of(places)
  @game.allowances.retain(allowance => not taken_over.has(allowance.place))
  for place in places {
    base = @game.amount(place).base
    limit = multiples.furthest(base, limit_of(bonus, base), unit)
    @game.allowances.push(Allowance { place, span: @span(place), limit, unit })
  }
}

fn Reader.span(self, place: Place) -> Span {
  spans = @action_spans[place.action]
  if place.side is :costs { spans.costs[place.at] } else { spans.yields[place.at] }
}

// Reads "exclusive Haggler, Fence, Smuggler". A player may have at most one of them.
fn Reader.read_exclusion(edit self, line: Line) {
  var group = List<Size>()
  for name in line.names(line.after_keyword()) {
    perk = @perk(name) else fail line.mistake("there's no perk named '{name}'")
    if group.has(perk) { fail line.mistake("'{name}' is listed twice") }
    group.push(perk)
  }

  if group.size < 2 {
    fail line.mistake("expected two or more perks, with commas between them")
  }

  for perk in group {
    for rival in group {
      if rival != perk { @game.perks[perk].rivals.push_unique(rival) }
    }
  }
}

fn Reader.perk(self, name: Str) -> Size? { @game.perks.find_where(perk => perk.name == name) }

fn Reader.item(self, line: Line, name: Str) -> Size {
  @item_ids.get(name) else fail line.mistake("'{name}' isn't on any 'items' line")
}

fn whole_number(digits: Str) -> Integer? {
  (try Nat.parse_decimal(digits, digits.size)).to_integer()
}

fn signed_number(is_negative: Bool, digits: Str) -> Integer? {
  number = try whole_number(digits)
  if is_negative { number.neg() } else { number }
}
