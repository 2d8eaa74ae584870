// A mistake is refused with its line number, and is never skipped.
import tasks
import ./game { Game, Span }
import ./notation { Mistake }
import ./toy { Toy }

// Returns the line that the input is refused at, or none if it's accepted.
fn refused_at(input: [u8]) -> Int? {
  _ = notation.read(input) catch mistake {
    return mistake.line else panic("no line is given for '{mistake.message}'")
  }

  none
}

// Each is wrong in any drawn game, whatever the other lines are. In most, all that comes before the
// mistake is right.
const bad_lines: List<Text> = [
  "items",
  "items coal,, peat",
  "items coal, coal",
  "items coal: peat",
  "item coal",
  "Items coal",
  "tags hot rock",
  "tags hot,",
  "round yields",
  "round yields up please",
  "round tools up",
  "forge coal: 1 gold -> 1 Sword",
  "craft coal 1 gold -> 1 Sword",
  "craft coal: 1 gold, 1 Sword",
  "craft coal: 1 gold ->",
  "craft coal: 1 gold -> 1 Sword -> 2 gold",
  "craft coal: 1 gold -> 1 Sword, 2 sword",
  "craft coal: 1 gold -> 1 Sword, 2 Sword",
  "craft coal: 1 gold -> 1 Sword 2 gold",
  "craft coal: 1 gold -> 1 Sword, nothing",
  "craft coal: 1 gold -> 1.5 Sword",
  "craft coal: 1 gold -> 1 Sword #3",
  "craft coal: 1 gold -> 1 Sword;",
  "craft coal: 1 gold -> 1 Sword; needs 1 anvil",
  "craft coal: 1 gold -> 1 Sword; needs 1 gold; needs 1 Sword",
  "craft coal [rare, hot]: 1 gold -> 1 Sword",
  "craft coal [rare] again: 1 gold -> 1 Sword",
  "craft coal []: 1 gold -> 1 Sword",
  "craft coal: 1 gold -> 1 Sword # a comment\rcraft peat: nothing -> 1 gold",
  "perk New:",
  "perk : craft spare yields +1",
  "perk New: craft spare yields +1;",
  "perk New: craft spare yields +1; craft spares yields +1",
  "perk New: craft spare yields +1; craft spare [rare] yields +1",
  "perk New: craft spare yields +1; craft spare yields +1 gold",
  "perk New: craft spare yields +1, craft spare costs -1",
  "perk New: craft spare yields +10 %",
  "perk New: craft spare yields +1 +1",
  "perk New: craft spare needs -1",
  "adjust",
  "adjust craft spare",
  "adjust craft spare yields +1",
  "adjust craft spare costs -0.0001%",
  "adjust craft spares yields -1",
  "adjust craft spare yields -0 gold",
  "adjust craft spare yields -1; craft spare costs +1",
  "adjust craft spare needs +1",
  "adjust craft spare yields -1;",
  "adjust craft spare yields -1 multiples of 5",
  "adjust craft spare yields -1; multiples of 0",
  "adjust craft spare yields -1; multiples of 5; multiples of 5",
  "adjust craft spare yields +1; multiples of 5",
  "adjust craft spares yields -1; multiples of 5",
  "adjust ; multiples of 5",
  "multiples of 5",
  "items coal; multiples of 5",
  "tags hot; multiples of 5",
  "round yields up; multiples of 5",
  "craft coal: 1 gold -> 1 Sword; multiples of 5",
  "craft coal: 1 gold -> 1 Sword; needs 1 gold; multiples of 5",
  "perk New: craft spare yields +1; multiples of 5",
  "exclusive Haggler, Iron Will; multiples of 5",
  "adjust coal: 1 gold -> 1 Sword",
  "exclusive Haggler",
  "exclusive Haggler haggler",
  "exclusive Haggler, Iron Will, Iron will",
  "exclusive Haggler, Iron Will, Haggler",
]

test "a bad line is refused wherever it's put in a drawn game" (seed: u64, place: u8) {
  good = Toy(seed).lines(seed) + ["craft spare: 9 gold -> 1 Sword"]
  expect refused_at(good.join("\n")) is none

  at = Int(place) % (good.size + 1)
  for bad in bad_lines {
    expect refused_at((good[..at] + [bad] + good[at..]).join("\n")) == at + 1
  }
}

test "an action that begins with a tag like '#quest' isn't skipped as a comment" {
  expect refused_at("""
    items gold
    tags #quest
    craft junk: 1 gold -> nothing
    #quest reward: nothing -> 5 gold
    """)
    == 2
}

// The words that NOTES.md keeps for the notation's other lines.
const keywords: List<Text> = ["items", "tags", "round", "perk", "exclusive", "adjust"]

test "a tag can begin an action unless it's a keyword, and can always go in brackets" {
  tag = each(keywords + ["action", "needs", "nothing", "costs", "Items", "perks"])
  declared = "items a\ntags {tag}\ncraft b [{tag}]: 2 a -> 1 a\n"
  expect refused_at(declared) is none

  blamed: Int? = if keywords.has(tag) { 4 } else { none }
  for indent in ["", " \t"] {
    for name in ["", " ", "\t", " b", " yields up"] {
      for tags in ["", "[craft]", " [{tag}]"] {
        for body in [": 1 a -> 2 a", ":nothing->1 a; needs 1 a"] {
          expect refused_at("{declared}{indent}{tag}{name}{tags}{body}") == blamed
        }
      }
    }
  }
}

// Each declares NAME, and uses it in the places where its kind of name can go.
const uses_of_a_name: List<Text> = [
  "tags NAME\nNAME gift: nothing -> 1 gold",
  "tags NAME\nbuy gift [NAME]: nothing -> 1 gold\nperk P: NAME yields +1; buy [NAME] yields +1",
  "items NAME\nbuy gift: 1 NAME -> 1 gold, 2 NAME; needs 1 NAME\nperk P: buy yields +1 NAME",
  "buy NAME: nothing -> 1 gold\nperk P: buy NAME yields +1",
  "perk NAME: sell yields +1\nperk P: sell yields +1\nexclusive P, NAME",
  "items NAME\nbuy NAME: 1 NAME -> 2 NAME\nadjust buy NAME yields -1 NAME",
  "items NAME\nbuy NAME: 1 NAME -> 9 NAME\nadjust buy NAME yields -7 NAME; multiples of 5",
]

// Returns the game with its names left out, and the offsets that their lengths decide, or none if
// it's refused.
fn nameless(lines: Str) -> Game? {
  var game = notation.read("items gold\nsell junk: 2 gold -> 1 gold\n{lines}") catch _ {
    return none
  }

  for edit item in game.items { item.clear() }
  for edit action in game.actions { action.name.clear() }
  for edit perk in game.perks { perk.name.clear() }
  for edit allowance in game.allowances {
    allowance.span = Span { ..allowance.span, start: 0, end: 0 }
  }

  game
}

test "a name that's accepted changes nothing else about the game" {
  lines = each(uses_of_a_name)
  plain = nameless(lines) else panic("a plain name is refused")
  pieces = "items tags round perk exclusive adjust action costs yields needs nothing x 7".words()
      .list()
    + "! # $ % & ( ) * + , - . / : ; < = > ? @ [ ] ^ _ | ~ -> +1".words().list()

  endings = [""] + pieces.flat_map(piece => ["{piece}", " {piece}"])
  names = pieces.flat_map(piece => endings.map(ending => "{piece}{ending}"))
  for name in names {
    expect (nameless(lines.replace("NAME", name)) else plain) == plain
  }
}

// Every name here is used on another line, so a slip in one can't pass for a new name.
const sample: List<Text> = [
  "perk Miser: buy ore [rare] costs -12.5% gold; sell scrap costs +1",
  "items gold, iron ore",
  "buy ore [rare, bulky]: 25 gold -> 2 iron ore, 0 gold; needs 1 gold",
  "exclusive Miser, Fence",
  "tags rare, bulky",
  "sell scrap: 3 iron ore -> nothing",
  "round costs down",
  "perk Fence: bulky yields +10%",
]

fn is_digits(text: Str) -> Bool {
  not text.is_empty() and text.bytes.all(byte => byte.is_digit())
}

fn is_bonus(word: Str) -> Bool {
  unsigned = (word.strip_prefix("+") else word.strip_prefix("-")) else return false
  (whole, places) = (unsigned.strip_suffix("%") else return is_digits(unsigned)).cut('.')
  is_digits(whole) and is_digits(places else "0") and (places?.size else 0) <= 4
}

// Returns a line's words and marks, with every count made alike, and every bonus.
fn shape(line: Str) -> List<Text> {
  var spaced = line.replace("]", " ]")  // A word after a ']' needs a space of its own.
  for mark in [",", ":", ";", "[", "->"] { spaced = spaced.replace(mark, " {mark} ") }
  spaced.words()
    .map(word => if is_digits(word) { "0" } else if is_bonus(word) { "+0" } else { "{word}" })
}

// Returns the line with one character left out, added or changed, in each way that there is.
fn slips(line: Str) -> List<Text> {
  var all = List<Text>()
  for at in 0..=line.size {
    (before, after) = (line[..at], line[min(at + 1, line.size)..])
    all.push("{before}{after}")
    for typed in "xE7 ,:;[]->+%.#_\u{a0}".chars {
      if at == 0 and typed == '#' { continue }  // That makes the line a comment.
      all.extend(["{before}{typed}{after}", "{before}{typed}{line[at..]}"])
    }
  }

  all
}

test "a slip of one key is refused, unless it only changes a number or the spacing" {
  at = each(0..sample.size)
  for slipped in slips(sample[at]) {
    blamed = refused_at((sample[..at] + [slipped] + sample[at + 1..]).join("\n"))
    if (blamed is none) != (shape(slipped) == shape(sample[at])) {
      panic("'{slipped}' is {if blamed is none { "accepted" } else { "refused" }}")
    }

    // A slip in a declaration may only show on a line that uses what it should have declared.
    if blamed is some(number) {
      expect number == at + 1 or is_declaration_lost(at, slipped, number - 1)
    }
  }
}

// Returns true if the slip changed the part of a line that declares names, and `user` has one of
// them.
fn is_declaration_lost(at: Int, slipped: Str, user: Int) -> Bool {
  declared = shape(sample[at].cut(':').0)
  not sample[at].starts_with("exclusive")
    and shape(slipped.cut(':').0) != declared
    and declared[1..].any(word => word.size > 1 and shape(sample[user]).has(word))
}

test "damaged input is read, or refused at one of its lines" (position: u16, new_byte: u8?) {
  var input = concat([
    "items gold, gem, axe\ntags weapons\nsell axe [weapons]: 1 axe -> 10 gold, 2 gem\n",
    "sell gem: 1 gem -> 200 gold\nbuy axe [weapons]: 25 gold -> 1 axe; needs 1 gem\n",
    "round costs down\nperk A: sell [weapons] yields +1.5% gold; buy costs -1\n",
    "perk B: buy yields +1  # a comment\nexclusive A, B",
  ])

  index = Int(position) % input.size
  if new_byte is some(byte) { input[index] = byte } else { input.truncate(index) }
  (blamed, message) = tasks.isolated(
    limits: tasks.Limits { cpu: :total(1s), memory: 1 << 28 },
    () => {
      _ = notation.read(input) catch Mistake(mistake) { return (mistake.line, mistake.message) }
      (none, "accepted")
    },
  )

  // Each line uses only what's declared above it, so those above the damage can't be at fault.
  if blamed is some(number) {
    expect input[..index].split('\n').count() <= number <= input.split('\n').count()
  } else {
    expect message == "accepted"
      or (message == "there are no actions to search" and not input.has('>'))
  }
}
