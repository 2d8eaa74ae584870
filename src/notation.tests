import ./samples { stack }
import ./toy { Counts, Toy, Trade, all_builds }

// Returns the message for lines that come after two good ones.
fn refusal(lines: Str) -> Text {
  _ = read("items gold, ore\nbuy ore: 2 gold -> 1 ore\n{lines}") catch mistake {
    return "{mistake.line else 0}: {mistake.message}"
  }

  "accepted"
}

const smithy = """
  # A smithy
  craft Sword #2 [smithing]: 2 iron ingot, 1 gold -> 1 Sword +1; needs 1 hammer  # a comment
  items gold, iron ingot, Sword +1, hammer
  tags smithing, gather

  gather   ingot: nothing -> 3 iron\tingot
  """

test "reads items and actions, in any order" {
  actions: List<Action> = [
    Action {
      name: "craft Sword #2",
      costs: [stack(2, 1, :up), stack(1, 0, :up)],
      yields: [stack(1, 2)],
      tools: [stack(1, 3, :up)],
    },
    Action { name: "gather ingot", costs: [], yields: [stack(3, 1)], tools: [] },
  ]

  expect read(smithy)
    == Game { items: ["gold", "iron ingot", "Sword +1", "hammer"], actions, perks: [] }
}

test "reads a file from Windows" {
  expect read("\u{feff}" + smithy.replace("\n", "\r\n")) == read(smithy)
}

test "a comment may be empty, and needs a space on each side of its mark" {
  expect read("items a, b # \nitems c\t#\t\nitems d #\nitems e# f\nsell a: 1 a -> 1 b # ").items
    == ["a", "b", "c", "d #", "e# f"]
}

test "a count can be of any size" {
  digits = "9".repeat(6000)
  expect "{read("items a\nsell a: {digits} a -> nothing").actions[0].costs[0].base}" == digits
}

test "a name has to be declared, and only once" {
  expect refusal("sell ore: 1 ores -> 1 gold") == "3: 'ores' isn't on any 'items' line"
  expect refusal("sell ore [rock]: 1 ore -> 1 gold") == "3: 'rock' isn't on any 'tags' line"
  expect refusal("sel ore: 1 ore -> 1 gold").starts_with("3: an action has to begin with")
  expect refusal("\nitems coal, ore") == "4: the item 'ore' is declared twice"
  expect refusal("buy ore: 1 gold -> 1 ore") == "3: there are two actions named 'buy ore'"
  expect refusal("sell ore: 1 ore, 1 ore -> 1 gold") == "3: 'ore' is listed twice"
  expect refusal("items coal,") == "3: a name is missing"
  expect refusal("items coal; peat") == "3: the name 'coal; peat' can't contain ';'"
  expect refusal("tags hot rock") == "3: the tag 'hot rock' has to be one word"
}

test "a count has to be a whole number" {
  costs = each("ore", "-1 ore", "+1 ore", "1.5 ore", "1,000 ore", "1 ore,", "")
  expect refusal("sell ore: {costs} -> 1 gold").starts_with("3: expected a whole number")
}

test "a line that can't be read is refused" {
  expect refusal(each("hello", "sell ore: 1 ore")).starts_with("3: expected an action")
  expect refusal("sell ore: 1 ore -> 1 gold; 1 ore").starts_with("3: expected tools")
  expect refusal("sell ore [buy: 1 ore -> 1 gold") == "3: the tags have to end with ']'"
  expect refusal("# hidden\rsell ore: 1 ore -> 9 gold") == "3: this line has a control character"
  expect read([10, 255]) fails Mistake { line: 2, .. }
}

test "a file with no actions or no items isn't called clean" {
  expect read(each("", "items gold", "craft air: nothing -> nothing")) fails Mistake {
    line: none,
    ..,
  }
}

const axe_dealer = """
  items gold, gem, axe
  tags weapons
  sell axe [weapons]: 1 axe -> 10 gold, 2 gem
  sell gem: 1 gem -> 200 gold
  buy axe [weapons]: 25 gold -> 1 axe; needs 1 gem

  """

// Returns every amount in the axe dealer's game, for a player who has all the perks on these lines.
fn counts_with(lines: Str) -> Text {
  game = read(axe_dealer + lines)
  build = List.filled_by(game.perks.size, perk => Size(perk))
  game.actions
    .map(action => {
      (action.costs + action.yields + action.tools).map(amount => "{amount.count(build)}").join(" ")
    })
    .join(", ")
}

test "an effect picks its amounts by verb, tag, name and item" {
  expect counts_with("") == "1 10 2, 1 200, 25 1 1"
  expect counts_with("perk P: sell yields +50%") == "1 15 3, 1 300, 25 1 1"
  expect counts_with("perk P: sell yields +50% gold") == "1 15 2, 1 300, 25 1 1"
  expect counts_with("perk P: weapons yields +1") == "1 11 3, 1 200, 25 2 1"
  expect counts_with("perk P: sell [weapons] yields +1") == "1 11 3, 1 200, 25 1 1"
  expect counts_with("perk P: sell gem yields +0.5%; buy costs -3") == "1 10 2, 1 201, 22 1 1"
}

test "percentages are of the base amount, and add up" {
  expect counts_with(
    "perk P: sell gem yields +10%\nperk Q: sell gem yields +10%; sell gem yields +5"
  ) == "1 10 2, 1 245, 25 1 1"
}

test "rounding is against the player unless the file says otherwise" {
  perk = "perk P: sell axe yields +15% gold; buy costs -10%\n"
  expect counts_with(perk) == "1 11 2, 1 200, 23 1 1"
  expect counts_with(perk + "round yields nearest\nround costs down") == "1 12 2, 1 200, 22 1 1"
}

test "each perk on an 'exclusive' line excludes all the others" {
  perks = ["A", "B", "C", "D"].map(name => "perk {name}: sell yields +1\n").join("")
  game = read("{axe_dealer}exclusive A, B, C\nexclusive D, A\nexclusive B, A\n{perks}")
  expect "{game.perks.map(perk => perk.rivals)}" == "[[1, 2, 3], [0, 2], [0, 1], [0]]"
}

test "an effect that matches nothing is refused" {
  effect = each("sell yields +1", "buy ores yields +1", "buy yields +1 gold", "buy [sell] costs -1")
  expect refusal("perk P: {effect}")
    == "3: '{effect}' matches nothing that an action costs or yields"
}

test "a bonus has a sign, and only a percentage has a fraction" {
  bonus = each("", "1", "10%", "+", "+%", "+1.5", "+.5%", "+1.%", "+0.00001%", "+-1", "+1.-1%")
  expect refusal("perk P: buy yields {bonus}").starts_with("3: expected an effect")
}

test "other mistakes about perks are refused" {
  perk = "perk P: buy costs -1\n"
  expect refusal("perk P").starts_with("3: expected a perk")
  expect refusal("perk P: buy costs -1 glod") == "3: 'glod' isn't on any 'items' line"
  expect refusal(perk + perk) == "4: there are two perks named 'P'"
  expect refusal(perk + "exclusive P, Q") == "4: there's no perk named 'Q'"
  expect refusal(perk + "exclusive P, P") == "4: 'P' is listed twice"
  expect refusal(perk + "exclusive P").starts_with("4: expected two or more perks")
  expect refusal(each("round up", "round costs even", "round tools up"))
    .starts_with("3: expected 'round'")
  expect refusal("round costs up\nround costs down") == "4: the rounding of costs is set twice"
}

fn counts_of(game: Game, amounts: [Amount], build: [Size]) -> Counts {
  toy.items.map(name => {
    amounts
      .filter(amount => game.items[amount.item] == name)
      .sum(amount => amount.count(build).to_int() else panic("too large for the model"))
  })
}

// The verdict's check can't see a misreading, and one that leaves the verdict as it was in this
// game would change it in another. So this compares the amounts themselves.
fn expect_to_read_as_modeled(seed: u64, scale: Int) {
  model = Toy(seed, scale)
  game = read(model.written(seed))
  expect game.items[0] == toy.items[model.money] and game.items.sorted() == toy.items.sorted()
  expect game.perks.map(perk => perk.name).sorted() == toy.perks.sorted()
  expect game.actions.map(action => action.name).sorted()
    == model.recipes.map(recipe => recipe.name).sorted()

  for names in all_builds() {
    build = List
      .filled_by(game.perks.size, perk => Size(perk))
      .filter(perk => names.has(game.perks[perk].name))
    expect game.allows(build) == model.allows(names)
    for action in game.actions {
      expect model.trade(action.name, names) == Trade {
        costs: counts_of(game, action.costs, build),
        yields: counts_of(game, action.yields, build),
        tools: counts_of(game, action.tools, build),
      }
    }
  }
}

// Small counts show how a half is rounded, and large ones show a percentage's last decimal place.
test "a drawn game is read as the model means it" (seed: u64) {
  expect_to_read_as_modeled(seed, each(1, 1_000_000))
}

// Returns each amount of the axe dealer's that a fix may change, by rank, as its line and its
// limit.
fn limits_with(lines: Str) -> Text {
  read(axe_dealer + lines).allowances.map(each => "{each.span.line}: {each.limit}").join(", ")
}

test "with no 'adjust' line, whatever a sale yields may fall to zero" {
  expect limits_with("") == "3: 0, 3: 0, 4: 0"
  expect limits_with("craft coin [sell]: 1 gem -> 9 gold") == "3: 0, 3: 0, 4: 0, 6: 0"
  expect limits_with("adjust buy costs +0") == "5: 25"
  expect read(smithy).allowances.is_empty()
}

test "a limit is never overstepped, and stops at zero" {
  expect limits_with("adjust sell yields -12.5%") == "3: 9, 3: 2, 4: 175"
  expect limits_with("adjust buy costs +15.9%") == "5: 28"
  expect limits_with("adjust sell [weapons] yields -3") == "3: 7, 3: 0"
  expect limits_with("adjust sell gem yields -150%") == "4: 0"
}

test "a limit of zero pins an amount, with either sign" {
  zero = each("+0", "-0", "+0%", "-0.0%")
  expect limits_with("adjust sell gem yields {zero}\nadjust buy costs {zero}") == "4: 200, 5: 25"
}

test "an amount has the limit and the rank of the last line that matches it" {
  expect limits_with("adjust sell yields -50%\nadjust buy costs +1\nadjust sell axe yields -1 gold")
    == "3: 1, 4: 100, 5: 26, 3: 9"
}

test "an ending moves a limit back to a multiple, or to the written number if there's none" {
  expect limits_with("adjust sell yields -50%; multiples of 3") == "3: 6, 3: 2, 4: 102"
  expect limits_with("adjust sell yields -100%;multiples  of 007 ") == "3: 0, 3: 0, 4: 0"
  expect limits_with("adjust buy costs +14; multiples of 10") == "5: 30"
  expect limits_with("adjust buy costs +{each(0, 4)}; multiples of 10") == "5: 25"
}

test "an amount has the ending of the last line that matches it, even if that has none" {
  (round, plain) = ("adjust sell yields -9; multiples of 4\n", "adjust sell gem yields -9\n")
  expect limits_with(round + plain) == "3: 4, 3: 0, 4: 191"
  expect limits_with(plain + round) == "3: 4, 3: 0, 4: 192"
}

test "an ending is given once, with a whole number that's at least 1" {
  numbers = ["", "0", "00", "-5", "+5", "2.5", "5.0", "5%", "1,000", "5 5", "five", "5 gold", "5;"]
  others = ["", "5", "multiple of 5", "Multiples of 5", "multiples of5", "; multiples of 5"]
  endings = numbers.map(number => "multiples of {number}") + others.map(other => "{other}")
  ending = each(endings + ["multiples of 5; multiples of 5"])
  expect refusal("adjust buy costs +9; {ending}").starts_with("3: expected only an ending")
}

test "an 'adjust' line has to go against the player, and match something" {
  expect refusal("adjust buy {each("yields +1", "yields +0.1%", "costs -1", "costs -0.1%")}")
    == "3: a fix may only lower yields and raise costs"
  expect refusal("adjust sell yields -0")
    == "3: 'sell yields -0' matches nothing that an action costs or yields"
}

test "an action can't begin with 'adjust', even if that's a tag" {
  heading = each("adjust", "adjust[buy]", "adjust ore", "adjust buy costs +1 gold")
  expect refusal("tags adjust\n{heading}: 1 ore -> 1 gold").starts_with("4: ")
}

test "a drawn game's 'adjust' lines are read as the model means them" (seed: u64) {
  scale = each(1, 1_000_000)
  model = each(Toy.adjustable(seed, scale), Toy.with_endings(seed, scale))
  game = read(model.written(seed))
  expect game.allowances.map(
    it => "{it.span.line} {it.place.side} {it.place.at} {it.limit} {it.unit}"
  ) == model.leeways(seed).map(it => "{it.line} {it.side} {it.at} {it.limit} {it.unit}")

  // They change nothing else.
  without = read(model.written(seed).replace("adjust", "#"))
  expect game == Game { ..without, allowances: game.allowances }
}
