// Two passes that get a game ready for the search. Neither changes what any action does.
import big { Integer }
import ./amounts { Amount, Bonus }
import ./game { Action, Game, Place, Side }

// The two lists have the same items, and the same counts of them under every build.
spec fn are_alike(these: [Amount], those: [Amount]) -> Bool {
  these.size == those.size and every at, amount in these {
    amount.item == those[at].item
      and every build: List<Size> { amount.exact(build) == those[at].exact(build) }
  }
}

spec fn does_the_same(action: Action, other: Action) -> Bool {
  action.name == other.name
    and are_alike(action.costs, other.costs)
    and are_alike(action.yields, other.yields)
    and action.tools == other.tools
}

// Puts the changes of perks that exclude each other side by side, which lets bounds.stet bound
// them tightly.
pub fn group_rivals(edit game: Game) {
  // The verdict is checked against the game that this leaves, so it has to be the same game.
  claim game.items == old game.items
    and game.perks == old game.perks
    and game.actions.size == (old game.actions).size
  claim every at, action in game.actions { does_the_same(action, (old game.actions)[at]) }

  leaders =
    List.filled_by(game.perks.size, perk => min(perk, game.perks[perk].rivals.min() else perk))
  for edit action in game.actions {
    sort_changes(edit action.costs, leaders)
    sort_changes(edit action.yields, leaders)
  }
}

fn sort_changes(edit amounts: List<Amount>, leaders: [Int]) {
  claim are_alike(amounts, old amounts)

  for edit amount in amounts { amount.sort_changes(leaders) }
}

// What all of a perk's effects add to one amount, whatever its base is.
data NetBonus { place: Place, items: Integer, share: Integer }

// Tells each perk which ones match the same amounts, and add the same to each of them.
pub fn find_like_perks(edit game: Game) {
  claim game.actions == old game.actions and game.perks.size == (old game.perks).size

  var effects = game.perks.map(_ => List<NetBonus>())
  for index, action in game.actions {
    for side in Side.all {
      for at, amount in action.amounts(side) {
        place = Place { action: index, side, at }
        for change in amount.changes { add_bonus(edit effects[change.perk], place, change.bonus) }
      }
    }
  }

  var by_effects = Map<List<NetBonus>, List<Size>>()
  for perk, own in effects { by_effects.get_or_insert(own, []).push(perk) }
  for _, like_perks in by_effects {
    for perk in like_perks { game.perks[perk].like_perks = like_perks }
  }
}

fn add_bonus(edit effects: List<NetBonus>, place: Place, bonus: Bonus) {
  if effects.last()?.place != place {
    effects.push(NetBonus { place, items: Integer.from_int(0), share: Integer.from_int(0) })
  }

  edit net = effects[effects.size - 1]
  match bonus {
    :items(count) => net.items = net.items.add(count)
    :millionths_of_base(share) => net.share = net.share.add(share)
  }
}
