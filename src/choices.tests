import big { Integer }
import ./notation
import ./terms { terms_of, whole_gauges }

fn smithy(perks: Str) -> Game {
  notation.read("items gold, ring\ncraft ring: 1 gold -> 1 ring\n{perks}")
}

fn gauges_in(game: Game) -> List<Gauge> {
  whole_gauges(terms_of(game.actions[0], [1, 1].map(Integer.from_int)))
}

// Returns the builds that are kept after each perk is decided.
fn history(perks: Str) -> List<List<List<Size>>> {
  game = smithy(perks)
  var frontier = Frontier(game, gauges_in(game), Case {}), builds = List<List<List<Size>>>()
  while not frontier.waiting.is_empty() {
    frontier.advance(game, gauges_in(game))
    builds.push(frontier.choices.map(choice => choice.build).sorted())
  }

  builds
}

test "a choice is dropped if another yields as much and costs no more" {
  game = smithy("")
  choices = [[5, 9], [0, 0], [5, 7], [4, 8], [9, 9], [5, 7], [1, 0]].map(totals => {
    Choice { build: [], totals: totals.map(Integer.from_int), rest: Rest {} }
  })

  expect "{unbeaten(game, gauges_in(game), choices, []).map(choice => choice.totals)}"
    == "[[9, 9], [5, 7], [1, 0]]"
}

test "a weaker choice is kept until the perks that it allows are decided" {
  perks = "perk A: craft yields +3\nperk B: craft yields +2\nperk C: craft yields +2\n"
  expect "{history(perks + "exclusive A, B\nexclusive A, C")}"
    == "[[[], [0]], [[0], [1]], [[1, 2]]]"
}

test "a group of rivals is finished before another is begun" {
  perks = List.filled_by(8, perk => "perk {perk}: craft yields +{perk + 1}\n").join("")
  rivals = "exclusive 0, 4\nexclusive 1, 5\nexclusive 2, 6\nexclusive 3, 7"
  expect history(perks + rivals).map(builds => builds.size) == [2, 1, 2, 1, 2, 1, 2, 1]
}
