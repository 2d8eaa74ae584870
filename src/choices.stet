// Finds the choices of perks that are best for an action, without trying every build.
//
// The perks are decided in turn, and each choice so far is kept with what it adds to some gauges.
// Many choices add the same, or are beaten on every gauge by another that leaves the same perks
// open, so few have to be kept.
import ./cases { Case, Quota, meets_all, quotas_after }
import ./game { Game }
import ./gauges { Gauge, Totals, added, best_totals, bounds_add, is_bound, totals_of }

// If more choices than this are unbeaten, the caller has to go another way. That limits memory.
pub const max_choices = 4096

pub data Choice { build: List<Size>, totals: Totals, rest: Rest }

// What a choice asks of the perks that are still waiting: the ones that it rules out, and what's
// left of the case's quotas. It says nothing of the others, so choices with the same future are
// equal in it.
pub data Rest { barred: List<Size> = [], quotas: List<Quota> = [] }

pub Rest is Ordered

pub data Frontier { choices: List<Choice>, waiting: List<Size> }

pub spec fn among(build: [Size], perks: [Size]) -> [Size] { build.filter(perk => perks.has(perk)) }

pub spec fn outside(build: [Size], perks: [Size]) -> [Size] {
  build.filter(perk => not perks.has(perk))
}

spec fn Rest.covers(self, game: Game, build: [Size]) -> Bool {
  game.is_legal(build)
    and (every perk in @barred { not build.has(perk) })
    and meets_all(@quotas, build)
}

// The choice is as good as the build's decided perks, and allows its others.
pub spec fn Choice.stands_for(
  self,
  game: Game,
  gauges: [Gauge],
  waiting: [Size],
  build: [Size],
) -> Bool {
  is_bound(@totals, gauges, outside(build, waiting)) and @rest.covers(game, build)
}

pub spec fn has_stand_in(
  choices: [Choice],
  game: Game,
  gauges: [Gauge],
  waiting: [Size],
  build: [Size],
) -> Bool {
  any choice in choices { choice.stands_for(game, gauges, waiting, build) }
}

pub spec fn Frontier.covers(self, game: Game, gauges: [Gauge], build: [Size]) -> Bool {
  has_stand_in(@choices, game, gauges, @waiting, build)
}

// Starts with the case's own perks. It's worth deciding those that may help, and those in a quota.
pub fn Frontier.new(game: Game, gauges: [Gauge], case: Case) -> Frontier {
  claim every build: List<Size> {
    if case.covers(game, build) { result.covers(game, gauges, build) }
  }

  var perks = Set.of(case.quotas.flat_map(quota => quota.perks))
  for gauge in gauges {
    for change in gauge.changes {
      if change.millionths.sign() == gauge.direction.sign and case.is_open(change.perk) {
        _ = perks.add(change.perk)
      }
    }
  }

  waiting = perks.keys()
  settled = Case {
    taken: case.taken.filter(perk => not waiting.has(perk)),
    skipped: case.skipped + waiting,
  }

  totals = best_totals(game, gauges, settled)
  rest = Rest { barred: waiting.filter(perk => case.skipped.has(perk)), quotas: case.quotas }
  choice = Choice { build: case.taken, totals, rest }
  prove every build: List<Size> {
    if case.covers(game, build) { choice.stands_for(game, gauges, waiting, build) }
  } by {
    prove settled.covers(game, outside(build, waiting))
  }

  Frontier { choices: [choice], waiting }
}

// Returns what's asked of the perks that still wait after this one, or none if it can't go this
// way.
fn Rest.deciding(self, game: Game, perk: Size, is_taken: Bool, waiting: [Size]) -> Rest? {
  claim every build: List<Size> {
    if @covers(game, build) and build.has(perk) == is_taken {
      result is some(rest) and rest.covers(game, build)
    }
  }

  if is_taken and @barred.has(perk) { return none }
  quotas = try quotas_after(@quotas, perk, is_taken)
  barred =
    waiting.filter(other => @barred.has(other) or (is_taken and game.perks[perk].rivals.has(other)))
  Rest { barred, quotas }
}

// Decides one more perk.
pub fn Frontier.advance(edit self, game: Game, gauges: [Gauge]) {
  claim every build: List<Size> {
    if (old self).covers(game, gauges, build) { @covers(game, gauges, build) }
  }

  perk = @next_perk(game)
  waiting = @waiting.filter(other => other != perk)
  grown =
    @deciding(game, gauges, perk, false, waiting) + @deciding(game, gauges, perk, true, waiting)
  self = Frontier { choices: unbeaten(game, gauges, grown, waiting), waiting }
}

// Returns each choice with the perk, or each without it, apart from those that rule that out.
fn Frontier.deciding(
  self,
  game: Game,
  gauges: [Gauge],
  perk: Size,
  is_taken: Bool,
  waiting: [Size],
) -> List<Choice> {
  proved require @waiting.has(perk) and waiting == @waiting.filter(other => other != perk)
  claim every build: List<Size> {
    if @covers(game, gauges, build) and build.has(perk) == is_taken {
      has_stand_in(result, game, gauges, waiting, build)
    }
  }

  gained: List<Size> = if is_taken { [perk] } else { [] }
  change = totals_of(gauges, gained)
  var decided = List<Choice>()
  for at, choice in @choices {
    // A build that an earlier choice stood for, and that goes this way, still has a stand-in.
    invariant every build: List<Size> {
      if has_stand_in(@choices[..at], game, gauges, @waiting, build)
          and build.has(perk) == is_taken {
        has_stand_in(decided, game, gauges, waiting, build)
      }
    }

    rest = choice.rest.deciding(game, perk, is_taken, waiting) else continue
    next = Choice { build: choice.build + gained, totals: added(choice.totals, change), rest }

    prove every build: List<Size> {
      if choice.stands_for(game, gauges, @waiting, build) and build.has(perk) == is_taken {
        next.stands_for(game, gauges, waiting, build)
      }
    } by {
      bounds_add(
        next.totals,
        choice.totals,
        change,
        gauges,
        outside(build, waiting),
        outside(build, @waiting),
        gained,
      )
    }

    decided.push(next)
  }

  decided
}

// Choices can't be compared while they exclude different perks. So this finishes a group of rivals
// before it starts on another, and goes through it so as to leave few perks in that state.
fn Frontier.next_perk(self, game: Game) -> Size {
  claim @waiting.has(result)

  barred = Set.of(@choices.flat_map(choice => choice.rest.barred))
  @waiting.filter(perk => barred.has(perk)).min_by(perk => {
    game.perks[perk].rivals.count(rival => not barred.has(rival) and @waiting.has(rival))
  }) else @waiting[0]
}

// Sorts the choices with the best first, and drops each that's no better than the last one kept. If
// the perks are all percentages of whole sides, that finds every choice that's beaten.
fn unbeaten(
  game: Game,
  gauges: [Gauge],
  take choices: List<Choice>,
  waiting: [Size],
) -> List<Choice> {
  claim every build: List<Size> {
    if has_stand_in(old choices, game, gauges, waiting, build) {
      has_stand_in(result, game, gauges, waiting, build)
    }
  }

  choices.sort_with((this, that) => comes_first(gauges, this, that))
  var kept = List<Choice>()
  for at, choice in choices {
    invariant every build: List<Size> {
      if has_stand_in(choices[..at], game, gauges, waiting, build) {
        has_stand_in(kept, game, gauges, waiting, build)
      }
    }

    if kept.last() is some(last)
        and last.rest == choice.rest
        and is_as_good(gauges, last.totals, choice.totals) {
      continue
    }

    kept.push(choice)
  }

  kept
}

fn comes_first(gauges: [Gauge], this: Choice, that: Choice) -> Bool {
  if this.rest != that.rest { return this.rest < that.rest }
  for at, gauge in gauges {
    order = this.totals[at].compare(that.totals[at])
    if order != 0 { return order == gauge.direction.sign }
  }

  false
}

fn is_as_good(gauges: [Gauge], these: Totals, those: Totals) -> Bool {
  claim every build: List<Size> {
    if result and is_bound(those, gauges, build) { is_bound(these, gauges, build) }
  }

  for at, gauge in gauges {
    if those[at].compare(these[at]) == gauge.direction.sign { return false }
  }

  true
}
