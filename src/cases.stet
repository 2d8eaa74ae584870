// Sets of builds, which the search splits until one table of values holds for each.
import ./game { Game }

// The builds that have every perk in `taken`, and none in `skipped`.
pub data Case { taken: List<Size> = [], skipped: List<Size> = [] }

pub Case is Ordered

pub spec fn Case.covers(self, game: Game, build: [Size]) -> Bool {
  game.is_legal(build)
    and (every perk in @taken { build.has(perk) })
    and every perk in @skipped { not build.has(perk) }
}

// Returns the game's perks, apart from these.
pub fn others(game: Game, perks: [Size]) -> List<Size> {
  List.filled_by(game.perks.size, perk => Size(perk)).filter(perk => not perks.has(perk))
}

// Returns the case that leaves no perk open, and so has just this build.
pub fn Case.only(game: Game, build: [Size]) -> Case {
  Case { taken: build, skipped: others(game, build) }
}

pub fn Case.taking(self, game: Game, perk: Size) -> Case {
  Case { taken: @taken + [perk], skipped: @skipped + game.perks[perk].rivals }
}

pub fn Case.skipping(self, perk: Size) -> Case {
  Case { taken: @taken, skipped: @skipped + [perk] }
}

pub fn Case.is_open(self, perk: Size) -> Bool { not @taken.has(perk) and not @skipped.has(perk) }

// Returns the part of the case that has the perk, or the part that hasn't, or none if that's
// plainly empty.
pub fn Case.deciding(self, game: Game, perk: Size, is_taken: Bool) -> Case? {
  claim every build: List<Size> {
    if @covers(game, build) and build.has(perk) == is_taken {
      result is some(part) and part.covers(game, build)
    }
  }

  if is_taken and @skipped.has(perk) { return none }
  if is_taken { @taking(game, perk) } else { @skipping(perk) }
}
