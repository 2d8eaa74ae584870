// Sets of builds, which the search splits until one table of values holds for each.
//
// A condition on perks is a Quota. It has one other shape: where a quota just says whether a build
// has one perk, a Case or a choice's Rest (choices.stet) keeps that perk in a plain list. The
// bounds look up every perk of every amount in those lists, and can make use of them, whereas a
// count tells them nothing about any one perk. `Quota.decision` is the only place that tells the
// two apart.
import ./game { Game }

// How many of some perks a build has to have.
pub data Quota { perks: List<Size>, least: Int, most: Int }

pub Quota is Ordered

// A quota with no upper limit. Its opposite is a quota too, so it can split a case in two.
pub type Threshold = Quota where it.most == it.perks.size

// The builds that have every perk in `taken` and none in `skipped`, and meet every quota.
pub data Case { taken: List<Size> = [], skipped: List<Size> = [], quotas: List<Quota> = [] }

pub spec fn exact_held(perks: [Size], build: [Size]) -> Int { perks.count(perk => build.has(perk)) }

pub spec fn Quota.covers(self, build: [Size]) -> Bool {
  @least <= exact_held(@perks, build) <= @most
}

pub spec fn meets_all(quotas: [Quota], build: [Size]) -> Bool {
  every quota in quotas { quota.covers(build) }
}

pub spec fn Case.covers(self, game: Game, build: [Size]) -> Bool {
  game.is_legal(build)
    and (every perk in @taken { build.has(perk) })
    and (every perk in @skipped { not build.has(perk) })
    and meets_all(@quotas, build)
}

// Returns how many of the perks the build has.
pub fn held(perks: [Size], build: [Size]) -> Size { perks.count(perk => build.has(perk)) }

pub fn Quota.allows(self, build: [Size]) -> Bool { @least <= held(@perks, build) <= @most }

// If the quota only says whether a build has one perk, returns that perk and whether it's taken.
pub fn Quota.decision(self) -> (Size, Bool)? {
  match @perks {
    [perk] if @least > 0 => (perk, true)
    [perk] if @most < 1 => (perk, false)
    else => none
  }
}

pub fn at_least(least: Size, perks: [Size]) -> Threshold {
  Quota { perks, least, most: perks.size }
}

// Returns the quota that's met by just the builds that miss the threshold.
pub fn opposite(threshold: Threshold) -> Quota {
  Quota { perks: threshold.perks, least: 0, most: threshold.least - 1 }
}

// Returns the game's perks, apart from these.
pub fn others(game: Game, perks: [Size]) -> List<Size> {
  List.filled_by(game.perks.size, perk => Size(perk)).filter(perk => not perks.has(perk))
}

// Returns the case that leaves no perk open, and so has just this build.
pub fn Case.only(game: Game, build: [Size]) -> Case {
  Case { taken: build, skipped: others(game, build) }
}

// Adds the perk to one of the lists. To take a perk is also to skip its rivals.
fn Case.listing(take self, game: Game, perk: Size, is_taken: Bool) -> Case {
  if is_taken {
    @taken.push(perk)
    @skipped.extend(game.perks[perk].rivals)
  } else {
    @skipped.push(perk)
  }

  self
}

pub fn Case.is_open(self, perk: Size) -> Bool { not @taken.has(perk) and not @skipped.has(perk) }

// Returns the part of the case that meets the quota.
pub fn Case.within(take self, game: Game, quota: Quota) -> Case {
  claim every build: List<Size> {
    if (old self).covers(game, build) and quota.covers(build) { result.covers(game, build) }
  }

  if quota.decision() is some((perk, is_taken)) { return @listing(game, perk, is_taken) }
  @quotas = with_quota(@quotas, quota)
  self
}

// Adds the quota, or narrows the one that's about the same perks.
pub fn with_quota(take quotas: List<Quota>, quota: Quota) -> List<Quota> {
  claim every build: List<Size> {
    if meets_all(old quotas, build) and quota.covers(build) { meets_all(result, build) }
  }

  at = quotas.find_where(each => each.perks == quota.perks) else return quotas + [quota]
  quotas[at].least = max(quotas[at].least, quota.least)
  quotas[at].most = min(quotas[at].most, quota.most)
  quotas
}

// Returns the part of the case that has the perk, or the part that hasn't, or none if that's
// plainly empty.
pub fn Case.deciding(self, game: Game, perk: Size, is_taken: Bool) -> Case? {
  claim every build: List<Size> {
    if @covers(game, build) and build.has(perk) == is_taken {
      result is some(part) and part.covers(game, build)
    }
  }

  if is_taken and @skipped.has(perk) { return none }
  quotas = try quotas_after(@quotas, perk, is_taken)
  Case { taken: @taken, skipped: @skipped, quotas }.listing(game, perk, is_taken)
}

// Returns what the quotas ask of their other perks once this one is decided, or none if one can't
// be met. One that can't be broken any more is left out, so none is left with no perks.
pub fn quotas_after(quotas: [Quota], perk: Size, is_taken: Bool) -> List<Quota>? {
  claim every build: List<Size> {
    if meets_all(quotas, build) and build.has(perk) == is_taken {
      result is some(left) and meets_all(left, build)
    }
  }

  var left = List<Quota>()
  for quota in quotas {
    rest = quota.without(perk, is_taken)
    if rest.least > rest.most { return none }
    if rest.least > 0 or rest.most < rest.perks.size { left.push(rest) }
  }

  left
}

// Returns what the quota asks of its other perks, once this one is decided.
fn Quota.without(self, perk: Size, is_taken: Bool) -> Quota {
  claim every build: List<Size> {
    if @covers(build) and build.has(perk) == is_taken { result.covers(build) }
  }

  perks = @perks.filter(other => other != perk)
  used = if is_taken { @perks.size - perks.size } else { 0 }
  prove every build: List<Size> {
    if build.has(perk) == is_taken { exact_held(perks, build) == exact_held(@perks, build) - used }
  } by {
    held_without(@perks, perk, build)
  }

  Quota { perks, least: max(@least - used, 0), most: min(@most - used, perks.size) }
}

proof fn held_without(perks: [Size], perk: Size, build: [Size]) {
  spec rest = perks.filter(other => other != perk)
  claim exact_held(perks, build)
    == exact_held(rest, build) + if build.has(perk) { perks.size - rest.size } else { 0 }

  if perks.size > 0 { held_without(perks[..perks.size - 1], perk, build) }
}
