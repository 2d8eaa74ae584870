// Chooses how to split a case, when a loop's trades can't agree on one build.
//
// Only the number of cases depends on this choice. Perks that have the same effects are only ever
// counted, since it makes no difference to a trade which of them it has.
import big { Integer }
import ./bounds { perks_pushing }
import ./cases { Case, Quota, Threshold, at_least, held, opposite }
import ./game { Game, Side }
import ./profit { Trade }

// A trade that a loop makes, and how many times.
pub data Use { trade: Trade, times: Integer }

// A loop in a case, and values under which it makes a profit.
pub data Dispute { case: Case, uses: List<Use>, values: List<Integer> }

// Returns a legal build that has each trade's perks, or others like them, if it finds one.
pub fn Dispute.joint_build(self, game: Game) -> List<Size>? {
  var build = List<Size>()
  for use in @uses {
    for perk in use.trade.build {
      like_perks = game.perks[perk].like_perks
      if held(like_perks, build) >= held(like_perks, use.trade.build) { continue }
      spare = try ([perk] + like_perks).first_where(each => {
        not build.has(each) and not @case.skipped.has(each) and not game.has_rival(each, build)
      })

      build.push(spare)
    }
  }

  build.sorted()
}

// How good a split is. Each field only counts if those before it are equal.
data Merit {
  closed: F64,    // the share of the loop's profit that it takes away, up to all of it
  breadth: Size,  // how much it bears on, which makes it likelier to close other loops too
  share: F64,     // the share, with no upper limit
}

fn Merit.key(self) -> (F64, Size, F64) { (@closed, @breadth, @share) }

// A split is idle if one half spoils no trade, as happens when the trades only differ over like
// perks. It ranks as if it doubled the loop's profit. That's nearly always last, but an estimate
// can be lower still, since the dispute's values needn't be positive.
fn idle_merit(threshold: Threshold) -> Merit {
  Merit { closed: -1.0, breadth: threshold.perks.size, share: 0.0 }
}

// Returns the split that comes closest to closing the loop in both halves. The order of the perks
// only breaks a tie.
pub fn Dispute.best_split(self, game: Game) -> Threshold {
  @disagreements(game).max_by(threshold => @merit_of(game, threshold).key())
    else panic("trades that agree on every count of like perks can all be played by one build")
}

fn Dispute.merit_of(self, game: Game, threshold: Threshold) -> Merit {
  share = @effect_of(game, threshold) else return idle_merit(threshold)
  Merit { closed: min(share, 1.0), breadth: reach(game, threshold.perks), share }
}

// Returns thresholds that some of the trades meet and some miss, so neither half is empty.
fn Dispute.disagreements(self, game: Game) -> List<Threshold> {
  perks = Set.of(@uses.flat_map(use => use.trade.build))
  var thresholds = List<Threshold>()
  for like_perks in Set.of(perks.map(perk => game.perks[perk].like_perks)).keys().sorted() {
    counts = Set.of(@uses.map(use => held(like_perks, use.trade.build))).keys().sorted()
    for at in 1..counts.size {
      thresholds.push(at_least((counts[at - 1] + counts[at] + 1) / 2, like_perks))
    }
  }

  thresholds
}

// Estimates the share of its profit that the loop loses, in the half where it loses less. Returns
// none if a half spoils no trade.
fn Dispute.effect_of(self, game: Game, threshold: Threshold) -> F64? {
  min(try @loss_within(game, threshold), try @loss_within(game, opposite(threshold)))
}

fn Dispute.loss_within(self, game: Game, quota: Quota) -> F64? {
  spoiled = @uses.filter(use => refit(game, @case, use.trade, quota) is none)
  if spoiled.is_empty() { return none }

  moved = spoiled.map(use => Use {
    trade: Trade { ..use.trade, build: nearest_build(game, @case, use.trade.build, quota) },
    times: use.times,
  })

  loss = @profit(game, spoiled).sub(@profit(game, moved))
  if loss.sign() <= 0 { return 0.0 }
  loss.divide_to_float(@profit(game, @uses)) else F64.infinity()
}

fn Dispute.profit(self, game: Game, uses: [Use]) -> Integer {
  var sum = Integer.from_int(0)
  for use in uses {
    action = game.actions[use.trade.action]
    for item in action.items() {
      sum = sum.add(@values[item].mul(action.gain(item, use.trade.build)).mul(use.times))
    }
  }

  sum
}

// Returns how many actions are changed by the perks or their rivals.
fn reach(game: Game, perks: [Size]) -> Size {
  var is_involved = List.filled(game.perks.size, false)
  for perk in perks {
    for each in game.perks[perk].rivals + [perk] { is_involved[each] = true }
  }

  game.actions.count(action => Side.all.any(side => {
    action.amounts(side).any(amount => amount.changes.any(change => is_involved[change.perk]))
  }))
}

// Returns the trade with a build that meets the quota, or none if that would spoil it.
pub fn refit(game: Game, case: Case, trade: Trade, quota: Quota) -> Trade? {
  (action, before) = (game.actions[trade.action], trade.build)
  if quota.allows(before) { return trade }
  build = nearest_build(game, case, before, quota)
  (helpful, harmful) = (perks_pushing(action, :up), perks_pushing(action, :down))
  is_spoiled = not quota.allows(build)
    or build.any(perk => harmful.has(perk) and not before.has(perk))
    or before.any(perk => not build.has(perk) and (helpful.has(perk) or not quota.perks.has(perk)))

  if is_spoiled { none } else { Trade { action: trade.action, build } }
}

// Adds or drops perks to meet the quota. Where it has to, it drops their rivals too.
fn nearest_build(game: Game, case: Case, take build: List<Size>, quota: Quota) -> List<Size> {
  var count = held(quota.perks, build)
  for perk in quota.perks.sorted_by(each => game.has_rival(each, build)) {
    if count > quota.most and build.find(perk) is some(at) {
      _ = build.remove(at)
      count -= 1
    } else if count < quota.least and not build.has(perk) and not case.skipped.has(perk) {
      build.retain(other => not game.perks[perk].rivals.has(other))
      build.push(perk)
      count += 1
    }
  }

  build
}
