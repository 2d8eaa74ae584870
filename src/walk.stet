// Goes through the tree of cases, for a verdict or for a fix.
import random
import ./branches { Answer, Branch, Loop }
import ./cases { Case, opposite }
import ./game { Game }

// One pass over all the parts of a case, depth first. The game may change between its steps.
pub type Walk {
  waiting: List<Branch>,  // with the next one last
  scout: Scout,
}

pub fn Walk.new(game: Game, case: Case) -> Walk {
  root = Branch(game, case)
  Walk { waiting: [root], scout: Scout { root } }
}

pub fn Walk.is_finished(self) -> Bool { @waiting.is_empty() }

// Solves the next case. If it has values, the walk never comes back to it. If it's disputed, the
// half that meets the threshold comes next, and then the other. After a loop, which may be from any
// case, the walk stays where it is.
pub fn Walk.step(edit self, game: Game) -> Answer {
  require not @is_finished()

  last = @waiting.size - 1
  answer = @waiting[last].solve(game)
  match answer {
    :looped(_) => {}
    :values(_) => _ = @waiting.pop()
    :disputed(threshold) => {
      if @scout.look(game) is some(found) { return :looped(found) }
      @waiting.push(copy @waiting[last])
      @waiting[last].narrow(game, opposite(threshold))
      @waiting[last + 1].narrow(game, threshold)
    }
  }

  answer
}

// Call this for each action whose amounts have changed.
pub fn Walk.revise(edit self, action: Size) {
  @scout.root.revise(action)
  for edit branch in @waiting { branch.revise(action) }
}

// One half of a split may have millions of clean cases, while the other has a plain loop. So now
// and then a scout follows one random path from the top. It can only find a loop sooner, and has no
// part in a clean verdict. Its seed is fixed, so a game always gets the same report.
type Scout { root: Branch, splits: Int = 0, rng: random.Rng = random.new(0) }

// A look costs about as much as a few splits.
const splits_per_look = 16

fn Scout.look(edit self, game: Game) -> Loop? {
  @splits += 1
  if @splits % splits_per_look != 0 { return none }

  _ = @root.solve(game)  // The paths share this work.

  // The odds vary, since a loop may need nearly all of the disputed perks or nearly none.
  odds = @rng.float()
  var branch = copy @root
  loop {
    half = match take branch.solve(game) {
      :looped(found) => return found
      :values(_) => return none
      :disputed(threshold) => if @rng.chance(odds) { threshold } else { opposite(threshold) }
    }

    branch.narrow(game, half)
  }
}
