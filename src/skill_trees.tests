// Games with far too many builds to try, whose verdicts are simple all the same. Each has a plain
// model that knows how it was put together, and has to be answered within a test's usual limit.
import random
import ./fix
import ./notation

// Returns the file that --print-fixed would print.
fn fixed(file: Str) -> Text? {
  mended = fix.mend(file, notation.read(file))
  if mended.verdict is :clean(_) { mended.file.into_text() } else { none }
}

fn shop(price: Int) -> Text {
  "items gold, gem\nbuy gem: 1000 gold -> 1 gem\nsell gem: 1 gem -> {price} gold\n"
}

// Adds a few sale bonuses, any two of which may be rivals. Returns the most that a player can have.
fn add_group(edit lines: List<Text>, edit rng: random.Rng, name: Str) -> Int {
  bonuses = List.filled_by(rng.between(2, 5), _ => rng.between(1, 6))
  var builds: List<List<Int>> = [[]]
  for perk, bonus in bonuses {
    lines.push("perk {name}{perk}: sell yields +{bonus}%")
    rivals = List.filled_by(perk, other => other).filter(_ => rng.chance(0.5))
    for rival in rivals { lines.push("exclusive {name}{perk}, {name}{rival}") }
    legal = builds.filter(build => not rivals.any(rival => build.has(rival)))
    builds.append(legal.map(build => build + [perk]))
  }

  builds.map(build => build.sum(perk => bonuses[perk])).max() else panic("no perks is a build")
}

test "groups of rivals don't multiply the work, whatever their shapes and their order" {
  var rng = random.new(each(0..20)), lines = List<Text>(), percent = 100
  for group in 0..30 {
    percent += add_group(edit lines, edit rng, "Group {group} perk ")
  }

  rng.shuffle(edit lines)

  var price = 900
  while price * percent / 100 > 1000 { price -= 1 }
  expect fixed(shop(900) + lines.join("\n")) == shop(price) + lines.join("\n")
}
