import ./notation

fn build_for(perks: Str, ring_value: Int, case: Case = Case {}) -> List<Size>? {
  game = notation.read("items gold, ring\ncraft ring: 100 gold -> 100 ring\n{perks}")
  values = [100, ring_value].map(Integer.from_int)
  profitable_trades(game, values, case).first()?.build
}

const two_bonuses = "perk A: craft yields +15%\nperk B: craft yields +10%\n"

test "perks stack, unless they exclude each other" {
  expect build_for(two_bonuses, 81) == [0, 1] and build_for(two_bonuses, 80) is none
  expect build_for(two_bonuses + "exclusive A, B", 87) == [0]
  expect build_for(two_bonuses + "exclusive A, B", 86) is none
}

test "a build keeps to its case" {
  expect build_for(two_bonuses, 91, Case { skipped: [0] }) == [1]
  expect build_for(two_bonuses, 90, Case { skipped: [0] }) is none
  expect build_for("perk A: craft costs +1", 101, Case { taken: [0] }) is none
}

test "a perk's bonus comes with its penalty" {
  perk = "perk A: craft yields +100%; craft costs +50%"
  expect build_for(perk, 76) == [0] and build_for(perk, 75) is none
}

test "thirty choices of three perks don't take 3^30 steps" {
  var perks = ""
  for rank in 1..=3 {
    for group in 0..30 {
      perks.add("perk {group}-{rank}: craft yields +{rank * 10}%\n")
    }
  }

  for group in 0..30 { perks.add("exclusive {group}-1, {group}-2, {group}-3\n") }
  expect build_for(perks, 10) is none
  expect build_for(perks, 11) is not none
}
