# Reviews

## 2027-01-07, of 06075bd

One bug, of speed. No wrong answer, panic or lost data was seen.

### Bug: minutes of work when one perk excludes two that may be taken together

Input: `python3 gen.py GROUPS GOODS PRICE > game.txt`, with this as gen.py. Each group is a choice of one big bonus or two small ones. No perk has a catch.

    import sys
    groups, goods, price = map(int, sys.argv[1:])
    print("items gold")
    for i in range(goods):
        print(f"items x{i}\nbuy x{i}: 1000 gold -> 1 x{i}\nsell x{i}: 1 x{i} -> {price} gold")
    for i in range(groups):
        print(f"perk A{i}: sell yields +3%\nperk B{i}: sell yields +1%\nperk C{i}: sell yields +1%")
        print(f"exclusive A{i}, B{i}\nexclusive A{i}, C{i}")

| Arguments | Perks | Run | What it did |
|-|-|-|-|
| `13 300 900` | 39 | `--fix` | fixed in 31 s |
| `16 300 900` | 48 | `--fix` | fixed in 144 s |
| `16 300 675` | 48 | plain | clean in 94 s |
| `20 300 625` | 60 | plain | no answer in 280 s |
| `26 1 561` | 78 | plain | clean in 101 s, with just two items and two actions |

Up to four of these ran at once, on four cores. The time about doubles with each group.

The right answer is the same one, in seconds. The ticket says that "a hundred changes among 300 items should still take seconds", and these games are none of the slow kinds that README.md lists: each verdict has a single table, the best choice is plainly every `A`, and each loop has two steps. With `exclusive A0, B0, C0` and so on, `16 300 900` gets the same price, 676, in 0.7 s. With no `exclusive` lines, its fix takes 0.6 s.

It isn't only this made-up shop. The 300 items of test/fixes.py, with 110 overpriced sales in fives and those 48 perks in place of their own, took 138 s to fix. With 40 sale bonuses of 1% to 5% and 60 `exclusive` pairs drawn at random, they took 55 s.

### Known gaps, for the owner to decide

1. **A penalty can be swapped away, and NOTES.md's advice doesn't cover that.** It says that if a player can swap perks in the middle of a loop, you should leave out the `exclusive` lines. This game has none, and is called clean. But a player who can drop Buyer buys at 5 and sells at 8.

       items gold, gem
       buy gem: 10 gold -> 1 gem
       sell gem: 1 gem -> 8 gold
       perk Buyer: buy costs -50%; sell yields -50%

2. **"No fix is within the limits" can be untrue, and the report doesn't warn of it.** README.md allows that for perks past -100%, but two milder perks can add up to that. `--fix` says it of this game, with exit code 1, though the game is clean if the sale yields 8.

       items gold, gem
       buy gem: 10 gold -> 1 gem
       sell gem: 1 gem -> 15 gold
       perk A: sell yields -60%; sell yields +6
       perk B: sell yields -60%; sell yields +6

3. **A fix with many perks takes more than seconds,** as README.md says. With the 40 perks of test/open_world.py, 110 changes in fives took 26 s and 36 s in two games. Eighteen perks are enough for 45 s and a report of 2.6 MB, if they're six `exclusive` choices among `sell yields +3%`, `buy costs -3%` and `craft costs -5%`.

### What was tried

- About 130,000 small drawn games, with rival perks, catches, every rounding, and overlapping `adjust` lines with and without endings. `--print-fixed` agreed with a separate exact solver on each, and byte for byte on the 35,000 that had a fix. Another 95,000, whose perks could go past -100%, gave no panic or hang.
- Endings: leading zeros, signs, other scripts' digits, 2,000 digits, a second `;`, one inside a comment, and one on a perk, an action, a `tags` line and a `round` line.
- Odd text: 16 kinds of space or invisible character, a byte order mark, UTF-16, bare carriage returns, names such as `#2`, `gem-`, `12` and `nothing`, a file given twice or cut short, a link, and `--print-fixed` piped into itself.
- About 130 larger games, for speed. Two that a real game is unlikely to resemble also took about a minute or more in a plain run: a loop through a chain of 1,000 recipes, and one `exclusive` line of 300 perks that each have a catch.
