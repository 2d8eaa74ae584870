# Reviews

## 2027-01-07, of 06075bd

One bug, of speed. No wrong answer, panic or lost data was seen.

### Bug: minutes of work when one perk excludes two that may be taken together

Input: `python3 gen.py GROUPS GOODS PRICE > game.txt`, with this as gen.py. Each group is a choice of one big bonus or two small ones. No perk has a catch.

    import sys
    groups, goods, price = map(int, sys.argv[1:])
    print("items gold")
    for i in range(goods):
        print(f"items x{i}\nbuy x{i}: 1000 gold -> 1 x{i}\nsell x{i}: 1 x{i} -> {price} gold")
    for i in range(groups):
        print(f"perk A{i}: sell yields +3%\nperk B{i}: sell yields +1%\nperk C{i}: sell yields +1%")
        print(f"exclusive A{i}, B{i}\nexclusive A{i}, C{i}")

| Arguments | Perks | Run | What it did |
|-|-|-|-|
| `13 300 900` | 39 | `--fix` | fixed in 31 s |
| `16 300 900` | 48 | `--fix` | fixed in 144 s |
| `16 300 675` | 48 | plain | clean in 94 s |
| `20 300 625` | 60 | plain | no answer in 280 s |
| `26 1 561` | 78 | plain | clean in 101 s, with just two items and two actions |

Up to four of these ran at once, on four cores. The time about doubles with each group.

The right answer is the same one, in seconds. The ticket says that "a hundred changes among 300 items should still take seconds", and these games are none of the slow kinds that README.md lists: each verdict has a single table, the best choice is plainly every `A`, and each loop has two steps. With `exclusive A0, B0, C0` and so on, `16 300 900` gets the same price, 676, in 0.7 s. With no `exclusive` lines, its fix takes 0.6 s.

It isn't only this made-up shop. The 300 items of test/fixes.py, with 110 overpriced sales in fives and those 48 perks in place of their own, took 138 s to fix. With 40 sale bonuses of 1% to 5% and 60 `exclusive` pairs drawn at random, they took 55 s.

### Known gaps, for the owner to decide

1. **A penalty can be swapped away, and NOTES.md's advice doesn't cover that.** It says that if a player can swap perks in the middle of a loop, you should leave out the `exclusive` lines. This game has none, and is called clean. But a player who can drop Buyer buys at 5 and sells at 8.

       items gold, gem
       buy gem: 10 gold -> 1 gem
       sell gem: 1 gem -> 8 gold
       perk Buyer: buy costs -50%; sell yields -50%

2. **"No fix is within the limits" can be untrue, and the report doesn't warn of it.** README.md allows that for perks past -100%, but two milder perks can add up to that. `--fix` says it of this game, with exit code 1, though the game is clean if the sale yields 8.

       items gold, gem
       buy gem: 10 gold -> 1 gem
       sell gem: 1 gem -> 15 gold
       perk A: sell yields -60%; sell yields +6
       perk B: sell yields -60%; sell yields +6

3. **A fix with many perks takes more than seconds,** as README.md says. With the 40 perks of test/open_world.py, 110 changes in fives took 26 s and 36 s in two games. Eighteen perks are enough for 45 s and a report of 2.6 MB, if they're six `exclusive` choices among `sell yields +3%`, `buy costs -3%` and `craft costs -5%`.

### What was tried

- About 130,000 small drawn games, with rival perks, catches, every rounding, and overlapping `adjust` lines with and without endings. `--print-fixed` agreed with a separate exact solver on each, and byte for byte on the 35,000 that had a fix. Another 95,000, whose perks could go past -100%, gave no panic or hang.
- Endings: leading zeros, signs, other scripts' digits, 2,000 digits, a second `;`, one inside a comment, and one on a perk, an action, a `tags` line and a `round` line.
- Odd text: 16 kinds of space or invisible character, a byte order mark, UTF-16, bare carriage returns, names such as `#2`, `gem-`, `12` and `nothing`, a file given twice or cut short, a link, and `--print-fixed` piped into itself.
- About 130 larger games, for speed. Two that a real game is unlikely to resemble also took about a minute or more in a plain run: a loop through a chain of 1,000 recipes, and one `exclusive` line of 300 perks that each have a catch.

## 2027-01-07, a second look, of 511c63a

Two more bugs, both of speed. No wrong answer, panic or lost data was seen. Up to five runs shared four cores.

### Bug 1: the order of the perk lines turns 2 cases into thousands, and 0.1 s into minutes

Input: `python3 gen.py PAIRS GOODS PRICE last > game.txt`, with this as gen.py. It's a skill tree with a small choice at each level, and one big choice at the end. `first` in place of `last` gives the same lines, with the big choice's three moved up.

    import sys
    pairs, goods, price, place = *map(int, sys.argv[1:4]), sys.argv[4]
    print("items gold")
    for i in range(goods):
        print(f"items x{i}\nbuy x{i}: 1000 gold -> 1 x{i}\nsell x{i}: 1 x{i} -> {price} gold")
    big = "perk Buyer: buy costs -40%\nperk Seller: sell yields +70%\nexclusive Buyer, Seller"
    if place == "first": print(big)
    for i in range(pairs):
        print(f"perk B{i}: buy costs -1%\nperk S{i}: sell yields +1%\nexclusive B{i}, S{i}")
    if place == "last": print(big)

| Arguments | Perks | Plain run, with `last` | With `first` |
|-|-|-|-|
| `10 300 380` | 22 | clean in 75 s, with 2,048 cases | 2 cases |
| `11 300 380` | 24 | clean in 162 s, with 4,096 cases | 2 cases |
| `12 300 380` | 26 | clean in 328 s, with 8,192 cases and a report of 31 MB | 2 cases |
| `20 1 330` | 42 | clean in 102 s, with 2,097,152 cases, a report of 572 MB and 3.3 GB of memory, for a file of 67 lines | 2 cases |

Each run with `first` took 0.1 s or less.

The right answer is a clean verdict with a few cases, at once, since it's the same game and README.md says that lines may come in any order. README.md warns of "each pair of rival perks that would make a loop together", but only Buyer and Seller are such a pair. With every small pair's `exclusive` line deleted, the game is still clean, in 2 cases. It isn't the last review's bug, since no perk has two rivals.

Fixes suffer too. With `10 300 380` and x0 sold for 3800, a `--fix` of that one price took 147 s with `last`, and 7 s with `first`. So do games with recipes: the 300 items of test/open_world.py (seed 0), with only these 24 perks and the big two at -25% and +35%, took 168 s against 8 s.

### Bug 2: like perks with a catch on the same recipes give no answer, in a game of four items

Input: these lines, with the last one repeated for `L0` to `L27`.

    items gold, ore, bar, sword
    buy ore: 10 gold -> 1 ore
    craft bar: 6 ore -> 5 bar
    craft sword: 6 bar -> 3 sword
    sell sword: 1 sword -> 21 gold
    perk L0: craft yields +6%; craft costs +5%

A plain run gave no answer in 400 s. At 20 gold it answers at once. At 30 gold, neither `--fix` (200 s) nor `--print-fixed` (400 s) gave an answer.

The right answer is that it's clean at 21, and so that 30 is fixed to 21, since 22 has a loop. Only the number of perks taken matters, so there are 29 choices to try, and a line of Python does that at once. README.md says that forty such perks "take from 0.3 s to 3 s in a game of 300 items", and calls them slow only where nearly every set is a different bargain. A verdict that names each perk may have to be long: 19 perks at 24 gold gave 88,595 cases in 39 s, and 16 gave 7,008 cases that share 5 tables. But `--print-fixed` prints no verdict.

A fix tends to land on such a price. The "fair bargains" game of test/open_world.py has these perks. With 110 sales overpriced as in test/fixes.py, fixing it took 0.6 s with 8 perks, 10 s with 12 and 86 s with 14, and gave no answer in 280 s with 16.

### Known gaps, for the owner to decide

1. **An exploit can hide its cause among steps that only spend the profit.** NOTES.md allows that. Here, buying and selling one gem is the whole loop. The report starts with `buy ore`, asks for 303 gold, and says "Each round gains 7 ore".

       items gold, ore, bar, gem
       buy ore: 3 gold -> 7 ore
       craft bar: 2 ore -> 1 bar
       sell bar: 1 bar -> 0 gold
       buy gem: 100 gold -> 1 gem
       sell gem: 1 gem -> 101 gold

   With those two gem lines added, 6 of 100 games of 300 items got extra steps. In 7 of 8 games of 240 recipes with no tiers, the report had 33 to 63 steps and up to 6,000 actions.

2. **A perk whose catch is on another action makes a fix slow much sooner than a plain run.** README.md names the kind, with twenty perks in 9 s. Take 300 goods that sell for 80% of their cost, and perks from `sell yields +5%` upward, each with `buy costs` +3% to +5%. A fix took 10 s with 8 perks, and gave no answer in 60 s with 12.

### What was tried

- 600 drawn games of up to 64 items, with and without tiers, and with up to four `adjust` lines in any order, each with its own ending. Every fix was audited as clean, and each of the 7,366 changes was needed: one step less left a loop, even with all earlier amounts at their limits.
- Fixes of 300 items with limits such as `+999999999999`, and with costs given up first, took under 5 s. So did 200 perks that stack, and a perk for each item. With 10 towns that each trade every item, they took under 6 s. With 20 towns and about 500 changes they took 10 s, or over a minute if the towns' perks are rivals or have catches.
- The command line: repeated and misspelled options, `--`, two files, a folder, a named pipe, a file name that isn't UTF-8, a slow non-blocking input, and closed input and output. The only oddity is that `--help` to a full disk exits with 101, not 3.
