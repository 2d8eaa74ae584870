# goldloop

goldloop is for game designers. It searches a game's recipes, vendor prices, salvage rules and perks for a loop that creates goods from nothing. If there is one, it prints an exploit that you can play. If there is none, it prints item values under which no action makes a profit, and those prove it. It can also say which amounts to change, and by how much, to close every loop. Its answers are exact, for numbers of any size.

## A first run

The file examples/ring_shop.txt describes a small game:

    items gold, ore, ring, anvil
    tags jewelry

    buy ore: 9 gold -> 2 ore
    craft ring [jewelry]: 3 ore -> 1 ring; needs 1 anvil
    sell ring [jewelry]: 1 ring -> 12 gold
    salvage ring: 1 ring -> 1 ore, 2 gold

    perk Haggler: sell [jewelry] yields +10% gold
    perk Miser: buy costs -1

From the top of this project, build the program and give it that file:

    stet build -o tmp/goldloop
    tmp/goldloop examples/ring_shop.txt

It finds that a player who has both perks can make gold forever:

    Exploit found.

    Perks: Haggler, Miser
    Start with: 24 gold, 1 anvil

    1. buy ore, 3 times
       each time: 8 gold -> 2 ore
       you have:  6 ore, 1 anvil
    2. craft ring, 2 times
       each time: 3 ore -> 1 ring; needs 1 anvil
       you have:  2 ring, 1 anvil
    3. sell ring, 2 times
       each time: 1 ring -> 13 gold
       you have:  26 gold, 1 anvil

    Each round gains 2 gold, and uses nothing up.

It shows one exploit at a time. To close every loop in one run, see [Fixing a game](#fixing-a-game). There is a larger game to try in examples/riverwood.txt.

With no file, or with `-`, the program reads standard input. It exits with 0 if the game is clean, which means that it has no loop, and with 1 if there's an exploit. It exits with 2 if the input is wrong, 3 if the output was lost, and 141 if a pipe's reader left early. If the text of `--help` can't be written, it exits with 101.

## Describing a game

Lines may come in any order, and one that begins with `#` is a comment. The first item is the game's money.

- **Items and tags** have to be declared, so that a typo can't hide a loop.
- **An action** is `NAME [TAGS]: COSTS -> YIELDS; needs TOOLS`. The tags and tools are optional, and either side may be `nothing`. Tools aren't used up. The name's first word is a tag too: `craft`, `buy`, `sell`, `salvage` or one that you declare.
- **A perk** has effects, with `;` between them. An effect names a tag or an action, and may narrow that by `[TAGS]`. Then comes `costs` or `yields`, a change such as `+1` or `-12.5%`, and perhaps the one item to change. It only changes items that the action lists, so write `0 gem` in an action to let a perk add gems.
- **Perks stack** by adding their percentages of the base amount. The result is rounded, flat changes are added, and it stops at zero. Yields round down and costs round up, unless a line such as `round yields nearest` says `down`, `nearest` or `up`.
- **`exclusive`** lists perks of which a player may have at most one.

Anything that's free and can be repeated is a loop. If an action takes time, or a vendor runs out, make that an item that it costs, such as `1 minute`.

## Reading a clean verdict

If you add the line `exclusive Haggler, Miser` to the ring shop, it's clean. The report gives each item a value, and you can check by hand that no action yields more value than it costs. Values are exact fractions, and may depend on the player's perks:

    No loop exists. No action makes a profit under these values, in gold.
    They depend on the player's perks. Every legal choice falls in one of 2 cases.

    Case 1, without Haggler:
      gold    1
      ore     4
      ring   12
      anvil   1

    Case 2, with Haggler: as case 1, but
      ore   13/3  about 4.33
      ring    13

**Perks that have the same effects are counted,** since it doesn't matter which of them a player has. If a gem costs 10 and sells for 9, and three ranks each say `sell yields +1; buy costs +1`, the cases are these:

    Case 1, with 0 to 1 of (Rank 1, Rank 2, Rank 3):
      gold   1
      gem   10

    Case 2, with 2 to 3 of (Rank 1, Rank 2, Rank 3): as case 1, but
      gem  12

A player is in such a case if the number of the listed perks that they have is in the range, including both ends. So `3 to 3` means exactly three, and `0 to 0` means none. A heading may have several conditions, and they all have to hold. To check a case by hand, try each number in its range.

## Fixing a game

A fix changes some of the game's numbers so that no loop is left. Ask for one with `--fix`:

    tmp/goldloop --fix examples/ring_shop.txt

It lists the changes, and then the verdict on the mended game:

    Fix found.

    line 6: sell ring yields 11 gold, was 12

    No loop exists. No action makes a profit under these values, in gold.
    They hold for every legal choice of perks.

      gold    1
      ore     4
      ring   12
      anvil   1

### Choosing what may change

By default, a fix lowers what `sell` actions yield. To choose for yourself, add lines of `adjust` and one effect, which is written and matched as a perk's is:

    adjust sell yields -25% gold
    adjust buy [weapons] costs +3

- Each amount that a line matches may move from its written number, in whole steps, as far as that limit. A percentage is of the written number, and is never overstepped: 130 with -12.5% may fall to 114. Nothing falls below 0.
- Yields may only fall, and costs only rise. A line that goes the other way, or matches nothing, is a mistake, even in a plain run. A limit of zero, with either sign, pins an amount.
- An amount that several lines match belongs to the last of them alone.
- With no `adjust` line, every yield of a `sell` action may fall to 0. That includes an action with `[sell]` in its brackets.
- Tools and perks never change. Perks and rounding apply to the new numbers.

**To keep prices round,** end an `adjust` line with the kind of number that you want:

    adjust sell yields -25% gold; multiples of 5

- If a fix changes one of that line's amounts, the new number is a multiple of 5. Zero counts as one. This is the number in the file, before perks and rounding.
- An amount that the fix doesn't change keeps its written number, round or not.
- The limit still holds, so an amount is at its limit at the last multiple that it can reach. Under that line, 130 may fall to 100, and 13 can't change.
- The ending is for that line's amounts alone. If a later line takes an amount, that line's ending decides. No ending means `multiples of 1`.
- The number is whole, at least 1, and of any size. Anything else after the `;` is a mistake, and so is a second ending, or one on another kind of line. A plain run checks the ending, and otherwise ignores it.

A fix leaves no loop under any legal choice of perks. The amounts are ranked by their `adjust` line, then by their action's line, and then from left to right. The last changes as little as any fix allows, then the one before it, and so on. So **what you list first is given up first.** When a later amount moves to a round number, an earlier one may need less change.

Perks past -100% can make a larger change help the player. Only in such a game, the fix may be any that's within the limits, and you may get the exploit at the limits even though a smaller change would do. The report then says so.

### The two options

**`goldloop --fix [FILE]`** prints one of four reports. Each ends with just what a plain run prints for that game.

| It begins | Then come | Exit code |
|-|-|-|
| `No change is needed.` | the game's verdict | 0 |
| `Fix found.` | the changes in the file's order, and the mended game's verdict | 0 |
| `No fix is within the limits. With every amount at its limit:` | that game's exploit | 1 |
| `No fix was found, but a smaller change might do. With every amount at its limit:` | that game's exploit | 1 |

To choose between the last two, it looks at each amount in the exploit's steps that was changed to reach its limit. If the exploit's perks add up to below -100% on any of them, a smaller change might do. Otherwise, and at exactly -100%, those steps are a loop under every fix, so there really is none.

**`goldloop --print-fixed [FILE]`** prints your file with the same fix made, and exits with 0. Only the changed numbers differ. Comments, spacing, line endings and `adjust` lines stay, and an amount that falls to 0 stays listed. A clean game comes out as it went in. If it finds no fix, it prints nothing and exits with 1. By the same rule, standard error then says `no fix is within the limits` or `no fix was found, but a smaller change might do`.

Neither option writes a file, so send the output to a new one. Giving both is refused with exit code 2. Standard input, mistakes and lost output work as in a plain run.

## What's proved, and what's only tested

The search itself isn't proved, but its answers are checked, and the checks are proved. Reading your file and writing the report are only tested. `stet prove --thorough` runs the proofs, and `stet test --thorough --scripts` runs the tests.

### Checked on every run

An answer has to pass a check before it's printed, or the program stops with a panic. The checks are proved to let an answer through only if these things are true of it:

- An exploit uses the game's own actions, never takes a count below zero, and ends with no item reduced and at least one increased.
- An exploit's perks don't exclude each other.
- An exploit has no needless perk: without any one of its perks, the rest make no loop at all.
- A clean verdict's values are all above zero, and no action makes a profit under them, for every legal choice of perks.
- A fixed file, read afresh, gets such a clean verdict.
- A fixed file describes the same game, apart from the amounts that may be adjusted. Each of those is between its written number and its limit.
- Every amount that a fix changes is a multiple of what its `adjust` line asks for.

### Proved

- If a game is called clean, then no sequence of actions gains something without losing something else, so long as the player keeps to one legal choice of perks.
- An exploit's steps can't be played in their order with less of any item than it starts with.
- An amount is rounded down, up or to the nearest as its rule says, and stops at zero.
- A limit such as `-12.5%` comes to the furthest whole number that doesn't overstep it or go below 0.
- With `multiples of`, it comes to the furthest multiple within that, or to the written number if there's none.
- Unless a player's perks add up to below -100% on an amount, a larger number in the file never comes to fewer items.
- A game counts as fixed, or as needing no change, exactly when the file that results gets a clean verdict.
- A game that's accepted has as many actions and perks as its file has lines for them.
- Reordering the perks' effects for the search changes no amount.
- Reducing a value to the fraction that's printed doesn't change it.

### Where the proofs stop

- All of the above is about the game as it was read. Reading it is only tested. That includes telling what kind each line is, which `adjust` line an amount belongs to, and what limit and ending that line gives it.
- Turning an answer into a report is only tested, and that includes each case's heading. A fixed file is checked as it's printed, but only for the game that it describes, and not for its comments, spacing or `adjust` lines.
- "No fix is within the limits" rests on the exploit that's shown with it, which is checked, and on the rule about -100% above. Finding the amounts to apply that rule to is only tested.
- Nothing proves that the search ends, or that its answer passes.

### Only tested

- **A file means what's described above.** The tests draw random games that use every part of the notation, in shuffled lines. They compare each amount that's read with a plain model's (src/toy.tests), under every set of perks.
- **A mistake is refused, at the right line.** The tests put bad lines into drawn games, and try one-key slips at every position of a sample. Names made of the notation's own words and marks have to be refused, or to work like any other. A slip in a declaration may be reported at a line that uses the name. One that leaves a valid game, such as a wrong digit, can't be noticed.
- **The printed text is true.** For 6,000 drawn games, and 1,500 with like perks, src/audit.tests reads the report, and replays the exploit or tries every case's fractions in the model. test/open_world.py does so for games of 400 items and 1,200 actions.
- **A fix is found if there is one, it ranks first, and only its numbers differ in the file.** The first two needn't hold with perks past -100%. For 1,000 drawn games, and about as many with `multiples of`, src/fix.tests compares the file with the model's, byte for byte, and sees that one step less of any change leaves a loop. Where there are few choices, it tries them all in order. test/fixes.py audits the reports for games of 300 items.
- **A fix is only called impossible if it is.** src/fix.tests draws 600 games with perks near -100%, and holds the report's first line to the model. Where there are few choices, it tries them all.
- **The search reaches an answer** in all those games. A few examples test that an exploit is short.
- **Large skill trees get quick answers with few cases.** src/skill_trees.tests draws groups of rivals, ranks of one perk, and small choices around a decisive one, in shuffled lines. test/skill_trees.py audits such games of 300 items. Nothing shows that a verdict has the fewest cases that it could.

## Speed

Most games are quick. One with 400 items, 1,200 actions and 40 perks takes about a tenth of a second, and one with 3,000 items takes a few seconds. A fix of a hundred changes among 300 items takes a second or two if the game has few perks, and three hundred changes among 3,000 items take from 20 seconds to over a minute.

Skill trees with dozens of perks take a few seconds at most, even to fix and in any order of their lines, if they're made of like choices, small separate groups of rivals, or ranks of one perk. A perk with n ranks makes at most n + 1 cases by itself.

These kinds of game are slow, and a large one may not finish in practice. A perk's *catch* is a penalty that comes with its bonus.

- **Many different pairs of rival perks would each make a loop together.** Each pair can double the cases of a clean verdict, and twelve take about 20 seconds. A fix can leave even small pairs in that state.
- **Many different perks have a catch on another action,** and their bonuses alone would make a loop. Each of those can double the cases too.
- **An exploit needs just the right choice among many such perks.** One that needs a perk from eight of thirty pairs takes about a minute.
- **Dozens of perks have a catch on the same action,** and nearly every set of them is a different bargain, with none plainly better than another. Two dozen are quick, but forty may not finish.
- **Several perks each have many ranks,** and the game is close to breaking even.
- **The `exclusive` lines form one large web.** Sixty perks in such a web are quick, but eighty may not finish.
- **Recipes have no tiers,** so that anything is made from anything. Six hundred such recipes take about 20 seconds.
- **A loop goes through hundreds of steps.** That slows a fix most of all.
- **A fix makes many changes in a game with many perks.** It leaves loops that just break even, so the mended game can have hundreds of cases, and even a plain run of it is slower. With 40 perks and a hundred changes, the fix takes from a quarter of a minute to a minute and a half, depending on how much may be adjusted.
