# Notes

## Open questions

SPEC.md doesn't say how perks work, and a clean verdict only holds for a game that works as chosen here.

- **Can a player change perks in the middle of a loop?** We assume not. An exploit uses one set of perks throughout. If perks can be swapped freely, leave out the lines that make them exclusive.
- **How do perks stack?** We assume that percentages add up, so two of +10% make +20% and not +21%.
- **Can a yield be left to chance?** We assume not, since an exploit has to work on every replay.
- **Must one table of values cover every set of perks?** There may be no such table even though there's no loop, when two perks that exclude each other pull an item's value in opposite directions, or a perk helps one action and hurts another. A clean verdict then has a table for each case.
- **Should a clean verdict list every combination of cases?** It does, so each pair of rivals that would make a loop together can double its length and its time, and twenty pairs make a million tables. It could instead give each independent choice its own few rows, or head a case with how many of some perks are taken. That would be shorter, but harder to check by hand.
- **Is an exact verdict always worth the wait?** We assume so, and the slow games in README.md run for as long as they need. The alternative is a time limit, with a third answer of "undecided".
- **Should two items whose names look the same be refused?** They aren't. If `gem` is declared twice, once with a no-break space after it, those are two items, and a loop that's spelled both ways isn't found. The same goes for the two ways to encode `é`. A spelling that isn't declared is refused.

## Rules that must always hold

1. I can play an exploit as it's printed: no count in my inventory ever goes below zero.
2. When I've played it, I have no less of any item, and more of at least one.
3. An exploit never needs two perks that exclude each other.
4. A clean verdict comes with values that prove it: whichever perks I may take, every item is worth more than nothing, and no action makes a profit.
5. Every valid game gets one of the two verdicts, and it's exact, however thin the margin or large the numbers.
6. A mistake in my file is refused with its line number. It's never skipped, since that could hide a loop.

## Other rules

- Names are compared exactly, including their case, but a run of spaces counts as one. They can't contain `,` `:` `;` `[` `]` or `->`, and a tag is one word that doesn't begin with `#`.
- An action can't begin with `items`, `tags`, `round`, `perk` or `exclusive`, even if that's a declared tag.
- A comment is a line that begins with `#`, or whatever follows a `#` that has a space on each side. So `Sword #2` is a name.
- A file with no actions or no items is refused, and so is an effect that matches nothing. Each would look like a clean game.
- A percentage has at most four decimal places. `nearest` rounds a half up.
- Perks never change an action's tools, and a tool is needed on top of any of the same item that the action costs.
- The player can take any set of perks that has no two rivals, and doesn't have to take a perk that has a penalty.
- An exploit has no perk that could be dropped by itself and still leave a loop. It isn't always the shortest exploit or the most profitable, and what it gains needn't be money.
- If an exploit's only perk is named `none`, the report says `Perks: none [the perk with that name]`.
- The starting inventory is the least that the printed order needs. The order aims to need only money and tools.
- The values are one proof among many, and aren't suggested prices.
