# Notes

## Open questions

SPEC.md doesn't say how perks work, and a clean verdict only holds for a game that works as chosen here.

- **Can a player change perks in the middle of a loop?** We assume not. An exploit uses one set of perks throughout. If perks can be swapped freely, leave out the lines that make them exclusive.
- **How do perks stack?** We assume that percentages add up, so two of +10% make +20% and not +21%.
- **Can a yield be left to chance?** We assume not, since an exploit has to work on every replay.
- **Must one table of values cover every set of perks?** There may be no such table even though there's no loop, when two perks that exclude each other pull an item's value in opposite directions. A clean verdict then has a table for each case.

## Rules that must always hold

1. I can play an exploit as it's printed: no count in my inventory ever goes below zero.
2. When I've played it, I have no less of any item, and more of at least one.
3. An exploit never needs two perks that exclude each other.
4. A clean verdict comes with values that prove it: whichever perks I may take, every item is worth more than nothing, and no action makes a profit.
5. Every valid game gets one of the two verdicts, and it's exact, however thin the margin or large the numbers.
6. A mistake in my file is refused with its line number. It's never skipped, since that could hide a loop.
