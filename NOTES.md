# Notes

## Open questions

None.

## Rules that must always hold

1. I can play an exploit as it's printed: no count in my inventory ever goes below zero.
2. When I've played it, I have no less of any item, and more of at least one.
3. An exploit never needs two perks that exclude each other.
4. A clean verdict comes with values that prove it, which I can check by hand: every legal choice of perks falls in a printed case, in which every item is worth more than nothing, and no action makes a profit.
5. Every valid game gets one of the two verdicts, and it's exact, however thin the margin or large the numbers.
6. A mistake in my file is refused with its line number. It's never skipped, since that could hide a loop.
7. A fix really closes every loop: the file that `--print-fixed` gives me is clean, for every legal choice of perks.
8. A fix changes only the amounts that I allowed, and never past their limits.
9. Every number that a fix changes is a multiple of what its `adjust` line asks for.
10. When I'm told that no fix is within the limits, there really is none.

## Other rules

- An exploit uses one set of perks throughout. If a player can swap perks in the middle of a loop, leave out the lines that make them exclusive.
- No yield is left to chance.
- A clean verdict has a table for every case, however many there are. There's no time limit, and no answer of "undecided".
- Names are compared exactly, including their case, but a run of spaces counts as one. Two that only look alike, such as the two ways to encode `é`, are two names. They can't contain `,` `:` `;` `[` `]` or `->`, and a tag is one word that doesn't begin with `#`.
- An action can't begin with `items`, `tags`, `round`, `perk`, `exclusive` or `adjust`, even if that's a declared tag. Such a tag may still go in brackets.
- A comment is a line that begins with `#`, or whatever follows a `#` that has a space on each side. So `Sword #2` is a name.
- A file with no actions or no items is refused, and so is an effect that matches nothing. Each would look like a clean game.
- A percentage has at most four decimal places. `nearest` rounds a half up.
- Perks never change an action's tools, and a tool is needed on top of any of the same item that the action costs.
- The player can take any set of perks that has no two rivals, and doesn't have to take a perk that has a penalty.
- An exploit has no perk that could be dropped by itself and still leave a loop. It isn't always the shortest exploit or the most profitable, and what it gains needn't be money.
- If an exploit's only perk is named `none`, the report says `Perks: none [the perk with that name]`.
- The starting inventory is the least that the printed order needs. The order aims to need only money and tools.
- The values are one proof among many, and aren't suggested prices. So are the cases: the order of the lines may decide between equally good ways to split them, such as which of two rivals a heading names.
- Two perks have the same effects if they add the same percentage and the same whole items to every amount, however that's worded and whatever their rivals are. A heading that counts them lists them all, and never names one of them alone.
- An `adjust` line isn't a mistake just because later lines take all of its amounts, because its percentage comes to less than one item, or because it has no multiple within its limit. Its direction goes by its sign, so `yields +0.1%` is a mistake even then.
- An amount with `multiples of` is "at its limit" at the furthest multiple that doesn't overstep that limit. If there's none, it keeps its written number.
- The number in `multiples of` is written as a count is: digits alone, which may have leading zeros.
- A file with no `adjust` line is treated as if it said `adjust sell yields -100%`, except that it needn't have anything to sell. An action with `[sell]` in its brackets is a `sell` action.
- Any `adjust` line, even one that only pins an amount, ends the default that `sell` yields may fall.
- `--print-fixed` writes a changed number without leading zeros, and leaves them on one that it doesn't change.
