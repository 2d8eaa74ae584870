# Notes

## Open questions

None.

## Rules that must always hold

1. I can play an exploit as it's printed. No count in my inventory ever goes below zero, and I end with no less of any item and more of at least one.
2. An exploit never needs two perks that exclude each other.
3. A clean verdict comes with values that prove it, which I can check by hand: every legal choice of perks falls in a printed case, in which every item is worth more than nothing, and no action makes a profit.
4. Every valid game gets one of the two verdicts, and it's exact, however thin the margin, large the numbers or many the cases. There's no time limit, and no answer of "undecided".
5. A mistake in my file is refused with its line number. It's never skipped, since that could hide a loop.
6. A fix really closes every loop: the file that `--print-fixed` gives me is clean, for every legal choice of perks.
7. A fix changes only the amounts that I allowed, never past their limits, and only to a multiple of what their `adjust` lines ask for.
8. When I'm told that no fix is within the limits, there really is none.

## Other rules

### Reading a file

- Names are compared exactly, including their case, but a run of spaces counts as one. Two that only look alike, such as the two ways to encode `é`, are two names. They can't contain `,` `:` `;` `[` `]` or `->`, and a tag is one word that doesn't begin with `#`.
- An action can't begin with `items`, `tags`, `round`, `perk`, `exclusive` or `adjust`, even if that's a declared tag. Such a tag may still go in brackets.
- A comment is a line that begins with `#`, or whatever follows a `#` that has a space on each side. So `Sword #2` is a name.
- A file with no actions or no items is refused, and so is a perk's effect that matches nothing. Each would look like a clean game.
- A count, or the number in `multiples of`, is digits alone, and may have leading zeros. A percentage has at most four decimal places.

### How a game is played

- The player can take any set of perks that has no two rivals, and doesn't have to take a perk that has a penalty. Swapping perks in the middle of a loop isn't covered.
- No yield is left to chance, and `nearest` rounds a half up.
- Perks never change an action's tools, and a tool is needed on top of any of the same item that the action costs.

### Verdicts

- An exploit isn't always the shortest or the most profitable. It may have steps that only spend its profit, and what it gains needn't be money. The order of its steps aims to need only money and tools at the start.
- If an exploit's only perk is named `none`, the report says `Perks: none [the perk with that name]`.
- The values are one proof among many, and aren't suggested prices. So are the cases: the order of the lines may decide between equally good ways to split them, such as which of two rivals a heading names.
- Two perks have the same effects if they match the same amounts, and add the same percentage and the same whole items to each, whatever their rivals are. So an extra effect that comes to nothing, such as `buy yields +0`, sets a perk apart if it matches an amount that the other perk doesn't. A heading that counts like perks lists them all, and never names one of them alone.

### Fixes

- An `adjust` line isn't a mistake just because later lines take all of its amounts, because its percentage comes to less than one item, or because it has no multiple within its limit. Its direction goes by its sign, so `yields +0.1%` is a mistake even then.
- The default that `sell` yields may fall ranks them as `adjust sell yields -100%` would, but the file needn't have anything to sell. Any `adjust` line ends that default, even one that only pins an amount.
- `--print-fixed` writes a changed number without leading zeros, and leaves them on one that it doesn't change.
