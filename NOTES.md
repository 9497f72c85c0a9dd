# Notes

## Open questions
None.

## Rules that must always hold
1. Every price that I'm given is a whole number of cents, and is on its product's ladder. With
   `--today`, none is below today's, whether it's settled, cleared or needed.
2. The prices that I'm given for the shelf meet every rule and every ceiling that reads them,
   exactly. No rounding shaves a margin. That goes for the cleared prices of `--all-conflicts` too.
3. No product costs more than it has to: no list that meets the rules that push has a lower price
   for it. With `--today`, only lists that cut no price count, here and in rule 4.
4. I'm only told of a conflict if no list of prices could meet the rules, and the program never
   loops forever. `--all-conflicts` hides no conflict either. If no ladder breaks, lifting just the
   ceilings that it names lets the file settle at the prices shown, and lifting fewer doesn't.
5. Reordering my rules, or the lines of today's list, changes nothing but the line numbers.
6. A rule that could push a price down as another rises is refused.
7. The chain that I'm shown is what really happened: each push follows from the prices above it,
   and none is blamed for a price that doesn't rest on it. In a run of under a million pushes, it
   skips only what lies between each product's first four pushes in it and its last four.
8. A percentage is never added to or compared with an amount, and `--set` never turns one into the
   other.
9. Exit code 0 or 1 means that all of the output was written.

## Other rules
### Prices and chains
- Products are listed in the order that they're declared.
- If two rules call for the same rung, the first to be checked gets the credit, which goes by their
  text and not by their place in the file.
- A skip counts all of its product's pushes since its last row, even those that the price doesn't
  rest on, so `--every-push` may show fewer in its place.

### Which conflict is named
- Without `--all-conflicts`, a conflict is printed on standard output, whatever `--list` and `--why`
  ask for. If several ceilings would break, the one that's named needn't be the lowest, and can
  depend on the order that the products are declared in.
- A product whose price today is above its ladder runs out before any push, and the earliest
  declared does so first. So that's the one that's named, of the whole store without
  `--all-conflicts`, and of its loop with it.
- With `--all-conflicts`, broken and unchecked ceilings go by the earliest declared product that the
  rule reads or the ladder's line names, then by the rule's text in code point order, and then by
  line number.
- With `--all-conflicts`, a broken ladder's `needs` row cites the rule that asks most in whole
  cents, and the first by text if several do. Today's price counts as asking too, and wins a tie. In
  a loop, the first product to run out is named, with what it ran out on.

### What's accepted
- A comma in a ladder always starts a new price or range. So `ending 4.99, 9.99` is one ending and
  one price, where `4.99 or 9.99` is two endings.
- A line, and any comment on it, ends at LF, CR LF, CR or any other of Unicode's line breaks.
- A name doesn't start with a digit, and is case sensitive. `ladder`, `let`, `product` and `margin`
  can't be names. Nothing may be declared twice.
- A file with no products is refused. So are a rule that no price affects, a margin of 100% or more,
  and an ending that no price in its range has.
- Numbers are never rounded to fit. A line is refused if a price, or a rule scaled to whole numbers,
  doesn't fit in 64 bits, if a step of its arithmetic takes over 4,096 bits, or if its parentheses
  nest 200 deep.
- If `--set` names a value twice, the last one wins, and only its kind is judged.
- `--set` may replace a `let` that can't be worked out. Its kind still goes by how it's written, so
  `100% / 0` is a percentage. One that mixes kinds isn't, and nor is a name that's undeclared or
  that leads back to the `let`.
- Mistakes go to standard error with their line numbers. Those in syntax are reported first, then
  those in names, and then those in arithmetic and rules.
- Today's list is only read once the pricing file and `--set` are accepted. All of its bad lines are
  then reported together, in order. It has to be UTF-8, and can't be named `-`.
