# Notes

## Open questions
- **Is a cap on a total a downward push?** `a + b <= 5.00` leaves less room for `a` as `b` rises,
  but it never asks for a price to move. It's accepted as a ceiling, however it's written, so
  `a <= 5.00 - b` is too. A floor on a total, such as `a + b >= 5.00`, is refused.

## Rules that must always hold
1. Every price that I'm given is a whole number of cents, and is on its product's ladder.
2. The prices that I'm given meet every rule and every ceiling exactly. No rounding shaves a margin.
3. No product costs more than it has to: no list that meets the rules has a lower price for it.
4. I'm only told of a conflict if no list of prices could meet the rules, and I always get an answer.
5. Reordering my rules changes nothing but the line numbers.
6. A rule that could push a price down as another rises is refused.
7. The chain that I'm shown is what really happened: each push follows from the prices above it.
