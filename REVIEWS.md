# Reviews

## 2027-01-09, of e0c3807
I found no wrong price, verdict or exit code. I found two bugs in the chains, and both show up when
rules read many products.

**What I tried**
- 10,000 random stores of up to 9 products, with loops, totals and today's prices on and off the
  ladder, against a model of my own in exact fractions. Prices, held families, named ceilings and
  ladders, and the chains' rows all agreed. Shuffling the rules and the list changed only line
  numbers, and a saved list read back unchanged.
- About 110 odd lines, endings, lists and `--set`s, including the 64-bit edges, byte order marks,
  UTF-16 and names in other scripts.
- Files that were cut short, doubled, linked, swapped or piped from the program itself, and output
  that couldn't be written.
- Large stores: a total of 100,000 products, a ladder of 3,000 listed prices, tied families, loops
  that run away, and category averages.

### Bugs
Both use this store, made by `sh store.sh N > store.prices`. None of a category's N products may be
below 90% of its average, and `own` and `brand` have nothing to do with them.

    awk -v n=$1 'BEGIN {
      print "ladder shelf = 0.09 to 99.99 ending 9"
      for (i = 0; i < n; i++) {
        print "product p" i " on shelf\nmargin p" i " >= 30% over " (i * 37 % 870 + 30) " / 100"
        print "p" i " >= avg * 90%"; sum = sum (i ? " + p" : "p") i
      }
      print "let avg = (" sum ") / " n
      print "product own, brand on shelf\nmargin own >= 30% over 1.40"
      print "brand >= own + 0.30\nown >= brand * 95%"
    }'

**1. A chain loses its beginning after a few thousand pushes.**
- Input: N = 1000, and `prices store.prices --why own`.
- Right answer: the chain begins as it does with N = 900, or with `own` and `brand` declared first.
  README.md says that a chain keeps each product's first four pushes until "the first million pushes
  or so". Here `--every-push` shows 2,703 behind `p0` and 57 behind `own`, and the whole store only
  climbs 89,961 rungs.

      own    rises to   2.09  line 3004: margin own >= 30% over 1.40 (needs 2.00)

- What it did: the margin that started the climb isn't in the chain at all, with or without
  `--all-conflicts`. The price is right, and `--every-push` does show the margin. The chain begins:

      brand  starts at  0.09  the foot of ladder shelf
      brand  climbs to  5.69  ... by 26 more pushes round a loop

**2. Printing the chains takes minutes where seconds would do.**
- Input: N = 2000, and `prices store.prices | wc -l`.
- Right answer: a few seconds. `--list` takes 1.6 s. The output is large, at 7 million lines, but as
  many take 2.4 s for a file of 3,730 products that are each a cent above the last.
- What it did: it took 207 s. With N = 800 it took 11 s, and with N = 3000 I stopped it after 560 s.
  `--list` and a single `--why` stay quick.

### For the owner to decide
README.md or NOTES.md names each of these, so I don't count them as bugs. I saw each, and each could
hurt. The first four give exit code 0 and no warning.
1. **An empty or partial list cuts prices.** With `t` saved from examples/beans.prices,
   `--set beans=0.40 --today t --list > t` cuts all five prices and loses the old list. A list that's
   cut short at the end of a line does the same to the products that it lost. The ticket allows such
   lists. Should the program say how many products the list left out?
2. **A second `--today` drops the first.** With the cans in one list and the packs in another,
   `--today packs --today cans` cut `premium_4pack` from 4.49 to 3.49. Should that be refused?
3. **A percentage can still be added as cents.** With `b` at 4.00, `let u = 20%` and `let n = 2`,
   `a >= b + u * n` gives 4.40, where 40% more is 5.60. `b + u * 1.25` gives 4.25, and not 5.00. Yet
   `b + u * 2` is refused. Should these be too?
4. **A comma between endings starts a new price.** On `0.49 to 29.99 ending 4.99, 9.99`, a product
   that needs 16.00 gets 24.99, and not 19.99. Should a bare price after an ending be refused?
5. **Today's price rises if it's off its ladder,** from 1.00 to 1.09 with no rule behind it, and
   `--list` doesn't say so. That can break a ceiling of 1.05 that the shelf meets today. This is the
   open question in NOTES.md.
6. **One slip in a large tied family is slow to report.** With 800 products equal to `p0` on
   `0.01 to 9999.99 by 0.01`, adding `p1 > p2` takes 28 s under `--all-conflicts`, even with
   `p0 <= 19.99`.

## 2027-01-09, second review, of ffb2686
I found no wrong price. I found two more bugs: output that's lost without warning, and a file that
takes far too much memory. The code hasn't changed since the review above, so its bugs are still open.

**What I tried**
- 1,000 random stores of 10 to 70 products, each for four weeks, with new costs by `--set` and the
  last week's prices as `--today`. They had nested `let`s, strict rules, averages and overlapping
  ladders. Prices, held families and the rules' rows in the chains agreed with an exact model of my
  own, and shuffling the rules and `let`s changed only line numbers.
- 40,000 damaged copies of examples/beans.prices. None crashed or hung.
- Some 4,000 small stores that settle, for a skip that hides the margin behind a loop. None did.
- Odd options and `--set`s, closed streams, and a full disk with each exit code.
- Large files of other shapes: running totals, 25,000 `--set`s, 50,000 `--why`s, 200,000 mistakes, a
  circle of 200,000 `let`s, and loops that much of the store reads.

### Bugs
**1. If there's a conflict, output that couldn't be written is lost without warning.**
- Input: `prices examples/beans.prices --set beans=0.75 > /dev/full`. It hurts most with
  `--all-conflicts`, where exit code 1 is usual and the output has prices for the shelf:

      awk 'BEGIN {
        print "ladder shelf = 0.09 to 9.99 ending 9\nproduct can on shelf\ncan >= 2.00\ncan <= 1.49"
        for (i = 0; i < 800; i++) print "product p" i " on shelf\nmargin p" i " >= 30% over 1.40"
      }' > store.prices
      bash -c "trap '' XFSZ; ulimit -f 4; prices store.prices --all-conflicts --list > out"

- Right answer: exit code 101, since README.md says "It's 101 if the output couldn't be written".
  With no conflict that's what happens, and standard error says why.
- What it did: both exit with 1 and print nothing on standard error, just as when all was written.
  `out` has 372 of the 800 cleared prices, and neither the held product nor the broken ceiling.

**2. A total that's built up a line at a time takes 10 GB for 10,000 products.**
- Input: `prices total.prices --list`, on this file. A statement can't run over several lines, so
  this is a natural way to write a long total.

      awk -v n=10000 'BEGIN {
        print "ladder shelf = 0.09 to 99.99 ending 9\nlet t0 = 0"
        for (i = 0; i < n; i++) {
          print "product p" i " on shelf\nmargin p" i " >= 30% over 1.40"
          print "let t" (i + 1) " = t" i " + p" i
        }
        print "t" n " <= 999999"
      }' > total.prices

- Right answer: the list, about as cheaply as with the total on one line, which takes 20 MB and
  under 0.1 s. README.md gives "a second or two" for 100,000 products in small families, and here
  each family is one product.
- What it did: the file is under 1 MB, but it took 10 GB and 9 s. With 3,000 products it took 0.9 GB,
  and with 6,000, 3.7 GB. I ran nothing larger, since at that rate 20,000 would need 40 GB.

### For the owner to decide
README.md or NOTES.md names each of these, so I don't count them as bugs. None gives a wrong price.
1. **A tie makes `--all-conflicts` understate what a product needs.** With `a` on
   `0.09 to 4.99 ending 9`, and margins of both 30% and 50% over 4.00, it says that `a` needs 8.00.
   Add `a = b`, and it says 5.72, so a ladder that's raised to fit breaks again. Should a loop cite
   the margin that asks most, too?
2. **Ordinary rules can be refused for "too many digits".** One is
   `a >= b * 1.0833333333333333 + 10.00`, with a ratio pasted from a spreadsheet. Another is
   `a / 500 >= (b / 454 + c / 397 + ...) / 11 * 90%`, an average price per gram, with sizes of 454,
   397, 425, 411, 439, 227, 283, 794, 822, 311 and 538. Is the limit of 64 bits enough?
3. **A loop that runs away is slow if much of the store reads it.** With `a > b` and `b > a` on
   `0.01 to 9999.99 by 0.01`, and 100,000 products that are each at least `a`, the million pushes
   take 24 s. With `a` in a ceiling on the total of those products instead, they take 32 s. README.md
   warns of tall ladders, but gives 10 to 25 million pushes a second.
