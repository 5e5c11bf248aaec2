# Reviews

## 2027-01-08
Rows are written as in tests/rows.tests: `a<b>c` is the row b, whose previous link names a and whose
next link names c. The fallback is the order in which they're written.

Tried from a program that added the package: each gap that README.md and NOTES.md name; chains
damaged by racing inserts, deletes and links that point back; every row passed twice; empty, record
and optional identities; items with floats, Sets and Maps; a fallback that's `<=`, random or meets
NaN; and that program's release. Eleven shapes of a million rows, with Int and Text identities and
with and without ties, each took under 4 s by `by_both`.

### Bugs
Both are now fixed.
1. **Two inserts at one place send a row to the far end of the list.** `by_both` on
   `p>a p<a>x y<b>c b<c>d c<d a<x>b a<y>b` gave `y p a x b c d`, and repairs to make that true.
   Both x and y say that they're between a and b, and no link says otherwise. So the answer is
   `p a x y b c d`, which `by_previous` and `by_next` both give.
2. **A loop isn't opened at a branch that joins it by a next link.** `by_both` on
   `a<b>c c<a>b b<c>a d>a` gave `b c d a`, with the only real start in the middle. README.md says
   that a loop is opened at its largest branch, which gives `d a b c`, as `by_next` does.

### For the owner to decide
The owner has since said yes to 1 and 2, and kept the behavior that 3 to 7 describe.

Each of these followed README.md and NOTES.md, and SPEC.md doesn't settle it. The likeliest to hurt
are first.
1. **Should a missing row's identity join the pieces on both sides of it?** `by_both` on
   `a>x y<c>z x<b>y z<d`, where three rows were deleted, gives `a c b d` by the fallback. Matching
   the missing identities would give `a b c d`.
2. **Should two rows that name each other outweigh a branch of any size?** If x is inserted before
   b while b is deleted, `by_both` on `p>a p<a>x a<c>d c<d>e d<e a<x>b` gives `p a c d e x`, with x
   last however long the list is. Going by size where x's link is broken would give `p a x c d e`.
3. **Should a branch's size count items that only the other link joins?** `by_both` on
   `a a<b>c c>d c<d a<x>y x<y` counts `b c d` as one item, since c has no previous link, and gives
   `a b c d x y`. Counting all three would give `a x y b c d`.
4. **Should the order agree with every link, when some order does?** `by_both` gives `a b p q` for
   `a>b a<b p>b p<q`, though p says that it's before b, and `m n a x b` for `m>n m<n a>b a<b a<x>n`,
   though x says that it's before n. Three or more racing inserts can likewise be out of order among
   themselves. If the order always agreed, one stray link could move a whole healthy chain.
5. **Should the repairs be as few as possible?** The rows in question 2 get four, where two would
   do. Choosing the order that needs the fewest would overrule the other rules.
6. **Should chains overlap even where a third link disagrees?** Since bug 1 was fixed, `by_both` on
   `b<a>d a<b>c b<c>d a<d>e d<e` gives `b c a d e`. Taking `b c` for a side branch would give
   `a b c d e`, but then one stray link from the first or last row could bring bug 1 back.
7. **NOTES.md's first two questions stand.** `by_next` on `a>b b>c c>d d x>c` gives `a b x c d`,
   with the branch before its fork where SPEC.md says "after". Two healthy chains are a fault, and
   their repairs join them into one.

## 2027-01-08, after read-only items
Rows are written as above. Tried from programs that added the package:
- 120,000 mixes of marks and corrections, and 100,000 orders by one link, against new models written
  from the tickets and README.md. Every answer agreed, down to the words of each refusal.
- Known chains with rows removed, a bad link, several races, one side's links scrambled, or a move
  that was only partly written, and each gap that README.md and NOTES.md name.
- Nine types of identity, which all gave the same answers, and that program's release.
- Ten shapes of a million rows, surveyed, corrected and marked. Each took under 5 s in all with Int
  identities. The three that were also tried with long Text ones took under 12 s.

### Bugs
This is now fixed.
1. **A move that's cut short sends rows that nobody moved to the far end of the list.** In the chain
   `p q a b c d e`, b is moved to after d. It and its new neighbors are written, but not its old
   ones, a and c. That leaves `p>q p<q>a q<a>b d<b>e b<c>d c<d>b b<e`.
   - `by_both` gives `c d p q a b e`, with the guess "p follows d", and repairs to make that true.
   - The answer is `p q a c d b e`, which `by_previous` and `by_next` both give, or at worst the old
     order. Only p says that it's first, and no link puts c or d before it. The result does fit
     README.md's rule that two items which name each other are trusted, but so does that answer.
   - The list's length doesn't help. Of 1,000 rows, moving row 500 to after row 502 in this way puts
     501 and 502 before row 0. Of 702 such moves in a chain of 30, `by_both` gave neither the old
     order nor the new for any. Each of the other two calls gave the new order for 520.
   - A move toward the start sends rows to the end. `a>d d<b>c b<c>d a<d>b d<e>y e<y>z y<z` gives
     `a d e y z b c`, where the other two calls give `a d b c e y z`.

### For the owner to decide
These are closed. The owner said yes to 5, and kept the behavior that 1 to 4 describe.

Each of these followed README.md and NOTES.md. The likeliest to hurt are first.
1. **Should choosing between links that disagree count as a guess?** In `a>b a<b>c d<c>d b<d`, the
   next links make `a b c d` and the previous links make `a b d c`. `by_both` gives the second, with
   three repairs and no guesses. The faults show the disagreement, but a program that only asks a
   person when there are guesses would make that choice permanent unseen.
2. **Should a read-only row beside a deleted row block every repair?** This is NOTES.md's first
   question. With both links, marking b in `a>b a<b>q q<c>d c<d` is refused, so that table gets no
   repairs that storage would take. A refusal names one row, so finding all such rows that way
   takes a call for each.
3. **Should a side whose links make one intact chain win over a damaged side?** The next links of
   `a>b a<b>c a<c>d b<d` are intact, and two previous links are bad. `by_both` gives `a c b d` and
   rewrites three of the next links. In every table of three to five rows whose previous links are
   the intact side, it keeps their order.
4. **Should a correction that clashes with a mark name the read-only row?** This is NOTES.md's
   second question. With b read-only in `a a<b b<c`, "c follows a" is refused because "no order
   meets it along with any corrections before it", though the user gave none.
5. **Should repeating marks cost nothing?** The answers don't change, but each call gets slower.
   Marking the same 100,000 rows took 33 ms the first time, and 560 ms the hundredth.

## 2027-01-08, two kinds of damage at once
Rows are written as above. Tried from programs that added the package:
- Known chains with one bad link along with a removed row, a half-written insert or two racing
  inserts, both in the middle and at the ends. Also two bad links, and up to four racing writers.
- Renamed rows, deletes that race or are undone, and links cleared on either side. `by_both` gave
  the true order for every one.
- A released program with `must only panic explicitly`, whose tasks share one survey, and
  `stet prove deps --fresh`. Both passed.
- A million rows with identities or ages chosen to upset a hash or a sort, and 200,000 rows of 4 KB.
  Each took under 3 s to survey, put its faults and repairs into words, and correct.

### Bugs
Both are now fixed.
1. **If the last row names the first, two racing inserts rotate the list, and no guess says so.** In
   the chain `a b c d`, d's next link wrongly names a, and x and y are both inserted between b and
   c. That leaves `a>b a<b>x y<c>d c<d>a b<x>c b<y>c`.
   - `by_both` gives `y c d a b x` whatever the fallback says, with no guesses, and repairs to make
     that true. The faults are reported.
   - The answer is `a b x y c d`. `by_previous` gives that, and so does `by_both` without d's bad
     link. Only a says that it's first, and x and y both say that they're between b and c. README.md
     says that items which were inserted at one place at the same time stay there, but these end up
     at opposite ends. The result does fit its rule that a loop is opened at its largest branch.
   - In a chain of 1,000, it happened at all 999 places for the inserts, never with a guess.
   - The result is the same if a's previous link names d instead, or as well.
2. **If the last row names the first, one removed row rotates the list.** In the chain `a b c d e`,
   e's next link wrongly names a, and c is removed. That leaves `a>b a<b>c c<d>e d<e>a`.
   - `by_both` gives `d e a b` whatever the fallback says, with the guess "d is first", and repairs
     to make that true.
   - The answer is `a b d e`. `by_previous` gives that, and so does `by_both` without e's bad link.
     Only a says that it's first. Both b and d name c and no other link does, so by README.md d is
     joined after b. The result breaks that join to keep one link that isn't named back.
   - In a chain of 1,000, it happened for all 998 inner rows that could be removed.
   - The result is the same for `e<a>b a<b>c c<d>e d<e`, and for `a>b e<b>c c<d>e d<e`, where the
     bad link is in an inner row. `by_next` gives `a b d e` for both.

### For the owner to decide
These are closed. The owner said yes to 1, and kept the behavior that 2 to 4 describe.

Each of these followed README.md and NOTES.md. The likeliest to hurt are first.
1. **Should opening a loop at a branch count as a guess?** `by_previous` on the ring
   `d<a a<b b<c c<d` gives `a b c d`, with the guess "a is first". Add the row `b<x`, and it gives
   `c d a b x` with no guesses, though no row says that it's first.
2. **Should a branch go before the only row that says it's first?** If a's next link skips to e and
   b is removed, `by_both` on `a>e b<c>d c<d>e d<e` gives `c d a e`, with the guess "a follows d".
   `by_previous` gives `a c d e`. A real start only wins among separate chains.
3. **Should a long branch part two rows that name each other?** If x is inserted after b as though b
   were last, `by_both` on `a>b a<b>x b<c>d c<d b<x` gives `a b c d x`, with the guess "x follows
   d". Its repairs undo both links between b and x. The other two calls give `a b x c d`.
4. **Should a program be able to save corrections as JSON?** The compiler refuses `is json.Json` for
   a user's record that holds a Correction, a Repair or a Fault. So a program that sends guesses to
   a person, and keeps the answers, has to copy them to and from types of its own.
