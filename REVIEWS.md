# Reviews

## 2027-01-08
Rows are written as in tests/rows.tests: `a<b>c` is the row b, whose previous link names a and whose
next link names c. The fallback is the order in which they're written.

Tried from a program that added the package: each gap that README.md and NOTES.md name; chains
damaged by racing inserts, deletes and links that point back; every row passed twice; empty, record
and optional identities; items with floats, Sets and Maps; a fallback that's `<=`, random or meets
NaN; and that program's release. Eleven shapes of a million rows, with Int and Text identities and
with and without ties, each took under 4 s by `by_both`.

### Bugs
Both are now fixed.
1. **Two inserts at one place send a row to the far end of the list.** `by_both` on
   `p>a p<a>x y<b>c b<c>d c<d a<x>b a<y>b` gave `y p a x b c d`, and repairs to make that true.
   Both x and y say that they're between a and b, and no link says otherwise. So the answer is
   `p a x y b c d`, which `by_previous` and `by_next` both give.
2. **A loop isn't opened at a branch that joins it by a next link.** `by_both` on
   `a<b>c c<a>b b<c>a d>a` gave `b c d a`, with the only real start in the middle. README.md says
   that a loop is opened at its largest branch, which gives `d a b c`, as `by_next` does.

### For the owner to decide
The owner has since said yes to 1 and 2, and kept the behavior that 3 to 7 describe.

Each of these followed README.md and NOTES.md, and SPEC.md doesn't settle it. The likeliest to hurt
are first.
1. **Should a missing row's identity join the pieces on both sides of it?** `by_both` on
   `a>x y<c>z x<b>y z<d`, where three rows were deleted, gives `a c b d` by the fallback. Matching
   the missing identities would give `a b c d`.
2. **Should two rows that name each other outweigh a branch of any size?** If x is inserted before
   b while b is deleted, `by_both` on `p>a p<a>x a<c>d c<d>e d<e a<x>b` gives `p a c d e x`, with x
   last however long the list is. Going by size where x's link is broken would give `p a x c d e`.
3. **Should a branch's size count items that only the other link joins?** `by_both` on
   `a a<b>c c>d c<d a<x>y x<y` counts `b c d` as one item, since c has no previous link, and gives
   `a b c d x y`. Counting all three would give `a x y b c d`.
4. **Should the order agree with every link, when some order does?** `by_both` gives `a b p q` for
   `a>b a<b p>b p<q`, though p says that it's before b, and `m n a x b` for `m>n m<n a>b a<b a<x>n`,
   though x says that it's before n. Three or more racing inserts can likewise be out of order among
   themselves. If the order always agreed, one stray link could move a whole healthy chain.
5. **Should the repairs be as few as possible?** The rows in question 2 get four, where two would
   do. Choosing the order that needs the fewest would overrule the other rules.
6. **Should chains overlap even where a third link disagrees?** Since bug 1 was fixed, `by_both` on
   `b<a>d a<b>c b<c>d a<d>e d<e` gives `b c a d e`. Taking `b c` for a side branch would give
   `a b c d e`, but then one stray link from the first or last row could bring bug 1 back.
7. **NOTES.md's first two questions stand.** `by_next` on `a>b b>c c>d d x>c` gives `a b x c d`,
   with the branch before its fork where SPEC.md says "after". Two healthy chains are a fault, and
   their repairs join them into one.
