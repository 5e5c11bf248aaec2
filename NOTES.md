# Notes

## Rules that always hold
For every survey, whatever has been corrected or marked:
1. Every item comes back exactly once, however damaged the links are.
2. Every fault is reported, and nothing is reported that isn't there.
3. Once I apply the repairs, I have one chain without faults, in the order that I was shown.
4. If two items have the same identity, I'm told so first, and I get no repairs, no guesses and
   no corrected or marked survey.
5. The order in which storage returns the rows makes no difference, unless the fallback ties.

With no corrections or marks:

6. An intact chain comes back in its own order, with no faults and no repairs.
7. Equally large branches come back in fallback order, compared by the items that join them to their
   fork. With both links, that's unless the other side's links decide, as when the fork names one of
   them back, or one goes after the other's broken end.
8. With both links, if rows are simply removed from an intact chain, and no two were neighbors, the
   rest come back in their true order, whatever the fallback says. If one inner row is removed, and
   just its two neighbors' links still name it, one other bad link doesn't change that.
9. With both links, a race on an intact chain leaves the old rows in their order and the new ones in
   their gap. That covers one insert racing one delete, and two inserts racing between two rows
   while just one end of the chain wrongly names the other.
10. With both links, if one row of an intact chain is moved, and only its old neighbors' links
    aren't written, I get the order that the move meant, whatever the fallback says.

For corrections and marks:

11. If some order meets all of my corrections and marks, and no identity is duplicated, I get an
    order that meets them all. Otherwise I'm refused. None of them is ever silently dropped.
12. Corrections that the shown order already meets never change it, and confirming every guess
    leaves none.
13. Accepted corrections and marks add up. It makes no difference what order they come in, or how
    they're split among calls, even if a list is empty. Repeating them changes no answer, and
    doesn't make later calls slower.
14. No repair ever changes a link that a read-only item holds. The order and the guesses are as if I
    had given as corrections those of its links that the survey reads.

## Other rules
### Faults
- Each side's faults are found separately, so a ring with both links is two loops, one for each
  side.
- An item that names itself is a loop of one. Items that name the same missing item each have a
  broken link, and aren't a fork.

### Chains
- Of equally large branches, the main line is the one that leaves them in fallback order: the last
  after a shared previous item, and the first before a shared next item.
- A branch's size is counted along the side that it joins by, and not around any loop. Of a loop's
  equally large branches, one that joins by the loop's own side wins, or by the previous side if the
  loop has both links. Items that only the other side joins to a branch don't count.
- With both links, of two links that can't both be kept, one that's named back wins, then one that's
  on its own side's main line, and then a previous link. The fallback decides the rest: by the items
  that they name if they're on a main line, and otherwise by the items that hold them.
- Stray links are all found from the links as they're stored, so clearing one never makes another.

### The order
- When overlaps are looked for, a chain's end with several links goes by the same one that would
  place a branch. Chains overlap even if a third link disagrees.
- A chain goes after a host's broken end by its own first item's link alone, even if another link
  would have placed it elsewhere, or made it the host. The same goes for a broken start. Only a link
  to a missing identity is broken here, and not the place where a loop was opened.
- A chain that could be a branch in two places goes where a previous link puts it. Between links of
  one side, the one whose holder is first by the fallback decides.
- If other chains are branches of each other, the longest is the host. Of equally long ones, it's
  the one whose first item is first by the fallback.
- The order needn't agree with every link, even where some order would. A bad link between the
  insides of two chains moves neither.
- The fallback compares separate chains by their first items. Among them, the place where a loop was
  opened counts as a broken start or end, unless the link there is stray. With both links, the
  fallback decides between a whole chain and one that's broken at both ends.

### Repairs and refusals
- Repairs are listed in the order of their items. They're the changes that the chosen order needs,
  which may be more than some other order would.
- A refusal holds the correction and not its position, so it's the same whether the corrections came
  in one list or in several. If a list repeats that correction, the first was the one refused.
- If "b follows a" is refused and neither identity exists, the refusal names b.
- If neither of an item's links can stay as it is, its mark's refusal is about the previous link.
