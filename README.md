# relink

Rebuilds ordered chains from loose items that each name their predecessor, their successor or both.
It reports every fault in the links, puts all of the items in one order, and says which links to
change to make that order true. It also says where it had to guess, lets you correct it, and can
leave read-only items alone.

Add it to a Stet program with `stet add DIR scope/relink`, where DIR is this folder.

```stet
import scope/relink

data Row { id: Text, follows: Text?, created: Int }

fn main() {
  rows: List<Row> = [
    Row { id: "c", follows: "b", created: 3 },
    Row { id: "x", follows: "a", created: 4 },
    Row { id: "a", follows: none, created: 1 },
    Row { id: "b", follows: "a", created: 2 },
  ]

  // The last function is the fallback, which says what goes first where the links don't.
  found = relink.by_previous(rows, row => row.id, row => row.follows, (a, b) => a.created < b.created)

  for fault in found.faults() { Console.print("{fault}") }
  Console.print(found.order().map(row => row.id).join(" "))
  for guess in found.guesses() { Console.print("guessed that {guess}") }

  // That guess was wrong, so say where x really goes before making any repairs.
  corrected = found.corrected([:follows("x", "c")])
  Console.print(corrected.order().map(row => row.id).join(" "))
  for repair in corrected.repairs() { Console.print("{repair}") }

  // Or, if storage rejects any write to b, get repairs that leave it alone.
  marked = found.with_read_only(["b"])
  for repair in marked.repairs() { Console.print("with b read-only, {repair}") }
}
```
```text
several items have a as their previous item: b, x
a x b c
guessed that b follows x
a b c x
change x's previous item from a to c
with b read-only, change x's previous item from a to c
```
demo/main.stet shows how to apply repairs.

## The calls
| To read items that name | Call |
|-|-|
| the item before them | `by_previous(items, id, previous, fallback)` |
| the item after them | `by_next(items, id, next, fallback)` |
| both | `by_both(items, id, previous, next, fallback)` |

An identity can be of any type that a Map takes as a key. Each call returns a Survey, and takes
about n log n time, however the links are damaged.

| A Survey's | Returns |
|-|-|
| `faults()` | Everything that's wrong, starting with duplicate identities. |
| `chains()` | The items as chains, in which a stored link joins each item to the next. |
| `order()` | All of the items in one order, with each side branch next to its fork. |
| `repairs()` | A `Repair { item, side, was, to }` for each link that doesn't match that order. Apply them all together. It fails with `DuplicateIds { ids }` if two items have the same identity. |
| `guesses()` | The places where that order was guessed, each as the correction that would confirm it. It fails as `repairs()` does. |
| `corrected(corrections)` | A Survey whose order, guesses and repairs reflect the corrections. It fails as `repairs()` does, even for an empty list, or else with `RefusedCorrection { correction, reason }`. |
| `with_read_only(ids)` | A Survey whose repairs leave these items' links as they are. It fails as `repairs()` does, even for an empty list, or else with `RefusedMark { item, reason }`. |

A `side` is `:previous` or `:next`, and says which of an item's links is meant.

| Fault | Means |
|-|-|
| `:duplicate(id, count)` | Several items have this identity. |
| `:broken_link(side, item, missing)` | A link names an identity that no item has. |
| `:fork(side, at, branches)` | Several items name the same item. |
| `:loop(side, items)` | The links lead back to where they started. |
| `:disagreement(side, item, neighbor, instead)` | An item names a neighbor that doesn't name it back. Only `by_both` reports this. |
| `:several_ends(side, items)` | Several items say that they're first, or last. If your items are meant to make several chains, ignore this and use `chains()`. |

## How the order is chosen
These rules give the *uncorrected* order.
- At a fork, the branch with the most items is the main line. The others go directly after the item
  that they follow, or directly before the one that they lead to. Side branches, and equally large
  branches, are in the fallback order of the items that join them to the fork, unless a rule below
  for both links decides.
- A loop is opened where its largest branch joins it, by either link. One with no branch starts at
  its first item by the fallback.
- With both links, two items that name each other are trusted over one that isn't named back. So
  one bad link never changes the order.
- With both links, a *stray* link counts as none, in the chains as well as the order. It's one that
  closes a loop through a *gap*. So one bad link doesn't rotate a list that also has removed rows or
  racing inserts. This outranks opening a loop at its largest branch.
  - A gap is a missing identity that just one link of each side names. Or it's where inserts
    *raced*: several items say that they're between the same two others, and each of those two names
    one of the inserts, or still names the other.
  - The loop is of one side's links, and carries on across such a missing identity.
  - The stray link is the loop's only one outside its gaps that isn't named back. It isn't stray if
    it would lose anyway, to two items that name each other.
  - If they're all named back, as when both ends of a list name each other, the links can't settle
    the start, so the list may be rotated. Such a ring with a race is opened outside its gaps, where
    the most items hang from it by one side's links, or else at its first item by the fallback that
    can start it. Both of the links there count as stray.
- If one chain's last item names a missing identity as next, another's first item names it as
  previous, and no other link names it, the two go end to end, and count as one chain below. So with
  both links, removing rows that weren't neighbors never changes the order of the rest.
- If one chain's end leads into another, whose start follows an item of the first, they *overlap*,
  and go one after the other. So items that were inserted at one place at the same time stay there.
- If one chain's last item names an item as next, and another's first item names it as previous,
  but it's elsewhere in one of those two and names neither back, it was *moved*, and the two go end
  to end. So a move that never wrote to the item's old neighbors gives the order that it meant.
  - No other chain may end or start by naming that item, and neither of the two may name an item of
    the other at its far end.
- If a chain's last item has a broken next link, a branch whose first item's previous link names an
  item of that *host* goes after the host's end, and they're placed as one chain. So an item that's
  inserted while its neighbor is deleted stays in its gap.
  - The host must have no more items after the named one than the branch has, and the branch's last
    item mustn't name an item of the host as next. Items are counted after the three kinds of join
    above, before any of this kind, and without side branches.
  - Of several such branches, the longest is taken, and of those the last by the fallback of the
    items that name the host. The rest stay side branches.
  - The mirror image holds for a host whose start is broken and a branch that leads into it, with
    ties going to the first by the fallback.
- If the joins across missing identities, those for moved items or those at broken ends would close
  a ring, it starts at the chain whose first item is first by the fallback.
- Of separate chains, one with a real start goes before one whose start is broken, and one with a
  real end goes after one whose end is broken. The fallback decides the rest.

The two rules for deleted items have a limit: they don't settle neighbors that were both deleted, or
a missing identity that three or more links name. Nor does the rule for moves settle an item that
was moved past the place that another unfinished move left. A link from one end to the other can
still rotate a list whose other damage is a move, a half-written insert or a second bad link.

## Guesses and corrections
| Correction | Prints as |
|-|-|
| `:first(x)` | x is first |
| `:last(x)` | x is last |
| `:follows(b, a)`, meaning directly | b follows a |

An item b is *joined* after a if b's previous link names a, or a's next link names b, or those two
links name the same missing identity and no other link does. The guesses are "b follows a" for each
pair of neighbors in the order that's neither joined nor given as a correction. They start with "x
is first" if the first item is joined after the last, or it's in a loop of previous links, or the
last item is in a loop of next links. That guess is left out for a loop of one, or if a correction
says which item is first or last.

Corrections overrule the links, even intact ones. The faults and chains don't change, and each
repair still says what the stored link holds now. To confirm guesses, hand them back, as in
`found.corrected(found.guesses())`. Repeats are harmless, the order of an accepted list doesn't
matter, and correcting a corrected survey is the same as giving both lists at once. Each call takes
about n log n time, with one correction or with one for every item, so pass many at once. Repeating
corrections or marks doesn't make later calls slower.

One correction moves a whole piece:
1. The uncorrected order is cut between neighbors that aren't joined, before an item that's to be
   first or to follow another, and after an item that's to be last or to be followed.
2. The pieces go end to end as the corrections say, making *runs*.
3. A run may close into a ring, or go from the given first item to the given last while leaving
   items out. It's cut once more, between neighbors that no correction ties together: the pair that
   came earliest in the uncorrected order.
4. The run with the given first item goes first, and the one with the given last item goes last. The
   rest go in the order that their first items had in the uncorrected order.

A list is refused whole, at its first correction that has one of these reasons.

| Reason | Means |
|-|-|
| `:missing(id)` | No item has this identity. This is the reason if both apply. |
| `:cannot_be_met` | No order meets the correction along with those before it, counting those that read-only items stand for. |

To catch a refusal, give its type a name, such as `type Refused = relink.RefusedCorrection<Text>`,
and write `found.corrected(corrections) catch Refused(refusal) { … }`.

## Read-only items
`found.with_read_only(["b", "e"])` *marks* those items, so that no repair changes a link that they
hold. Other items' links may still be changed to name them. The order and the guesses are as if you
had given these corrections for each marked item x, going by just the links that the survey reads:
- "x follows a" if its previous link names a, or "x is first" if that link is none.
- "b follows x" if its next link names b, or "x is last" if that link is none.

The faults and chains don't change. Marks add up, in any order, and repeats are harmless. You can
mark a corrected survey or correct a marked one, and it keeps both, or refuses the later of two that
clash. A call takes about as long as correcting does, so pass many identities at once.

A list is refused whole, at its first missing identity, or else at its first item with a link that
has to change for the items to become one chain. Catch a `RefusedMark` as you would a
`RefusedCorrection`.

**If a read-only item names a deleted item, you get no repairs for its table.** That link would have
to change, so the mark is refused.

| Reason | Means |
|-|-|
| `:missing` | No item has the marked identity. |
| `:broken_link(missing)` | One of the item's links names this identity, which no item has. |
| `:cannot_be_met(link)` | One of its links stands for this correction, which no order meets along with the marks and corrections before it. |

## What's proved
These are proved for `by_previous`, `by_next` and `by_both`, on any rows with Int identities and a
fallback that compares one number (proved.stet). The proofs take Stet's standard library at its
word. They don't say that damaged links come back in the order that the items once had.

With no corrections or marks:
- Every item is in the order exactly once, and in the chains exactly once.
- An intact chain comes back as one chain in its own order, with no faults and no repairs, however
  its items arrive and whatever the fallback says.
- Once the repairs are applied, the items read back as one chain without faults, in the order that
  was shown. Each repair changes a stored link, and says truly what that link held.
- Every fault of the six kinds above is reported, with duplicate identities first, and nothing is
  reported that isn't there. A fork or a loop is made of one side's links, and a link to a
  duplicated identity leads to the first such item by the fallback (src/proofs/faults.stet).
- Repairs are refused if two items have the same identity, and for no other reason. The refusal
  names every duplicated identity, and no other.
- A stored link joins each item of a chain to the next.
- If no identity is duplicated, each chain keeps its own order within the whole order, and no link
  leads from the end of one chain to the start of another. The one exception is with both links, for
  a link that would close a loop of joined items. That loop has to cross a removed item, or include
  an item on one side of two inserts that claim the same place (src/proofs/strays.stet).
- The order in which items arrive makes no difference, except among those that tie in the fallback.

For guesses and corrections:
- If some order meets all of the corrections and no identity is duplicated, the corrected order
  meets them all. Otherwise they're refused.
- Duplicate identities are refused first, for guesses too. Otherwise a list is refused at the first
  correction that no order meets along with those before it. If that correction names a missing
  identity, the reason says so.
- Every item is in the corrected order exactly once, and the faults and chains are unchanged. Once
  the repairs are applied, the items read back as one chain without faults, in that order. Each
  repair changes a stored link, and says truly what that link held.
- The guesses are exactly those that "Guesses and corrections" describes (src/proofs/guesses.stet). One
  link is enough to join two items, even if another disagrees, so an order with no guesses can still
  be wrong. Check the faults too.
- The guesses are always accepted as corrections, and then there are none.
- Corrections that the shown order already meets never change it, even in a corrected survey.
- Repeating corrections or rearranging an accepted list gives the same order. Two accepted lists,
  one after the other, give the same survey as both at once. The order in which items arrive still
  makes no difference, except for ties.
- A survey never keeps a correction twice, however often it's given or a mark stands for it.

For read-only items:
- No repair is to a read-only item, whatever is marked or corrected before it or afterward.
- Duplicate identities are refused first, and then the list's first missing identity. Otherwise
  marks are refused only if no order meets the corrections and leaves every marked link as it is.
- Every item is in a marked survey's order exactly once, that order still meets the corrections, and
  the repairs make the items one intact chain in that order. The faults and chains are unchanged.
- Accepted marks give the same order and guesses as the corrections that they stand for. It makes
  no difference if they're repeated, rearranged, split into two lists or given before corrections.

No call panics or goes on forever, however damaged the links are, given enough memory and fewer than
2^30 each of items, corrections and marks. That's proved for up to one list of corrections followed
by one list of marks, and only tested for other sequences. `stet add` still warns of possible
panics, since it doesn't count this proof.

## What's only tested
- Which chains and which order are chosen where the links are damaged: all of "How the order is
  chosen", including that a side branch goes next to its fork, and that items which tie in the
  fallback keep the order that they were passed in. The tests compare these with a slow model
  (tests/order_model.tests and tests/stray_model.tests), and with the known order after racing
  inserts or a link that points back.
- That a move which is cut short gives the order that it meant, for every move in chains of up to
  nine. That two or three inserts which race for one place stay there when one end names the other,
  in chains of up to six. That one other bad link doesn't change the order after inner rows are
  removed, in chains of up to eight.
- That removing rows which weren't neighbors keeps the order of the rest, for every such set in
  chains of up to ten. That an insert and a delete leave every row in its place, for every way that
  they can race in chains of up to seven. That equally large branches are in fallback order, at
  every fork of generated trees.
- Which order the corrections give when several meet them: the four steps above. The tests compare
  it, and the order of the guesses, with a model of those steps (tests/correction_model.tests).
- Which item and which reason a refused mark gives when a link has to change. The tests compare
  them with a search through every order (tests/mark_rules.tests).
- The order of the faults after the duplicates, and how many times each is listed, against another
  model (tests/fault_model.tests).
- That no repair is listed twice, which matters if your writes check `was` first.
- The order of the repairs, and the wording of faults, repairs, guesses and refusals.
- The proved rules with Text identities, and that chains keep their order when identities are
  duplicated. One example shows that a fallback which contradicts itself loses no item.
- That large tables are handled quickly, and that the fortieth call to mark or correct 100,000 rows
  is about as fast as the second. The n log n bound isn't proved.
- That a new program can add this package, release the example above, and print what's shown there
  (test/release.sh).

The tests try every way to link up to five items by one link, or three by both. They also try
generated chains with a few bad writes or with many, the same with ties in the fallback, chains cut
into many pieces or closed into loops, and tables of 300,000 items. Corrections are tried on the
generated chains without ties, in every list of up to three on four items, and with one for each of
300,000 items. Marks are tried in every set on every table of up to four items with one link or
three with both, along with corrections on generated tables of up to six, and on tables of 300,000.
