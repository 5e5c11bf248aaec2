# relink

Some programs store a list as rows that each name the row before them, the row after them, or both.
Those rows come back from storage in no order, and a few bad writes can damage their links. This
package puts the list back together. It tells you what's wrong with the links, gives you all of the
rows in one order, and says which links to change to make that order true.

The package never writes to your storage. Where the links don't settle the order, it says what it
guessed, and you can correct it.

## Restoring a list
Add the package to a Stet program with `stet add DIR scope/relink`, where DIR is this folder. Then
there are three steps: survey the rows, read the faults and the guesses, and apply the repairs.

```stet
import scope/relink

data Row { id: Text, follows: Text?, created: Int }

fn survey(rows: [Row]) -> relink.Survey<Row, Text> {
  // The last function is the fallback, which says what goes first where the links don't.
  relink.by_previous(rows, row => row.id, row => row.follows, (a, b) => a.created < b.created)
}

fn main() {
  // Someone inserted x after a, but b was never changed to follow x.
  var rows: List<Row> = [
    Row { id: "c", follows: "b", created: 3 },
    Row { id: "x", follows: "a", created: 4 },
    Row { id: "a", follows: none, created: 1 },
    Row { id: "b", follows: "a", created: 2 },
  ]

  // 1. Survey the rows.
  found = survey(rows)
  Console.print("Order: {found.order().map(row => row.id).join(" ")}")

  // 2. Read what's wrong, and what had to be guessed.
  for fault in found.faults() { Console.print("Fault: {fault}") }
  for guess in found.guesses() { Console.print("Guess: {guess}") }

  // 3. Apply the repairs. A real program would write them all to its storage in one transaction.
  for repair in found.repairs() {
    Console.print("Repair: {repair}")
    for edit row in rows {
      if row.id == repair.item { row.follows = repair.to }
    }
  }

  Console.print("Faults left: {survey(rows).faults().size}")
}
```
```text
Order: a x b c
Fault: several items have a as their previous item: b, x
Guess: b follows x
Repair: change b's previous item from a to x
Faults left: 0
```
Read the faults as well as the guesses before you repair, since an order with no guesses can still
be wrong. If two rows have the same identity, `guesses()` and `repairs()` fail, so remove or rename
one and survey again. There's a longer example in demo/main.stet.

## The calls
The package calls your rows *items*, since they can be of any type. Choose a call by the links that
they store.

| To read items that name | Call |
|-|-|
| the item before them | `by_previous(items, id, previous, fallback)` |
| the item after them | `by_next(items, id, next, fallback)` |
| both | `by_both(items, id, previous, next, fallback)` |

An identity can be of any type that a Map takes as a key. Each call returns a Survey, and takes
about n log n time, however the links are damaged.

| A Survey's | Returns |
|-|-|
| `faults()` | Everything that's wrong, starting with duplicate identities. |
| `chains()` | The items as chains, in which a stored link joins each item to the next. |
| `order()` | All of the items in one order, with each side branch next to its fork. |
| `repairs()` | A `Repair { item, side, was, to }` for each link that doesn't match that order. Apply them all together. It fails with `DuplicateIds { ids }` if two items have the same identity. |
| `guesses()` | The places where that order was guessed, each as the correction that would confirm it. It fails as `repairs()` does. |
| `corrected(corrections)` | A Survey whose order, guesses and repairs reflect the corrections. It fails as `repairs()` does, even for an empty list, or else with `RefusedCorrection { correction, reason }`. |
| `with_read_only(ids)` | A Survey whose repairs leave these items' links as they are. It fails as `repairs()` does, even for an empty list, or else with `RefusedMark { item, reason }`. |

A `side` is `:previous` or `:next`, and says which of an item's links is meant. If you store both
links, use each repair's side to choose the field to write.

| Fault | Means |
|-|-|
| `:duplicate(id, count)` | Several items have this identity. |
| `:broken_link(side, item, missing)` | A link names an identity that no item has. |
| `:fork(side, at, branches)` | Several items name the same item. |
| `:loop(side, items)` | The links lead back to where they started. |
| `:disagreement(side, item, neighbor, instead)` | An item names a neighbor that doesn't name it back. Only `by_both` reports this. |
| `:several_ends(side, items)` | Several items say that they're first, or last. If your items are meant to make several chains, ignore this and use `chains()`. |

If an identity is duplicated, a link to it leads to the first such item by the fallback, and you
still get the other faults, the chains and the order.

## How the order is chosen
These are the rules that you'll meet most often, for a survey with no corrections. "The fine print",
below, has the exact ones.

- **An intact chain keeps its order,** and needs no repairs.
- **The fallback decides only what the links don't.** Items that tie in it keep the order in which
  you passed them.
- **A side branch goes next to its fork.** When several items name the same one, the branch with the
  most items is the main line. The others go directly after the item that they follow, or directly
  before the one that they lead to. That's why x comes before b in the example above.
- **A loop is opened where its largest branch joins it.** A loop with no branch starts at its first
  item by the fallback.
- **Separate chains go one after another.** A chain that says it's first goes before one whose start
  is broken.

If you store both links, and use `by_both`, the true order survives more kinds of damage.
- **One bad link never changes the order,** because two items that name each other are trusted over
  one that isn't named back.
- **Removing rows never changes the order of the rest,** so long as no two were neighbors.
- **An inserted item stays where it was put,** even if another was inserted there at the same time,
  or its neighbor was being deleted.
- **A move that was cut short is finished.** If it never wrote to the item's old neighbors, you get
  the order that it meant.

### Limits
- The repairs always make one chain, so they join two healthy lists into one. Survey each list by
  itself.
- The rules for removed items don't settle neighbors that were both removed, or a missing identity
  that three or more links name.
- The rule for moves doesn't settle an item that was moved past the place that another unfinished
  move left.
- If both ends of a list name each other, the links can't say where it starts, so it may come back
  rotated. A link from one end to the other can also rotate a list whose other damage is a move, a
  half-written insert or a second bad link.
- Links that look like a move are read as one, even if other damage made them. Rarely, two bad links
  pass for racing inserts in the same way.

Here is an example of that last limit. In tables like this one, each column is an item, and the
fallback goes from left to right.

| Item | a | b | c | x |
|-|-|-|-|-|
| Previous | none | a | b | a |
| Next | b | c | a | none |

The order is `a b c x`, as if a had been moved to the start from between c and x. But x could
instead be a side branch of a, and c's next link a bad one.

## Guesses and corrections
A *guess* is a place in the order that the links don't vouch for. A *correction* is something that
you know about the order. Both take one of three forms.

| Correction | Prints as |
|-|-|
| `:first(x)` | x is first |
| `:last(x)` | x is last |
| `:follows(b, a)`, meaning directly | b follows a |

This program has the same rows as the first. It corrects the guess, and then shows another way to
get the same repair, by marking b as read-only.

```stet
import scope/relink

data Row { id: Text, follows: Text?, created: Int }

fn main() {
  rows: List<Row> = [
    Row { id: "c", follows: "b", created: 3 },
    Row { id: "x", follows: "a", created: 4 },
    Row { id: "a", follows: none, created: 1 },
    Row { id: "b", follows: "a", created: 2 },
  ]

  found = relink.by_previous(rows, row => row.id, row => row.follows, (a, b) => a.created < b.created)

  // The guess that b follows x was wrong, so say where x really goes before making any repairs.
  corrected = found.corrected([:follows("x", "c")])
  Console.print("Order: {corrected.order().map(row => row.id).join(" ")}")
  for repair in corrected.repairs() { Console.print("Repair: {repair}") }

  // Or, if storage rejects any write to b, get repairs that leave it alone.
  marked = found.with_read_only(["b"])
  for repair in marked.repairs() { Console.print("With b read-only: {repair}") }
}
```
```text
Order: a b c x
Repair: change x's previous item from a to c
With b read-only: change x's previous item from a to c
```
Corrections overrule the links, even intact ones. The faults and chains don't change, and each
repair still says what the stored link holds now. To confirm guesses, hand them back, as in
`found.corrected(found.guesses())`. Repeats are harmless, the order of an accepted list doesn't
matter, and correcting a corrected survey is the same as giving both lists at once. Each call takes
about n log n time, with one correction or with one for every item, so pass many at once. Repeating
corrections or marks doesn't make later calls slower.

A list is refused whole, at its first correction that has one of these reasons.

| Reason | Means |
|-|-|
| `:missing(id)` | No item has this identity. This is the reason if both apply. |
| `:cannot_be_met` | No order meets the correction along with those before it, counting those that read-only items stand for. |

To catch a refusal, give its type a name, such as `type Refused = relink.RefusedCorrection<Text>`,
and write `found.corrected(corrections) catch Refused(refusal) { … }`.

## Read-only items
`found.with_read_only(["b", "e"])` *marks* those items, so that no repair changes a link that they
hold. Other items' links may still be changed to name them. The order and the guesses are as if you
had given these corrections for each marked item x, going by just the links that the survey reads:
- "x follows a" if its previous link names a, or "x is first" if that link is none.
- "b follows x" if its next link names b, or "x is last" if that link is none.

The faults and chains don't change. Marks add up, in any order, and repeats are harmless. You can
mark a corrected survey or correct a marked one, and it keeps both, or refuses the later of two that
clash. A call takes about as long as correcting does, so pass many identities at once.

A list is refused whole, at its first missing identity, or else at its first item with a link that
has to change for the items to become one chain. Catch a `RefusedMark` as you would a
`RefusedCorrection`.

**If a read-only item names a deleted item, you get no repairs for its table.** That link would have
to change, so the mark is refused.

| Reason | Means |
|-|-|
| `:missing` | No item has the marked identity. |
| `:broken_link(missing)` | One of the item's links names this identity, which no item has. |
| `:cannot_be_met(link)` | One of its links stands for this correction, which no order meets along with the marks and corrections before it. |

## The fine print
These are the exact rules for the uncorrected order, and then for guesses and corrections.

### Stray links
This rule needs both links. It keeps one bad link from rotating a list that also has removed rows or
racing inserts. Such a place is called a *gap*, and there are two kinds.
- An item was *removed* if just one link of each side names a missing identity.
- Inserts *raced* if several items say that they're between the same two others, and each of those
  two names one of the inserts, or still names the other.

A *stray* link closes a loop through a gap. The loop is made of one side's links, and carries on
across a removed item. The stray link is the loop's only link outside its gaps that isn't named
back. It isn't stray if it would lose anyway, to two items that name each other. A stray link counts
as none, in the chains as well as the order, and this outranks opening a loop at its largest branch.

| Item | a | b | d | e |
|-|-|-|-|-|
| Previous | none | a | c | d |
| Next | b | c | e | a |

The order is `a b d e`. The item c was removed, and e's link to a is stray.

If all of a loop's links outside its gaps are named back, they can't settle the start. Such a ring
with a race is opened outside its gaps, where the most items hang from it by one side's links, or
else at its first item by the fallback that can start it. Both of the links there count as stray.

| Item | x | y | c | a | b |
|-|-|-|-|-|-|
| Previous | b | b | y | c | a |
| Next | c | c | a | b | x |

The order is `a b x y c`. The fallback would start the ring at x, but x and y raced for the gap
between b and c.

### Forks and loops
At a fork, the branch with the most items is the main line. Side branches, and equally large
branches, are in the fallback order of the items that join them to the fork, unless one of the rules
for both links decides.

| Item | a | b | c | d | y | x |
|-|-|-|-|-|-|-|
| Next | b | c | d | none | c | c |

The order is `a b y x c d`. The side branches go before c, since they lead to it.

A loop is opened where its largest branch joins it, by either link.

| Item | a | b | c | d | x |
|-|-|-|-|-|-|
| Previous | d | a | b | c | b |

The order is `c d a b x`. The loop is opened after b, so that x can carry on from there.

### Chains that go end to end
With both links, four rules put chains end to end, though no link joins them there. Each rule, and
everything after it, counts those that earlier rules put together as one chain. `chains()` still
lists them separately.

**1. A removed item.** Two chains go end to end if one's last item names a missing identity as next,
the other's first item names it as previous, and no other link names it.

| Item | a | c | b | d |
|-|-|-|-|-|
| Previous | none | y | x | z |
| Next | x | z | y | none |

The order is `a b c d`, although x, y and z were removed.

**2. Racing inserts.** Two chains *overlap* if one's end leads into the other, whose start follows
an item of the first. They go one after the other.

| Item | a | b | x | y |
|-|-|-|-|-|
| Previous | none | y | a | a |
| Next | x | none | b | b |

The order is `a x y b`. Both x and y were inserted between a and b, which left the chains `a x` and
`y b`.

**3. A moved item.** Two chains go end to end if one's last item names an item as next, and the
other's first item names it as previous, but that item is elsewhere in one of the two and names
neither back. No other chain may end or start by naming that item, and neither of the two may name
an item of the other at its far end.

| Item | a | b | c | d | e |
|-|-|-|-|-|-|
| Previous | none | d | b | c | b |
| Next | b | e | d | b | none |

The order is `a c d b e`. The item b was moved to after d, but a and c still name it.

**4. A broken end.** If a chain's last item has a broken next link, a branch can carry on from the
end of that chain, which is its *host*. The branch's first item must name an item of the host as
previous.

| Item | a | c | d | x |
|-|-|-|-|-|
| Previous | none | a | c | a |
| Next | x | d | none | b |

The order is `a x c d`. The item x was inserted between a and b while b was being deleted, so the
branch `c d` goes after the host `a x`.

- The host must have no more items after the named one than the branch has, and the branch's last
  item mustn't name an item of the host as next. Items are counted after the first three rules,
  before any use of this one, and without side branches.
- Of several such branches, the longest is taken, and of those the last by the fallback of the items
  that name the host. The rest stay side branches.
- The mirror image holds for a host whose start is broken and a branch that leads into it, with ties
  going to the first by the fallback.

If rule 1, 3 or 4 would close a ring of chains, it starts at the chain whose first item is first by
the fallback.

| Item | b | a | c |
|-|-|-|-|
| Previous | x | z | y |
| Next | y | x | z |

The order is `b c a`. A removed item lies between each two, all the way around.

### Separate chains
A chain with a real start goes before one whose start is broken, and one with a real end goes after
one whose end is broken. The fallback decides the rest.

| Item | z | m | a |
|-|-|-|-|
| Previous | u | v | none |
| Next | none | w | x |

The order is `a m z`. Only a has a real start, and only z has a real end.

### Which places are guesses
An item b is *joined* after a if b's previous link names a, or a's next link names b, or those two
links name the same missing identity and no other link does. There's a guess "b follows a" for each
pair of neighbors in the order that's neither joined nor given as a correction.

The guesses start with "x is first" if the first item is joined after the last, or it's in a loop of
previous links, or the last item is in a loop of next links. That guess is left out for a loop of
one, or if a correction says which item is first or last. Corrections of the form "b follows a"
never remove it, even if they leave only one order.

### What a correction moves
One correction moves a whole piece of the order, in four steps.
1. The uncorrected order is cut between neighbors that aren't joined, before an item that's to be
   first or to follow another, and after an item that's to be last or to be followed.
2. The pieces go end to end as the corrections say, making *runs*.
3. A run may close into a ring, or go from the given first item to the given last while leaving
   items out. It's cut once more, between neighbors that no correction ties together: the pair that
   came earliest in the uncorrected order.
4. The run with the given first item goes first, and the one with the given last item goes last. The
   rest go in the order that their first items had in the uncorrected order.

| Item | a | e | f | c | d |
|-|-|-|-|-|-|
| Previous | none | y | e | x | c |

The order is `a e f c d`, in the pieces `a`, `e f` and `c d`. With the correction "c follows a", it
becomes `a c d e f`, since d moves along with c.

## What's proved
The rules below are proved for `by_previous`, `by_next` and `by_both`, on any rows with Int
identities and a fallback that compares one number. The proofs take Stet's standard library at its
word. They don't say that damaged links come back in the order that the items once had.

Each rule ends with the name of the function whose claims state it. Names that start with `Survey`
are in relink.stet, and proved.stet defines the words that the others use.

These hold with no corrections or marks, and are in promises/surveys.stet:
- Every item is in the order exactly once, and in the chains exactly once
  (`every_row_appears_once`).
- An intact chain comes back as one chain in its own order, with no faults and no repairs, however
  its items arrive and whatever the fallback says (`intact_chain_comes_back`).
- Each repair changes a stored link, and says truly what that link held. Once the repairs are
  applied, the items read back as one chain without faults, in the order that was shown
  (`repairs_make_the_order_true` and `repaired_rows_read_back_intact`).
- Every fault of the six kinds above is reported, with duplicate identities first, and nothing is
  reported that isn't there. A fork or a loop is made of one side's links, as src/proofs/faults.stet
  and src/proofs/loops.stet define them (`faults_are_just_the_real_ones`).
- Repairs are refused if two items have the same identity, and for no other reason. The refusal
  names every duplicated identity, and no other (`only_duplicates_refuse_repairs`).
- A stored link joins each item of a chain to the next. If no identity is duplicated, no link leads
  from the end of one chain to the start of another. The one exception is with both links, for a
  link that would close a loop of joined items. That loop has to cross a removed item, or include an
  item on one side of two inserts that claim the same place (`chains_follow_the_links`).
- If no identity is duplicated, each chain keeps its own order within the whole order
  (`order_keeps_each_chain`).
- The order in which items arrive makes no difference, except among those that tie in the fallback.
  The surveys are identical, so that stays true after corrections and marks
  (`arrival_order_is_ignored`).

These hold for guesses and corrections, and are in promises/corrections.stet:
- If some order meets all of the corrections and no identity is duplicated, the corrected order
  meets them all. Otherwise they're refused. Every item is in that order exactly once, and the
  repairs make it true, just as they do with no corrections (`corrections_are_met_or_refused`).
- Duplicate identities are refused first. Otherwise a list is refused at the first correction that
  no order meets along with those before it. If that correction names a missing identity, the reason
  says so (`Survey.corrected`).
- The faults and chains are unchanged (`corrections_keep_faults_and_chains`).
- Guesses are refused for duplicate identities, and are otherwise exactly those that "Which places
  are guesses" describes. One link is enough to join two items, even if another disagrees, so an
  order with no guesses can still be wrong (`Survey.guesses`).
- The guesses are always accepted as corrections, and then there are none
  (`confirming_guesses_leaves_none`).
- Corrections that the shown order already meets never change it, even in a corrected survey
  (`met_corrections_change_nothing`).
- Repeating corrections or rearranging an accepted list gives the same order
  (`relisting_corrections_changes_nothing`).
- Two accepted lists, one after the other, give the same survey as both at once
  (`corrections_add_up`).
- A survey never keeps a correction twice, however often it's given or a mark stands for it (the
  last claim on the type `Survey`).

These hold for read-only items, and are in promises/marks.stet:
- No repair is to a read-only item, whatever is marked or corrected before it or afterward
  (`read_only_rows_are_never_repaired`).
- Duplicate identities are refused first, and then the list's first missing identity
  (`Survey.with_read_only`).
- Otherwise marks are refused only if no order meets the corrections and leaves every marked link as
  it is. Every item is in a marked survey's order exactly once, that order still meets the
  corrections, and the repairs make it true, just as they do with no marks
  (`marks_are_kept_or_refused`).
- The faults and chains are unchanged (`marks_keep_faults_and_chains`).
- Accepted marks give the same order and guesses as the corrections that they stand for
  (`marks_act_as_their_corrections`).
- It makes no difference if accepted marks are repeated, rearranged, split into two lists or given
  before corrections (`marks_add_up`).

No call panics or goes on forever, however damaged the links are, given enough memory and fewer than
2^30 each of items, corrections and marks (`surveying_always_returns` and
`correcting_and_marking_always_return`, in promises/returns.stet). That's proved for up to one list
of corrections followed by one list of marks, and only tested for other sequences. `stet add` still
warns of possible panics, since it doesn't count this proof.

## What's only tested
- The choice of chains and order where the links are damaged is only tested. That includes every
  rule for the order above, such as that a side branch goes next to its fork, and that items which
  tie in the fallback keep the order that they were passed in. The tests compare these with slow
  models in tests/models/, and with the known order after racing inserts or a link that points back.
- Some damage is tried in every place, in short chains with both links:
  - A move that's cut short gives the order that it meant, in chains of up to nine.
  - Two or three inserts that race for one place stay there when one end names the other, in chains
    of up to six.
  - Removing rows that weren't neighbors keeps the order of the rest, in chains of up to ten.
  - One other bad link doesn't change the order after inner rows are removed, in chains of up to
    eight.
  - An insert and a delete leave every row in its place, however they race, in chains of up to
    seven.
- Equally large branches are checked to be in fallback order at every fork of generated trees.
- When several orders meet the corrections, the one that's chosen is compared with a model of the
  four steps above, and so is the order of the guesses.
- When a marked item's link has to change, the refusal's item and reason are compared with a search
  through every order.
- The order of the faults after the duplicates, and how many times each is listed, are compared with
  another model.
- Tests check that no repair is listed twice, which matters if your writes check `was` first. They
  also check the order of the repairs, and the wording of faults, repairs, guesses and refusals.
- The proved rules are only tested for Text identities. So is the rule that chains keep their order
  when identities are duplicated. One example shows that a fallback which contradicts itself loses
  no item.
- The n log n bound isn't proved. Scripts check that large tables are handled quickly, and that the
  fortieth call to mark or correct 100,000 rows is about as fast as the second.
- A script adds this package to a new project, releases the two programs above, and checks that they
  print what's shown (test/release.sh). A test checks the order under each table of items.

The tests try every way to link up to five items by one link, or three by both. They also try
generated chains with a few bad writes or with many, the same with ties in the fallback, chains cut
into many pieces or closed into loops, and tables of 300,000 items. Corrections are tried on the
generated chains without ties, in every list of up to three on four items, and with one for each of
300,000 items. Marks are tried in every set on every table of up to four items with one link or
three with both, along with corrections on generated tables of up to six, and on tables of 300,000.

## Working on the package
| Path | What's there |
|-|-|
| relink.stet | The calls that a program makes. |
| src/ | The code behind them. Start at restore.stet for the order, and at reorder.stet for corrections. |
| proved.stet, promises/ | What's proved, as a caller sees it. |
| proofs/, src/proofs/ | All other definitions and lemmas that only proofs use. Those for X.stet are in proofs/X.stet beside it, apart from proved.stet's, which go by subject. Several modules share counting.stet and closeness.stet. |
| tests/examples/ | Small tables with their answers written out. |
| tests/rules/ | Rules that are tried on many tables. |
| tests/models/ | Slow models, which share no code with the package. |
| tests/helpers/ | Ways to write, generate and check tables. |
| test/ | Scripts for large tables, and for a user's release. |

NOTES.md has the rules that must always hold, and the tie-breaks that this page leaves out.
`.ci/run` runs every proof and test.
