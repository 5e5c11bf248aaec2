// Rebuilds ordered chains from loose items that each name their predecessor or their successor.
//
// Start with `by_previous`, `by_next` or `by_both`, whichever links your items store. Each returns
// a Survey, which you can then ask about the items.

pub module

part proofs/relink

import ./src/corrections { first_of_each, is_right, meets_all, without_repeats }
import ./src/faults
import ./src/guesses
import ./src/links { Entry, Links, Node }
import ./src/marks
import ./src/proofs/closeness { is_closest }
import ./src/proofs/counting { count_in, only }
import ./src/reorder
import ./src/repairs
import ./src/restore
import ./src/strays

// One of an item's two links, `:previous` or `:next`.
pub type Side = links.Side

// Something that's wrong with the identities or the links.
pub type Fault<Id> = faults.Fault<Id>

// A change to one link of one item.
pub type Repair<Id> = repairs.Repair<Id>

// A guess or a correction: `:first(x)`, `:last(x)`, or `:follows(b, a)` if b is directly after a.
pub type Correction<Id> = corrections.Correction<Id>

// The correction that `Survey.corrected` refused, and the reason.
pub type RefusedCorrection<Id> = corrections.RefusedCorrection<Id>

// Why a correction was refused, `:missing(id)` or `:cannot_be_met`.
pub type Reason<Id> = corrections.Reason<Id>

// The identity that `Survey.with_read_only` refused, and the reason.
pub type RefusedMark<Id> = marks.RefusedMark<Id>

// Why a mark was refused: `:missing`, `:broken_link(missing)` or `:cannot_be_met(link)`.
pub type MarkReason<Id> = marks.MarkReason<Id>

// What a Survey's `repairs`, `guesses`, `corrected` and `with_read_only` fail with if identities
// are duplicated.
pub type DuplicateIds<Id> = repairs.DuplicateIds<Id>

// Some items, along with what their links said when they were read, and any corrections since.
pub type Survey<Item: Copy + Owned, Id: Key + Copy + Owned> {
  // These are in fallback order, as the links' entries are.
  items: List<Item>,
  links: Links<Id>,
  node_chains: List<List<Node>>,
  uncorrected_order: List<Node>,
  // These include the corrections that read-only items stand for.
  corrections: List<Correction<Id>>,
  node_order: List<Node>,
}
  claim @links.entries.size == @items.size
  claim every node: Node { count_in(@node_chains, node) == Int(node < @items.size) }
  claim strays.are_assembled_but_for_strays(@links, @node_chains)
  claim every node: Node { @node_order.count_of(node) == Int(node < @items.size) }
  claim every node in @node_order { node < @items.size }
  claim every node: Node { @uncorrected_order.count_of(node) == Int(node < @items.size) }
  claim every chain in @node_chains { only(@uncorrected_order, chain) == chain }
  claim is_closest(@node_order, @corrections, @links.entries, @uncorrected_order)
  // Repeating corrections or marks can't make a survey grow, and slow the calls after.
  claim @corrections.all_distinct(correction => correction)

// Reads items that each name the item before them, or none if they're first.
//
// `fallback(a, b)` says whether a goes before b where the links don't decide. Compare with `<`, and
// not `<=`. Items that tie keep the order that they have in `items`.
pub fn by_previous<Item: Copy + Owned, Id: Key + Copy + Owned>(
  take items: List<Item>,
  id: fn(Item) -> Id,
  previous: fn(Item) -> Id?,
  fallback: fn(Item, Item) -> Bool,
) -> Survey<Item, Id> {
  Survey.of(items, [:previous], fallback, item => Entry<Id> {
    id: id(item),
    previous: previous(item),
    next: none,
  })
}

// Reads items that each name the item after them, or none if they're last. `fallback` is as for
// `by_previous`.
pub fn by_next<Item: Copy + Owned, Id: Key + Copy + Owned>(
  take items: List<Item>,
  id: fn(Item) -> Id,
  next: fn(Item) -> Id?,
  fallback: fn(Item, Item) -> Bool,
) -> Survey<Item, Id> {
  Survey.of(items, [:next], fallback, item => Entry<Id> {
    id: id(item),
    previous: none,
    next: next(item),
  })
}

// Reads items that name both of their neighbors. `fallback` is as for `by_previous`.
pub fn by_both<Item: Copy + Owned, Id: Key + Copy + Owned>(
  take items: List<Item>,
  id: fn(Item) -> Id,
  previous: fn(Item) -> Id?,
  next: fn(Item) -> Id?,
  fallback: fn(Item, Item) -> Bool,
) -> Survey<Item, Id> {
  Survey.of(items, [:previous, :next], fallback, item => Entry<Id> {
    id: id(item),
    previous: previous(item),
    next: next(item),
  })
}

fn Survey.of(
  take items: List<Item>,
  take sides: List<Side>,
  fallback: fn(Item, Item) -> Bool,
  entry_of: fn(Item) -> Entry<Id>,
) -> Survey<Item, Id> {
  claim is_permutation(result.items, old items)
  claim result.is_uncorrected()

  items.sort_with(fallback)
  links = Links<Id>.new(items.map(entry_of), sides)
  restore.Restored { chains, order } = restore.from_links(links)
  proof counting.orders_by_counts(order, items.size)
  proof closeness.uncorrected_is_closest(order, links.entries)
  Survey {
    items,
    links,
    node_chains: chains,
    uncorrected_order: order,
    corrections: [],
    node_order: order,
  }
}

// Returns everything that's wrong. Duplicate identities come first, then the faults of the previous
// links, and then those of the next links. One bad write often shows up as several faults.
pub fn Survey.faults(self) -> List<Fault<Id>> { faults.find_all(@links) }

// Returns the items as chains, in each of which a stored link joins every item to the one after it.
// At a fork, the branch with the most items carries on the chain, and each other branch is a chain
// of its own. With both links, one that would close a loop through a removed item or racing inserts
// may be left unused. The chains are in the fallback order of their first items.
pub fn Survey.chains(self) -> List<List<Item>> {
  claim is_permutation(result.flat_map(chain => chain), @items)

  proof counting.chains_pick_each_item(@node_chains, @items)
  @node_chains.map(chain => @items_at(chain))
}

// Returns all of the items in one order. Each chain keeps its own order, and a side branch goes
// directly after the item that it follows, or directly before the item that it leads to. With both
// links, chains that were parted by racing inserts, or by a deleted or moved item, go end to end.
// README.md has the rules. Corrections overrule all of them.
pub fn Survey.order(self) -> List<Item> {
  claim is_permutation(result, @items)

  proof counting.picks_each_item(@node_order, @items)
  @items_at(@node_order)
}

// Returns the link changes that turn the items into one chain without faults, in the order that
// `order` gives. Apply them all together, since the links can be worse partway through.
//
// It fails if two items have the same identity. Remove or rename one, and survey them again.
pub fn Survey.repairs(self) -> List<Repair<Id>> fails DuplicateIds<Id> {
  claim fails == not @entries().all_distinct(entry => entry.id)
  claim if succeeds { repairs.are_right(result, @entries_in_order(), @sides()) }

  @refuse_duplicates()
  repairs.to_match(@node_order.map(node => @links.entries[node]), @links.sides)
}

// Returns the places where `order` had to guess, in that order. To confirm one, pass it to
// `corrected`. It fails as `repairs` does.
pub fn Survey.guesses(self) -> List<Correction<Id>> fails DuplicateIds<Id> {
  claim fails == not @entries().all_distinct(entry => entry.id)
  claim if succeeds {
    every guess: Correction<Id> {
      result.has(guess)
        == guesses.is_guess(guess, @entries(), @order_of_nodes(), @corrections_given())
    }
  }

  @refuse_duplicates()
  guesses.find_all(@links, @node_order, @corrections)
}

// Returns a survey whose order meets these corrections and any earlier ones, whatever the links
// say. Its guesses and repairs go by that order, and its faults and chains are unchanged. Each call
// goes through all of the items, so pass many corrections at once.
//
// It fails as `repairs` does, or else at the first correction that can't be accepted. That includes
// one that would change a read-only item's link.
pub fn Survey.corrected(self, corrections: [Correction<Id>]) -> Survey<Item, Id>
    fails DuplicateIds<Id> | RefusedCorrection<Id> {
  spec is_distinct = @entries().all_distinct(entry => entry.id)
  claim if succeeds {
    is_distinct
      and result.has_same_reading(self)
      and identical(result.corrections_given(), first_of_each(@corrections_given() + corrections))
      and meets_all(result.order_of_nodes(), result.corrections_given(), @entries())
  }

  // Corrections that the order already meets never change it.
  claim if is_distinct and meets_all(@order_of_nodes(), corrections, @entries()) {
    succeeds and result.order_of_nodes() == @order_of_nodes()
  }

  claim (fails repairs.DuplicateIds(_)) == not is_distinct
  claim if fails corrections.RefusedCorrection(refusal) {
    is_right(refusal, @corrections_given() + corrections, @entries())
  }

  claim if fails and is_distinct {
    every order: List<Node> {
      not meets_all(order, @corrections_given() + corrections, @entries())
    }
  }

  @refuse_duplicates()
  all = copy @corrections + corrections
  spec is_already_met = meets_all(@node_order, corrections, @entries())
  prove if is_already_met { meets_all(@node_order, all, @entries()) }
  proof counting.orders_by_counts(@uncorrected_order, @items.size)
  node_order = reorder.to_meet(all, @links, @uncorrected_order)
  proof counting.orders_by_counts(node_order, @items.size)
  prove if is_already_met { node_order == @node_order } by {
    closeness.closest_orders_agree(
      node_order,
      all,
      @node_order,
      @corrections,
      @entries(),
      @uncorrected_order,
    )
  }

  kept = without_repeats(all)
  proof closeness.relisting_stays_closest(node_order, all, kept, @entries(), @uncorrected_order)
  Survey { ..copy self, corrections: kept, node_order }
}

// Returns a survey whose repairs leave these items' links as they are, and those of any items that
// were marked earlier. Its order and guesses are as if those links had been given as corrections.
// Each call goes through all of the items, so pass many identities at once.
//
// It fails as `repairs` does, or else at the first identity that no item has, or else at the first
// item with a link that has to change for the items to become one chain.
pub fn Survey.with_read_only(self, ids: [Id]) -> Survey<Item, Id>
    fails DuplicateIds<Id> | RefusedMark<Id> {
  spec is_distinct = @entries().all_distinct(entry => entry.id)
  claim if succeeds {
    result.has_same_reading(self) and every correction: Correction<Id> {
      result.corrections_given().has(correction)
        == (@corrections_given().has(correction)
          or marks.stand_for(ids, correction, @entries(), @sides()))
    }
  }

  claim (fails repairs.DuplicateIds(_)) == not is_distinct
  claim if succeeds { marks.first_missing(ids, @entries()) is none }
  claim if fails marks.RefusedMark(refusal) {
    if marks.first_missing(ids, @entries()) is some(at) {
      refusal.item == ids[at] and refusal.reason is :missing
    } else {
      ids.has(refusal.item) and refusal.reason is not :missing and every order: List<Node> {
        not (meets_all(order, @corrections_given(), @entries())
          and marks.are_kept(ids, order, @entries(), @sides()))
      }
    }
  }

  @refuse_duplicates()
  marked = marks.look_up(ids, @links.entries)
  said = marks.as_corrections(marked, @links.sides)
  @corrected(said) catch corrections.RefusedCorrection(refusal) {
    proof corrections.refusal_is_new(refusal, @corrections, said, @entries(), @node_order)
    proof marks.kept_marks_are_met(ids, said, @corrections, @entries(), @sides())
    fail marks.refusal_for(refusal, marked, @links.sides)
  }
}

fn Survey.refuse_duplicates(self) fails DuplicateIds<Id> {
  duplicates = @links.duplicates()
  if not duplicates.is_empty() { fail DuplicateIds<Id> { ids: duplicates.keys() } }
}

fn Survey.items_at(self, nodes: [Node]) -> List<Item> { nodes.map(node => @items[node]) }
