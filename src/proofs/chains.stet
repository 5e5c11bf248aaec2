// Definitions and lemmas for the proofs that putting chains end to end keeps each of them whole,
// and that no index is out of range.
part of chains

// Whether these chains have the same nodes as the others, and have only put those end to end.
pub spec fn Chains.grew_from(self, before: Chains) -> Bool {
  @chain_of.size == before.chain_of.size and every nodes: List<Node> {
    if is_whole_in(before.lists, nodes) { is_whole_in(@lists, nodes) }
  }
}

pub spec fn Chains.covers(self, pairs: [Pair]) -> Bool {
  every pair in pairs {
    pair.earlier < @chain_of.size and pair.later < @chain_of.size
  }
}

pub spec fn Chains.has_seams(self, seams: [Seam]) -> Bool {
  every seam in seams { seam.front < @lists.size and seam.back < @lists.size }
}

pub spec fn Chains.has_contact(self, contact: Contact?) -> Bool {
  if contact is some(to) { to.chain < @lists.size and to.node < @chain_of.size }
}

pub spec fn Chains.are_contacts(self, contacts: Contacts) -> Bool {
  contacts.are_among(@lists.size) and every first in contacts.first { @has_contact(first) }
}

pub spec fn Contacts.are_among(self, chain_count: Int) -> Bool {
  @first.size == chain_count
    and @at_other_end.size == chain_count
    and (every first in @first {
      if first is some(contact) { contact.chain < chain_count }
    })
    and every other in @at_other_end {
      if other is some(chain) { chain < chain_count }
    }
}

proof fn grouping_keeps_chains(
  lists: [List<Node>],
  groups: [List<Chain>],
  longer: [List<Node>],
  node_count: Int,
) {
  require fits_in_a_list(lists.size),
    is_partition(lists, node_count),
    is_partition(groups, lists.size)
  require longer == groups.map(group => group.flat_map(chain => lists[chain]))
  claim is_partition(longer, node_count)
  claim every nodes: List<Node> {
    if is_whole_in(lists, nodes) { is_whole_in(longer, nodes) }
  }

  prove every node: Node { count_in(longer, node) == count_in(lists, node) } by {
    groups_keep_counts(lists, groups, node)
  }

  prove every chain, nodes in lists { is_whole_in(longer, nodes) } by {
    if groups.find_where(group => group.has(Chain(chain))) is some(holder)
        and groups[holder].find(Chain(chain)) is some(at) {
      member_is_whole(lists, groups[holder], at)
    }
  }

  prove every nodes: List<Node> {
    if is_whole_in(lists, nodes) { is_whole_in(longer, nodes) }
  } by {
    if lists.first_where(chain => only(chain, nodes) == nodes) is some(chain)
        and longer.first_where(whole => only(whole, chain) == chain) is some(whole) {
      narrowing_twice(whole, chain, nodes)
    }
  }
}

spec fn nodes_in(lists: [List<Node>], group: [Chain]) -> [Node] {
  require every chain in group { chain < lists.size }

  group.flat_map(chain => lists[chain])
}

proof fn groups_keep_counts(lists: [List<Node>], groups: [List<Chain>], node: Node) {
  require fits_in_a_list(lists.size), are_below(groups, lists.size)
  require every chain: Chain { count_in(groups, chain) == Int(chain < lists.size) }
  claim count_in(groups.map(group => group.flat_map(chain => lists[chain])), node)
    == count_in(lists, node)

  counting.chains_pick_each_item(groups, lists)
  picked = groups.map(group => group.map(chain => lists[chain]))
  permutation_sum(picked.flat_map(group => group), lists, chain => chain.count_of(node))
  sum_by_pieces(picked.flat_map(group => group), picked, chain => chain.count_of(node))
  longer = groups.map(group => group.flat_map(chain => lists[chain]))
  prove every at, group in groups { longer[at].count_of(node) == count_in(picked[at], node) } by {
    counting.joining_keeps_counts(picked[at], node)
    flat_map_same(group, chain => lists[chain], picked[at], nodes => nodes)
  }
}

proof fn member_is_whole(lists: [List<Node>], group: [Chain], at: Int) {
  require 0 <= at < group.size, every chain in group { chain < lists.size }
  require every node: Node { nodes_in(lists, group).count_of(node) <= 1 }
  claim only(nodes_in(lists, group), lists[group[at]]) == lists[group[at]]

  member = lists[group[at]]
  before = nodes_in(lists, group[..at])
  after = nodes_in(lists, group[at + 1..])

  // Cutting the group around one member cuts its nodes in the same places.
  prove group == group[..at] + [group[at]] + group[at + 1..]
  prove nodes_in(lists, group) == before + member + after
  middle_is_whole(before, member, after)
}

// Keep these steps, even if they can be pruned. A user's release has to prove this again, without
// the help of proofs/found, and test/release.sh checks that it can. Each step has a comment, so
// that `stet prove --prune` leaves it alone.
proof fn middle_is_whole(before: [Node], member: [Node], after: [Node]) {
  require every node: Node { (before + member + after).count_of(node) <= 1 }
  claim only(before + member + after, member) == member

  // The member's nodes are nowhere else.
  prove every node in member { not before.has(node) and not after.has(node) } by {
    // The three parts' counts add up to the whole's.
    prove before.count_of(node) + member.count_of(node) + after.count_of(node) <= 1
  }

  // So the filter keeps nothing before the member,
  filter_none(before, node => member.has(node))

  // all of the member,
  filter_all(member, node => member.has(node))

  // and nothing after it.
  filter_none(after, node => member.has(node))
}
