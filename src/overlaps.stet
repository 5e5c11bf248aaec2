// Two chains *overlap* if the first one's end leads into the second, and the second one's start
// follows something in the first. That's what two inserts at one place leave, if each wins one of
// the neighbors. Neither is a side branch, since only one after the other agrees with both links.
import ./chains { Chain, Chains, Contacts, Seam }
import ./links { Pair }
import ./pieces { Pieces }

// Puts the chains that overlap end to end.
pub fn close(edit chains: Chains, pairs: [Pair]) {
  proved require chains.covers(pairs)
  claim chains.grew_from(old chains)

  contacts = chains.contacts(pairs)
  var groups = Pieces.new(chains.count())
  for chain in 0..chains.count() {
    // A group can overlap a chain that none of its members overlaps alone.
    while next_overlap(groups, contacts, chain) is some(seam) {
      decreases groups.count()

      groups.join(seam.front, seam.back)
    }
  }

  chains.put_end_to_end(groups.lists())
}

// Where this chain's group overlaps another, at its end or else at its start.
fn next_overlap(groups: Pieces, contacts: Contacts, chain: Chain) -> Seam? {
  proved require groups.has_each_below(groups.piece_of.size),
    contacts.are_among(groups.piece_of.size)
  proved require chain < groups.piece_of.size
  claim if result is some(seam) { groups.can_join(seam.front, seam.back) }

  if contacts.chain_on(groups.last_of(chain), :next) is some(back)
      and overlap(groups, contacts, chain, back) is some(seam) {
    return seam
  }

  overlap(groups, contacts, try contacts.chain_on(groups.first_of(chain), :previous), chain)
}

// Where the groups that hold these two chains meet, if they overlap.
fn overlap(groups: Pieces, contacts: Contacts, front: Chain, back: Chain) -> Seam? {
  proved require groups.has_each_below(groups.piece_of.size),
    contacts.are_among(groups.piece_of.size)
  proved require front < groups.piece_of.size, back < groups.piece_of.size
  claim if result is some(seam) { groups.can_join(seam.front, seam.back) }

  seam = Seam { front: groups.last_of(front), back: groups.first_of(back) }
  is_overlap = not groups.are_together(front, back)
    and groups.are_together(try contacts.chain_on(seam.front, :next), back)
    and groups.are_together(try contacts.chain_on(seam.back, :previous), front)
  if is_overlap { seam } else { none }
}
