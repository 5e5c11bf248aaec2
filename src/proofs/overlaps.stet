// A definition for the proof that no index is out of range.
part of overlaps

spec fn are_for_same_chains(groups: Pieces, all: [Contacts]) -> Bool {
  groups.has_each_below(all.size) and every contacts in all {
    (if contacts.first is some(to) { to.chain < all.size })
      and if contacts.at_other_end is some(chain) { chain < all.size }
  }
}
