// Works out the chains and the uncorrected order. These are the stages, each in its own module:
// 1. strays finds the links that mustn't be used.
// 2. assembly joins the nodes into chains by the other links.
// 3. layout puts the chains in one order, once seams has put some of them end to end.
part proofs/restore

import ./assembly { are_assembled }
import ./layout
import ./links { Links, Node }
import ./proofs/counting { count_in, only }
import ./strays { are_assembled_but_for_strays }

pub data Restored { chains: List<List<Node>>, order: List<Node> }

pub fn from_links<Id: Key + Copy + Owned>(links: Links<Id>) -> Restored {
  claim result.is_complete(links.entries.size)
  claim are_assembled_but_for_strays(links, result.chains)

  stray_pairs = strays.find(links)

  // Most tables have no stray link, and then the links needn't be copied.
  if stray_pairs.is_empty() { return trusting(links) }

  trusted = links.without(stray_pairs)
  restored = trusting(trusted)
  proof strays.clearing_leaves_chains_assembled(links, stray_pairs, trusted, restored.chains)
  restored
}

fn trusting<Id: Key + Copy + Owned>(links: Links<Id>) -> Restored {
  claim result.is_complete(links.entries.size)
  claim are_assembled(links.targets(:previous), links.targets(:next), result.chains)

  chains = assembly.assemble(links.targets(:previous), links.targets(:next))
  order = layout.order(links, chains)
  Restored { chains, order }
}
