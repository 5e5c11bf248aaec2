// What it means for no node to be lost or repeated.
part of restore

// Whether each node is once in the chains and once in the order, where each chain keeps its own
// order.
pub spec fn Restored.is_complete(self, node_count: Int) -> Bool {
  (every node: Node { count_in(@chains, node) == Int(node < node_count) })
    and (every node: Node { @order.count_of(node) == Int(node < node_count) })
    and (every node in @order { node < node_count })
    and every chain in @chains { only(@order, chain) == chain }
}
