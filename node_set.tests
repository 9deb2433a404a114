import ./set_bits { is_bit_set }

test "a set has just what was added since it was cleared, and no block twice" (
  rounds: List<List<u16>>,
) {
  var set = NodeSet.new()
  for nodes in rounds {
    set.clear()
    for node in nodes { set.add(node) }

    expect set.masks.size == Set.of(nodes.map(node => block_of(node))).size
    expect set.masks.sum(mask => mask.nodes.sum(word => word.count_ones())) == Set.of(nodes).size
    for node in nodes {
      expect set.masks.first_where(mask => mask.block == block_of(node)) is some(found)
        and is_bit_set(found.nodes[lane_of(node)], node % nodes_per_tile)
    }
  }
}
