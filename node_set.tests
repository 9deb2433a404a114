import ./set_bits { is_bit_set }

test "a set has just what was added since its reset, and no block twice" (rounds: List<List<u16>>) {
  var set = NodeSet.new()
  for nodes in rounds {
    set.reset_to(nodes.first() else continue)
    for node in nodes[1..] { set.add(node) }

    expect set.masks.size == Set.of(nodes.map(node => block_of(node))).size
    expect set.masks.sum(mask => mask.nodes.sum(word => word.count_ones())) == Set.of(nodes).size
    for node in nodes {
      expect set.masks.first_where(mask => mask.block == block_of(node)) is some(found)
        and is_bit_set(found.nodes[tile_offset(node)], node % nodes_per_tile)
    }
  }
}

test "a reset's block is found again, though it had another position before" {
  var set = NodeSet.new()
  set.reset_to(512)
  set.add(1)
  set.reset_to(1)
  set.add(2)
  expect set.masks == [BlockMask { block: 0, nodes: [0b110, 0, 0, 0, 0, 0, 0, 0] }]
}
