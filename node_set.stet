// A set of nodes, with one mask for each block of neighbors, in whatever order they're added.

import ./marks { nodes_per_tile }
import ./set_bits { with_bit_if }
import ./tree { NodeId }

internal const tiles_per_block = 8

// A tile's position in its block.
internal type TileOffset = Int where 0 <= it < tiles_per_block

// Some of a block's nodes, with a word for each tile and a bit for each node.
internal type BlockNodes = [u64; tiles_per_block]
internal data BlockMask { block: u32, nodes: BlockNodes }

internal const no_nodes: BlockNodes = [0; tiles_per_block]

internal inline fn block_of(node: NodeId) -> u32 { node / nodes_per_tile / tiles_per_block }

internal inline fn tile_offset(node: NodeId) -> TileOffset {
  node / nodes_per_tile % tiles_per_block
}

internal inline fn either(a: BlockNodes, b: BlockNodes) -> BlockNodes {
  claim every offset: TileOffset { result[offset] == a[offset] | b[offset] }

  var nodes = no_nodes
  for offset in 0..tiles_per_block { nodes[offset] = a[offset] | b[offset] }
  nodes
}

internal inline fn without(a: BlockNodes, b: BlockNodes) -> BlockNodes {
  claim every offset: TileOffset { result[offset] == a[offset] & ~b[offset] }

  var nodes = no_nodes
  for offset in 0..tiles_per_block { nodes[offset] = a[offset] & ~b[offset] }
  nodes
}

// This is quicker than ==, which makes a call.
internal inline fn is_empty(nodes: BlockNodes) -> Bool {
  claim result == (nodes == no_nodes)

  var found: u64 = 0
  for word in nodes { found |= word }
  found == 0
}

internal type NodeSet {
  internal readonly masks: List<BlockMask> = [],

  // Where each block's mask last was. That's checked before it's used, so it needn't be cleared.
  positions: List<u32> = [],
}

internal fn NodeSet.new() -> NodeSet { NodeSet {} }

internal inline fn NodeSet.reset_to(edit self, node: NodeId) {
  claim every each: NodeId { covers(@masks, each) == (each == node) }

  // A vector that's stored a word at a time is slow to read back.
  var nodes = no_nodes
  bit = with_bit_if(0, node % nodes_per_tile, true)
  for offset in 0..tiles_per_block {
    nodes[offset] = if offset == tile_offset(node) { bit } else { 0 }
  }

  @masks.clear()
  at = @find_or_add(block_of(node))
  @masks[at].nodes = nodes
}

internal inline fn NodeSet.add(edit self, node: NodeId) {
  claim every each: NodeId {
    covers(@masks, each) == (covers(old @masks, each) or each == node)
  }

  @add_tile(node - node % nodes_per_tile, with_bit_if(0, node % nodes_per_tile, true))
}

// Adds some of the tile that begins at `first`.
internal inline fn NodeSet.add_tile(edit self, first: NodeId, nodes: u64) {
  proved require first % nodes_per_tile == 0

  claim every node: NodeId {
    covers(@masks, node) == (covers(old @masks, node) or has_bit(nodes, node - first))
  }

  if nodes == 0 { return }

  at = @find_or_add(block_of(first))
  @masks[at].nodes[tile_offset(first)] |= nodes
}

inline fn NodeSet.find_or_add(edit self, block: u32) -> u32 {
  claim @masks.get(result)?.block == block
  claim every node: NodeId { covers(@masks, node) == covers(old @masks, node) }

  if block >= @positions.size { @positions.grow_to(block + 1, 0) }
  if @masks.get(@positions[block])?.block != block {
    @positions[block] = u32(@masks.size)
    @masks.push(BlockMask { block, nodes: no_nodes })
  }

  @positions[block]
}

// Whether a mask of this node's block has it.
internal spec fn has_node(nodes: BlockNodes, node: NodeId) -> Bool {
  has_bit(nodes[tile_offset(node)], node % nodes_per_tile)
}

internal spec fn BlockMask.has(self, node: NodeId) -> Bool {
  @block == block_of(node) and has_node(@nodes, node)
}

internal spec fn covers(masks: [BlockMask], node: NodeId) -> Bool {
  any mask in masks { mask.has(node) }
}
