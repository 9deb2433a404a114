// A few words of bits for each node. The same word of neighboring nodes is stored together, in a
// tile, since an inherited change reads one word of many nodes.

import masks { bitmask_x64 }
import ./tree { NodeId }

internal const nodes_per_tile = 64

type Tile = [u64; nodes_per_tile]

internal type Marks { tiles: List<Tile>, internal readonly words_per_node: u32 }

internal fn Marks.new(words_per_node: u32) -> Marks { Marks { tiles: [], words_per_node } }

// Sets all of a node's words, and makes room for them if the node is new.
internal inline fn Marks.fill(edit self, node: NodeId, value: u64) {
  (first, end) = (@tile(node, 0), @tile(node, @words_per_node))
  if end > @tiles.size { @tiles.grow_to(end, [0; nodes_per_tile]) }
  for edit tile in @tiles[first..end] { tile[node % nodes_per_tile] = value }
}

internal inline fn Marks.word(self, node: NodeId, word: u32) -> edit u64 {
  @tiles[@tile(node, word)][node % nodes_per_tile]
}

internal inline fn Marks.has(self, node: NodeId, bit: u32) -> Bool {
  (@word(node, bit / 64) >> (bit % 64)) & 1 != 0
}

internal inline fn Marks.add(edit self, node: NodeId, bit: u32) {
  @word(node, bit / 64) |= u64(1) << (bit % 64)
}

internal inline fn Marks.remove(edit self, node: NodeId, bit: u32) {
  @word(node, bit / 64) &= ~(u64(1) << (bit % 64))
}

// A mask of the nodes in this one's tile that have the bit.
internal inline fn Marks.in_tile(self, node: NodeId, bit: u32) -> u64 {
  tile = @tiles[@tile(node, bit / 64)]
  mask = u64(1) << (bit % 64)
  bitmask_x64(at => tile[at] & mask != 0)
}

// For these two, the node needn't exist.
internal inline fn Marks.prefetch(self, node: Size, word: u32) {
  if @tiles.get(@tile(node, word)) is some(tile) { tile.prefetch(node % nodes_per_tile) }
}

internal inline fn Marks.prefetch_tile(self, node: Size, word: u32) {
  @tiles.prefetch(@tile(node, word))
}

inline fn Marks.tile(self, node: Size, word: u32) -> Int {
  node / nodes_per_tile * @words_per_node + word
}
