// A few words of bits for each node. The same word of neighboring nodes is stored together, since a
// walk reads one word of many nodes.

import ./tree { NodeId }

const nodes_per_tile = 64

// Properties have 32-bit ids, and need at most a bit each.
internal type WordCount = Int where 1 <= it <= 1 << 27

internal type Marks { words: List<u64>, internal readonly words_per_node: WordCount }

internal fn Marks.new(words_per_node: WordCount) -> Marks { Marks { words: [], words_per_node } }

// Sets all of a node's words, and makes room for them if the node is new.
internal inline fn Marks.fill(edit self, node: NodeId, value: u64) {
  if @index(node, 0) >= @words.size {
    @words.grow_to((Int(node) / nodes_per_tile + 1) * nodes_per_tile * @words_per_node, 0)
  }

  for word in 0..@words_per_node { @words[@index(node, u32(word))] = value }
}

internal inline fn Marks.word(self, node: NodeId, word: u32) -> edit u64 {
  @words[@index(node, word)]
}

internal inline fn Marks.has(self, node: NodeId, bit: u32) -> Bool {
  (@word(node, bit / 64) >> (bit % 64)) & 1 != 0
}

internal inline fn Marks.add(edit self, node: NodeId, bit: u32) {
  @word(node, bit / 64) |= u64(1) << (bit % 64)
}

internal inline fn Marks.remove(edit self, node: NodeId, bit: u32) {
  @word(node, bit / 64) &= ~(u64(1) << (bit % 64))
}

// The node needn't exist.
internal inline fn Marks.prefetch(self, node: NodeId, word: u32) {
  @words.prefetch(@index(node, word))
}

inline fn Marks.index(self, node: NodeId, word: u32) -> Int {
  (Int(node / nodes_per_tile) * @words_per_node + word) * nodes_per_tile + node % nodes_per_tile
}
