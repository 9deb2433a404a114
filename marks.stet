// A few words of bits for each node. The same word of neighboring nodes is stored together, in a
// tile, since an inherited change reads one word of many nodes.

import masks { bitmask_x64 }
import ./group { bits_per_word }
import ./tree { NodeId }

internal const nodes_per_tile = 64

// A node's first word has a bit for each slot whose group it holds. Slots that are 64 apart share a
// bit, and are held together.
internal const held_word = 0

// The next bit means nothing. The properties that aren't inherited share it, so that `set` can mark
// any property without a branch.
internal const spare_bit = (held_word + 1) * bits_per_word

// From here on, each inherited property has a bit that says if the value is the node's own. Those
// aren't in the groups, where claiming a value that's already there would force a copy.
internal const first_own_bit = spare_bit + 1

type Tile = [u64; nodes_per_tile]

internal type Marks { tiles: List<Tile>, internal readonly words_per_node: u32 }

internal fn Marks.new(words_per_node: u32) -> Marks { Marks { tiles: [], words_per_node } }

// Sets all of a node's words, and makes room for them if the node is new.
internal inline fn Marks.fill(edit self, node: NodeId, value: u64) {
  claim every other: NodeId {
    every word in 0..@words_per_node {
      @at(other, word) == if other == node { value } else { (old self).at(other, word) }
    }
  }

  (first, end) = (@tile(node, 0), @tile(node, @words_per_node))
  if end > @tiles.size { @tiles.grow_to(end, [0; nodes_per_tile]) }
  for edit tile in @tiles[first..end] { tile[node % nodes_per_tile] = value }
}

internal inline fn Marks.word(self, node: NodeId, word: u32) -> u64 {
  claim result == @at(node, word)

  @tiles[@tile(node, word)][node % nodes_per_tile]
}

internal inline fn Marks.set_word(edit self, node: NodeId, word: u32, value: u64) {
  claim if word < @words_per_node {
    every other: NodeId {
      every each in 0..@words_per_node {
        @at(other, each)
          == if other == node and each == word { value } else { (old self).at(other, each) }
      }
    }
  }

  @tiles[@tile(node, word)][node % nodes_per_tile] = value
}

internal inline fn Marks.has(self, node: NodeId, bit: u32) -> Bool {
  claim result == @is_set(node, bit)

  (@word(node, bit / 64) >> (bit % 64)) & 1 != 0
}

internal inline fn Marks.add(edit self, node: NodeId, bit: u32) {
  claim if bit < @bits_per_node() { @differs_only_at(old self, node, bit) and @is_set(node, bit) }

  @set_word(node, bit / 64, @word(node, bit / 64) | (u64(1) << (bit % 64)))
}

internal inline fn Marks.remove(edit self, node: NodeId, bit: u32) {
  claim if bit < @bits_per_node() {
    @differs_only_at(old self, node, bit) and not @is_set(node, bit)
  }

  @set_word(node, bit / 64, @word(node, bit / 64) & ~(u64(1) << (bit % 64)))
}

// A mask of the nodes in this one's tile that have the bit.
internal inline fn Marks.in_tile(self, node: NodeId, bit: u32) -> u64 {
  claim every at in 0..nodes_per_tile {
    has_bit(result, at) == @is_set(node - node % nodes_per_tile + at, bit)
  }

  tile = @tiles[@tile(node, bit / 64)]
  mask = u64(1) << (bit % 64)
  bitmask_x64(at => tile[at] & mask != 0)
}

// For these two, the node needn't exist.
internal inline fn Marks.prefetch(self, node: Size, word: u32) {
  if @tiles.get(@tile(node, word)) is some(tile) { tile.prefetch(node % nodes_per_tile) }
}

internal inline fn Marks.prefetch_tile(self, node: Size, word: u32) {
  @tiles.prefetch(@tile(node, word))
}

inline fn Marks.tile(self, node: Size, word: u32) -> Int {
  node / nodes_per_tile * @words_per_node + word
}

internal spec fn Marks.bits_per_node(self) -> Int { @words_per_node * 64 }

// A word that there's no room for yet counts as 0.
internal spec fn Marks.at(self, node: Int, word: Int) -> u64 {
  opaque
  tile = @tiles.get(node / nodes_per_tile * @words_per_node + word) else return 0
  tile.get(node % nodes_per_tile) else 0
}

internal spec fn Marks.is_set(self, node: Int, bit: Int) -> Bool {
  has_bit(@at(node, bit / 64), bit % 64)
}

internal spec fn Marks.differs_only_at(self, before: Marks, node: NodeId, bit: Int) -> Bool {
  every other: NodeId {
    every each in 0..@bits_per_node() {
      (other == node and each == bit) or @is_set(other, each) == before.is_set(other, each)
    }
  }
}
