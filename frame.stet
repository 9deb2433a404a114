// Keeps notes of what happens during a frame.
//
// It notes the first change to each value, and which nodes have to be read again at the end.
// The notes are of values and not groups, so a frame changes nothing about how groups are shared.

part frame/reporting
part proofs/frame, proofs/reporting

import masks { first_set_bit }
import ./difference { Difference, ValueChange, are_apart, are_in_order, look_up, merged, narrowed }
import ./first_changes { FirstChanges }
import ./layout { Layout, Place, Property, Work }
import ./marks { nodes_per_tile }
import ./node_set {
  BlockMask, BlockNodes, block_of, covers, either, has_node, no_nodes, tile_offset, tiles_per_block,
  without,
}
import ./report { Report, ReportEntry, needs_means_changed }
import ./rows { Rows, work_between }
import ./set_bits { SetBits, with_bit_if }
import ./tree { Element, NodeId, top }

pub data FrameAlreadyOpen {}

FrameAlreadyOpen is Shown {
  fn text(self) -> Text { "a frame can't begin while another is open" }
}

pub data NoOpenFrame {}

NoOpenFrame is Shown {
  fn text(self) -> Text { "there's no open frame to end" }
}

// What's known about one block.
type Block {
  added: BlockNodes = no_nodes,
  first_changes: FirstChanges = FirstChanges.new(),

  // The nodes that have had some value changed again.
  rewritten: BlockNodes = no_nodes,
}

internal type Frame {
  // Only the blocks that were touched are here.
  blocks: Map<u32, Block> = Map(),

  // The page when the frame began, for claims to compare with.
  internal readonly start: ProofOnly<Rows>,
}

internal fn Frame.new(start: ProofOnly<Rows>) -> Frame { Frame { start } }

// A removal needs no note, since by the end its node is either vacant or has been added again.
internal fn Frame.note_added(edit self, node: NodeId) {
  claim @has_noted_added(old self, node)

  edit added = @blocks.get_or_insert_by(block_of(node), () => Block {}).added[tile_offset(node)]
  added = with_bit_if(added, node % nodes_per_tile, true)
}

internal simd fn Frame.note_change(edit self, masks: [BlockMask], change: ValueChange) {
  claim @has_noted(old self, masks, change)

  // Large changes tend to come to the same blocks in the same order.
  for at, mask in masks { @note_in_block(mask, change, guess: at) }
}

inline fn Frame.note_in_block(edit self, mask: BlockMask, change: ValueChange, guess: Size) {
  claim every node: NodeId { @has_noted_for(old self, node, mask.has(node), change) }

  at = @find_block(mask.block, guess)
  edit block = @blocks.value_at(at)
  nodes = without(mask.nodes, block.added)
  repeated = block.first_changes.add(nodes, change)
  block.rewritten = either(block.rewritten, repeated)
}

// Returns a block's position, and adds it if it's new. A right guess saves hashing.
inline fn Frame.find_block(edit self, number: u32, guess: Size) -> Int {
  claim @blocks.position(number) == result and @has_same_notes(old self)

  if guess < @blocks.size and @blocks.key_at(guess) == number { return guess }
  @blocks.position_or_insert(number, Block {})
}
