// Gives each node of the tree a row of groups, and passes inherited changes down.
//
// Most of a row is borrowed: an inherited group from the parent, and any other from the tree's top,
// whose row has the initial values. The row has those ids too, so a read needn't care, but the pool
// only counts the groups that a node holds. So most nodes come, go and inherit without touching
// the pool.

part rows/comparing, rows/joining, rows/moving, rows/removing, rows/restyling, rows/writing
part proofs/rows

import masks { Lane64, bitmask_x64 }
import ./difference { ValueChange }
import ./followers { Affected, Change, is_follower, same_followers }
import ./frame { Frame, is_same_frame, is_tracking, still_tracking, tracking_change }
import ./grid { Grid }
import ./group { Field, GroupId, Words, bits_per_word }
import ./layout { Layout, Place, Property, Slot, Work, work_for }
import ./ledger { Cell }
import ./marks { Marks, held_word }
import ./node_set { covers }
import ./pool { Holder, Pool, are_distinct, is_among }
import ./repeats { has_no_repeats }
import ./set_bits { SetBits, Slots, first_bits, has_slot, has_slot_bit, slot_bit, with_bit_if }
import ./tree { Element, NodeId, OwnAncestor, Tree, leaf_is_its_subtree, top }
import ./walk { Walk, is_within, list_subtree }

// How many items ahead a loop over a list prefetches.
const lookahead = 32

// The latest snapshot borrows from its source, until something could change one of those groups.
// Most are removed before they hold more than one or two.
data Loan { snapshot: NodeId, source: NodeId }

const no_loan = Loan { snapshot: top, source: top }

internal type Rows {
  internal readonly tree: Tree,
  internal readonly pool: Pool,
  internal readonly ids: Grid,
  internal readonly marks: Marks,

  // These both say which slots are inherited: by all ones or 0 for each, and by a bit for each.
  inherited_masks: List<u32>,
  inherited_bits: List<u64>,

  loan: Loan = no_loan,

  // These are only kept to reuse their memory.
  affected: Affected = Affected {},
  holders: List<Holder> = [],
  removed: List<NodeId> = [],
  stack: List<NodeId> = [],

  // By property, the values that a restyle has yet to write. They're all none between calls.
  pending: List<u64?> = [],
}

internal fn Rows.new(layout: Layout) -> Rows {
  claim result.is_valid() and every place in layout.places { result.has_place(place) }
  claim result.ids.slot_count == layout.slots.size
  claim every index, slot in layout.slots {
    result.pool.words(result.ids.at(top, index)) == slot.initial
  }

  claim every node: NodeId { result.tree.generation(node) == 0 }

  var pool = Pool.new()
  ids = Grid.new(add_initial_groups(edit pool, layout.slots))

  var marks = Marks.new(u32(layout.marks_per_node().ceil_div(bits_per_word)))
  marks.fill(top, u64.max_value())

  inherited_masks = layout.slots.map(slot => if slot.is_inherited { u32.max_value() } else { 0 })
  inherited_bits = bits_of(inherited_masks)
  var rows = Rows { tree: Tree.new(), pool, ids, marks, inherited_masks, inherited_bits }
  rows.join_every_group()
  rows
}

fn add_initial_groups(edit pool: Pool, slots: [Slot]) -> List<GroupId> {
  proved require pool.is_valid(), every cell: Cell { pool.held_by(cell) is none }

  claim pool.is_valid() and has_initial_groups(pool, result, slots)

  var ids = List<GroupId>()
  for index, slot in slots {
    invariant pool.is_valid() and has_initial_groups(pool, ids, slots[..index])

    ids.push(pool.add(Cell(top, index), slot.initial))
  }

  ids
}

fn bits_of(masks: [u32]) -> List<u64> {
  proved require every mask in masks { mask == 0 or mask == u32.max_value() }

  claim do_agree(masks, result)

  List.filled_by(masks.size.ceil_div(bits_per_word), word => word_of(masks, word))
}

fn word_of(masks: [u32], word: Int) -> u64 {
  claim every bit in 0..64 {
    has_bit(result, bit) == ((masks.get(word * 64 + bit) else 0) != 0)
  }

  bitmask_x64(bit => (masks.get(word * bits_per_word + bit) else 0) != 0)
}

internal inline fn Rows.value(self, node: NodeId, place: Place) -> u64 {
  claim result == @value_of(node, place) and result <= place.field.largest()

  place.field.load(@pool.groups[@ids.get(node, place.slot)])
}

internal inline fn Rows.is_own(self, node: NodeId, place: Place) -> Bool {
  @marks.has(node, place.own_bit)
}

internal fn Rows.group_count(self) -> Int {
  proved require @is_valid()

  claim result == @referenced_count() by { used_means_referenced(self) }

  @pool.size()
}

internal fn Rows.add(edit self, parent: NodeId) -> Element {
  proved require @is_valid(), @has_node(parent)

  claim @is_valid() and @tree.has_added(old @tree, result, parent)
  claim @keeps_words(old self) and @keeps_own_marks(old self) and @has_own_words(result.node, 0)
  claim every slot in 0..@ids.slot_count {
    @ids.at(result.node, slot) == @ids.at(if @is_inherited(slot) { parent } else { top }, slot)
  }

  element = @add_node(parent, own_words: 0)
  @ids.blend_row(parent, element.node, @inherited_masks)
  element
}

internal inline fn Rows.snapshot(edit self, source: NodeId) -> Element {
  proved require @is_valid(), @tree.is_live(source)

  claim @is_valid() and @tree.has_added(old @tree, result, top)
  claim @keeps_words(old self) and @keeps_own_marks(old self)
  claim @has_own_words(result.node, u64.max_value())
  claim every slot in 0..@ids.slot_count { @ids.at(result.node, slot) == @ids.at(source, slot) }

  @prefetch_node(source)
  @end_loan()
  element = @add_node(top, own_words: u64.max_value())
  @loan = Loan { snapshot: element.node, source }
  @prefetch_groups(source)
  @ids.copy_row(source, element.node)
  element
}

inline fn Rows.end_loan(edit self) {
  proved require @is_valid()

  claim @is_valid() and @keeps_own_marks(old self) and @loan.snapshot == top

  if @loan.snapshot == top { return }

  @hold(@loan.snapshot, u64.max_value())
  @loan = no_loan
}

// A snapshot's source is about to be restyled, and is seldom in the cache. Asking for all of it at
// once takes two trips to memory in place of a dozen.
inline fn Rows.prefetch_node(self, node: NodeId) {
  @ids.prefetch_row(node)
  for word in 0..@marks.words_per_node { @marks.prefetch(node, u32(word)) }
  @tree.prefetch(node)
}

inline fn Rows.prefetch_groups(self, node: NodeId) {
  for word, inherited in @inherited_bits {
    ids = @ids.row(node)[word * bits_per_word..]
    held = @marks.word(node, held_word) & first_bits(ids.size)
    for bit in SetBits(inherited) { @pool.groups.prefetch(ids[bit]) }
    for bit in SetBits(held & ~inherited) { @pool.groups.prefetch(ids[bit]) }
  }
}

// Adds a node that holds nothing, and leaves its row for the caller to fill in.
inline fn Rows.add_node(edit self, parent: NodeId, own_words: u64) -> Element {
  element = @tree.add(parent)
  @ids.make_room_for(element.node)
  @marks.fill(element.node, own_words)
  @marks.set_word(element.node, held_word, 0)
  element
}

// Makes a node hold the groups of these slots, if it only borrows them.
inline fn Rows.hold(edit self, node: NodeId, bits: u64) {
  proved require @is_valid(), @tree.is_live(node)

  claim @is_valid() and @keeps_own_marks(old self)
  claim every other: NodeId {
    other == node or @held_bits(other) == (old self).held_bits(other)
  }

  claim every bit in 0..64 {
    has_bit(@held_bits(node), bit)
      == (has_bit((old self).held_bits(node), bit) or has_bit(bits, bit))
  }

  held = @marks.word(node, held_word)
  borrowed = bits & ~held
  if borrowed == 0 { return }

  proof groups_are_in_use(self)
  for slot in Slots(borrowed, @ids.slot_count) {
    invariant @pool.is_valid() and @pool.uses_same_groups(old @pool)
    invariant every each: Int {
      if _rest.is_left(each) { 0 <= each < @ids.slot_count and has_slot(borrowed, each) }
    }

    invariant every cell: Cell {
      is_done = @has_cell(cell)
        and cell.node == node
        and has_slot(borrowed, cell.slot)
        and not _rest.is_left(cell.slot)
      @pool.held_by(cell) == if is_done { @id(cell) } else { (old @pool).held_by(cell) }
    }

    @pool.hold(Cell(node, slot), @ids.get(node, slot))
  }

  @marks.set_word(node, held_word, held | bits)
}
