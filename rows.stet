// Gives each node of the tree a row of groups, and passes inherited changes down.
//
// Most of a row is borrowed: an inherited group from the parent, and any other from the tree's top,
// whose row has the initial values. The row has those ids too, so a read needn't care, but the pool
// only counts the groups that a node holds. So most nodes come, go and inherit without touching
// the pool.

part proofs/rows

import masks { Lane64, bitmask_x64 }
import ./followers { Affected, Change, is_follower, same_followers }
import ./grid { Grid }
import ./group { Field, GroupId, Words, bits_per_word }
import ./layout { Layout, Place, Slot, Work, work_for }
import ./ledger { Cell }
import ./marks { Marks }
import ./pool { Holder, Pool, are_distinct, is_among }
import ./set_bits { SetBits, Slots, first_bits, has_slot, has_slot_bit, slot_bit, with_bit_if }
import ./tree { Element, NodeId, OwnAncestor, Tree, has_no_repeats, leaf_is_its_subtree, top }
import ./walk { Walk, list_subtree }

// This word of a node's marks has a bit for each slot that it holds. Slots that are 64 apart share
// a bit, and are held together. The other words say which inherited values are the node's own.
// Those aren't in the groups, where claiming a value that's already there would force a copy.
const held_word = 0

// How many items ahead a loop prefetches.
const lookahead = 32

internal type Rows {
  internal readonly tree: Tree,
  internal readonly pool: Pool,
  internal readonly ids: Grid,
  internal readonly marks: Marks,

  // These both say which slots are inherited: by all ones or 0 for each, and by a bit for each.
  inherited_masks: List<u32>,
  inherited_bits: List<u64>,

  // The latest snapshot borrows from its source, until something could change one of those groups.
  // Most are removed before they hold more than one or two. Both are the top if there's no loan.
  borrower: NodeId = top,
  lender: NodeId = top,

  // These are only kept to reuse their memory.
  affected: Affected = Affected {},
  holders: List<Holder> = [],
  removed: List<NodeId> = [],
  stack: List<NodeId> = [],
}

internal fn Rows.new(layout: Layout) -> Rows {
  claim result.is_valid() and every place in layout.places { result.has_place(place) }
  claim result.ids.slot_count == layout.slots.size
  claim every index, slot in layout.slots {
    result.pool.words(result.ids.at(top, index)) == slot.initial
  }

  claim every node: NodeId { result.tree.generation(node) == 0 }

  var pool = Pool.new()
  ids = Grid.new(add_initial_groups(edit pool, layout.slots))

  var marks = Marks.new(u32(layout.marks_per_node().ceil_div(bits_per_word)))
  marks.fill(top, u64.max_value())

  inherited_masks = layout.slots.map(slot => if slot.is_inherited { u32.max_value() } else { 0 })
  inherited_bits = bits_of(inherited_masks)
  var rows = Rows { tree: Tree.new(), pool, ids, marks, inherited_masks, inherited_bits }
  rows.join_every_group()
  rows
}

fn add_initial_groups(edit pool: Pool, slots: [Slot]) -> List<GroupId> {
  proved require pool.is_valid(), every cell: Cell { pool.held_by(cell) is none }

  claim pool.is_valid() and has_initial_groups(pool, result, slots)

  var ids = List<GroupId>()
  for index, slot in slots {
    invariant pool.is_valid() and has_initial_groups(pool, ids, slots[..index])

    ids.push(pool.add(Cell(top, index), slot.initial))
  }

  ids
}

fn bits_of(masks: [u32]) -> List<u64> {
  proved require every mask in masks { mask == 0 or mask == u32.max_value() }

  claim do_agree(masks, result)

  List.filled_by(masks.size.ceil_div(bits_per_word), word => word_of(masks, word))
}

fn word_of(masks: [u32], word: Int) -> u64 {
  claim every bit in 0..64 {
    has_bit(result, bit) == ((masks.get(word * 64 + bit) else 0) != 0)
  }

  bitmask_x64(bit => (masks.get(word * bits_per_word + bit) else 0) != 0)
}

internal inline fn Rows.value(self, node: NodeId, place: Place) -> u64 {
  claim result == @value_of(node, place) and result <= place.field.largest()

  place.field.load(@pool.groups[@ids.get(node, place.slot)])
}

internal inline fn Rows.is_own(self, node: NodeId, place: Place) -> Bool {
  @marks.has(node, place.own_bit)
}

internal fn Rows.group_count(self) -> Int {
  proved require @is_valid()

  claim result == @referenced_count() by { used_means_referenced(self) }

  @pool.size()
}

internal fn Rows.add(edit self, parent: NodeId) -> Element {
  proved require @is_valid(), @has_node(parent)

  claim @is_valid() and @tree.has_added(old @tree, result, parent)
  claim @keeps_words(old self) and @keeps_own_marks(old self) and @has_own_words(result.node, 0)
  claim every slot in 0..@ids.slot_count {
    @ids.at(result.node, slot) == @ids.at(if @is_inherited(slot) { parent } else { top }, slot)
  }

  element = @add_node(parent, own_words: 0)
  @ids.blend_row(parent, element.node, @inherited_masks)
  element
}

internal inline fn Rows.snapshot(edit self, source: NodeId) -> Element {
  proved require @is_valid(), @tree.is_live(source)

  claim @is_valid() and @tree.has_added(old @tree, result, top)
  claim @keeps_words(old self) and @keeps_own_marks(old self)
  claim @has_own_words(result.node, u64.max_value())
  claim every slot in 0..@ids.slot_count { @ids.at(result.node, slot) == @ids.at(source, slot) }

  @prefetch_node(source)
  @end_loan()
  element = @add_node(top, own_words: u64.max_value())
  (@borrower, @lender) = (element.node, source)
  @prefetch_groups(source)
  @ids.copy_row(source, element.node)
  element
}

// Returns the most expensive work that's needed by the differences between two nodes.
internal inline fn Rows.compare(self, a: NodeId, b: NodeId, layout: Layout) -> Work {
  proved require @is_valid(), @fits(layout), @tree.is_live(a), @tree.is_live(b)

  claim result == work_between(layout, self, a, self, b)

  work = @compare_groups(a, b, layout)
  proof costliest_slot_is_exact(self, a, b, layout, work)
  work
}

inline fn Rows.compare_groups(self, a: NodeId, b: NodeId, layout: Layout) -> Work {
  proved require @is_valid(), @tree.is_live(a), @tree.is_live(b)

  claim @is_needed(a, b, layout, result)
  claim every slot in 0..@ids.slot_count { @is_enough(a, b, layout, slot, result) }

  var work = Work.nothing
  (row_a, row_b, groups) = (@ids.row(a), @ids.row(b), @pool.groups[..])
  if (a == @borrower and b == @lender) or (b == @borrower and a == @lender) {
    // A snapshot can't differ from its source in a group that it still borrows.
    prove every slot in 0..@ids.slot_count {
      @holds(Cell(@borrower, slot)) or @ids.at(a, slot) == @ids.at(b, slot)
    }

    for slot in Slots(@marks.word(@borrower, held_word), @ids.slot_count) {
      invariant every done in 0..@ids.slot_count {
        _rest.is_left(done) or @is_enough(a, b, layout, done, work)
      }

      work = work.costlier(layout.compare(slot, groups[row_a[slot]], groups[row_b[slot]]))
    }

    return work
  }

  for slot in 0..@ids.slot_count {
    if row_a[slot] == row_b[slot] { continue }
    work = work.costlier(layout.compare(slot, groups[row_a[slot]], groups[row_b[slot]]))
    if work == :geometry { break }
  }

  work
}

internal fn Rows.remove(edit self, root: NodeId) {
  proved require @is_valid(), @tree.is_live(root)

  claim @is_valid() and @tree.has_removed(old @tree, root) and @keeps_own_marks(old self)

  if root != @borrower { @end_loan() }
  if @tree.has_children(root) { return @remove_subtree(root) }

  @release_row(root)
  @tree.remove_leaf(root)
  (@borrower, @lender) = (top, top)
}

fn Rows.remove_subtree(edit self, root: NodeId) {
  proved require @is_valid(), @tree.is_live(root), @borrower == top or @borrower == root

  claim @is_valid() and @tree.has_removed(old @tree, root)

  list_subtree(@tree, edit @stack, root, edit @removed)
  @release_removed()
  @tree.remove(root, @removed)
  (@borrower, @lender) = (top, top)
}

inline fn Rows.release_row(edit self, node: NodeId) {
  proved require @pool.is_valid(), @counts_rightly(), @tree.is_live(node)

  claim @pool.is_valid() and @pool.keeps_joins(old @pool)
  claim every cell: Cell {
    @pool.held_by(cell) == if cell.node == node { none } else { (old @pool).held_by(cell) }
  }

  for slot in Slots(@marks.word(node, held_word), @ids.slot_count) {
    invariant every cell: Cell {
      @pool.held_by(cell)
        == if cell.node != node {
          (old @pool).held_by(cell)
        } else if _rest.is_left(cell.slot) {
          @id(cell)
        } else {
          none
        }
    }

    @pool.release(Cell(node, slot), @ids.get(node, slot))
  }
}

// Does `release_row` for each removed node, in batches.
inline fn Rows.release_removed(edit self) {
  proved require @pool.is_valid(), @counts_rightly()
  proved require has_no_repeats(@removed), every node in @removed { @tree.is_live(node) }

  claim @pool.is_valid() and @pool.keeps_joins(old @pool)
  claim every cell: Cell {
    @pool.held_by(cell) == if @removed.has(cell.node) { none } else { (old @pool).held_by(cell) }
  }

  @holders.clear()
  for at in 0..@removed.size {
    invariant @pool.is_valid() and @pool.keeps_joins(old @pool) and @pool.has_holders(@holders)
    invariant every holder in @holders { @removed[..at].has(holder.cell.node) }
    invariant every cell: Cell {
      is_done = @removed[..at].has(cell.node) and not is_among(@holders, cell)
      @pool.held_by(cell) == if is_done { none } else { (old @pool).held_by(cell) }
    }

    if @removed.get(at + lookahead) is some(later) {
      @marks.prefetch(later, held_word)
      @ids.prefetch_row(later)
    }

    @list_row(@removed[at])
    if @holders.size >= 1024 {
      @pool.release_each(@holders)
      @holders.clear()
    }
  }

  @pool.release_each(@holders)
}

// Adds to `holders` each of a node's cells that holds its group.
inline fn Rows.list_row(edit self, node: NodeId) {
  proved require are_distinct(@holders), every holder in @holders { holder.cell.node != node }
  proved require @tree.is_live(node)

  claim are_distinct(@holders)
  claim every holder in @holders {
    (old @holders).has(holder) or (holder.cell.node == node and holder.id == @id(holder.cell))
  }

  claim every cell: Cell {
    is_among(@holders, cell)
      == if cell.node == node { @holds(cell) } else { is_among(old @holders, cell) }
  }

  for slot in Slots(@marks.word(node, held_word), @ids.slot_count) {
    invariant every each: Int {
      if _rest.is_left(each) { 0 <= each < @ids.slot_count and @holds_slot(node, each) }
    }

    invariant every cell: Cell {
      is_among(@holders, cell)
        == if cell.node == node {
          @holds(cell) and not _rest.is_left(cell.slot)
        } else {
          is_among(old @holders, cell)
        }
    }

    @holders.push(Holder { cell: Cell(node, slot), id: @ids.get(node, slot) })
  }
}

// Gives a node a new parent, and leaves its values for the caller to change. It has to hold any
// group that it can't borrow from that parent.
internal fn Rows.move(edit self, node: NodeId, parent: NodeId) fails OwnAncestor {
  proved require @is_valid(), @tree.is_live(node), @has_node(parent)

  claim fails == (old @tree).is_under(parent, node)
  claim if fails {
    identical(self, old self)
  } else {
    @tree.has_changed_parent(old @tree, node, parent)
  }

  claim @is_valid() and @tree.has_same_elements(old @tree) and @keeps_own_marks(old self)

  if @tree.is_within(parent, node) { fail OwnAncestor {} }

  // Otherwise a lender could be moved under its own snapshot, and each would borrow from the other.
  @end_loan()
  for slot in 0..@ids.slot_count {
    invariant @is_valid() and @keeps_own_marks(old self)
    invariant every done in 0..slot {
      @holds_slot(node, done)
        or not @is_inherited(done)
        or @ids.at(node, done) == @ids.at(parent, done)
    }

    if @inherited_masks[slot] != 0 and @ids.get(node, slot) != @ids.get(parent, slot) {
      @hold(node, slot_bit(slot))
    }
  }

  @tree.move(node, parent)
}

// Brings a moved node and its followers up to date, and returns the work that this causes.
internal fn Rows.inherit_afresh(edit self, node: NodeId, layout: Layout) -> Work {
  proved require @is_valid(),
    @fits(layout),
    @tree.is_live(node),
    @are_others_up_to_date(node, layout)

  claim @is_valid() and @fits(layout) and @has_only_inherited(old self, node, layout)
  claim @are_others_up_to_date(node, layout)
    and every place in layout.places { @is_up_to_date(node, place) }
  claim result == work_between(layout, old self, node, self, node)
  claim if @has_same_values(old self, node, layout) { identical(self, old self) }

  parent = @tree.parent(node)
  var work = Work.nothing
  for at, place in layout.inherited {
    invariant @is_valid() and @fits(layout) and @are_others_up_to_date(node, layout)
    invariant @has_only_inherited(old self, node, layout)
    invariant every each in layout.places {
      if layout.inherited[..at].has(each) {
        @is_up_to_date(node, each)
      } else {
        @value_of(node, each) == (old self).value_of(node, each)
      }
    }

    invariant work == work_between(layout, old self, node, self, node)
    invariant if @has_same_values(old self, node, layout) { identical(self, old self) }

    prove layout.places.has(place) and place.is_inherited()
    if not @is_own(node, place) {
      work = work.costlier(@inherit(node, parent, place, proof_only(layout)))
    }
  }

  work
}

inline fn Rows.inherit(
  edit self,
  node: NodeId,
  parent: NodeId,
  place: Place,
  layout: ProofOnly<Layout>,
) -> Work {
  proved require @is_valid(), @fits(layout), @are_others_up_to_date(node, layout)
  proved require layout.places.has(place), @inherits(node, place), parent == @tree.parent_of(node)

  claim @is_valid() and @fits(layout) and @has_only_inherited(old self, node, layout)
  claim @are_others_up_to_date(node, layout) and @is_up_to_date(node, place)
  claim every other in layout.places {
    @value_of(parent, other) == (old self).value_of(parent, other)
      and (other == place or @value_of(node, other) == (old self).value_of(node, other))
  }

  claim if (old self).is_up_to_date(node, place) {
    result == :nothing and identical(self, old self)
  } else {
    result == place.work
  }

  @change(node, place, @value(parent, place))
}

internal inline fn Rows.mark_own(edit self, node: NodeId, place: Place) {
  proved require @is_valid(), @has_place(place)

  claim @is_valid() and @marks.differs_only_at(old @marks, node, place.own_bit)
  claim @marks.is_set(node, place.own_bit)

  @marks.add(node, place.own_bit)
}

internal inline fn Rows.unmark_own(edit self, node: NodeId, place: Place) {
  proved require @is_valid(), @has_place(place)

  claim @is_valid() and @marks.differs_only_at(old @marks, node, place.own_bit)
  claim not @marks.is_set(node, place.own_bit)

  @marks.remove(node, place.own_bit)
}

// Gives a value to a node and to the descendants that follow it, and returns the work this causes.
internal inline fn Rows.change(edit self, node: NodeId, place: Place, value: u64) -> Work {
  proved require @is_valid(), @tree.is_live(node), @has_place(place), value <= place.field.largest()

  claim @is_valid() and @keeps_own_marks(old self)
  claim if (old self).value_of(node, place) == value {
    result == :nothing and identical(self, old self)
  } else {
    result == place.work and @has_changed(old self, node, place, value)
  }

  if @value(node, place) == value { return :nothing }

  @write(node, place, value)
  place.work
}

simd fn Rows.write(edit self, node: NodeId, place: Place, value: u64) {
  proved require @is_valid(), @tree.is_live(node), @has_place(place)

  claim @is_valid() and @keeps_own_marks(old self) and @has_written(old self, node, place, value)

  if @borrower != top or @ids.slot_count > bits_per_word { @hold_before_write(node, place.slot) }
  spec before = self
  if place.is_inherited() & @tree.has_children(node) {
    @pass_down(node, place, value)
  } else {
    @write_alone(Cell(node, place.slot), place.field, value)
    prove every each: NodeId { @follows(each, node, place) == (each == node) } by {
      if place.is_inherited() { leaf_is_its_subtree(@tree, node, each) }
    }

    proof borrowers_get_the_write(before, self, node, place, value)
  }
}

// A snapshot has to keep the group as it was, and slots that share a bit have to be held together.
fn Rows.hold_before_write(edit self, node: NodeId, slot: u32) {
  proved require @is_valid(), @tree.is_live(node)

  claim @is_valid() and @keeps_own_marks(old self) and @holds_slot(@borrower, slot)
  claim @ids.slot_count <= bits_per_word or @holds_slot(node, slot)

  if @borrower != top { @hold(@borrower, slot_bit(slot)) }
  if @ids.slot_count > bits_per_word { @hold(node, slot_bit(slot)) }
}

// Writes to a cell that nothing borrows from.
inline fn Rows.write_alone(edit self, cell: Cell, field: Field, value: u64) {
  proved require @is_valid(), @has_cell(cell), cell.node != top, not @lends(cell)
  proved require @ids.slot_count <= bits_per_word or @holds(cell)

  claim @is_valid() and @keeps_own_marks(old self)
  claim every other: Cell { @holds(other) == (other == cell or (old self).holds(other)) }
  claim @words(cell) == field.stored((old self).words(cell), value)
  claim every other: Cell {
    if @holds(other) and other != cell { @words(other) == (old self).words(other) }
  }

  Cell { node, slot } = cell
  (id, held) = (@ids.get(node, slot), @marks.word(node, held_word))
  if has_slot_bit(held, slot) {
    @ids.set(node, slot, @pool.write(cell, id, field, value))
  } else {
    proof group_is_in_use(self, cell)
    @marks.set_word(node, held_word, with_bit_if(held, slot % bits_per_word, true))
    @ids.set(node, slot, @pool.changed_copy(cell, id, field, value))
  }
}

internal simd fn Rows.join(edit self, node: NodeId) {
  proved require @is_valid(), @tree.is_live(node)

  claim @is_valid() and @has_only_joined(old self)
  claim every slot in 0..@ids.slot_count { @pool.is_joined(@ids.at(node, slot)) }

  @end_loan()
  for word in 0..@inherited_bits.size {
    invariant every cell: Cell {
      if @has_cell(cell) and cell.node == node and cell.slot < word * 64 { @is_joined(cell) }
    }

    @join_slots(node, word)
  }

  prove every slot in 0..@ids.slot_count { @is_joined(Cell(node, slot)) }
}

// Joins a node's groups in one word's 64 slots.
inline fn Rows.join_slots(edit self, node: NodeId, word: Size) {
  proved require @is_valid(), @tree.is_live(node), @borrower == top

  claim @is_valid() and @has_only_joined(old self)
  claim every cell: Cell {
    if @has_cell(cell) and cell.node == node and cell.slot / 64 == word { @is_joined(cell) }
  }

  (first, inherited) = (word * bits_per_word, @inherited_bits[word])
  prove every bit in 0..64 { has_bit(inherited, bit) == @is_inherited(first + bit) }
  with_equals = @find_equals(node, word)
  if with_equals == 0 { return }

  @hold(node, with_equals)
  if @tree.has_children(node) { @stop_lending(node, with_equals & inherited) }

  spec found = self
  for bit in SetBits(with_equals) {
    invariant @is_valid() and @has_only_joined(found)
    invariant every k in 0..64 {
      if has_bit(_rest.mask, k) {
        has_bit(with_equals, k) and @pool.has_found_equal(@ids.at(node, first + k), k)
      } else if has_bit(with_equals, k) {
        @pool.is_joined(@ids.at(node, first + k))
      }
    }

    @trade_for_equal(Cell(node, first + bit), bit)
  }
}

// Returns the bits of the groups that have a joined equal. The others are joined now.
inline fn Rows.find_equals(edit self, node: NodeId, word: Size) -> u64 {
  proved require @is_valid(), @tree.is_live(node), @borrower == top

  claim @is_valid() and @has_only_joined(old self)
  claim every bit in 0..64 {
    slot = word * 64 + bit
    if has_bit(result, bit) {
      slot < @ids.slot_count and @pool.has_found_equal(@ids.at(node, slot), bit)
    }
  }

  claim every cell: Cell {
    if @has_cell(cell) and cell.node == node and cell.slot / 64 == word {
      has_slot(result, cell.slot) or @is_joined(cell)
    }
  }

  first = word * bits_per_word
  proof groups_are_in_use(self)
  prove every slot in 0..@ids.slot_count { @pool.is_used(@id(Cell(node, slot))) }

  // Any other group is an initial one, and those are joined already.
  (held, inherited, in_row) =
    (@marks.word(node, held_word), @inherited_bits[word], first_bits(@ids.slot_count - first))
  wanted = (held & in_row) | inherited
  prove every bit in 0..64 {
    has_bit(wanted, bit)
      == ((has_bit(held, bit) and has_bit(in_row, bit)) or has_bit(inherited, bit))
  }

  prove every bit in 0..64 { has_bit(inherited, bit) == @is_inherited(first + bit) }
  @pool.find_equals(@ids.row(node)[first..], wanted)
}

inline fn Rows.trade_for_equal(edit self, cell: Cell, bit: Lane64) {
  proved require @is_valid(), @holds(cell), cell.node != top, not @lends(cell)
  proved require @pool.has_found_equal(@id(cell), bit)

  claim @is_valid() and @has_only_joined(old self) and @is_joined(cell)
  claim every id: Int { @pool.is_joined(id) == (old @pool).is_joined(id) }
  claim every id: GroupId {
    every k in 0..64 {
      @pool.has_found_equal(id, k) == (old @pool).has_found_equal(id, k)
    }
  }

  claim every slot in 0..@ids.slot_count {
    slot == cell.slot or @ids.at(cell.node, slot) == (old @ids).at(cell.node, slot)
  }

  Cell { node, slot } = cell
  @ids.set(node, slot, @pool.trade_for_equal(cell, @ids.get(node, slot), bit))
}

internal fn Rows.join_all(edit self) {
  proved require @is_valid()

  claim @is_valid() and @has_only_joined(old self) and @is_all_joined()

  @end_loan()
  @join_every_group()
}

fn Rows.join_every_group(edit self) {
  proved require @is_sound()

  claim @is_valid() and @keeps_words(old self) and @is_all_joined()

  proof groups_are_in_use(self)
  prove every cell: Cell {
    if @has_cell(cell) {
      @pool.any_holder(@id(cell)) is some(holder) and @pool.held_by(holder) == @id(cell)
    }
  }

  if @pool.join_all() is some(successors) { @ids.redirect(successors) }
}

inline fn Rows.end_loan(edit self) {
  proved require @is_valid()

  claim @is_valid() and @keeps_own_marks(old self) and @borrower == top

  if @borrower == top { return }

  @hold(@borrower, u64.max_value())
  (@borrower, @lender) = (top, top)
}

// A snapshot's source is about to be restyled, and is seldom in the cache. Asking for all of it at
// once takes two trips to memory in place of a dozen.
inline fn Rows.prefetch_node(self, node: NodeId) {
  @ids.prefetch_row(node)
  for word in 0..@marks.words_per_node { @marks.prefetch(node, u32(word)) }
  @tree.prefetch(node)
}

inline fn Rows.prefetch_groups(self, node: NodeId) {
  for word, inherited in @inherited_bits {
    ids = @ids.row(node)[word * bits_per_word..]
    held = @marks.word(node, held_word) & first_bits(ids.size)
    for bit in SetBits(inherited) { @pool.groups.prefetch(ids[bit]) }
    for bit in SetBits(held & ~inherited) { @pool.groups.prefetch(ids[bit]) }
  }
}

// Adds a node that holds nothing, and leaves its row for the caller to fill in.
inline fn Rows.add_node(edit self, parent: NodeId, own_words: u64) -> Element {
  element = @tree.add(parent)
  @ids.make_room_for(element.node)
  @marks.fill(element.node, own_words)
  @marks.set_word(element.node, held_word, 0)
  element
}

// Makes a node hold the groups of these slots, if it only borrows them.
inline fn Rows.hold(edit self, node: NodeId, bits: u64) {
  proved require @is_valid(), @tree.is_live(node)

  claim @is_valid() and @keeps_own_marks(old self)
  claim every other: NodeId {
    other == node or @held_bits(other) == (old self).held_bits(other)
  }

  claim every bit in 0..64 {
    has_bit(@held_bits(node), bit)
      == (has_bit((old self).held_bits(node), bit) or has_bit(bits, bit))
  }

  held = @marks.word(node, held_word)
  borrowed = bits & ~held
  if borrowed == 0 { return }

  proof groups_are_in_use(self)
  for slot in Slots(borrowed, @ids.slot_count) {
    invariant @pool.is_valid() and @pool.uses_same_groups(old @pool)
    invariant every each: Int {
      if _rest.is_left(each) { 0 <= each < @ids.slot_count and has_slot(borrowed, each) }
    }

    invariant every cell: Cell {
      is_done = @has_cell(cell)
        and cell.node == node
        and has_slot(borrowed, cell.slot)
        and not _rest.is_left(cell.slot)
      @pool.held_by(cell) == if is_done { @id(cell) } else { (old @pool).held_by(cell) }
    }

    @pool.hold(Cell(node, slot), @ids.get(node, slot))
  }

  @marks.set_word(node, held_word, held | bits)
}

// Makes a node's children hold the groups of these slots, so that the node can let go of them.
fn Rows.stop_lending(edit self, node: NodeId, bits: u64) {
  proved require @is_valid(), @tree.is_live(node)

  claim @is_valid()
    and @keeps_own_marks(old self)
    and @held_bits(node) == (old self).held_bits(node)
  claim every cell: Cell {
    if @tree.parent_of(cell.node) == node and has_slot(bits, cell.slot) {
      @holds_slot(cell.node, cell.slot)
    }
  }

  if bits == 0 { return }

  var child = @tree.first_child(node)
  while child != top {
    invariant child == top or @tree.parent_of(child) == node
    invariant every cell: Cell {
      is_done = @tree.parent_of(cell.node) == node
        and (child == top or @tree.position(cell.node) < @tree.position(child))
      if is_done and has_slot(bits, cell.slot) { @holds_slot(cell.node, cell.slot) }
    }

    @hold(child, bits)
    child = @tree.next_sibling(child)
  }
}

// Writes to the groups that root and its followers hold. A node that has its own value shields all
// that's below it.
simd fn Rows.pass_down(edit self, root: NodeId, place: Place, value: u64) {
  proved require @is_valid(), @tree.is_live(root), @has_place(place), place.is_inherited()
  proved require @holds_slot(@borrower, place.slot)

  claim @is_valid() and @keeps_own_marks(old self) and @has_written(old self, root, place, value)

  @fence_followers(root, place)
  @list_affected(place.slot)
  spec before = self
  prove every cell: Cell {
    is_among(@holders, cell) == (@holds(cell) and @is_reached(cell, root, place))
  }

  @write_to_holders(place, value)
  proof borrowers_get_the_write(before, self, root, place, value)
}

// Finds the followers, and has the nodes at their edge hold their groups.
inline fn Rows.fence_followers(edit self, root: NodeId, place: Place) {
  proved require @is_valid(), @tree.is_live(root), @has_place(place), place.is_inherited()
  proved require @holds_slot(@borrower, place.slot)

  claim @is_valid() and @keeps_own_marks(old self) and @holds_slot(@borrower, place.slot)
  claim @is_fenced(root, place) and has_no_repeats(@affected.holders)
  claim every node: NodeId {
    @affected.holders.has(node) == (@follows(node, root, place) and @holds_slot(node, place.slot))
  }

  slot = place.slot
  @hold(root, slot_bit(slot))
  @affected.find(@tree, @marks, Change {
    root,
    own_bit: place.own_bit,
    held_bit: slot % bits_per_word,
  })

  spec found = self
  for at in 0..@affected.borrowers.size {
    invariant @is_valid() and @keeps_own_marks(found)
    invariant every node: NodeId {
      @holds_slot(node, slot)
        == (found.holds_slot(node, slot) or @affected.borrowers[..at].has(node))
    }

    @hold(@affected.borrowers[at], slot_bit(slot))
  }

  prove every node: NodeId {
    @follows(node, root, place) == found.follows(node, root, place)
  } by {
    same_followers(@tree, @marks, found.marks, place.own_bit, root, node)
  }
}

// Puts in `holders` this slot's cell of each affected holder.
inline fn Rows.list_affected(edit self, slot: u32) {
  proved require has_no_repeats(@affected.holders)

  claim are_distinct(@holders) and every holder in @holders { holder.id == @id(holder.cell) }
  claim every cell: Cell {
    is_among(@holders, cell) == (cell.slot == slot and @affected.holders.has(cell.node))
  }

  nodes = @affected.holders
  @holders.clear()
  for node in nodes.first_items(lookahead) { @ids.prefetch(node, slot) }
  for at, node in nodes {
    if nodes.get(at + lookahead) is some(later) { @ids.prefetch(later, slot) }
    @holders.push(Holder { cell: Cell(node, slot), id: @ids.get(node, slot) })
  }
}

inline fn Rows.write_to_holders(edit self, place: Place, value: u64) {
  proved require @is_valid(),
    @pool.has_holders(@holders),
    every holder in @holders { @may_lend(holder.cell) }

  claim @is_valid()
  claim every cell: Cell {
    @pool.has_written(old @pool, cell, is_among(old @holders, cell), place.field, value)
  }

  @pool.write_each(edit @holders, place.field, value)
  for at in 0..@holders.size {
    invariant @is_well_formed() and @borrows_rightly()
    invariant every cell: Cell {
      if @holds(cell) {
        @pool.held_by(cell) == @id(cell) or is_among(@holders[at..], cell)
      }
    }

    if @holders.get(at + 6) is some(later) { @prefetch_borrowers(later.cell.node, place.slot) }
    @lend_copy(@holders[at])
  }
}

// Stores a holder's new group in its row, and in those of the nodes that borrow from it.
inline fn Rows.lend_copy(edit self, holder: Holder) {
  proved require @is_well_formed(), @borrows_rightly(), @may_lend(holder.cell)

  claim @is_well_formed() and @borrows_rightly() and @id(holder.cell) == holder.id
  claim every cell: Cell {
    if @holds(cell) and cell != holder.cell { @id(cell) == (old self).id(cell) }
  }

  Cell { node: root, slot } = holder.cell
  @ids.set(root, slot, holder.id)
  var cursor = Walk(@tree, edit @stack, root)
  while cursor.node != top {
    invariant every each: NodeId {
      cursor.has_entered(each)
        == (each == root or (cursor.has_visited(@tree, each) and not @holds_slot(each, slot)))
    }

    invariant every cell: Cell {
      is_lent = cell.slot == slot and cursor.has_entered(cell.node)
      if @has_cell(cell) {
        @id(cell) == if is_lent { holder.id } else { (old self).id(cell) }
      }
    }

    node = cursor.node
    @marks.prefetch(Int(node) + 16, held_word)
    is_borrower = not has_slot_bit(@marks.word(node, held_word), slot)
    cursor.step(@tree, edit @stack, enters: is_borrower)
    if is_borrower {
      @ids.prefetch(node, slot)
      @ids.set(node, slot, holder.id)
    }
  }
}

// A node's first child is usually the next node.
inline fn Rows.prefetch_borrowers(self, node: NodeId, slot: u32) {
  @ids.prefetch(node, slot)
  @ids.prefetch(node, Int(slot) + @ids.slot_count)
  @tree.prefetch(node)
  @marks.prefetch(Int(node) + 1, held_word)
}
