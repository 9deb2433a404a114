// The terms that the rows' claims use, and the lemmas that follow a borrowed group to its holder.

part of rows

internal spec fn Rows.is_valid(self) -> Bool {
  @is_sound() and every cell: Cell {
    if cell.node == top and @has_cell(cell) { @pool.holds_joined(cell) }
  }
}

spec fn Rows.is_sound(self) -> Bool {
  @is_well_formed() and @pool.is_valid() and @counts_rightly() and @borrows_rightly()
}

spec fn Rows.is_well_formed(self) -> Bool {
  @tree.is_valid()
    and @marks.words_per_node > held_word
    and @inherited_masks.size == @ids.slot_count
    and do_agree(@inherited_masks, @inherited_bits)
    and (every bit in 0..64 { has_bit(@held_bits(top), bit) })
    and (every node: NodeId {
      if @has_node(node) { @ids.has(node) }
    })
    and if @loan.snapshot == top {
      @loan.source == top
    } else {
      @tree.is_live(@loan.snapshot)
        and @tree.is_live(@loan.source)
        and @tree.rank(@loan.source) < @tree.rank(@loan.snapshot)
    }
}

spec fn do_agree(masks: [u32], bits: [u64]) -> Bool {
  opaque
  bits.size == (masks.size + 63) / 64
    and (every mask in masks { mask == 0 or mask == u32.max_value() })
    and every word, each in bits {
      every bit in 0..64 {
        has_bit(each, bit) == ((masks.get(word * 64 + bit) else 0) != 0)
      }
    }
}

// The pool counts exactly the cells that hold their group.
spec fn Rows.counts_rightly(self) -> Bool {
  every cell: Cell {
    @pool.held_by(cell) == if @holds(cell) { @id(cell) } else { none }
  }
}

// Every other cell has the group of the one that it borrows from.
spec fn Rows.borrows_rightly(self) -> Bool {
  every cell: Cell {
    if @has_cell(cell) and not @holds(cell) { @id(cell) == @id(@source(cell)) }
  }
}

spec fn Rows.source(self, cell: Cell) -> Cell {
  if cell.node == @loan.snapshot { return Cell { ..cell, node: @loan.source } }
  Cell { ..cell, node: if @is_inherited(cell.slot) { @tree.parent_of(cell.node) } else { top } }
}

internal spec fn Rows.has_node(self, node: NodeId) -> Bool { node == top or @tree.is_live(node) }

internal spec fn Rows.has_cell(self, cell: Cell) -> Bool {
  @has_node(cell.node) and cell.slot < @ids.slot_count
}

spec fn Rows.holds(self, cell: Cell) -> Bool {
  @has_cell(cell) and @holds_slot(cell.node, cell.slot)
}

spec fn Rows.held_bits(self, node: NodeId) -> u64 { @marks.at(node, held_word) }

spec fn Rows.holds_slot(self, node: NodeId, slot: Int) -> Bool { has_slot(@held_bits(node), slot) }

internal spec fn Rows.id(self, cell: Cell) -> GroupId { @ids.at(cell.node, cell.slot) }

internal spec fn Rows.words(self, cell: Cell) -> Words { @pool.words(@id(cell)) }

internal spec fn Rows.is_inherited(self, slot: Int) -> Bool {
  (@inherited_masks.get(slot) else 0) != 0
}

// Each cell that's still there has the words that it had.
internal spec fn Rows.keeps_words(self, before: Rows) -> Bool {
  every cell: Cell {
    if before.has_cell(cell) and @has_cell(cell) { @words(cell) == before.words(cell) }
  }
}

// Each node that was there has the same values marked as its own.
internal spec fn Rows.keeps_own_marks(self, before: Rows) -> Bool {
  every node: NodeId {
    every word in 1..@marks.words_per_node {
      if before.has_node(node) { @marks.at(node, word) == before.marks.at(node, word) }
    }
  }
}

internal spec fn Rows.has_own_words(self, node: NodeId, value: u64) -> Bool {
  every word in 1..@marks.words_per_node { @marks.at(node, word) == value }
}

internal spec fn Rows.is_joined(self, cell: Cell) -> Bool { @pool.is_joined(@id(cell)) }

internal spec fn Rows.is_all_joined(self) -> Bool {
  every cell: Cell {
    if @has_cell(cell) { @is_joined(cell) }
  }
}

internal spec fn Rows.has_only_joined(self, before: Rows) -> Bool {
  @keeps_words(before) and @keeps_own_marks(before) and every cell: Cell {
    if @has_cell(cell) and before.is_joined(cell) { @is_joined(cell) }
  }
}

spec fn has_initial_groups(pool: Pool, ids: [GroupId], slots: [Slot]) -> Bool {
  ids.size == slots.size
    and (every index, id in ids { pool.is_used(id) and pool.words(id) == slots[index].initial })
    and every cell: Cell {
      pool.held_by(cell) == if cell.node == top { ids.get(cell.slot) } else { none }
    }
}

internal spec fn Rows.has_place(self, place: Place) -> Bool {
  place.slot < @ids.slot_count
    and place.is_inherited() == @is_inherited(place.slot)
    and bits_per_word <= place.own_bit < @marks.bits_per_node()
}

// The rows have the layout's slots, and the top has its initial values.
internal spec fn Rows.fits(self, layout: Layout) -> Bool {
  @ids.slot_count == layout.slots.size and every place in layout.places {
    @has_place(place) and @value_of(top, place) == layout.initial(place)
  }
}

internal spec fn Rows.value_of(self, node: NodeId, place: Place) -> u64 {
  place.field.load(@words(Cell { node, slot: place.slot }))
}

internal spec fn Rows.inherits(self, node: NodeId, place: Place) -> Bool {
  @tree.is_live(node) and place.is_inherited() and not @marks.is_set(node, place.own_bit)
}

internal spec fn Rows.is_up_to_date(self, node: NodeId, place: Place) -> Bool {
  not @inherits(node, place) or @value_of(node, place) == @value_of(@tree.parent_of(node), place)
}

internal spec fn Rows.are_others_up_to_date(self, moved: NodeId, layout: Layout) -> Bool {
  every place in layout.places {
    every node: NodeId { node == moved or @is_up_to_date(node, place) }
  }
}

internal spec fn Rows.has_same_values(self, before: Rows, node: NodeId, layout: Layout) -> Bool {
  every place in layout.places { @value_of(node, place) == before.value_of(node, place) }
}

// The only values that have changed are inherited ones, in the root's subtree.
internal spec fn Rows.has_only_inherited(self, before: Rows, root: NodeId, layout: Layout) -> Bool {
  require @tree.is_rooted()

  @keeps_own_marks(before) and every place in layout.places {
    every node: NodeId {
      if @has_node(node) and @value_of(node, place) != before.value_of(node, place) {
        @inherits(node, place) and @tree.is_under(node, root)
      }
    }
  }
}

// The last value that a list gives a property.
internal spec fn last_listed(style: [(Property, u64)], property: Property) -> u64? {
  claim if result is some(value) { style.has((property, value)) }

  (listed, value) = try style.last()
  if listed == property { value } else { last_listed(style[..style.size - 1], property) }
}

internal spec fn Rows.has_nothing_pending(self) -> Bool {
  every value in @pending { value is none }
}

// All that's pending is the listed values of the properties from this index on.
spec fn Rows.has_pending(self, style: [(Property, u64)], layout: Layout, first: Int) -> Bool {
  @pending.size >= layout.places.size and every index, value in @pending {
    value
      == if index >= first and layout.places.get(index) is some(place) {
        last_listed(style, place.property)
      } else {
        none
      }
  }
}

spec fn Rows.are_all_up_to_date(self, layout: Layout) -> Bool {
  every place in layout.places {
    every node: NodeId { @is_up_to_date(node, place) }
  }
}

// This is the node's own value. If it's none, the node inherits or else has the initial value.
spec fn Rows.has_own(self, node: NodeId, place: Place, own: u64?) -> Bool {
  if own is none and place.is_inherited() { return @inherits(node, place) }
  not @inherits(node, place) and @value_of(node, place) == (own else @value_of(top, place))
}

// Of the other nodes, only the root's descendants have changed, and only in values that they
// inherit.
spec fn Rows.alters_only_heirs(self, before: Rows, root: NodeId, layout: Layout) -> Bool {
  require @tree.is_rooted()

  every place in layout.places {
    every node: NodeId {
      if @has_node(node) and node != root {
        @inherits(node, place) == before.inherits(node, place)
          and (@value_of(node, place) == before.value_of(node, place)
            or (@inherits(node, place) and @tree.is_under(node, root)))
      }
    }
  }
}

spec fn Rows.has_same_groups(self, before: Rows) -> Bool {
  identical(@pool, before.pool) and identical(@ids, before.ids)
}

// The root and its followers have this value, and every other value is as it was.
internal spec fn Rows.has_changed(
  self,
  before: Rows,
  root: NodeId,
  place: Place,
  value: u64,
) -> Bool {
  require @tree.is_rooted()

  every node: NodeId {
    if @has_node(node) {
      @value_of(node, place)
          == (if @follows(node, root, place) { value } else { before.value_of(node, place) })
        and every other: Place {
          if @has_place(other) and place.is_apart_from(other) {
            @value_of(node, other) == before.value_of(node, other)
          }
        }
    }
  }
}

// Whether a change to the root's value is also a change to this node's.
internal spec fn Rows.follows(self, node: NodeId, root: NodeId, place: Place) -> Bool {
  require @tree.is_rooted()

  if place.is_inherited() {
    is_follower(@tree, @marks, place.own_bit, root, node)
  } else {
    node == root
  }
}

spec fn Rows.lists_followers(self, root: NodeId, place: Place) -> Bool {
  require @tree.is_rooted()

  every node: NodeId {
    covers(@affected.followers.masks, node) == @follows(node, root, place)
  }
}

spec fn Rows.is_reached(self, cell: Cell, root: NodeId, place: Place) -> Bool {
  require @tree.is_rooted()

  cell.slot == place.slot and @follows(cell.node, root, place)
}

// The root and its followers have the value in this field, and nothing else has changed.
internal spec fn Rows.has_written(
  self,
  before: Rows,
  root: NodeId,
  place: Place,
  value: u64,
) -> Bool {
  require @tree.is_rooted()

  every cell: Cell {
    if @has_cell(cell) { @is_right_after_write(before, cell, root, place, value) }
  }
}

spec fn Rows.is_right_after_write(
  self,
  before: Rows,
  cell: Cell,
  root: NodeId,
  place: Place,
  value: u64,
) -> Bool {
  require @tree.is_rooted()

  words = before.words(cell)
  @words(cell)
    == if @is_reached(cell, root, place) { place.field.stored(words, value) } else { words }
}

// No group is lent between a cell that the change reaches and one that it doesn't.
spec fn Rows.is_fenced(self, root: NodeId, place: Place) -> Bool {
  require @tree.is_rooted()

  every cell: Cell {
    if @has_cell(cell) and not @holds(cell) {
      @is_reached(cell, root, place) == @is_reached(@source(cell), root, place)
    }
  }
}

spec fn Rows.lends(self, cell: Cell) -> Bool {
  any other: Cell {
    @has_cell(other) and not @holds(other) and @source(other) == cell
  }
}

// An element's cell that holds its group, and that only its children can be borrowing from.
spec fn Rows.may_lend(self, cell: Cell) -> Bool {
  @holds(cell)
    and cell.node != top
    and @is_inherited(cell.slot)
    and @holds_slot(@loan.snapshot, cell.slot)
}

// A borrowed group is never freed, since its chain of lenders ends at a holder.
proof fn groups_are_in_use(rows: Rows) {
  require rows.is_sound()

  claim every cell: Cell {
    if rows.has_cell(cell) { rows.pool.is_used(rows.id(cell)) }
  } by {
    group_is_in_use(rows, cell)
  }
}

proof fn group_is_in_use(rows: Rows, cell: Cell) {
  require rows.is_sound(), rows.has_cell(cell)
  decreases rows.tree.rank(cell.node)

  claim rows.pool.is_used(rows.id(cell))

  if not rows.holds(cell) { group_is_in_use(rows, rows.source(cell)) }
}

// If a write is right for the cells that hold their groups, it's right for those that borrow.
proof fn borrowers_get_the_write(
  before: Rows,
  after: Rows,
  root: NodeId,
  place: Place,
  value: u64,
) {
  require after.has_written_to_holders(before, root, place, value)

  claim after.has_written(before, root, place, value)

  prove every cell: Cell {
    if after.has_cell(cell) { after.is_right_after_write(before, cell, root, place, value) }
  } by {
    borrower_gets_the_write(before, after, cell, root, place, value)
  }
}

proof fn borrower_gets_the_write(
  before: Rows,
  after: Rows,
  cell: Cell,
  root: NodeId,
  place: Place,
  value: u64,
) {
  require after.has_written_to_holders(before, root, place, value), after.has_cell(cell)
  decreases after.tree.rank(cell.node)

  claim after.is_right_after_write(before, cell, root, place, value)

  if not after.holds(cell) {
    borrower_gets_the_write(before, after, after.source(cell), root, place, value)
  }
}

spec fn Rows.has_written_to_holders(
  self,
  before: Rows,
  root: NodeId,
  place: Place,
  value: u64,
) -> Bool {
  @is_well_formed() and @borrows_rightly() and @is_fenced(root, place) and every cell: Cell {
    if @holds(cell) {
      @is_right_after_write(before, cell, root, place, value)
    } else if @has_cell(cell) {
      before.id(cell) == before.id(@source(cell))
    }
  }
}

// If every other node is up to date with its parent, then a follower is with the root.
internal proof fn followers_agree(rows: Rows, root: NodeId, place: Place) {
  require rows.tree.is_rooted(),
    every node: NodeId { node == root or rows.is_up_to_date(node, place) }

  claim every node: NodeId {
    if rows.follows(node, root, place) { rows.value_of(node, place) == rows.value_of(root, place) }
  } by {
    follower_agrees(rows, node, root, place)
  }
}

proof fn follower_agrees(rows: Rows, node: NodeId, root: NodeId, place: Place) {
  require rows.tree.is_rooted(),
    every each: NodeId { each == root or rows.is_up_to_date(each, place) }
  decreases rows.tree.rank(node)

  claim if rows.follows(node, root, place) {
    rows.value_of(node, place) == rows.value_of(root, place)
  }

  if rows.tree.is_live(node) {
    follower_agrees(rows, rows.tree.parent_of(node), root, place)
  }
}

// The most expensive work of any property whose values differ. It knows nothing of masks or loans.
internal spec fn work_between(
  layout: Layout,
  rows_a: Rows,
  a: NodeId,
  rows_b: Rows,
  b: NodeId,
) -> Work {
  work_for(
    any place in layout.places {
      place.work == :geometry and rows_a.value_of(a, place) != rows_b.value_of(b, place)
    },
    any place in layout.places {
      place.work == :repaint and rows_a.value_of(a, place) != rows_b.value_of(b, place)
    },
  )
}

spec fn Rows.slot_needs(self, a: NodeId, b: NodeId, layout: Layout, slot: Int, work: Work) -> Bool {
  layout.needs(slot, @pool.words(@ids.at(a, slot)), @pool.words(@ids.at(b, slot)), work)
}

spec fn Rows.is_needed(self, a: NodeId, b: NodeId, layout: Layout, work: Work) -> Bool {
  work == :nothing or any slot in 0..@ids.slot_count { @slot_needs(a, b, layout, slot, work) }
}

spec fn Rows.is_enough(self, a: NodeId, b: NodeId, layout: Layout, slot: Int, work: Work) -> Bool {
  (work == :geometry or not @slot_needs(a, b, layout, slot, :geometry))
    and (work != :nothing or not @slot_needs(a, b, layout, slot, :repaint))
}

proof fn costliest_slot_is_exact(rows: Rows, a: NodeId, b: NodeId, layout: Layout, work: Work) {
  require rows.fits(layout), rows.is_needed(a, b, layout, work)
  require every slot in 0..rows.ids.slot_count { rows.is_enough(a, b, layout, slot, work) }

  claim work == work_between(layout, rows, a, rows, b)

  prove every place in layout.places { rows.is_enough(a, b, layout, place.slot, work) }
}

internal spec fn Rows.has_no_equal_groups(self) -> Bool {
  every a: Cell {
    every b: Cell {
      if @has_cell(a) and @has_cell(b) and @words(a) == @words(b) { @id(a) == @id(b) }
    }
  }
}

internal spec fn Rows.shares_joined_equals(self) -> Bool {
  every a: Cell {
    every b: Cell {
      if @is_joined(a) and @is_joined(b) and @words(a) == @words(b) { @id(a) == @id(b) }
    }
  }
}

internal proof fn joined_equals_are_shared(rows: Rows) {
  require rows.is_valid()

  claim rows.shares_joined_equals()
}

spec fn Rows.refers_to(self, id: Int) -> Bool {
  any cell: Cell { @has_cell(cell) and @id(cell) == id }
}

// The number of groups that are in the row of some element, or of the top.
internal spec fn Rows.referenced_count(self) -> Int {
  range_list(0, @pool.groups.size).count(id => @refers_to(id))
}

proof fn used_means_referenced(rows: Rows) {
  require rows.is_valid()

  claim every id: Int { rows.pool.is_used(id) == rows.refers_to(id) } by { groups_are_in_use(rows) }
}
