// Makes rows share the groups that are equal.

part of rows

internal simd fn Rows.join(edit self, node: NodeId) {
  proved require @is_valid(), @tree.is_live(node)

  claim @is_valid() and @has_only_joined(old self)
  claim every slot in 0..@ids.slot_count { @pool.is_joined(@ids.at(node, slot)) }

  @end_loan()
  for word in 0..@inherited_bits.size {
    invariant every cell: Cell {
      if @has_cell(cell) and cell.node == node and cell.slot < word * 64 { @is_joined(cell) }
    }

    @join_slots(node, word)
  }

  prove every slot in 0..@ids.slot_count { @is_joined(Cell(node, slot)) }
}

// Joins a node's groups in one word's 64 slots.
inline fn Rows.join_slots(edit self, node: NodeId, word: Size) {
  proved require @is_valid(), @tree.is_live(node), @loan.snapshot == top

  claim @is_valid() and @has_only_joined(old self)
  claim every cell: Cell {
    if @has_cell(cell) and cell.node == node and cell.slot / 64 == word { @is_joined(cell) }
  }

  (first, inherited) = (word * bits_per_word, @inherited_bits[word])
  prove every bit in 0..64 { has_bit(inherited, bit) == @is_inherited(first + bit) }
  with_equals = @find_equals(node, word)
  if with_equals == 0 { return }

  @hold(node, with_equals)
  if @tree.has_children(node) { @stop_lending(node, with_equals & inherited) }

  spec found = self
  for bit in SetBits(with_equals) {
    invariant @is_valid() and @has_only_joined(found)
    invariant every k in 0..64 {
      if has_bit(_rest.mask, k) {
        has_bit(with_equals, k) and @pool.has_found_equal(@ids.at(node, first + k), k)
      } else if has_bit(with_equals, k) {
        @pool.is_joined(@ids.at(node, first + k))
      }
    }

    @trade_for_equal(Cell(node, first + bit), bit)
  }
}

// Returns the bits of the groups that have a joined equal. The others are joined now.
inline fn Rows.find_equals(edit self, node: NodeId, word: Size) -> u64 {
  proved require @is_valid(), @tree.is_live(node), @loan.snapshot == top

  claim @is_valid() and @has_only_joined(old self)
  claim every bit in 0..64 {
    slot = word * 64 + bit
    if has_bit(result, bit) {
      slot < @ids.slot_count and @pool.has_found_equal(@ids.at(node, slot), bit)
    }
  }

  claim every cell: Cell {
    if @has_cell(cell) and cell.node == node and cell.slot / 64 == word {
      has_slot(result, cell.slot) or @is_joined(cell)
    }
  }

  first = word * bits_per_word
  proof groups_are_in_use(self)
  prove every slot in 0..@ids.slot_count { @pool.is_used(@id(Cell(node, slot))) }

  // Any other group is an initial one, and those are joined already.
  (held, inherited, in_row) =
    (@marks.word(node, held_word), @inherited_bits[word], first_bits(@ids.slot_count - first))
  wanted = (held & in_row) | inherited
  prove every bit in 0..64 {
    has_bit(wanted, bit)
      == ((has_bit(held, bit) and has_bit(in_row, bit)) or has_bit(inherited, bit))
  }

  prove every bit in 0..64 { has_bit(inherited, bit) == @is_inherited(first + bit) }
  @pool.find_equals(@ids.row(node)[first..], wanted)
}

// Makes a node's children hold the groups of these slots, so that the node can let go of them.
fn Rows.stop_lending(edit self, node: NodeId, bits: u64) {
  proved require @is_valid(), @tree.is_live(node)

  claim @is_valid()
    and @keeps_own_marks(old self)
    and @held_bits(node) == (old self).held_bits(node)
  claim every cell: Cell {
    if @tree.parent_of(cell.node) == node and has_slot(bits, cell.slot) {
      @holds_slot(cell.node, cell.slot)
    }
  }

  if bits == 0 { return }

  var child = @tree.first_child(node)
  while child != top {
    invariant child == top or @tree.parent_of(child) == node
    invariant every cell: Cell {
      is_done = @tree.parent_of(cell.node) == node
        and (child == top or @tree.position(cell.node) < @tree.position(child))
      if is_done and has_slot(bits, cell.slot) { @holds_slot(cell.node, cell.slot) }
    }

    @hold(child, bits)
    child = @tree.next_sibling(child)
  }
}

inline fn Rows.trade_for_equal(edit self, cell: Cell, bit: Lane64) {
  proved require @is_valid(), @holds(cell), cell.node != top, not @lends(cell)
  proved require @pool.has_found_equal(@id(cell), bit)

  claim @is_valid() and @has_only_joined(old self) and @is_joined(cell)
  claim every id: Int { @pool.is_joined(id) == (old @pool).is_joined(id) }
  claim every id: GroupId {
    every k in 0..64 {
      @pool.has_found_equal(id, k) == (old @pool).has_found_equal(id, k)
    }
  }

  claim every slot in 0..@ids.slot_count {
    slot == cell.slot or @ids.at(cell.node, slot) == (old @ids).at(cell.node, slot)
  }

  Cell { node, slot } = cell
  @ids.set(node, slot, @pool.trade_for_equal(cell, @ids.get(node, slot), bit))
}

internal fn Rows.join_all(edit self) {
  proved require @is_valid()

  claim @is_valid() and @has_only_joined(old self) and @is_all_joined()
  claim @tree.differs_only_in_roster(old @tree)

  @end_loan()
  @tree.update_roster()
  @join_every_group()
}

fn Rows.join_every_group(edit self) {
  proved require @is_sound()

  claim @is_valid() and @keeps_words(old self) and @is_all_joined()

  proof groups_are_in_use(self)
  prove every cell: Cell {
    if @has_cell(cell) {
      @pool.any_holder(@id(cell)) is some(holder) and @pool.held_by(holder) == @id(cell)
    }
  }

  @pool.join_all(edit @ids, @tree.pass())
}
