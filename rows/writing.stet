// Changes a value for a node, and passes it down to the descendants that follow it.

part of rows

// How many holders ahead to prefetch. It's few, since each takes a walk of its borrowers.
const holder_lookahead = 6

// A holder's borrowers tend to be the nodes just after it, so that walk prefetches this far ahead.
const borrower_lookahead = 16

// Gives a node its own value for a property, or none, and returns the work that this causes.
internal inline fn Rows.replace_own(
  edit self,
  node: NodeId,
  place: Place,
  own: u64?,
  edit frame: Frame?,
  layout: ProofOnly<Layout>,
) -> Work {
  proved require @is_valid(), @fits(layout), @tree.is_live(node), @are_all_up_to_date(layout)
  proved require is_tracking(frame, self, layout)
  proved require layout.places.has(place), own is not some(given) or given <= place.field.largest()

  claim is_tracking(frame, self, layout) and is_same_frame(frame, old frame)
  claim @is_valid() and @fits(layout) and @are_all_up_to_date(layout)
  claim @has_own(node, place, own) and @alters_only_heirs(old self, node, layout)
  claim every other in layout.places {
    if other != place {
      @value_of(node, other) == (old self).value_of(node, other)
        and @inherits(node, other) == (old self).inherits(node, other)
    }
  }

  claim if @value_of(node, place) == (old self).value_of(node, place) {
    result == :nothing and @has_same_groups(old self)
  } else {
    result == place.work and @has_changed(old self, node, place, @value_of(node, place))
  }

  if own is none { @unmark_own(node, place) } else { @mark_own(node, place) }
  proof still_tracking(frame, old self, self, layout)
  value = own else @value(if place.is_inherited() { @tree.parent(node) } else { top }, place)
  @change(node, place, value, edit frame, layout)
}

inline fn Rows.mark_own(edit self, node: NodeId, place: Place) {
  proved require @is_valid(), @has_place(place)

  claim @is_valid() and @marks.differs_only_at(old @marks, node, place.own_bit)
  claim @marks.is_set(node, place.own_bit)

  @marks.add(node, place.own_bit)
}

inline fn Rows.unmark_own(edit self, node: NodeId, place: Place) {
  proved require @is_valid(), @has_place(place)

  claim @is_valid() and @marks.differs_only_at(old @marks, node, place.own_bit)
  claim not @marks.is_set(node, place.own_bit)

  @marks.remove(node, place.own_bit)
}

// Gives a value to a node and to the descendants that follow it, and returns the work this causes.
internal inline fn Rows.change(
  edit self,
  node: NodeId,
  place: Place,
  value: u64,
  edit frame: Frame?,
  layout: ProofOnly<Layout>,
) -> Work {
  proved require @is_valid(), @tree.is_live(node), @has_place(place), value <= place.field.largest()
  proved require @fits(layout), layout.places.has(place), is_tracking(frame, self, layout)
  proved require every other: NodeId { other == node or @is_up_to_date(other, place) }

  claim @is_valid() and @keeps_own_marks(old self)
  claim is_tracking(frame, self, layout) and is_same_frame(frame, old frame)
  claim if (old self).value_of(node, place) == value {
    result == :nothing and identical(self, old self)
  } else {
    result == place.work and @has_changed(old self, node, place, value)
  }

  change = ValueChange { property: place.property, before: @value(node, place), after: value }
  if change.before == value { return :nothing }

  @write(node, place, value, lists_followers: frame is not none)
  if edit frame is some(open) { open.note_change(@affected.followers.masks, change) }

  prove is_tracking(frame, self, layout) by {
    followers_agree(old self, node, place)
    prove every each: NodeId {
      @follows(each, node, place) == (old self).follows(each, node, place)
    } by {
      same_followers(@tree, @marks, old @marks, place.own_bit, node, each)
    }

    prove @has_changed(old self, node, place, value)
    tracking_change(
      old frame,
      frame,
      old self,
      self,
      layout,
      @affected.followers.masks,
      place,
      change,
    )
  }

  place.work
}

simd fn Rows.write(edit self, node: NodeId, place: Place, value: u64, lists_followers: Bool) {
  proved require @is_valid(), @tree.is_live(node), @has_place(place)

  claim @is_valid() and @keeps_own_marks(old self) and @has_written(old self, node, place, value)
  claim if lists_followers { @lists_followers(node, place) }

  if @loan.snapshot != top or @ids.slot_count > bits_per_word {
    @hold_before_write(node, place.slot)
  }

  spec before = self

  // Neither test is easy to predict, so & joins them into one branch, where `and` would make two.
  if place.is_inherited() & @tree.has_children(node) {
    @pass_down(node, place, value, lists_followers)
  } else {
    if lists_followers { @affected.followers.reset_to(node) }
    @write_alone(Cell(node, place.slot), place.field, value)
    prove every each: NodeId { @follows(each, node, place) == (each == node) } by {
      if place.is_inherited() { leaf_is_its_subtree(@tree, node, each) }
    }

    proof borrowers_get_the_write(before, self, node, place, value)
  }
}

// A snapshot has to keep the group as it was, and slots that share a bit have to be held together.
fn Rows.hold_before_write(edit self, node: NodeId, slot: u32) {
  proved require @is_valid(), @tree.is_live(node)

  claim @is_valid() and @keeps_own_marks(old self) and @holds_slot(@loan.snapshot, slot)
  claim @ids.slot_count <= bits_per_word or @holds_slot(node, slot)

  if @loan.snapshot != top { @hold(@loan.snapshot, slot_bit(slot)) }
  if @ids.slot_count > bits_per_word { @hold(node, slot_bit(slot)) }
}

// Writes to a cell that nothing borrows from.
inline fn Rows.write_alone(edit self, cell: Cell, field: Field, value: u64) {
  proved require @is_valid(), @has_cell(cell), cell.node != top, not @lends(cell)
  proved require @ids.slot_count <= bits_per_word or @holds(cell)

  claim @is_valid() and @keeps_own_marks(old self)
  claim every other: Cell { @holds(other) == (other == cell or (old self).holds(other)) }
  claim @words(cell) == field.stored((old self).words(cell), value)
  claim every other: Cell {
    if @holds(other) and other != cell { @words(other) == (old self).words(other) }
  }

  Cell { node, slot } = cell
  (id, held) = (@ids.get(node, slot), @marks.word(node, held_word))
  if has_slot_bit(held, slot) {
    @ids.set(node, slot, @pool.write(cell, id, field, value))
  } else {
    proof group_is_in_use(self, cell)
    @marks.set_word(node, held_word, with_bit_if(held, slot % bits_per_word, true))
    @ids.set(node, slot, @pool.changed_copy(cell, id, field, value))
  }
}

// Writes to the groups that root and its followers hold. A node that has its own value shields all
// that's below it.
simd fn Rows.pass_down(edit self, root: NodeId, place: Place, value: u64, lists_followers: Bool) {
  proved require @is_valid(), @tree.is_live(root), @has_place(place), place.is_inherited()
  proved require @holds_slot(@loan.snapshot, place.slot)

  claim @is_valid() and @keeps_own_marks(old self) and @has_written(old self, root, place, value)
  claim if lists_followers { @lists_followers(root, place) }

  @fence_followers(root, place, lists_followers)
  @list_affected(place.slot)
  spec before = self
  prove every cell: Cell {
    is_among(@holders, cell) == (@holds(cell) and @is_reached(cell, root, place))
  }

  @write_to_holders(place, value)
  proof borrowers_get_the_write(before, self, root, place, value)
}

// Finds the followers, and has the nodes at their edge hold their groups.
inline fn Rows.fence_followers(edit self, root: NodeId, place: Place, lists_followers: Bool) {
  proved require @is_valid(), @tree.is_live(root), @has_place(place), place.is_inherited()
  proved require @holds_slot(@loan.snapshot, place.slot)

  claim @is_valid() and @keeps_own_marks(old self) and @holds_slot(@loan.snapshot, place.slot)
  claim @is_fenced(root, place) and has_no_repeats(@affected.holders)
  claim if lists_followers { @lists_followers(root, place) }
  claim every node: NodeId {
    @affected.holders.has(node) == (@follows(node, root, place) and @holds_slot(node, place.slot))
  }

  slot = place.slot
  @hold(root, slot_bit(slot))
  @affected.find(@tree, @marks, Change {
    root,
    own_bit: place.own_bit,
    held_bit: slot % bits_per_word,
    lists_followers,
  })

  spec found = self
  for at in 0..@affected.borrowers.size {
    invariant @is_valid() and @keeps_own_marks(found)
    invariant every node: NodeId {
      @holds_slot(node, slot)
        == (found.holds_slot(node, slot) or @affected.borrowers[..at].has(node))
    }

    @hold(@affected.borrowers[at], slot_bit(slot))
  }

  prove every node: NodeId {
    @follows(node, root, place) == found.follows(node, root, place)
  } by {
    same_followers(@tree, @marks, found.marks, place.own_bit, root, node)
  }
}

// Puts in `holders` this slot's cell of each affected holder.
inline fn Rows.list_affected(edit self, slot: u32) {
  proved require has_no_repeats(@affected.holders)

  claim are_distinct(@holders) and every holder in @holders { holder.id == @id(holder.cell) }
  claim every cell: Cell {
    is_among(@holders, cell) == (cell.slot == slot and @affected.holders.has(cell.node))
  }

  nodes = @affected.holders
  @holders.clear()
  for node in nodes.first_items(lookahead) { @ids.prefetch(node, slot) }
  for at, node in nodes {
    if nodes.get(at + lookahead) is some(later) { @ids.prefetch(later, slot) }
    @holders.push(Holder { cell: Cell(node, slot), id: @ids.get(node, slot) })
  }
}

inline fn Rows.write_to_holders(edit self, place: Place, value: u64) {
  proved require @is_valid(),
    @pool.has_holders(@holders),
    every holder in @holders { @may_lend(holder.cell) }

  claim @is_valid()
  claim every cell: Cell {
    @pool.has_written(old @pool, cell, is_among(old @holders, cell), place.field, value)
  }

  @pool.write_each(edit @holders, place.field, value)
  for at in 0..@holders.size {
    invariant @is_well_formed() and @borrows_rightly()
    invariant every cell: Cell {
      if @holds(cell) {
        @pool.held_by(cell) == @id(cell) or is_among(@holders[at..], cell)
      }
    }

    if @holders.get(at + holder_lookahead) is some(later) {
      @prefetch_borrowers(later.cell.node, place.slot)
    }

    @lend_copy(@holders[at])
  }
}

// Stores a holder's new group in its row, and in those of the nodes that borrow from it.
inline fn Rows.lend_copy(edit self, holder: Holder) {
  proved require @is_well_formed(), @borrows_rightly(), @may_lend(holder.cell)

  claim @is_well_formed() and @borrows_rightly() and @id(holder.cell) == holder.id
  claim every cell: Cell {
    if @holds(cell) and cell != holder.cell { @id(cell) == (old self).id(cell) }
  }

  Cell { node: root, slot } = holder.cell
  @ids.set(root, slot, holder.id)
  var cursor = Walk(@tree, edit @stack, root)
  while cursor.node != top {
    invariant every each: NodeId {
      cursor.has_entered(each)
        == (each == root or (cursor.has_visited(@tree, each) and not @holds_slot(each, slot)))
    }

    invariant every cell: Cell {
      is_lent = cell.slot == slot and cursor.has_entered(cell.node)
      if @has_cell(cell) {
        @id(cell) == if is_lent { holder.id } else { (old self).id(cell) }
      }
    }

    node = cursor.node
    @marks.prefetch(Int(node) + borrower_lookahead, held_word)
    is_borrower = not has_slot_bit(@marks.word(node, held_word), slot)
    cursor.step(@tree, edit @stack, enters: is_borrower)
    if is_borrower {
      @ids.prefetch(node, slot)
      @ids.set(node, slot, holder.id)
    }
  }
}

// A node's first child is usually the next node.
inline fn Rows.prefetch_borrowers(self, node: NodeId, slot: u32) {
  @ids.prefetch(node, slot)
  @ids.prefetch(node, Int(slot) + @ids.slot_count)
  @tree.prefetch(node)
  @marks.prefetch(Int(node) + 1, held_word)
}
