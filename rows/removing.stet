// Removes nodes, and lets go of the groups that they hold.

part of rows

// This is enough for the pool to prefetch well, and few enough that the list stays in the cache.
const holders_per_release = 1024

internal fn Rows.remove(edit self, root: NodeId) {
  proved require @is_valid(), @tree.is_live(root)

  claim @is_valid() and @tree.has_removed(old @tree, root) and @keeps_own_marks(old self)

  if root != @loan.snapshot { @end_loan() }
  if @tree.has_children(root) { return @remove_subtree(root) }

  @release_row(root)
  @tree.remove_leaf(root)
  @loan = no_loan
}

fn Rows.remove_subtree(edit self, root: NodeId) {
  proved require @is_valid(), @tree.is_live(root), @loan.snapshot == top or @loan.snapshot == root

  claim @is_valid() and @tree.has_removed(old @tree, root)

  list_subtree(@tree, edit @stack, root, edit @removed)
  @release_removed()
  @tree.remove(root, @removed)
  @loan = no_loan
}

inline fn Rows.release_row(edit self, node: NodeId) {
  proved require @pool.is_valid(), @counts_rightly(), @tree.is_live(node)

  claim @pool.is_valid() and @pool.keeps_joins(old @pool)
  claim every cell: Cell {
    @pool.held_by(cell) == if cell.node == node { none } else { (old @pool).held_by(cell) }
  }

  for slot in Slots(@marks.word(node, held_word), @ids.slot_count) {
    invariant every cell: Cell {
      @pool.held_by(cell)
        == if cell.node != node {
          (old @pool).held_by(cell)
        } else if _rest.is_left(cell.slot) {
          @id(cell)
        } else {
          none
        }
    }

    @pool.release(Cell(node, slot), @ids.get(node, slot))
  }
}

// Does `release_row` for each removed node, many at a time.
inline fn Rows.release_removed(edit self) {
  proved require @pool.is_valid(), @counts_rightly()
  proved require has_no_repeats(@removed), every node in @removed { @tree.is_live(node) }

  claim @pool.is_valid() and @pool.keeps_joins(old @pool)
  claim every cell: Cell {
    @pool.held_by(cell) == if @removed.has(cell.node) { none } else { (old @pool).held_by(cell) }
  }

  @holders.clear()
  for at in 0..@removed.size {
    invariant @pool.is_valid() and @pool.keeps_joins(old @pool) and @pool.has_holders(@holders)
    invariant every holder in @holders { @removed[..at].has(holder.cell.node) }
    invariant every cell: Cell {
      is_done = @removed[..at].has(cell.node) and not is_among(@holders, cell)
      @pool.held_by(cell) == if is_done { none } else { (old @pool).held_by(cell) }
    }

    if @removed.get(at + lookahead) is some(later) {
      @marks.prefetch(later, held_word)
      @ids.prefetch_row(later)
    }

    @list_row(@removed[at])
    if @holders.size >= holders_per_release {
      @pool.release_each(@holders)
      @holders.clear()
    }
  }

  @pool.release_each(@holders)
}

// Adds to `holders` each of a node's cells that holds its group.
inline fn Rows.list_row(edit self, node: NodeId) {
  proved require are_distinct(@holders), every holder in @holders { holder.cell.node != node }
  proved require @tree.is_live(node)

  claim are_distinct(@holders)
  claim every holder in @holders {
    (old @holders).has(holder) or (holder.cell.node == node and holder.id == @id(holder.cell))
  }

  claim every cell: Cell {
    is_among(@holders, cell)
      == if cell.node == node { @holds(cell) } else { is_among(old @holders, cell) }
  }

  for slot in Slots(@marks.word(node, held_word), @ids.slot_count) {
    invariant every each: Int {
      if _rest.is_left(each) { 0 <= each < @ids.slot_count and @holds_slot(node, each) }
    }

    invariant every cell: Cell {
      is_among(@holders, cell)
        == if cell.node == node {
          @holds(cell) and not _rest.is_left(cell.slot)
        } else {
          is_among(old @holders, cell)
        }
    }

    @holders.push(Holder { cell: Cell(node, slot), id: @ids.get(node, slot) })
  }
}
