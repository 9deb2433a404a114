// Finds the work that the differences between two rows need.

part of rows

// Returns the most expensive work that's needed by the differences between two nodes.
internal inline fn Rows.compare(self, a: NodeId, b: NodeId, layout: Layout) -> Work {
  proved require @is_valid(), @fits(layout), @tree.is_live(a), @tree.is_live(b)

  claim result == work_between(layout, self, a, self, b)

  work = @compare_groups(a, b, layout)
  proof costliest_slot_is_exact(self, a, b, layout, work)
  work
}

inline fn Rows.compare_groups(self, a: NodeId, b: NodeId, layout: Layout) -> Work {
  proved require @is_valid(), @tree.is_live(a), @tree.is_live(b)

  claim @is_needed(a, b, layout, result)
  claim every slot in 0..@ids.slot_count { @is_enough(a, b, layout, slot, result) }

  var work = Work.nothing
  (row_a, row_b, groups) = (@ids.row(a), @ids.row(b), @pool.groups[..])
  if (a == @loan.snapshot and b == @loan.source) or (b == @loan.snapshot and a == @loan.source) {
    // A snapshot can't differ from its source in a group that it still borrows.
    prove every slot in 0..@ids.slot_count {
      @holds(Cell(@loan.snapshot, slot)) or @ids.at(a, slot) == @ids.at(b, slot)
    }

    for slot in Slots(@marks.word(@loan.snapshot, held_word), @ids.slot_count) {
      invariant every done in 0..@ids.slot_count {
        _rest.is_left(done) or @is_enough(a, b, layout, done, work)
      }

      work = work.costlier(layout.compare(slot, groups[row_a[slot]], groups[row_b[slot]]))
    }

    return work
  }

  for slot in 0..@ids.slot_count {
    if row_a[slot] == row_b[slot] { continue }
    work = work.costlier(layout.compare(slot, groups[row_a[slot]], groups[row_b[slot]]))
    if work == :geometry { break }
  }

  work
}
