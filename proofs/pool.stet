// The terms that the pool's claims use.

part of pool

internal spec fn Pool.held_by(self, cell: Cell) -> GroupId? { @ledger.get(cell) }

internal spec fn Pool.any_holder(self, id: GroupId) -> Cell? { @ledger.any_holder(id) }

internal spec fn Pool.is_used(self, id: Int) -> Bool { @ledger.count(id) > 0 }

internal spec fn Pool.is_joined(self, id: Int) -> Bool { @directory.lists(id) }

internal spec fn Pool.words(self, id: Int) -> Words { @groups.get(id) else zeros }

internal spec fn Pool.words_of(self, cell: Cell) -> Words? { @words(try @held_by(cell)) }

// What a cell holds after a write, which it may or may not get.
internal spec fn Pool.words_after(
  self,
  cell: Cell,
  is_written: Bool,
  field: Field,
  value: u64,
) -> Words? {
  words = try @words_of(cell)
  if is_written { field.stored(words, value) } else { words }
}

internal spec fn Pool.has_written(
  self,
  before: Pool,
  cell: Cell,
  is_written: Bool,
  field: Field,
  value: u64,
) -> Bool {
  @words_of(cell) == before.words_after(cell, is_written, field, value)
    and (is_written or @holds_joined(cell) == before.holds_joined(cell))
}

internal spec fn Pool.holds_joined(self, cell: Cell) -> Bool {
  @held_by(cell) is some(id) and @is_joined(id)
}

// A group is vacant exactly when no cell holds it.
internal spec fn Pool.is_valid(self) -> Bool {
  opaque
  @is_counted()
    and (every id in @vacant { id < @groups.size and not @is_used(id) })
    and has_no_repeats(@vacant)
    and every id: GroupId { id >= @groups.size or @is_used(id) or @vacant.has(id) }
    and @roster.fits(@vacant)
    and every id: GroupId { not @is_used(id) or @roster.visits(id) }
}

spec fn Pool.is_counted(self) -> Bool {
  @holder_counts.size == @groups.size <= pow2(32)
    and (every id: Int { @ledger.count(id) == (@holder_counts.get(id) else 0) })
    and (every cell: Cell {
      if @held_by(cell) is some(id) { @is_used(id) }
    })
    and (every id: Int {
      if @is_joined(id) { @is_used(id) }
    })
    and @directory.indexes(@groups)
}

internal spec fn Pool.has_changed_hold(self, before: Pool, cell: Cell, held: GroupId?) -> Bool {
  @held_by(cell) == held
    and every other: Cell { other == cell or @held_by(other) == before.held_by(other) }
}

internal spec fn Pool.keeps_used_groups(self, before: Pool) -> Bool {
  every id: Int {
    if before.is_used(id) {
      @is_used(id) and @words(id) == before.words(id) and @is_joined(id) == before.is_joined(id)
    }
  }
}

internal spec fn Pool.uses_same_groups(self, before: Pool) -> Bool {
  every id: Int { @is_used(id) == before.is_used(id) }
}

// Each of these holds the group that it says, and none is there twice.
internal spec fn Pool.has_holders(self, holders: [Holder]) -> Bool {
  are_distinct(holders) and every holder in holders { @held_by(holder.cell) == holder.id }
}

internal spec fn Pool.has_dropped(self, before: Pool, holders: [Holder]) -> Bool {
  every cell: Cell {
    @held_by(cell) == if is_among(holders, cell) { none } else { before.held_by(cell) }
  }
}

internal spec fn are_distinct(holders: [Holder]) -> Bool {
  every i, a in holders {
    every j, b in holders { i == j or a.cell != b.cell }
  }
}

internal spec fn is_among(holders: [Holder], cell: Cell) -> Bool {
  any holder in holders { holder.cell == cell }
}

spec fn Pool.are_empty_handed(self, holders: [Holder]) -> Bool {
  are_distinct(holders) and every holder in holders { @held_by(holder.cell) is none }
}

// Every other cell holds the group that it did before.
internal spec fn Pool.has_moved_only(self, before: Pool, holders: [Holder]) -> Bool {
  every cell: Cell {
    is_among(holders, cell) or @held_by(cell) == before.held_by(cell)
  }
}

spec fn Pool.has_let_go(self, before: Pool, holders: [Holder], field: Field, value: u64) -> Bool {
  @is_counted()
    and @keeps_joins(before)
    and @has_dropped(before, holders)
    and @groups.size == before.groups.size
    and every id, words in before.groups {
      @groups[id]
        == if before.is_used(id) and not @is_used(id) { field.stored(words, value) } else { words }
    }
}

spec fn Pool.has_written_all_but(
  self,
  before: Pool,
  all: [Holder],
  left: [Holder],
  field: Field,
  value: u64,
) -> Bool {
  @has_holders(left)
    and (every holder in left { is_among(all, holder.cell) })
    and every cell: Cell {
      is_written = is_among(all, cell) and not is_among(left, cell)
      @has_written(before, cell, is_written, field, value)
    }
}

spec fn Pool.has_given_copies(
  self,
  before: Pool,
  asked: [Holder],
  given: [Holder],
  field: Field,
  value: u64,
) -> Bool {
  @keeps_used_groups(before)
    and @has_moved_only(before, asked)
    and given.size == asked.size
    and every at, holder in given {
      holder.cell == asked[at].cell
        and @held_by(holder.cell) == holder.id
        and @words(holder.id) == field.stored(before.words(asked[at].id), value)
    }
}

internal spec fn Pool.keeps_joins(self, before: Pool) -> Bool {
  every id: Int {
    if @is_used(id) { @is_joined(id) == before.is_joined(id) }
  }
}

// The latest search found, for this bit, a joined group that equals this one.
internal spec fn Pool.has_found_equal(self, id: GroupId, bit: Int) -> Bool {
  @directory.found.get(bit) is some(equal)
    and @is_joined(equal)
    and not @is_joined(id)
    and @words(equal) == @words(id)
}

// If a cell held a group, it now holds an equal one that's joined.
internal spec fn Pool.holds_joined_equal(self, before: Pool, cell: Cell) -> Bool {
  if before.held_by(cell) is none { return @held_by(cell) is none }
  @holds_joined(cell) and @words_of(cell) == before.words_of(cell)
}

// The same, and that group is the successor of the one that it held.
spec fn Pool.has_joined(self, before: Pool, cell: Cell) -> Bool {
  @holds_joined_equal(before, cell)
    and (before.held_by(cell) is not some(id) or @held_by(cell) == @successors.get(id))
}

proof fn vacant_ones_are_counted(pool: Pool, end: Int) {
  require pool.is_valid(), 0 <= end <= pool.groups.size
  decreases end

  claim range_list(0, end).count(id => pool.is_used(id)) + pool.vacant.count(id => id < end) == end

  if end > 0 {
    vacant_ones_are_counted(pool, end - 1)
    one_more_below(pool.vacant, u32(end - 1))
  }
}

proof fn one_more_below(ids: [GroupId], last: GroupId) {
  require has_no_repeats(ids)

  claim ids.count(id => id < last + 1) == ids.count(id => id < last) + Int(ids.has(last))

  if ids.size > 0 { one_more_below(ids[..ids.size - 1], last) }
}
