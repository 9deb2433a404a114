// The terms that the pool's claims use.

part of pool

internal spec fn Pool.held_by(self, cell: Cell) -> GroupId? { @ledger.get(cell) }

internal spec fn Pool.is_used(self, id: Int) -> Bool { @ledger.count(id) > 0 }

internal spec fn Pool.is_joined(self, id: Int) -> Bool { @listed.lists(id) }

internal spec fn Pool.words(self, id: Int) -> Words { @groups.get(id) else zeros }

internal spec fn Pool.words_of(self, cell: Cell) -> Words? { @words(try @held_by(cell)) }

// What a cell holds after a write, which it may or may not get.
internal spec fn Pool.words_after(
  self,
  cell: Cell,
  is_written: Bool,
  field: Field,
  value: u64,
) -> Words? {
  words = try @words_of(cell)
  if is_written { field.stored(words, value) } else { words }
}

// A group is vacant exactly when no cell holds it.
internal spec fn Pool.is_valid(self) -> Bool {
  opaque
  @is_counted()
    and (every id in @vacant { id < @groups.size and not @is_used(id) })
    and (every i, a in @vacant {
      every j, b in @vacant { i == j or a != b }
    })
    and every id: GroupId { id >= @groups.size or @is_used(id) or @vacant.has(id) }
}

spec fn Pool.is_counted(self) -> Bool {
  @holder_counts.size == @groups.size <= pow2(32)
    and (every id: Int { @ledger.count(id) == (@holder_counts.get(id) else 0) })
    and (every cell: Cell {
      if @held_by(cell) is some(id) { @is_used(id) }
    })
    and (every id: Int {
      if @is_joined(id) { @is_used(id) }
    })
    and @listed.indexes(@groups)
}

internal spec fn Pool.has_changed_hold(self, before: Pool, cell: Cell, held: GroupId?) -> Bool {
  @held_by(cell) == held
    and every other: Cell { other == cell or @held_by(other) == before.held_by(other) }
}

internal spec fn Pool.keeps_used_groups(self, before: Pool) -> Bool {
  every id: Int {
    if before.is_used(id) { @is_used(id) and @words(id) == before.words(id) }
  }
}

internal spec fn Pool.uses_same_groups(self, before: Pool) -> Bool {
  every id: Int { @is_used(id) == before.is_used(id) }
}

// Each of these holds the group that it says, and none is there twice.
internal spec fn Pool.has_holders(self, holders: [Holder]) -> Bool {
  are_distinct(holders) and every holder in holders { @held_by(holder.cell) == holder.id }
}

internal spec fn Pool.has_dropped(self, before: Pool, holders: [Holder]) -> Bool {
  every cell: Cell {
    @held_by(cell) == if is_among(holders, cell) { none } else { before.held_by(cell) }
  }
}

internal spec fn are_distinct(holders: [Holder]) -> Bool {
  every i, a in holders {
    every j, b in holders { i == j or a.cell != b.cell }
  }
}

internal spec fn is_among(holders: [Holder], cell: Cell) -> Bool {
  any holder in holders { holder.cell == cell }
}
