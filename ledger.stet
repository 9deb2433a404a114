// Says who holds each group. The running program only keeps counts, so this is just for proofs.

import ./group { GroupId }

// One slot of one node's row.
internal data Cell { node: u32, slot: u32 }

internal inline fn Cell.new(node: u32, slot: Size) -> Cell { Cell { node, slot: u32(slot) } }

internal spec type Ledger { holds: SpecMap<Cell, GroupId> }

internal spec fn Ledger.new() -> Ledger {
  opaque

  claim every cell: Cell { result.get(cell) is none }
  claim every id: Int { result.count(id) == 0 }

  Ledger { holds: SpecMap() }
}

internal spec fn Ledger.get(self, cell: Cell) -> GroupId? {
  opaque
  @holds.get(cell)
}

internal spec fn Ledger.count(self, id: Int) -> Int {
  opaque

  claim result >= 0

  @holds.entry_list().count(entry => entry.value == id)
}

// The ledger once this cell holds that group, or none.
internal spec fn Ledger.with_hold(self, cell: Cell, held: GroupId?) -> Ledger {
  opaque

  claim every other: Cell {
    result.get(other) == if other == cell { held } else { @get(other) }
  }

  claim every id: Int {
    result.count(id) == @count(id) - Int(is_id(@get(cell), id)) + Int(is_id(held, id))
  }

  Ledger {
    holds: if held is some(id) { @holds.with_entry(cell, id) } else { @holds.without(cell) },
  }
}

// The ledger once all the holders of one group hold another.
internal spec fn Ledger.with_holds_moved(self, from: GroupId, to: GroupId) -> Ledger {
  opaque

  require from != to
  decreases @count(from)

  claim every cell: Cell {
    result.get(cell) == if @get(cell) == from { to } else { @get(cell) }
  }

  claim result.count(from) == 0 and result.count(to) == @count(to) + @count(from)
  claim every id: Int { id == from or id == to or result.count(id) == @count(id) }

  cell = @any_holder(from) else return self
  @with_hold(cell, to).with_holds_moved(from, to)
}

internal spec fn Ledger.any_holder(self, id: GroupId) -> Cell? {
  opaque

  claim if result is some(cell) {
    @get(cell) == id and @count(id) > 0
  } else {
    @count(id) == 0 and every cell: Cell { @get(cell) != id }
  }

  @holds.entry_list().first_where(entry => entry.value == id)?.key
}

spec fn is_id(held: GroupId?, id: Int) -> Bool { held is some(known) and known == id }

internal proof fn holders_are_counted(ledger: Ledger) {
  claim every cell: Cell {
    if ledger.get(cell) is some(id) { ledger.count(id) > 0 }
  }
}

internal proof fn only_holder(ledger: Ledger, cell: Cell, id: GroupId) {
  require ledger.get(cell) == id, ledger.count(id) <= 1

  claim every other: Cell { other == cell or ledger.get(other) != id }
}
