// The terms that the claims about first changes use.

part of first_changes

internal spec fn FirstChanges.get(
  self,
  offset: TileOffset,
  bit: Int,
  property: Property,
) -> ValueChange? {
  opaque
  column = try @columns.get(property)
  if not has_bit(column.nodes[offset], bit) { return none }
  exception_in(@exceptions, offset, bit, property) else column.usual(property)
}

spec fn unpacked(exceptions: [Exception]) -> [Difference] {
  exceptions.map(each => each.difference())
}

spec fn exception_in(
  lists: [List<Exception>],
  offset: TileOffset,
  bit: Int,
  property: Property,
) -> ValueChange? {
  look_up(unpacked(try lists.get(offset)), bit, property)
}

// The lists have gained an exception for each of the nodes, in the tiles before `end`.
spec fn has_excepted(
  lists: [List<Exception>],
  before: [List<Exception>],
  nodes: BlockNodes,
  end: Int,
  change: ValueChange,
) -> Bool {
  (every list in lists { are_apart(unpacked(list)) }) and every offset: TileOffset {
    every bit in 0..nodes_per_tile {
      every each: Property {
        exception_in(lists, offset, bit, each)
          == if offset < end and each == change.property and has_bit(nodes[offset], bit) {
            change
          } else {
            exception_in(before, offset, bit, each)
          }
      }
    }
  }
}

// It's the usual change of the column at this position, for the nodes that aren't in these
// exceptions.
spec fn FirstChanges.is_usual(
  self,
  difference: Difference,
  at: Int,
  offset: TileOffset,
  exceptions: [Exception],
) -> Bool {
  require 0 <= at < @columns.size

  (property, column) = (@columns.key_at(at), @columns.value_at(at))
  difference.change == column.usual(property) and every bit in 0..nodes_per_tile {
    has_bit(difference.nodes, bit)
      == (has_bit(column.nodes[offset], bit)
        and not any each in exceptions { each.difference().concerns(bit, property) })
  }
}
