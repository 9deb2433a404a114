// The terms that the claims about first changes use.

part of first_changes

internal spec fn FirstChanges.get(
  self,
  offset: TileOffset,
  bit: Int,
  property: Property,
) -> Values? {
  opaque
  column = try @columns.get(property)
  if not has_bit(column.nodes[offset], bit) { return none }
  exception_in(@exceptions, offset, bit, property) else column.usual
}

internal spec fn with_work(values: Values?, property: Property, layout: Layout) -> Noted? {
  Values { before, after } = try values
  Noted { before, after, work: (try layout.places.get(property.index)).work }
}

spec fn Exception.concerns(self, bit: Int, property: Property) -> Bool {
  @property == property and has_bit(@nodes, bit)
}

// No two are about the same value.
spec fn are_separate(exceptions: [Exception]) -> Bool {
  every i, a in exceptions {
    every j, b in exceptions {
      every bit in 0..nodes_per_tile {
        i == j or not (has_bit(a.nodes, bit) and b.concerns(bit, a.property))
      }
    }
  }
}

spec fn exception_for(exceptions: [Exception], bit: Int, property: Property) -> Values? {
  opaque

  claim (result is none) == every each in exceptions { not each.concerns(bit, property) }
  claim every each in exceptions {
    if are_separate(exceptions) and each.concerns(bit, property) { result == each.values }
  }

  exceptions.first_where(each => each.concerns(bit, property))?.values
}

spec fn exception_in(
  lists: [List<Exception>],
  offset: TileOffset,
  bit: Int,
  property: Property,
) -> Values? {
  exception_for(try lists.get(offset), bit, property)
}

// The lists have gained an exception for each of the nodes, in the tiles before `end`.
spec fn has_excepted(
  lists: [List<Exception>],
  before: [List<Exception>],
  nodes: BlockNodes,
  end: Int,
  property: Property,
  values: Values,
) -> Bool {
  (every list in lists { are_separate(list) }) and every offset: TileOffset {
    every bit in 0..nodes_per_tile {
      every each: Property {
        exception_in(lists, offset, bit, each)
          == if offset < end and each == property and has_bit(nodes[offset], bit) {
            values
          } else {
            exception_in(before, offset, bit, each)
          }
      }
    }
  }
}

// It's the usual change of the column at this position, for the nodes that aren't in these
// exceptions.
spec fn FirstChanges.is_usual(
  self,
  difference: Difference,
  at: Int,
  offset: TileOffset,
  exceptions: [Exception],
  layout: Layout,
) -> Bool {
  require 0 <= at < @columns.size

  (property, column) = (@columns.key_at(at), @columns.value_at(at))
  has_values(difference, property, column.usual, layout) and every bit in 0..nodes_per_tile {
    has_bit(difference.nodes, bit)
      == (has_bit(column.nodes[offset], bit)
        and not any each in exceptions { each.concerns(bit, property) })
  }
}

spec fn Exception.is_given_by(self, difference: Difference, layout: Layout) -> Bool {
  difference.nodes == @nodes and has_values(difference, @property, @values, layout)
}

spec fn has_values(
  difference: Difference,
  property: Property,
  values: Values,
  layout: Layout,
) -> Bool {
  difference.change.property == property
    and with_work(values, property, layout) == noted(difference.change, difference.work)
}
