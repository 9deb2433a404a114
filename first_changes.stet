// Records the first change to each value in a block of nodes.
//
// Neighbors mostly get the same change. That's stored once, with a bit for each of them, whenever
// and however they get it.

part proofs/first_changes

import ./layout { Layout, Property }
import ./marks { nodes_per_tile }
import ./node_set { TileOffset, BlockNodes, either, is_empty, no_nodes, tiles_per_block, without }
import ./report { Difference, Noted, ValueChange, are_apart, look_up, noted }

// How many of a tile's exceptions for one property are searched for one with the same values.
const longest_search = 8

// This is past the end of any list of exceptions.
const nowhere = u32.max_value()

internal data Values { before: u64, after: u64 }

// One property's changes. The nodes have the usual values, unless they're in an exception.
data Column {
  nodes: BlockNodes = no_nodes,
  usual: Values,

  // For each tile, the position of the exception where a search starts.
  latest: [u32; tiles_per_block] = [nowhere; tiles_per_block],
}

// Some of a tile's nodes that have other values. A search goes on from here to `next`.
data Exception { nodes: u64, property: Property, values: Values, next: u32 }

internal type FirstChanges {
  columns: Map<Property, Column> = Map(),

  // A guess that saves hashing, since neighbors tend to get their properties in the same order.
  next_column: Size = 0,

  // A list for each tile, once any has one.
  exceptions: List<List<Exception>> = [],
}
  claim every list in @exceptions { are_separate(list) }
  claim every offset: TileOffset {
    every bit in 0..nodes_per_tile {
      every property: Property {
        exception_in(@exceptions, offset, bit, property) is none
          or (@columns.get(property) is some(column) and has_bit(column.nodes[offset], bit))
      }
    }
  }

internal fn FirstChanges.new() -> FirstChanges {
  claim every offset: TileOffset {
    every bit in 0..nodes_per_tile {
      every property: Property { result.get(offset, bit, property) is none }
    }
  }

  FirstChanges {}
}

// Records a change, except for the nodes that have had one to that property. It returns those.
internal inline fn FirstChanges.add(
  edit self,
  nodes: BlockNodes,
  property: Property,
  values: Values,
) -> BlockNodes {
  claim every offset: TileOffset {
    every bit in 0..nodes_per_tile {
      is_first = (old self).get(offset, bit, property) is none
      has_bit(result[offset], bit) == (has_bit(nodes[offset], bit) and not is_first)
        and every each: Property {
          @get(offset, bit, each)
            == if has_bit(nodes[offset], bit) and each == property and is_first {
              values
            } else {
              (old self).get(offset, bit, each)
            }
        }
    }
  }

  if is_empty(nodes) { return no_nodes }

  at = if @next_column < @columns.size and @columns.key_at(@next_column) == property {
    @next_column
  } else {
    @columns.position_or_insert(property, Column { usual: values })
  }

  @next_column = if at + 1 < @columns.size { at + 1 } else { 0 }
  edit column = @columns.value_at(at)
  first = without(nodes, column.nodes)
  repeated = without(nodes, first)
  column.nodes = either(column.nodes, first)
  if values != column.usual and not is_empty(first) {
    add_exceptions(edit @exceptions, edit column.latest, first, property, values)
  }

  repeated
}

inline fn add_exceptions(
  edit lists: List<List<Exception>>,
  edit latest: [u32; tiles_per_block],
  nodes: BlockNodes,
  property: Property,
  values: Values,
) {
  proved require every list in lists { are_separate(list) }
  proved require every offset: TileOffset {
    every bit in 0..nodes_per_tile {
      if has_bit(nodes[offset], bit) { exception_in(lists, offset, bit, property) is none }
    }
  }

  claim has_excepted(lists, old lists, nodes, tiles_per_block, property, values)

  lists.grow_to(tiles_per_block, [])
  for offset in 0..tiles_per_block {
    invariant has_excepted(lists, old lists, nodes, offset, property, values)

    if nodes[offset] == 0 { continue }

    exception = Exception { nodes: nodes[offset], property, values, next: latest[offset] }
    latest[offset] = add_exception(edit lists[offset], exception)
  }
}

// Returns where the next search should start.
fn add_exception(edit exceptions: List<Exception>, exception: Exception) -> u32 {
  proved require are_separate(exceptions)
  proved require every bit in 0..nodes_per_tile {
    if has_bit(exception.nodes, bit) { exception_for(exceptions, bit, exception.property) is none }
  }

  claim are_separate(exceptions)
  claim every bit in 0..nodes_per_tile {
    every property: Property {
      exception_for(exceptions, bit, property)
        == if exception.concerns(bit, property) {
          exception.values
        } else {
          exception_for(old exceptions, bit, property)
        }
    }
  }

  var at = exception.next
  for _ in 0..longest_search {
    edit other = exceptions.get(at) else break
    if other.property == exception.property and other.values == exception.values {
      other.nodes |= exception.nodes
      return exception.next
    }

    if other.next == at { break }
    at = other.next
  }

  // With so many different values, searching costs more than it saves. An exception that leads
  // only to itself keeps every later search from going back through them.
  position = u32(exceptions.size)
  exceptions.push(if at == nowhere { exception } else { Exception { ..exception, next: position } })
  position
}

// The nodes that have had any change.
internal fn FirstChanges.nodes(self) -> BlockNodes {
  claim every offset: TileOffset {
    every bit in 0..nodes_per_tile {
      every property: Property {
        @get(offset, bit, property) is none or has_bit(result[offset], bit)
      }
    }
  }

  var nodes = no_nodes
  for _, column in @columns { nodes = either(nodes, column.nodes) }
  nodes
}

// A tile's changes, some of which may have no nodes.
internal fn FirstChanges.in_tile(self, offset: TileOffset, layout: Layout) -> List<Difference> {
  claim are_apart(result)
  claim every bit in 0..nodes_per_tile {
    every property: Property {
      look_up(result, bit, property) == with_work(@get(offset, bit, property), property, layout)
    }
  }

  var differences = @columns.map((property, column) => {
    column.usual.difference(column.nodes[offset], property, layout)
  })

  exceptions = @exceptions.get(offset) else return differences
  differences.reserve_exact(exceptions.size)
  for done, each in exceptions {
    invariant differences.size == @columns.size + done
    invariant every k in 0..@columns.size {
      @is_usual(differences[k], k, offset, exceptions[..done], layout)
    }

    invariant every k in 0..done {
      exceptions[k].is_given_by(differences[@columns.size + k], layout)
    }

    at = @columns.position(each.property) else panic("an exception has a column")
    differences[at].nodes &= ~each.nodes
    differences.push(each.values.difference(each.nodes, each.property, layout))
  }

  differences
}

inline fn Values.difference(self, nodes: u64, property: Property, layout: Layout) -> Difference {
  work = layout.places[property.index].work
  Difference { nodes, change: ValueChange { property, before: @before, after: @after }, work }
}
