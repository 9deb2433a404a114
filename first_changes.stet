// Records the first change to each value in a block of nodes.
//
// Neighbors mostly get the same change. That's stored once, with a bit for each of them, whenever
// and however they get it.

part proofs/first_changes

import ./layout { Property, Work }
import ./marks { nodes_per_tile }
import ./node_set { Lane, Lanes, either, is_empty, no_nodes, tiles_per_block, without }
import ./report { Difference, Noted, ValueChange, are_apart, look_up, noted }

// How many of a tile's exceptions for one property are searched for one with the same values.
const longest_search = 8

// This is past the end of any list of exceptions.
const nowhere = u32.max_value()

data Values { before: u64, after: u64 }

// One property's changes. The nodes have the usual values, unless they're in an exception.
data Column {
  nodes: Lanes = no_nodes,
  usual: Values,
  work: Work,

  // For each tile, the position of the exception where a search starts.
  latest: [u32; tiles_per_block] = [nowhere; tiles_per_block],
}

// Some of a tile's nodes that have other values. A search goes on from here to `next`.
data Exception { nodes: u64, property: Property, values: Values, next: u32 }

internal type FirstChanges {
  columns: Map<Property, Column> = Map(),

  // A list for each tile, once any has one.
  exceptions: List<List<Exception>> = [],
}

internal fn FirstChanges.new() -> FirstChanges {
  claim every lane: Lane {
    every bit in 0..nodes_per_tile {
      every property: Property { result.get(lane, bit, property) is none }
    }
  }

  FirstChanges {}
}

// Records a change, except for the nodes that have had one to that property. It returns those.
internal inline fn FirstChanges.add(
  edit self,
  nodes: Lanes,
  change: ValueChange,
  work: Work,
) -> Lanes {
  claim every lane: Lane {
    every bit in 0..nodes_per_tile {
      is_first = (old self).get(lane, bit, change.property) is none
      has_bit(result[lane], bit) == (has_bit(nodes[lane], bit) and not is_first)
        and every property: Property {
          @get(lane, bit, property)
            == if has_bit(nodes[lane], bit) and property == change.property and is_first {
              noted(change, work)
            } else {
              (old self).get(lane, bit, property)
            }
        }
    }
  }

  if is_empty(nodes) { return no_nodes }

  ValueChange { property, before, after } = change
  values = Values { before, after }
  edit column = @columns.get_or_insert_by(property, () => Column { usual: values, work })
  first = without(nodes, column.nodes)
  repeated = without(nodes, first)
  column.nodes = either(column.nodes, first)
  if values == column.usual or is_empty(first) { return repeated }

  @exceptions.grow_to(tiles_per_block, [])
  for lane, edit latest in column.latest {
    if first[lane] == 0 { continue }

    exception = Exception { nodes: first[lane], property, values, next: latest }
    latest = add_exception(edit @exceptions[lane], exception)
  }

  repeated
}

// Returns where the next search should start.
fn add_exception(edit exceptions: List<Exception>, exception: Exception) -> u32 {
  var at = exception.next
  for _ in 0..longest_search {
    edit other = exceptions.get(at) else break
    if other.property == exception.property and other.values == exception.values {
      other.nodes |= exception.nodes
      return exception.next
    }

    if other.next == at { break }
    at = other.next
  }

  // With so many different values, searching costs more than it saves. An exception that leads
  // only to itself keeps every later search from going back through them.
  position = u32(exceptions.size)
  exceptions.push(if at == nowhere { exception } else { Exception { ..exception, next: position } })
  position
}

// The nodes that have had any change.
internal fn FirstChanges.nodes(self) -> Lanes {
  var nodes = no_nodes
  for _, column in @columns { nodes = either(nodes, column.nodes) }
  nodes
}

// A tile's changes, some of which may have no nodes.
internal fn FirstChanges.in_tile(self, lane: Lane) -> List<Difference> {
  var differences = @columns.map((property, column) => {
    column.usual.difference(column.nodes[lane], property, column.work)
  })

  exceptions = @exceptions.get(lane) else return differences
  differences.reserve_exact(exceptions.size)
  for each in exceptions {
    at = @columns.position(each.property) else panic("an exception has a column")
    differences[at].nodes &= ~each.nodes
    differences.push(each.values.difference(each.nodes, each.property, differences[at].work))
  }

  differences
}

inline fn Values.difference(self, nodes: u64, property: Property, work: Work) -> Difference {
  Difference { nodes, change: ValueChange { property, before: @before, after: @after }, work }
}
