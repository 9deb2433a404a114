// Records the first change to each value in a block of nodes.
//
// Neighbors mostly get the same change. That's stored once, with a bit for each of them, whenever
// and however they get it.

part proofs/first_changes

import ./difference { Difference, ValueChange, are_apart, look_up }
import ./layout { Property }
import ./marks { nodes_per_tile }
import ./node_set { BlockNodes, TileOffset, either, is_empty, no_nodes, tiles_per_block, without }

// How many of a tile's exceptions for one property are searched for one with the same change.
const longest_search = 8

// Where a search of a tile's exceptions goes next. It's a position in their list, or else one of
// the two below, which are past the end of any list and so stop the search.
type Link = u32

// The property has no more exceptions in the tile.
const no_more: Link = u32.max_value()

// It has more, but so many that searching them would cost more than it saves.
const too_many: Link = u32.max_value() - 1

// One property's changes. The nodes have the usual values, unless they're in an exception.
data Column {
  nodes: BlockNodes = no_nodes,
  usual_before: u64,
  usual_after: u64,

  // For each tile, where a search of its exceptions starts.
  latest: [Link; tiles_per_block] = [no_more; tiles_per_block],
}

inline fn Column.usual(self, property: Property) -> ValueChange {
  ValueChange { property, before: @usual_before, after: @usual_after }
}

// A Difference that isn't its column's usual one, packed with a link. That takes 32 bytes, where
// holding the Difference whole would take 40.
data Exception { nodes: u64, property: Property, before: u64, after: u64, next: Link }

inline fn Exception.new(difference: Difference, next: Link) -> Exception {
  ValueChange { property, before, after } = difference.change
  Exception { nodes: difference.nodes, property, before, after, next }
}

inline fn Exception.difference(self) -> Difference {
  change = ValueChange { property: @property, before: @before, after: @after }
  Difference { nodes: @nodes, change }
}

internal type FirstChanges {
  columns: Map<Property, Column> = Map(),

  // A guess that saves hashing, since neighbors tend to get their properties in the same order.
  next_column: Size = 0,

  // A list for each tile, once any has one.
  exceptions: List<List<Exception>> = [],
}
  claim every list in @exceptions { are_apart(unpacked(list)) }
  claim every offset: TileOffset {
    every bit in 0..nodes_per_tile {
      every property: Property {
        exception_in(@exceptions, offset, bit, property) is none
          or (@columns.get(property) is some(column) and has_bit(column.nodes[offset], bit))
      }
    }
  }

internal fn FirstChanges.new() -> FirstChanges {
  claim every offset: TileOffset {
    every bit in 0..nodes_per_tile {
      every property: Property { result.get(offset, bit, property) is none }
    }
  }

  FirstChanges {}
}

// Records a change, except for the nodes that have had one to that property. It returns those.
internal inline fn FirstChanges.add(
  edit self,
  nodes: BlockNodes,
  change: ValueChange,
) -> BlockNodes {
  claim every offset: TileOffset {
    every bit in 0..nodes_per_tile {
      is_first = (old self).get(offset, bit, change.property) is none
      has_bit(result[offset], bit) == (has_bit(nodes[offset], bit) and not is_first)
        and every each: Property {
          @get(offset, bit, each)
            == if has_bit(nodes[offset], bit) and each == change.property and is_first {
              change
            } else {
              (old self).get(offset, bit, each)
            }
        }
    }
  }

  if is_empty(nodes) { return no_nodes }

  ValueChange { property, before, after } = change
  at = if @next_column < @columns.size and @columns.key_at(@next_column) == property {
    @next_column
  } else {
    @columns.position_or_insert(property, Column { usual_before: before, usual_after: after })
  }

  @next_column = if at + 1 < @columns.size { at + 1 } else { 0 }
  edit column = @columns.value_at(at)
  first = without(nodes, column.nodes)
  repeated = without(nodes, first)
  column.nodes = either(column.nodes, first)
  if change != column.usual(property) and not is_empty(first) {
    add_exceptions(edit @exceptions, edit column.latest, first, change)
  }

  repeated
}

inline fn add_exceptions(
  edit lists: List<List<Exception>>,
  edit latest: [u32; tiles_per_block],
  nodes: BlockNodes,
  change: ValueChange,
) {
  proved require every list in lists { are_apart(unpacked(list)) }
  proved require every offset: TileOffset {
    every bit in 0..nodes_per_tile {
      if has_bit(nodes[offset], bit) { exception_in(lists, offset, bit, change.property) is none }
    }
  }

  claim has_excepted(lists, old lists, nodes, tiles_per_block, change)

  lists.grow_to(tiles_per_block, [])
  for offset in 0..tiles_per_block {
    invariant has_excepted(lists, old lists, nodes, offset, change)

    if nodes[offset] == 0 { continue }

    difference = Difference { nodes: nodes[offset], change }
    latest[offset] = add_exception(edit lists[offset], latest[offset], difference)
  }
}

// Adds the nodes to an exception with the same change, if a search from `start` finds one, or else
// to a new one. Returns where the next search should start.
fn add_exception(edit exceptions: List<Exception>, start: Link, added: Difference) -> Link {
  proved require are_apart(unpacked(exceptions))
  proved require every bit in 0..nodes_per_tile {
    if has_bit(added.nodes, bit) {
      look_up(unpacked(exceptions), bit, added.change.property) is none
    }
  }

  claim are_apart(unpacked(exceptions))
  claim every bit in 0..nodes_per_tile {
    every property: Property {
      look_up(unpacked(exceptions), bit, property)
        == if added.concerns(bit, property) {
          added.change
        } else {
          look_up(unpacked(old exceptions), bit, property)
        }
    }
  }

  var link = start
  for _ in 0..longest_search {
    edit other = exceptions.get(link) else break
    if other.difference().change == added.change {
      other.nodes |= added.nodes
      return start
    }

    link = other.next
  }

  exceptions.push(Exception(added, next: if link == no_more { start } else { too_many }))
  u32(exceptions.size - 1)
}

// The nodes that have had any change.
internal fn FirstChanges.nodes(self) -> BlockNodes {
  claim every offset: TileOffset {
    every bit in 0..nodes_per_tile {
      every property: Property {
        @get(offset, bit, property) is none or has_bit(result[offset], bit)
      }
    }
  }

  var nodes = no_nodes
  for _, column in @columns { nodes = either(nodes, column.nodes) }
  nodes
}

// A tile's changes, some of which may have no nodes.
internal fn FirstChanges.in_tile(self, offset: TileOffset) -> List<Difference> {
  claim are_apart(result)
  claim every bit in 0..nodes_per_tile {
    every property: Property {
      look_up(result, bit, property) == @get(offset, bit, property)
    }
  }

  var differences = @columns.map((property, column) => {
    Difference { nodes: column.nodes[offset], change: column.usual(property) }
  })

  exceptions = @exceptions.get(offset) else return differences
  differences.reserve_exact(exceptions.size)
  for done, each in exceptions {
    invariant differences.size == @columns.size + done
    invariant every k in 0..@columns.size {
      @is_usual(differences[k], k, offset, exceptions[..done])
    }

    invariant every k in 0..done { differences[@columns.size + k] == exceptions[k].difference() }

    at = @columns.position(each.property) else panic("an exception has a column")
    differences[at].nodes &= ~each.nodes
    differences.push(each.difference())
  }

  differences
}
