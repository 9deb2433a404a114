// Says what a frame changed. A report has copies of all that it says, so it needs no group.

part proofs/report

import ./difference { Difference, ValueChange, are_in_order, look_up }
import ./layout { Layout, Property, Work, work_for }
import ./marks { nodes_per_tile }
import ./set_bits { SetBits, is_bit_set }
import ./tree { Element, NodeId, Tree }

pub data ReportEntry { element: Element, work: Work, is_new: Bool }

pub type Report {
  // One for each element that's new or has a different value.
  pub readonly entries: List<ReportEntry> = [],

  // The most expensive work of any entry.
  pub readonly work: Work = :nothing,

  // Each tile's are in the order that their properties were declared. A tile shares the list of
  // the one that was added before it, if they're equal.
  differences: Map<u32, Frozen<List<Difference>>> = Map(),
}
  // No element is listed twice.
  claim every i, a in @entries {
    every j, b in @entries { i == j or a.element.node != b.element.node }
  }
  claim @work == work_for(
    any entry in @entries { entry.work == :geometry },
    any entry in @entries { entry.work == :repaint },
  )
  claim every _, differences in @differences { are_in_order(differences.value) }

internal fn Report.new() -> Report { Report {} }

pub fn Report.element_count(self) -> Size { @entries.size }

// The values that differ for the entry at this index, in the order that they were declared.
pub fn Report.changes(self, index: Int) -> List<ValueChange> {
  require 0 <= index < @entries.size

  claim every change: ValueChange {
    result.has(change) == @says(@entries[index].element.node, change)
  }

  claim every j, later in result {
    every i in 0..j { result[i].property.index < later.property.index }
  }

  node = @entries[index].element.node
  differences = @differences.get(node / nodes_per_tile) else return []
  differences.value.filter_map(each => if is_bit_set(each.nodes, node % nodes_per_tile) {
    each.change
  } else {
    none
  })
}

// Lists those of a tile's elements that are new, or have one of the differences.
internal fn Report.add_tile(
  edit self,
  tree: Tree,
  layout: Layout,
  tile: u32,
  new_nodes: u64,
  take differences: List<Difference>,
) {
  proved require not @has_tile(tile), are_in_order(differences)

  claim every other: u32 {
    other == tile or @has_tile(other) == (old self).has_tile(other)
  }

  claim every node: NodeId {
    every work: Work {
      node / nodes_per_tile == tile
        or @needs(node, work, layout) == (old self).needs(node, work, layout)
    }
  }

  claim every node: NodeId {
    every property: Property {
      @change_of(node, property)
        == if node / nodes_per_tile == tile {
          look_up(old differences, node % nodes_per_tile, property)
        } else {
          (old self).change_of(node, property)
        }
    }
  }

  claim every node: NodeId {
    @lists(node)
      == if node / nodes_per_tile == tile {
        has_bit(new_nodes, node % nodes_per_tile) or @has_change(node, layout)
      } else {
        (old self).lists(node)
      }
  }

  claim every entry in @entries {
    (old @entries).has(entry)
      or (entry.element.node / nodes_per_tile == tile
        and tree.has(entry.element)
        and entry.is_new == has_bit(new_nodes, entry.element.node % nodes_per_tile)
        and @has_work_for(entry, layout))
  }

  needing = nodes_by_work(differences, layout)
  (geometry, repaint) = (new_nodes | needing.geometry, needing.repaint)
  listed = geometry | repaint | needing.nothing
  for bit in SetBits(listed) {
    invariant every k in 0..64 {
      if has_bit(_rest.mask, k) { has_bit(listed, k) }
    }

    invariant every node: NodeId {
      at = node % nodes_per_tile
      @lists(node)
        == if node / nodes_per_tile == tile {
          has_bit(listed, at) and not has_bit(_rest.mask, at)
        } else {
          (old self).lists(node)
        }
    }

    invariant every entry in @entries {
      at = entry.element.node % nodes_per_tile
      (old @entries).has(entry)
        or (entry.element.node / nodes_per_tile == tile
          and tree.has(entry.element)
          and entry.is_new == has_bit(new_nodes, at)
          and entry.work == work_for(has_bit(geometry, at), has_bit(repaint, at)))
    }

    work: Work = if is_bit_set(geometry, bit) {
      :geometry
    } else if is_bit_set(repaint, bit) {
      :repaint
    } else {
      :nothing
    }

    element = tree.element(u32(Int(tile) * nodes_per_tile + bit))
    @entries.push(ReportEntry { element, work, is_new: is_bit_set(new_nodes, bit) })
    @work = @work.costlier(work)
  }

  if not differences.is_empty() { @differences[tile] = @shared(differences) }
}

fn Report.shared(self, take differences: List<Difference>) -> Frozen<List<Difference>> {
  claim result.value == old differences

  last = @differences.size - 1
  if last >= 0 and @differences.value_at(last).value == differences {
    return @differences.value_at(last)
  }

  differences.shrink_to_fit()
  Frozen.of(differences)
}

// For each kind of work, the nodes of a tile that have a difference which needs it.
data NodesByWork { nothing: u64 = 0, repaint: u64 = 0, geometry: u64 = 0 }

fn nodes_by_work(differences: [Difference], layout: Layout) -> NodesByWork {
  claim every bit in 0..64 {
    has_bit(result.nothing, bit) == is_needed(differences, bit, :nothing, layout)
      and has_bit(result.repaint, bit) == is_needed(differences, bit, :repaint, layout)
      and has_bit(result.geometry, bit) == is_needed(differences, bit, :geometry, layout)
  }

  var needing = NodesByWork {}
  for each in differences {
    match layout.places[each.change.property.index].work {
      :nothing => needing.nothing |= each.nodes
      :repaint => needing.repaint |= each.nodes
      :geometry => needing.geometry |= each.nodes
    }
  }

  needing
}
