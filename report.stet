// Says what a frame changed. A report has copies of all that it says, so it needs no group.

import ./layout { Property, Work }
import ./marks { nodes_per_tile }
import ./set_bits { SetBits, is_bit_set }
import ./tree { Element, Tree }

pub data ReportEntry { element: Element, work: Work, is_new: Bool }

// A property's values at the beginning and the end of a frame.
pub data ValueChange { property: Property, before: u64, after: u64 }

// A change that these nodes of a tile have in common, and the work that it needs.
internal data Difference { nodes: u64, change: ValueChange, work: Work }

pub type Report {
  // One for each element that's new or has a different value.
  pub readonly entries: List<ReportEntry> = [],

  // The most expensive work of any entry.
  pub readonly work: Work = :nothing,

  // Each tile's are in the order that their properties were declared.
  differences: Map<u32, List<Difference>> = Map(),
}

internal fn Report.new() -> Report { Report {} }

pub fn Report.element_count(self) -> Size { @entries.size }

// The values that differ for the entry at this index, in the order that they were declared.
pub fn Report.changes(self, index: Int) -> List<ValueChange> {
  require 0 <= index < @entries.size

  node = @entries[index].element.node
  differences = @differences.get(node / nodes_per_tile) else return []
  differences.filter_map(each => if is_bit_set(each.nodes, node % nodes_per_tile) {
    each.change
  } else {
    none
  })
}

// Lists those of a tile's elements that are new, or have one of the differences.
internal fn Report.add_tile(
  edit self,
  tree: Tree,
  tile: u32,
  new_nodes: u64,
  take differences: List<Difference>,
) {
  geometry = new_nodes | nodes_needing(differences, :geometry)
  repaint = nodes_needing(differences, :repaint)
  for bit in SetBits(geometry | repaint | nodes_needing(differences, :nothing)) {
    work: Work = if is_bit_set(geometry, bit) {
      :geometry
    } else if is_bit_set(repaint, bit) {
      :repaint
    } else {
      :nothing
    }

    element = tree.element(u32(Int(tile) * nodes_per_tile + bit))
    @entries.push(ReportEntry { element, work, is_new: is_bit_set(new_nodes, bit) })
    @work = @work.costlier(work)
  }

  if not differences.is_empty() { @differences[tile] = differences }
}

fn nodes_needing(differences: [Difference], work: Work) -> u64 {
  var nodes: u64 = 0
  for difference in differences {
    if difference.work == work { nodes |= difference.nodes }
  }

  nodes
}

internal spec fn Difference.concerns(self, bit: Int, property: Property) -> Bool {
  @change.property == property and has_bit(@nodes, bit)
}

// No two are about the same value.
internal spec fn are_apart(differences: [Difference]) -> Bool {
  every i, a in differences {
    every j, b in differences {
      every bit in 0..nodes_per_tile {
        i == j or not (has_bit(a.nodes, bit) and b.concerns(bit, a.change.property))
      }
    }
  }
}
