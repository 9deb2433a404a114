// Says what a frame changed. A report has copies of all that it says, so it needs no group.

import ./layout { Work }
import ./marks { nodes_per_tile }
import ./set_bits { SetBits }
import ./tree { Element, Tree }

pub data ReportEntry { element: Element, work: Work, is_new: Bool }

pub type Report {
  // One for each element that's new or has a different value.
  pub readonly entries: List<ReportEntry> = [],

  // The most expensive work of any entry.
  pub readonly work: Work = :nothing,
}

internal fn Report.new() -> Report { Report {} }

pub fn Report.element_count(self) -> Size { @entries.size }

// Lists a tile's new elements.
internal fn Report.add_tile(edit self, tree: Tree, tile: u32, new_nodes: u64) {
  for bit in SetBits(new_nodes) {
    element = tree.element(u32(Int(tile) * nodes_per_tile + bit))
    @entries.push(ReportEntry { element, work: :geometry, is_new: true })
    @work = :geometry
  }
}
