// The terms that a report's claims use.

part of report

internal spec fn Report.change_of(self, node: NodeId, property: Property) -> ValueChange? {
  look_up((try @differences.get(node / nodes_per_tile)).value, node % nodes_per_tile, property)
}

// Whether `changes` gives this one for that node's entry.
internal spec fn Report.says(self, node: NodeId, change: ValueChange) -> Bool {
  @change_of(node, change.property) == change
}

internal spec fn Report.needs(self, node: NodeId, work: Work, layout: Layout) -> Bool {
  opaque
  @differences.get(node / nodes_per_tile) is some(differences)
    and is_needed(differences.value, node % nodes_per_tile, work, layout)
}

spec fn is_needed(differences: [Difference], bit: Int, work: Work, layout: Layout) -> Bool {
  any each in differences {
    layout.work_of(each.change.property) == work and has_bit(each.nodes, bit)
  }
}

internal spec fn Report.has_change(self, node: NodeId, layout: Layout) -> Bool {
  @needs(node, :geometry, layout)
    or @needs(node, :repaint, layout)
    or @needs(node, :nothing, layout)
}

internal spec fn Report.lists(self, node: NodeId) -> Bool {
  any entry in @entries { entry.element.node == node }
}

// The entry's work is the most expensive that its differences need, or geometry if it's new.
internal spec fn Report.has_work_for(self, entry: ReportEntry, layout: Layout) -> Bool {
  node = entry.element.node
  entry.work
    == work_for(entry.is_new or @needs(node, :geometry, layout), @needs(node, :repaint, layout))
}

internal spec fn Report.has_tile(self, tile: u32) -> Bool {
  @differences.has(tile) or any entry in @entries { entry.element.node / nodes_per_tile == tile }
}

internal proof fn needs_means_changed(report: Report, node: NodeId, work: Work, layout: Layout) {
  claim report.needs(node, work, layout) == any property: Property {
    report.change_of(node, property) is not none and layout.work_of(property) == work
  }
}
