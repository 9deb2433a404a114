// The terms that a report's claims use.

part of report

// A value before and after, and the work that its property needs.
internal spec data Noted { before: u64, after: u64, work: Work }

internal spec fn noted(change: ValueChange, work: Work) -> Noted {
  Noted { before: change.before, after: change.after, work }
}

internal spec fn Difference.concerns(self, bit: Int, property: Property) -> Bool {
  @change.property == property and has_bit(@nodes, bit)
}

// No two are about the same value.
internal spec fn are_apart(differences: [Difference]) -> Bool {
  every i, a in differences {
    every j, b in differences {
      every bit in 0..nodes_per_tile {
        i == j or not (has_bit(a.nodes, bit) and b.concerns(bit, a.change.property))
      }
    }
  }
}

internal spec fn are_in_order(differences: [Difference]) -> Bool {
  are_apart(differences) and every j, b in differences {
    every i in 0..j {
      differences[i].change.property.index <= b.change.property.index
    }
  }
}

// What a tile's differences say about one value.
internal spec fn look_up(differences: [Difference], bit: Int, property: Property) -> Noted? {
  opaque

  claim (result is none) == every each in differences { not each.concerns(bit, property) }
  claim every each in differences {
    if are_apart(differences) and each.concerns(bit, property) {
      result == noted(each.change, each.work)
    }
  }

  found = try differences.first_where(each => each.concerns(bit, property))
  noted(found.change, found.work)
}

internal spec fn Report.change_of(self, node: NodeId, property: Property) -> Noted? {
  look_up((try @differences.get(node / nodes_per_tile)).value, node % nodes_per_tile, property)
}

// Whether `changes` gives this one for that node's entry.
internal spec fn Report.says(self, node: NodeId, change: ValueChange) -> Bool {
  @change_of(node, change.property) is some(found)
    and found.before == change.before
    and found.after == change.after
}

internal spec fn Report.needs(self, node: NodeId, work: Work) -> Bool {
  opaque
  @differences.get(node / nodes_per_tile) is some(differences)
    and is_needed(differences.value, node % nodes_per_tile, work)
}

spec fn is_needed(differences: [Difference], bit: Int, work: Work) -> Bool {
  any each in differences { each.work == work and has_bit(each.nodes, bit) }
}

internal spec fn Report.has_change(self, node: NodeId) -> Bool {
  @needs(node, :geometry) or @needs(node, :repaint) or @needs(node, :nothing)
}

internal spec fn Report.lists(self, node: NodeId) -> Bool {
  any entry in @entries { entry.element.node == node }
}

// The entry's work is the most expensive that its differences need, or geometry if it's new.
internal spec fn Report.has_work_for(self, entry: ReportEntry) -> Bool {
  node = entry.element.node
  entry.work == work_for(entry.is_new or @needs(node, :geometry), @needs(node, :repaint))
}

internal spec fn Report.has_tile(self, tile: u32) -> Bool {
  @differences.has(tile) or any entry in @entries { entry.element.node / nodes_per_tile == tile }
}

internal proof fn needs_means_changed(report: Report, node: NodeId, work: Work) {
  claim report.needs(node, work)
    == any property: Property { report.change_of(node, property)?.work == work }
}
