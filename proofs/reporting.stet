// The terms and lemmas that take a frame's notes to an exact report.

part of frame

spec fn Frame.has_touched(self, node: NodeId) -> Bool {
  @is_added(node) or any property: Property { @first_change(node, property) is not none }
}

spec fn value_at(rows: Rows, tile: u32, bit: Int, place: Place) -> u64? {
  rows.value_of(try u32.of(tile * nodes_per_tile + bit), place)
}

// A first change, with the value that its node has now. It's none if that's the one it began with.
spec fn reread_change(first: ValueChange, now: u64?) -> ValueChange? {
  after = try now
  if after == first.before { none } else { ValueChange { ..first, after } }
}

spec fn Block.net_change(
  self,
  tile: u32,
  bit: Int,
  property: Property,
  rows: Rows,
  layout: Layout,
) -> ValueChange? {
  offset = tile % tiles_per_block
  if has_bit(@added[offset], bit) { return none }
  first = try @first_changes.get(offset, bit, property)
  if not has_bit(@rewritten[offset], bit) { return first }
  reread_change(first, value_at(rows, tile, bit, try layout.places.get(property.index)))
}

// The list has gained the net changes for a first change's nodes, apart from those that are left.
spec fn has_reread(
  differences: [Difference],
  before: [Difference],
  first: Difference,
  left: u64,
  tile: u32,
  rows: Rows,
  layout: Layout,
) -> Bool {
  place = layout.places.get(first.change.property.index) else return false
  are_apart(differences) and every bit in 0..nodes_per_tile {
    every property: Property {
      look_up(differences, bit, property)
        == if first.concerns(bit, property) and not has_bit(left, bit) {
          reread_change(first.change, value_at(rows, tile, bit, place))
        } else {
          look_up(before, bit, property)
        }
    }
  }
}

spec fn Frame.net_change(
  self,
  node: NodeId,
  property: Property,
  rows: Rows,
  layout: Layout,
) -> ValueChange? {
  if not rows.tree.is_live(node) or @is_added(node) { return none }
  first = try @first_change(node, property)
  if not @is_rewritten(node) { return first }
  reread_change(first, rows.value_of(node, try layout.places.get(property.index)))
}

spec fn Frame.has_reported(self, report: Report, node: NodeId, rows: Rows, layout: Layout) -> Bool {
  report.lists(node)
      == ((rows.tree.is_live(node) and @is_added(node)) or report.has_change(node, layout))
    and every property: Property {
      report.change_of(node, property) == @net_change(node, property, rows, layout)
    }
}

// The report has gained all that there is to say about `count` tiles from `first` on, and no more.
spec fn Frame.has_added_tiles(
  self,
  report: Report,
  before: Report,
  first: Int,
  count: Int,
  rows: Rows,
  layout: Layout,
) -> Bool {
  (every entry in report.entries { @is_right_entry(report, entry, rows, layout) })
    and (every tile: u32 {
      first <= tile < first + count or report.has_tile(tile) == before.has_tile(tile)
    })
    and every node: NodeId {
      if first <= node / nodes_per_tile < first + count
          or @has_reported(before, node, rows, layout) {
        @has_reported(report, node, rows, layout)
      }
    }
}

spec fn Frame.is_right_entry(
  self,
  report: Report,
  entry: ReportEntry,
  rows: Rows,
  layout: Layout,
) -> Bool {
  rows.tree.has(entry.element)
    and entry.is_new == @is_added(entry.element.node)
    and report.has_work_for(entry, layout)
}

// What a report has to say about a page that went from `start` to `end`. This knows nothing of
// notes or tiles.
internal spec fn is_exact(report: Report, start: Rows, end: Rows, layout: Layout) -> Bool {
  (every element: Element {
    (any entry in report.entries { entry.element == element })
      == (end.tree.has(element)
        and not (start.tree.has(element) and end.has_same_values(start, element.node, layout)))
  }) and every entry in report.entries { is_exact_entry(report, entry, start, end, layout) }
}

spec fn is_exact_entry(
  report: Report,
  entry: ReportEntry,
  start: Rows,
  end: Rows,
  layout: Layout,
) -> Bool {
  node = entry.element.node
  entry.is_new == (not start.tree.has(entry.element))
    and entry.work
      == (if entry.is_new { :geometry } else { work_between(layout, start, node, end, node) })
    and every change: ValueChange {
      report.says(node, change)
        == (not entry.is_new
          and layout.places.get(change.property.index) is some(place)
          and change.before == start.value_of(node, place)
          and change.after == end.value_of(node, place)
          and change.before != change.after)
    }
}

// How a value really differs, if its element was there all along.
spec fn true_change(
  start: Rows,
  end: Rows,
  layout: Layout,
  node: NodeId,
  property: Property,
) -> ValueChange? {
  place = try layout.places.get(property.index)
  (before, after) = (start.value_of(node, place), end.value_of(node, place))
  is_survivor = end.tree.is_live(node) and start.tree.generation(node) == end.tree.generation(node)
  if is_survivor and before != after { ValueChange { property, before, after } } else { none }
}

proof fn report_is_exact(frame: Frame, report: Report, rows: Rows, layout: Layout) {
  require frame.tracks(rows, layout)
  require every entry in report.entries { frame.is_right_entry(report, entry, rows, layout) }
  require every node: NodeId { frame.has_reported(report, node, rows, layout) }

  claim is_exact(report, frame.start, rows, layout)

  prove every node: NodeId {
    every property: Property {
      report.change_of(node, property) == true_change(frame.start, rows, layout, node, property)
    }
  } by {
    net_change_is_true(frame, node, property, rows, layout)
  }

  prove every node: NodeId {
    every work: Work {
      report.needs(node, work, layout)
        == (rows.tree.is_live(node) and not frame.is_added(node) and any place in layout.places {
          place.work == work and frame.start.value_of(node, place) != rows.value_of(node, place)
        })
    }
  } by {
    needs_means_changed(report, node, work, layout)
    prove every place in layout.places {
      report.change_of(node, place.property)
        == true_change(frame.start, rows, layout, node, place.property)
    }
  }

  prove every entry in report.entries { is_exact_entry(report, entry, frame.start, rows, layout) }
}

proof fn net_change_is_true(
  frame: Frame,
  node: NodeId,
  property: Property,
  rows: Rows,
  layout: Layout,
) {
  require frame.tracks(rows, layout)

  claim frame.net_change(node, property, rows, layout)
    == true_change(frame.start, rows, layout, node, property)
}
