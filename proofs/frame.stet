// The terms that a frame's claims use, and the lemmas that keep its notes true of the page.

part of frame

// The frame, if there is one, knows how the page differs from when it began.
internal spec fn is_tracking(frame: Frame?, rows: Rows, layout: Layout) -> Bool {
  opaque
  frame is not some(open) or open.tracks(rows, layout)
}

// No frame has begun or ended.
internal spec fn is_same_frame(frame: Frame?, before: Frame?) -> Bool {
  if frame is some(open) {
    before is some(earlier) and identical(open.start, earlier.start)
  } else {
    before is none
  }
}

internal spec fn Frame.tracks(self, rows: Rows, layout: Layout) -> Bool {
  every node: NodeId {
    @knows_element(node, rows)
      and if rows.tree.is_live(node) and not @is_added(node) {
        (every place in layout.places { @knows_value(node, place, rows) })
          and every property: Property {
            layout.has(property) or @first_change(node, property) is none
          }
      }
  }
}

// An element is the one that its node had at the start, unless it was added.
spec fn Frame.knows_element(self, node: NodeId, rows: Rows) -> Bool {
  (then, now) = (@start.tree.generation(node), rows.tree.generation(node))
  then <= now and if rows.tree.is_live(node) { @is_added(node) == (then != now) }
}

spec fn Frame.knows_value(self, node: NodeId, place: Place, rows: Rows) -> Bool {
  (then, now) = (@start.value_of(node, place), rows.value_of(node, place))
  first = @first_change(node, place.property) else return then == now
  first.before == then and (@is_rewritten(node) or (first.after == now and now != then))
}

spec fn Frame.is_added(self, node: NodeId) -> Bool {
  @blocks.get(block_of(node)) is some(block) and has_node(block.added, node)
}

spec fn Frame.is_rewritten(self, node: NodeId) -> Bool {
  @blocks.get(block_of(node)) is some(block) and has_node(block.rewritten, node)
}

spec fn Frame.first_change(self, node: NodeId, property: Property) -> ValueChange? {
  block = try @blocks.get(block_of(node))
  block.first_changes.get(tile_offset(node), node % nodes_per_tile, property)
}

// This frame is the earlier one, and this change to those nodes.
internal spec fn Frame.has_noted(
  self,
  earlier: Frame,
  masks: [BlockMask],
  change: ValueChange,
) -> Bool {
  every node: NodeId { @has_noted_for(earlier, node, covers(masks, node), change) }
}

spec fn Frame.has_noted_for(
  self,
  earlier: Frame,
  node: NodeId,
  is_reached: Bool,
  change: ValueChange,
) -> Bool {
  is_first = earlier.first_change(node, change.property) is none
  @is_added(node) == earlier.is_added(node)
    and (if earlier.is_rewritten(node) or (is_reached and not is_first and not @is_added(node)) {
      @is_rewritten(node)
    })
    and every property: Property {
      @first_change(node, property)
        == if is_reached and property == change.property and is_first and not @is_added(node) {
          change
        } else {
          earlier.first_change(node, property)
        }
    }
}

spec fn Frame.has_same_notes(self, earlier: Frame) -> Bool {
  every node: NodeId {
    @is_added(node) == earlier.is_added(node)
      and @is_rewritten(node) == earlier.is_rewritten(node)
      and every property: Property {
        @first_change(node, property) == earlier.first_change(node, property)
      }
  }
}

internal spec fn Frame.has_noted_added(self, earlier: Frame, added: NodeId) -> Bool {
  every node: NodeId {
    @is_added(node) == (earlier.is_added(node) or node == added)
      and @is_rewritten(node) == earlier.is_rewritten(node)
      and every property: Property {
        @first_change(node, property) == earlier.first_change(node, property)
      }
  }
}

// Every element was there before, with the values that it has now, apart from one that may be new.
internal spec fn keeps_values(rows: Rows, before: Rows, layout: Layout, added: NodeId) -> Bool {
  every node: NodeId {
    (then, now) = (before.tree.generation(node), rows.tree.generation(node))
    then <= now
      and if rows.tree.is_live(node) {
        if node == added {
          then < now
        } else {
          then == now and every place in layout.places {
            rows.value_of(node, place) == before.value_of(node, place)
          }
        }
      }
  }
}

// A call that changes no value needs no note.
internal proof fn still_tracking(frame: Frame?, before: Rows, rows: Rows, layout: Layout) {
  require is_tracking(frame, before, layout),
    keeps_values(rows, before, layout, top),
    not rows.tree.is_live(top)

  claim is_tracking(frame, rows, layout)
}

internal proof fn tracking_added(
  earlier: Frame?,
  frame: Frame?,
  before: Rows,
  rows: Rows,
  layout: Layout,
  added: NodeId,
) {
  require is_tracking(earlier, before, layout), is_same_frame(frame, earlier)
  require keeps_values(rows, before, layout, added)
  require if frame is some(open) and earlier is some(was) { open.has_noted_added(was, added) }

  claim is_tracking(frame, rows, layout)
}

internal proof fn tracking_change(
  earlier: Frame?,
  frame: Frame?,
  before: Rows,
  rows: Rows,
  layout: Layout,
  masks: [BlockMask],
  place: Place,
  change: ValueChange,
) {
  require is_tracking(earlier, before, layout), is_same_frame(frame, earlier)
  require identical(rows.tree, before.tree), layout.places.has(place)
  require change.property == place.property, change.before != change.after
  require if frame is some(open) and earlier is some(was) {
    open.has_noted(was, masks, change) and every node: NodeId {
      every each in layout.places {
        (then, now) = (before.value_of(node, each), rows.value_of(node, each))
        if each == place and covers(masks, node) {
          then == change.before and now == change.after
        } else if rows.tree.is_live(node) {
          then == now
        }
      }
    }
  }

  claim is_tracking(frame, rows, layout)
}
