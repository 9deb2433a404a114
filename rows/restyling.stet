// Replaces all of a node's own values.

part of rows

// Each property goes straight to the value that it ends with. To drop a value and then write it
// back would copy a group, and visit the followers twice, for nothing.
internal fn Rows.restyle(
  edit self,
  node: NodeId,
  style: [(Property, u64)],
  layout: Layout,
  edit frame: Frame?,
) -> Work {
  proved require @is_valid(), @fits(layout), @tree.is_live(node), @are_all_up_to_date(layout)
  proved require is_tracking(frame, self, layout), @has_nothing_pending()
  proved require every (property, value) in style {
    layout.places.get(property.index) is some(place) and value <= place.field.largest()
  }

  claim is_tracking(frame, self, layout) and is_same_frame(frame, old frame)
  claim @is_valid() and @fits(layout) and @are_all_up_to_date(layout) and @has_nothing_pending()
  claim every place in layout.places { @has_own(node, place, last_listed(style, place.property)) }
  claim @alters_only_heirs(old self, node, layout)
  claim result == work_between(layout, old self, node, self, node)
  claim if @has_same_values(old self, node, layout) { @has_same_groups(old self) }

  @list_pending(style, layout)

  var work = Work.nothing
  for at, place in layout.places {
    invariant is_tracking(frame, self, layout) and is_same_frame(frame, old frame)
    invariant @is_valid() and @fits(layout) and @are_all_up_to_date(layout)

    // The earlier properties are done. The rest have their old values, with any new ones pending.
    invariant @has_pending(style, layout, at)
    invariant every index, each in layout.places {
      if index < at {
        @has_own(node, each, last_listed(style, each.property))
      } else {
        @value_of(node, each) == (old self).value_of(node, each)
      }
    }

    invariant @alters_only_heirs(old self, node, layout)
    invariant work == work_between(layout, old self, node, self, node)

    if @pending[at] is none and not @has_value_to_drop(node, place) { continue }

    own = @pending[at].take()
    work = work.costlier(@replace_own(node, place, own, edit frame, proof_only(layout)))
  }

  work
}

inline fn Rows.list_pending(edit self, style: [(Property, u64)], layout: Layout) {
  proved require @has_nothing_pending(), every (property, _) in style { layout.has(property) }

  claim @has_pending(style, layout, 0)

  @pending.grow_to(layout.places.size, none)
  for (property, value) in style { @pending[property.index] = value }
}

inline fn Rows.has_value_to_drop(self, node: NodeId, place: Place) -> Bool {
  proved require @tree.is_live(node)

  claim result == not @has_own(node, place, none)

  if place.is_inherited() { return @is_own(node, place) }

  // Most of a node's groups are the initial ones, and needn't be read.
  @ids.get(node, place.slot) != @ids.get(top, place.slot)
    and @value(node, place) != @value(top, place)
}
