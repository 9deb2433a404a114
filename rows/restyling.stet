// Replaces all of a node's own values.

part of rows

// Each property goes straight to the value that it ends with. To drop a value and then write it
// back would copy a group, and visit the followers twice, for nothing.
internal fn Rows.restyle(
  edit self,
  node: NodeId,
  style: [(Property, u64)],
  layout: Layout,
  edit frame: Frame?,
) -> Work {
  @pending.grow_to(layout.places.size, none)
  for (property, value) in style { @pending[property.index] = value }

  var work = Work.nothing
  for at, place in layout.places {
    if @pending[at] is none and not @has_value_to_drop(node, place) { continue }

    own = @pending[at].take()
    work = work.costlier(@replace_own(node, place, own, edit frame, proof_only(layout)))
  }

  work
}

inline fn Rows.has_value_to_drop(self, node: NodeId, place: Place) -> Bool {
  if place.is_inherited() { return @is_own(node, place) }

  // Most of a node's groups are the initial ones, and needn't be read.
  @ids.get(node, place.slot) != @ids.get(top, place.slot)
    and @value(node, place) != @value(top, place)
}

// Gives a node its own value for a property, or none, and returns the work that this causes.
inline fn Rows.replace_own(
  edit self,
  node: NodeId,
  place: Place,
  own: u64?,
  edit frame: Frame?,
  layout: ProofOnly<Layout>,
) -> Work {
  if own is none { @unmark_own(node, place) } else { @mark_own(node, place) }
  value = own else @value(if place.is_inherited() { @tree.parent(node) } else { top }, place)
  @change(node, place, value, edit frame, layout)
}
