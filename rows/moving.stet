// Gives a node a new parent, and the values that it inherits there.

part of rows

// Gives a node a new parent, and leaves its values for the caller to change. It has to hold any
// group that it can't borrow from that parent.
internal fn Rows.move(edit self, node: NodeId, parent: NodeId) fails OwnAncestor {
  proved require @is_valid(), @tree.is_live(node), @has_node(parent)

  claim fails == (old @tree).is_under(parent, node)
  claim if fails {
    identical(self, old self)
  } else {
    @tree.has_changed_parent(old @tree, node, parent)
  }

  claim @is_valid() and @tree.has_same_elements(old @tree) and @keeps_own_marks(old self)

  if is_within(@tree, parent, node) { fail OwnAncestor {} }

  // Otherwise an element could be moved under its own snapshot, and each would borrow from the
  // other.
  @end_loan()
  for slot in 0..@ids.slot_count {
    invariant @is_valid() and @keeps_own_marks(old self)
    invariant every done in 0..slot {
      @holds_slot(node, done)
        or not @is_inherited(done)
        or @ids.at(node, done) == @ids.at(parent, done)
    }

    if @inherited_masks[slot] != 0 and @ids.get(node, slot) != @ids.get(parent, slot) {
      @hold(node, slot_bit(slot))
    }
  }

  @tree.move(node, parent)
}

// Brings a moved node and its followers up to date, and returns the work that this causes.
internal fn Rows.inherit_afresh(
  edit self,
  node: NodeId,
  layout: Layout,
  edit frame: Frame?,
) -> Work {
  proved require @is_valid(),
    @fits(layout),
    @tree.is_live(node),
    @are_others_up_to_date(node, layout)
  proved require is_tracking(frame, self, layout)

  claim is_tracking(frame, self, layout) and is_same_frame(frame, old frame)
  claim @is_valid() and @fits(layout) and @has_only_inherited(old self, node, layout)
  claim @are_others_up_to_date(node, layout)
    and every place in layout.places { @is_up_to_date(node, place) }
  claim result == work_between(layout, old self, node, self, node)
  claim if @has_same_values(old self, node, layout) { identical(self, old self) }

  parent = @tree.parent(node)
  var work = Work.nothing
  for at, place in layout.inherited {
    invariant @is_valid() and @fits(layout) and @are_others_up_to_date(node, layout)
    invariant @has_only_inherited(old self, node, layout)
    invariant every each in layout.places {
      if layout.inherited[..at].has(each) {
        @is_up_to_date(node, each)
      } else {
        @value_of(node, each) == (old self).value_of(node, each)
      }
    }

    invariant is_tracking(frame, self, layout) and is_same_frame(frame, old frame)
    invariant work == work_between(layout, old self, node, self, node)
    invariant if @has_same_values(old self, node, layout) { identical(self, old self) }

    prove layout.places.has(place) and place.is_inherited()
    if not @is_own(node, place) {
      work = work.costlier(@inherit(node, parent, place, edit frame, proof_only(layout)))
    }
  }

  work
}

inline fn Rows.inherit(
  edit self,
  node: NodeId,
  parent: NodeId,
  place: Place,
  edit frame: Frame?,
  layout: ProofOnly<Layout>,
) -> Work {
  proved require @is_valid(), @fits(layout), @are_others_up_to_date(node, layout)
  proved require layout.places.has(place), @inherits(node, place), parent == @tree.parent_of(node)
  proved require is_tracking(frame, self, layout)

  claim is_tracking(frame, self, layout) and is_same_frame(frame, old frame)
  claim @is_valid() and @fits(layout) and @has_only_inherited(old self, node, layout)
  claim @are_others_up_to_date(node, layout) and @is_up_to_date(node, place)
  claim every other in layout.places {
    @value_of(parent, other) == (old self).value_of(parent, other)
      and (other == place or @value_of(node, other) == (old self).value_of(node, other))
  }

  claim if (old self).is_up_to_date(node, place) {
    result == :nothing and identical(self, old self)
  } else {
    result == place.work
  }

  @change(node, place, @value(parent, place), edit frame, layout)
}
