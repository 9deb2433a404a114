// The terms that the package's claims use. None of this is compiled.

part of stylestore

// What `get` returns, or none if the element or the property isn't there.
spec fn Styles.value(self, element: Element, property: Property) -> u64? {
  place = try @layout.places.get(property.index)
  if @has(element) { @rows.value_of(element.node, place) } else { none }
}

// The value that an element with this parent has if it hasn't set its own.
spec fn Styles.default(self, parent: Element?, property: Property) -> u64? {
  place = try @layout.places.get(property.index)
  if place.is_inherited() and parent is some(known) {
    @value(known, property)
  } else {
    @layout.initial(place)
  }
}

// Whether the property is an inherited one, and the element hasn't set it.
spec fn Styles.inherits(self, element: Element, property: Property) -> Bool {
  @layout.places.get(property.index) is some(place) and @rows.inherits(element.node, place)
}

// This is the element's own value for a property. If it's none, the element has the default, and
// follows its parent if the property is inherited.
spec fn Styles.has_own(self, element: Element, property: Property, own: u64?) -> Bool {
  if own is not none {
    return @value(element, property) == own and not @inherits(element, property)
  }

  place = @layout.places.get(property.index) else return true
  @inherits(element, property) == place.is_inherited() and every parent: Element? {
    if @has_parent(element, parent) { @value(element, property) == @default(parent, property) }
  }
}

// Whether an element is the root, or inherits this property from a parent that follows the root.
spec fn Styles.follows(self, element: Element, root: Element, property: Property) -> Bool {
  @has(element)
    and @layout.places.get(property.index) is some(place)
    and @rows.follows(element.node, root.node, place)
}

spec fn Styles.has_parent(self, element: Element, parent: Element?) -> Bool {
  @rows.tree.parent_of(element.node) == (parent?.node else top)
    and (parent is not some(known) or @has(known))
}

// Whether an element is the root or one of its descendants.
spec fn Styles.is_under(self, element: Element, root: Element) -> Bool {
  @has(element) and @rows.tree.is_under(element.node, root.node)
}

spec fn Styles.was_removed(self, element: Element) -> Bool {
  @rows.tree.generation(element.node) > element.generation
}

// The element has the value that it had, and inherits it if it did.
spec fn Styles.keeps(self, before: Styles, element: Element, property: Property) -> Bool {
  @value(element, property) == before.value(element, property)
    and @inherits(element, property) == before.inherits(element, property)
}

// Each element that's still there has the parent and the values that it had.
spec fn Styles.alters_no_element(self, before: Styles) -> Bool {
  every element: Element {
    if before.has(element) and @has(element) {
      @keeps_parent(before, element)
        and every property: Property { @keeps(before, element, property) }
    }
  }
}

spec fn Styles.keeps_parent(self, before: Styles, element: Element) -> Bool {
  @rows.tree.parent_of(element.node) == before.rows.tree.parent_of(element.node)
}

// Nothing has changed but this property, and that only for the element and those that follow it.
spec fn Styles.alters_only(self, before: Styles, element: Element, property: Property) -> Bool {
  @has_same_tree(before) and every other: Element {
    every each: Property {
      if each == property and @follows(other, element, property) {
        @value(other, property) == @value(element, property)
          and (other == element or before.inherits(other, property))
      } else if @has(other) {
        @keeps(before, other, each)
      }
    }
  }
}

// Of the other elements, only its descendants have changed, and only in values that they inherit.
spec fn Styles.alters_only_heirs(self, before: Styles, element: Element) -> Bool {
  @has_same_tree(before) and every other: Element {
    every property: Property {
      if @has(other) and other != element and not @keeps(before, other, property) {
        @is_under(other, element)
          and before.inherits(other, property)
          and @inherits(other, property)
      }
    }
  }
}

// No other element has a new parent. Only inherited values have changed, and only in this subtree.
spec fn Styles.has_moved_only(self, before: Styles, element: Element) -> Bool {
  every other: Element {
    @has(other) == before.has(other)
      and if @has(other) {
        (other == element or @keeps_parent(before, other)) and every property: Property {
          @keeps(before, other, property)
            or (@is_under(other, element)
              and before.inherits(other, property)
              and @inherits(other, property))
        }
      }
  }
}

// This element is new, and no other has come or gone.
spec fn Styles.has_added(self, before: Styles, element: Element) -> Bool {
  not before.has(element)
    and every other: Element { @has(other) == (before.has(other) or other == element) }
}

// Each of the element's groups is one that equal groups get joined to.
spec fn Styles.is_joined(self, element: Element) -> Bool {
  @has(element) and every cell: Cell {
    if cell.node == element.node and @rows.has_cell(cell) { @rows.is_joined(cell) }
  }
}

spec fn Styles.has_same_tree(self, before: Styles) -> Bool {
  identical(@rows.tree, before.rows.tree)
}

// The same, except that the tree may have updated its list of which nodes are worth visiting.
spec fn Styles.keeps_tree(self, before: Styles) -> Bool {
  @rows.tree.differs_only_in_roster(before.rows.tree)
}

// No group has been copied, changed or freed, and each element refers to the same ones.
spec fn Styles.has_same_groups(self, before: Styles) -> Bool {
  identical(@rows.pool, before.rows.pool) and identical(@rows.ids, before.rows.ids)
}

spec fn Styles.copies_no_group(self, before: Styles) -> Bool {
  @rows.pool.groups == before.rows.pool.groups and @copy_count() == before.copy_count()
}

spec fn Styles.group_of(self, element: Element, property: Property) -> group.GroupId? {
  place = try @layout.places.get(property.index)
  @rows.id(Cell { node: element.node, slot: place.slot })
}
