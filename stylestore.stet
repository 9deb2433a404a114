// Stores each page element's style as references to shared groups of packed fields.

pub module

part terms

import ./difference
import ./frame { Frame, is_exact, is_same_frame, is_tracking, still_tracking, tracking_added }
import ./group
import ./layout
import ./ledger { Cell }
import ./report
import ./rows { Rows, followers_agree, joined_equals_are_shared, last_listed, work_between }
import ./tree { NodeId, top }

pub type Declaration = layout.Declaration
pub type DuplicateName = layout.DuplicateName
pub type Element = tree.Element
pub type FrameAlreadyOpen = frame.FrameAlreadyOpen
pub type Layout = layout.Layout
pub type NoOpenFrame = frame.NoOpenFrame
pub type OwnAncestor = tree.OwnAncestor
pub type Property = layout.Property
pub type Report = report.Report
pub type ReportEntry = report.ReportEntry
pub type TooWide = layout.TooWide
pub type ValueChange = difference.ValueChange
pub type Width = group.Width
pub type Work = layout.Work

// The styles of a page's elements. To pass it an element that has been removed is a mistake, and
// panics.
pub type Styles { pub readonly layout: Layout, rows: Rows, frame: Frame? = none }
  claim @rows.is_valid() and @rows.fits(@layout) and @rows.has_nothing_pending()
  // An element that hasn't set an inherited property has its parent's value, or else the initial
  // one.
  claim every place in @layout.places {
    every node: NodeId { @rows.is_up_to_date(node, place) }
  }
  // A removed element is never mistaken for a new one.
  claim every method {
    every gone: Element {
      if (old self).was_removed(gone) { @was_removed(gone) and not @has(gone) }
    }
  }
  claim every method { identical(@layout, old @layout) }
  claim is_tracking(@frame, @rows, @layout)
  claim every method except [begin_frame, end_frame] { is_same_frame(@frame, old @frame) }

pub fn Styles.new(take layout: Layout) -> Styles {
  claim identical(result.layout, layout) and every element: Element { not result.has(element) }

  Styles { rows: Rows.new(layout), layout }
}

// Adds an element that has set nothing. It shares its inherited groups with its parent, and the
// rest with the initial values.
pub fn Styles.add(edit self, parent: Element? = none) -> Element {
  require parent is not some(known) or @has(known)

  claim @has_added(old self, result)
    and @has_parent(result, parent)
    and @alters_no_element(old self)
  claim every property: Property { @value(result, property) == @default(parent, property) }
  claim every place in @layout.places { @rows.inherits(result.node, place) == place.is_inherited() }
  claim @copies_no_group(old self)

  element = @rows.add(parent?.node else top)
  if edit @frame is some(open) { open.note_added(element.node) }
  proof tracking_added(old @frame, @frame, old @rows, @rows, @layout, element.node)
  element
}

// Adds an element that has no parent, and whose own values are all that this one has now. It shares
// every group. Compare the two after some changes to learn what they cost, and then remove it.
pub fn Styles.snapshot(edit self, element: Element) -> Element {
  require @has(element)

  claim @has_added(old self, result) and @has_parent(result, none) and @alters_no_element(old self)
  claim every property: Property {
    @value(result, property) == @value(element, property) and not @inherits(result, property)
  }

  claim @copies_no_group(old self)

  snapshot = @rows.snapshot(element.node)
  if edit @frame is some(open) { open.note_added(snapshot.node) }
  proof tracking_added(old @frame, @frame, old @rows, @rows, @layout, snapshot.node)
  snapshot
}

// Removes an element and all of its descendants.
pub fn Styles.remove(edit self, element: Element) {
  require @has(element)

  claim @alters_no_element(old self)
  claim every other: Element {
    if (old self).is_under(other, element) {
      @was_removed(other)
    } else {
      @has(other) == (old self).has(other)
    }
  }

  @rows.remove(element.node)
  proof still_tracking(@frame, old @rows, @rows, @layout)
}

// Gives an element a new parent, or none. It keeps its own values and its descendants, and inherits
// the rest afresh. Returns the most expensive work that the changed values cause.
pub fn Styles.move(edit self, element: Element, parent: Element?) -> Work fails OwnAncestor {
  require @has(element), parent is not some(known) or @has(known)

  claim fails == (parent is some(known) and (old self).is_under(known, element))
  claim if fails { identical(self, old self) }
  claim if succeeds {
    @has_parent(element, parent) and @has_moved_only(old self, element)
  }

  claim if succeeds {
    result == work_between(@layout, old @rows, element.node, @rows, element.node)
  }

  claim if @rows.has_same_values(old @rows, element.node, @layout) {
    @copies_no_group(old self) and identical(@rows.ids, old @rows.ids)
  }

  @rows.move(element.node, parent?.node else top)
  proof still_tracking(@frame, old @rows, @rows, @layout)
  work = @rows.inherit_afresh(element.node, @layout, edit @frame)
  prove @rows.has_only_inherited(old @rows, element.node, @layout)
  prove every place in @layout.places {
    every node: NodeId {
      @rows.inherits(node, place) == (old @rows).inherits(node, place)
    }
  }

  work
}

pub fn Styles.has(self, element: Element) -> Bool { @rows.tree.has(element) }

pub fn Styles.parent(self, element: Element) -> Element? {
  require @has(element)

  claim @has_parent(element, result)

  node = @rows.tree.parent(element.node)
  if node == top { none } else { @rows.tree.element(node) }
}

pub fn Styles.get(self, element: Element, property: Property) -> u64 {
  require @has(element), @layout.has(property)

  claim result == @value(element, property)

  @rows.value(element.node, @layout.places[property.index])
}

// Gives an element its own value for a property, and returns the work that this causes. If the
// property is inherited, the descendants that follow the element get the value too.
pub fn Styles.set(edit self, element: Element, property: Property, value: u64) -> Work
    fails TooWide {
  require @has(element), @layout.has(property)

  claim fails == (value >= pow2(@layout.places[property.index].field.width))
  claim if fails { identical(self, old self) }
  claim if succeeds {
    @value(element, property) == value and not @inherits(element, property)
  }

  claim if succeeds { @alters_only(old self, element, property) } by {
    followers_agree(@rows, element.node, @layout.places[property.index])
  }

  claim if succeeds and (old self).value(element, property) == value {
    result == :nothing and @has_same_groups(old self)
  }

  claim if succeeds and (old self).value(element, property) != value {
    result == @layout.places[property.index].work
  }

  @layout.check_width(property, value)
  place = @layout.places[property.index]
  @rows.replace_own(element.node, place, value, edit @frame, proof_only(@layout))
}

// Takes back an element's own value, and returns the work that this causes. The element follows its
// parent again if the property is inherited, and otherwise has the initial value.
pub fn Styles.unset(edit self, element: Element, property: Property) -> Work {
  require @has(element), @layout.has(property)

  claim every parent: Element? {
    if @has_parent(element, parent) { @value(element, property) == @default(parent, property) }
  }

  claim @inherits(element, property) == @layout.places[property.index].is_inherited()
  claim @alters_only(old self, element, property) by {
    followers_agree(@rows, element.node, @layout.places[property.index])
  }

  claim if @value(element, property) == (old self).value(element, property) {
    result == :nothing and @has_same_groups(old self)
  } else {
    result == @layout.places[property.index].work
  }

  place = @layout.places[property.index]

  // An element that already inherits the value needn't read its parent's. Neither test is easy to
  // predict, so & joins them into one branch, where `and` would make two.
  if place.is_inherited() & (not @rows.is_own(element.node, place)) { return :nothing }

  @rows.replace_own(element.node, place, none, edit @frame, proof_only(@layout))
}

// Replaces all of an element's own values with these, of which the last for a property wins.
// Returns the most expensive work that the changed values cause. A refusal is for the first value
// that's too wide, and changes nothing.
pub fn Styles.restyle(edit self, element: Element, style: [(Property, u64)]) -> Work fails TooWide {
  require @has(element), every (property, _) in style { @layout.has(property) }

  claim fails
    == any (property, value) in style { value >= pow2(@layout.places[property.index].field.width) }
  claim if fails { identical(self, old self) }
  claim if succeeds {
    every property: Property { @has_own(element, property, last_listed(style, property)) }
  }

  claim @alters_only_heirs(old self, element)
  claim if succeeds {
    result == work_between(@layout, old @rows, element.node, @rows, element.node)
  }

  claim if @rows.has_same_values(old @rows, element.node, @layout) { @has_same_groups(old self) }

  for (property, value) in style { @layout.check_width(property, value) }
  @rows.restyle(element.node, style, @layout, edit @frame)
}

// Returns the most expensive work that's needed by any property whose values differ.
pub fn Styles.compare(self, a: Element, b: Element) -> Work {
  require @has(a), @has(b)

  claim result == work_between(@layout, @rows, a.node, @rows, b.node)

  @rows.compare(a.node, b.node, @layout)
}

// Makes an element share each of its groups that equals one of the initial values, or one that was
// joined earlier and hasn't changed since. No value changes. A good time is when it's fully styled.
pub fn Styles.join(edit self, element: Element) {
  require @has(element)

  claim @has_same_tree(old self) and @alters_no_element(old self)
  claim @is_joined(element) and @rows.shares_joined_equals() by { joined_equals_are_shared(@rows) }
  claim every other: Element {
    if (old self).is_joined(other) { @is_joined(other) }
  }

  @rows.join(element.node)
  proof still_tracking(@frame, old @rows, @rows, @layout)
}

// Joins every element, so that no two groups are equal.
pub fn Styles.join_all(edit self) {
  claim @keeps_tree(old self) and @alters_no_element(old self)
  claim @rows.has_no_equal_groups() by { joined_equals_are_shared(@rows) }

  @rows.join_all()
  proof still_tracking(@frame, old @rows, @rows, @layout)
}

// Starts to keep track of what changes. Every other call works in a frame as it does outside one.
pub fn Styles.begin_frame(edit self) fails FrameAlreadyOpen {
  claim fails == (old @frame is not none) and identical(@rows, old @rows)
  claim if fails {
    identical(self, old self)
  } else {
    @frame is some(open) and identical(open.start, @rows)
  }

  if @frame is not none { fail FrameAlreadyOpen {} }

  @frame = Frame.new(proof_only(@rows))
}

// Reports the elements that are new since the frame began, or whose values differ from then.
pub fn Styles.end_frame(edit self) -> Report fails NoOpenFrame {
  claim fails == (old @frame is none) and identical(@rows, old @rows) and @frame is none
  claim if succeeds {
    old @frame is some(open) and is_exact(result, open.start, @rows, @layout)
  }

  ended = @frame.take() else fail NoOpenFrame {}
  ended.report(@rows, @layout)
}

// Whether two elements keep this property in the very same group.
pub fn Styles.shares(self, a: Element, b: Element, property: Property) -> Bool {
  require @has(a), @has(b), @layout.has(property)

  claim result == (@group_of(a, property) == @group_of(b, property))

  slot = @layout.places[property.index].slot
  @rows.ids.get(a.node, slot) == @rows.ids.get(b.node, slot)
}

pub fn Styles.element_count(self) -> Size { @rows.tree.size }

// The number of groups in use, including those that hold the initial values.
pub fn Styles.group_count(self) -> Int {
  claim result == @rows.referenced_count()

  @rows.group_count()
}

// The number of times that a group has ever been copied.
pub fn Styles.copy_count(self) -> Size { @rows.pool.copy_count }
