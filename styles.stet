// Stores each page element's style as references to shared groups of packed fields.

pub module

import ./group
import ./layout { Place }
import ./pool { GroupId, Pool }
import ./tree { NodeId, Tree, top }

pub type Declaration = layout.Declaration
pub type DuplicateName = layout.DuplicateName
pub type Element = tree.Element
pub type Layout = layout.Layout
pub type Property = layout.Property
pub type TooWide = layout.TooWide
pub type Width = group.Width
pub type Work = layout.Work

// The styles of a page's elements. To pass it an element that has been removed is a mistake, and
// panics.
pub type Styles {
  pub readonly layout: Layout,
  tree: Tree,
  pool: Pool,

  // Each node has a row here, with a group for each of the layout's slots. The row of the tree's
  // hidden top has the initial values.
  rows: List<GroupId>,
}

pub fn Styles.new(take layout: Layout) -> Styles {
  var pool = Pool.new()
  rows = layout.slots.map(slot => pool.add(slot.initial))
  Styles { layout, tree: Tree.new(), pool, rows }
}

// Adds an element that has set nothing. It shares all of its groups.
pub fn Styles.add(edit self) -> Element {
  element = @tree.add(top)
  row = @cell(element.node, 0)
  @rows.grow_to(row + @layout.slots.size, 0)
  for slot in 0..@layout.slots.size {
    id = @rows[@cell(top, slot)]
    @pool.hold(id)
    @rows[row + slot] = id
  }

  element
}

pub fn Styles.remove(edit self, element: Element) {
  require @has(element)

  row_size = @layout.slots.size
  @tree.remove(element.node, node => {
    for id in @rows[node * row_size..][..row_size] { @pool.release(id) }
  })
}

pub fn Styles.has(self, element: Element) -> Bool { @tree.has(element) }

pub fn Styles.get(self, element: Element, property: Property) -> u64 {
  require @has(element), @layout.has(property)

  @value(element.node, @layout.places[property.index])
}

// Gives an element its own value for a property, and returns the work that this causes.
pub fn Styles.set(edit self, element: Element, property: Property, value: u64) -> Work
    fails TooWide {
  require @has(element), @layout.has(property)

  place = @layout.places[property.index]
  if value > place.field.largest() {
    fail TooWide { name: @layout.name(property), bits: place.field.width, value }
  }

  @change(element.node, place, value)
}

// Takes back an element's own value, and returns the work that this causes.
pub fn Styles.unset(edit self, element: Element, property: Property) -> Work {
  require @has(element), @layout.has(property)

  place = @layout.places[property.index]
  @change(element.node, place, @value(top, place))
}

// Whether two elements keep this property in the very same group.
pub fn Styles.shares(self, a: Element, b: Element, property: Property) -> Bool {
  require @has(a), @has(b), @layout.has(property)

  slot = @layout.places[property.index].slot
  @rows[@cell(a.node, slot)] == @rows[@cell(b.node, slot)]
}

pub fn Styles.element_count(self) -> Size { @tree.size }

// The number of groups in use, including those that hold the initial values.
pub fn Styles.group_count(self) -> Int { @pool.size() }

// The number of times that a group has ever been copied.
pub fn Styles.copy_count(self) -> Size { @pool.copy_count }

fn Styles.cell(self, node: NodeId, slot: Int) -> Int { node * @layout.slots.size + slot }

fn Styles.value(self, node: NodeId, place: Place) -> u64 {
  place.field.load(@pool.groups[@rows[@cell(node, place.slot)]])
}

fn Styles.change(edit self, node: NodeId, place: Place, value: u64) -> Work {
  if @value(node, place) == value { return :nothing }

  cell = @cell(node, place.slot)
  @rows[cell] = @pool.write(@rows[cell], place.field, value)
  place.work
}
