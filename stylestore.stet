// Stores each page element's style as references to shared groups of packed fields.

pub module

import ./group { GroupId, bits_per_word, differ_under }
import ./layout { Place }
import ./pool { Pool }
import ./tree { NodeId, Tree, top }

pub type Declaration = layout.Declaration
pub type DuplicateName = layout.DuplicateName
pub type Element = tree.Element
pub type Layout = layout.Layout
pub type OwnAncestor = tree.OwnAncestor
pub type Property = layout.Property
pub type TooWide = layout.TooWide
pub type Width = group.Width
pub type Work = layout.Work

// The styles of a page's elements. To pass it an element that has been removed is a mistake, and
// panics.
pub type Styles {
  pub readonly layout: Layout,
  tree: Tree,
  pool: Pool,

  // Each node has a row here, with a group for each of the layout's slots. The row of the tree's
  // hidden top has the initial values.
  rows: List<GroupId>,

  // Each node has a bit here for each inherited property, which is set if the value is its own.
  // These aren't in the groups, where claiming a value that's already there would force a copy.
  own_bits: List<u64>,
  own_words_per_node: Size,
}

pub fn Styles.new(take layout: Layout) -> Styles {
  var pool = Pool.new()
  rows = layout.slots.map(slot => pool.add_permanent(slot.initial))
  own_words_per_node = layout.inherited.size.ceil_div(bits_per_word)
  own_bits = List.filled(own_words_per_node, u64(0))
  Styles { layout, tree: Tree.new(), pool, rows, own_bits, own_words_per_node }
}

// Adds an element that has set nothing. It shares its inherited groups with its parent, and the
// rest with the initial values.
pub fn Styles.add(edit self, parent: Element? = none) -> Element {
  require parent is not some(known) or @has(known)

  parent_node = parent?.node else top
  @add_under(parent_node, inherited_from: parent_node, others_from: top, own_word: 0)
}

// Adds an element that has no parent, and whose own values are all that this one has now. It shares
// every group. Compare the two after some changes to learn what they cost, and then remove it.
pub fn Styles.snapshot(edit self, element: Element) -> Element {
  require @has(element)

  @add_under(
    top,
    inherited_from: element.node,
    others_from: element.node,
    own_word: u64.max_value(),
  )
}

// Removes an element and all of its descendants.
pub fn Styles.remove(edit self, element: Element) {
  require @has(element)

  row_size = @layout.slots.size
  @tree.remove(element.node, nodes => {
    for node in nodes {
      for id in @rows[node * row_size..][..row_size] { @pool.release(id) }
    }
  })
}

// Gives an element a new parent, or none. It keeps its own values and its descendants, and inherits
// the rest afresh. Returns the most expensive work that the changed values cause.
pub fn Styles.move(edit self, element: Element, parent: Element?) -> Work fails OwnAncestor {
  require @has(element), parent is not some(known) or @has(known)

  parent_node = parent?.node else top
  @tree.move(element.node, parent_node)

  var work = Work.nothing
  for index in 0..@layout.inherited.size {
    if @is_own(element.node, u32(index)) { continue }
    place = @layout.inherited[index]
    work = work.costlier(@change(element.node, place, @value(parent_node, place)))
  }

  work
}

pub fn Styles.has(self, element: Element) -> Bool { @tree.has(element) }

pub fn Styles.parent(self, element: Element) -> Element? {
  require @has(element)

  node = @tree.parent(element.node)
  if node == top { none } else { @tree.element(node) }
}

pub fn Styles.get(self, element: Element, property: Property) -> u64 {
  require @has(element), @layout.has(property)

  @value(element.node, @layout.places[property.index])
}

// Gives an element its own value for a property, and returns the work that this causes. If the
// property is inherited, the descendants that follow the element get the value too.
pub fn Styles.set(edit self, element: Element, property: Property, value: u64) -> Work
    fails TooWide {
  require @has(element), @layout.has(property)

  claim fails == (value > @layout.places[property.index].field.largest())
  claim if fails { identical(self, old self) }
  claim if succeeds and (old self).get(element, property) == value {
    result == :nothing and @has_same_groups(old self)
  }

  claim if succeeds and (old self).get(element, property) != value {
    result == @layout.places[property.index].work
  }

  place = @layout.places[property.index]
  if value > place.field.largest() {
    fail TooWide { name: @layout.name(property), bits: place.field.width, value }
  }

  @mark_own(element.node, place, true)
  @change(element.node, place, value)
}

// Takes back an element's own value, and returns the work that this causes. The element follows its
// parent again if the property is inherited, and otherwise has the initial value.
pub fn Styles.unset(edit self, element: Element, property: Property) -> Work {
  require @has(element), @layout.has(property)

  place = @layout.places[property.index]
  source = if place.inherited_index is none { top } else { @tree.parent(element.node) }
  @mark_own(element.node, place, false)
  @change(element.node, place, @value(source, place))
}

// Returns the most expensive work that's needed by any property whose values differ.
pub fn Styles.compare(self, a: Element, b: Element) -> Work {
  require @has(a), @has(b)

  var work = Work.nothing
  (row_a, row_b) = (@row(a.node), @row(b.node))
  for index, slot in @layout.slots {
    if row_a[index] == row_b[index] { continue }
    (words_a, words_b) = (@pool.groups[row_a[index]], @pool.groups[row_b[index]])
    if differ_under(slot.geometry_mask, words_a, words_b) { return :geometry }
    if differ_under(slot.repaint_mask, words_a, words_b) { work = :repaint }
  }

  work
}

// Makes an element share each of its groups that equals one of the initial values, or one that was
// joined earlier and hasn't changed since. No value changes. A good time is when it's fully styled.
pub fn Styles.join(edit self, element: Element) {
  require @has(element)

  @join_row(element.node)
}

// Joins every element, so that no two groups are equal.
pub fn Styles.join_all(edit self) { @pool.join_all(edit @rows) }

// Whether two elements keep this property in the very same group.
pub fn Styles.shares(self, a: Element, b: Element, property: Property) -> Bool {
  require @has(a), @has(b), @layout.has(property)

  slot = @layout.places[property.index].slot
  @rows[@cell(a.node, slot)] == @rows[@cell(b.node, slot)]
}

pub fn Styles.element_count(self) -> Size { @tree.size }

// The number of groups in use, including those that hold the initial values.
pub fn Styles.group_count(self) -> Int { @pool.size() }

// The number of times that a group has ever been copied.
pub fn Styles.copy_count(self) -> Size { @pool.copy_count }

// No group has been copied, changed or freed, and each element refers to the same ones.
spec fn Styles.has_same_groups(self, before: Styles) -> Bool {
  identical(@pool, before.pool) and identical(@rows, before.rows)
}

fn Styles.cell(self, node: NodeId, slot: Int) -> Int { node * @layout.slots.size + slot }

fn Styles.row(self, node: NodeId) -> [GroupId] { @rows[@cell(node, 0)..][..@layout.slots.size] }

fn Styles.value(self, node: NodeId, place: Place) -> u64 {
  place.field.load(@pool.groups[@rows[@cell(node, place.slot)]])
}

// Adds an element that shares the groups of two nodes. Each word of its own bits starts as
// own_word.
fn Styles.add_under(
  edit self,
  parent: NodeId,
  inherited_from: NodeId,
  others_from: NodeId,
  own_word: u64,
) -> Element {
  element = @tree.add(parent)
  row = @cell(element.node, 0)
  @rows.grow_to(row + @layout.slots.size, 0)
  for index, slot in @layout.slots {
    id = @rows[@cell(if slot.is_inherited { inherited_from } else { others_from }, index)]
    @pool.hold(id)
    @rows[row + index] = id
  }

  own_row = element.node * @own_words_per_node
  @own_bits.grow_to(own_row + @own_words_per_node, 0)
  @own_bits[own_row..][..@own_words_per_node].fill(own_word)
  element
}

fn Styles.join_row(edit self, node: NodeId) {
  row = @cell(node, 0)
  for edit id in @rows[row..][..@layout.slots.size] { id = @pool.join(id) }
}

fn Styles.change(edit self, node: NodeId, place: Place, value: u64) -> Work {
  claim if (old self).value(node, place) == value {
    result == :nothing and identical(self, old self)
  } else {
    result == place.work
  }

  if @value(node, place) == value { return :nothing }

  if place.inherited_index is some(index) and @tree.has_children(node) {
    @pass_down(node, place, index, value)
  } else {
    cell = @cell(node, place.slot)
    @rows[cell] = @pool.write(@rows[cell], place.field, value)
  }

  place.work
}

// Writes to a node and to the descendants that follow it. One that has its own value shields all
// that's below it.
fn Styles.pass_down(edit self, root: NodeId, place: Place, inherited_index: u32, value: u64) {
  var followers: List<NodeId> = [root]
  (word, mask) = @own_bit(top, inherited_index)
  @tree.walk(root, node => {
    follows = @own_bits[node * @own_words_per_node + word] & mask == 0
    if follows { followers.push(node) }
    follows
  })

  for node in followers {
    cell = @cell(node, place.slot)
    @rows[cell] = @pool.write_in_wave(@rows[cell], place.field, value)
  }

  @pool.end_wave()
}

// The index of a word in own_bits, and the mask of a bit in that word.
fn Styles.own_bit(self, node: NodeId, inherited_index: u32) -> (Int, u64) {
  word = node * @own_words_per_node + inherited_index / bits_per_word
  (word, u64(1) << (inherited_index % bits_per_word))
}

fn Styles.is_own(self, node: NodeId, inherited_index: u32) -> Bool {
  (word, mask) = @own_bit(node, inherited_index)
  @own_bits[word] & mask != 0
}

fn Styles.mark_own(edit self, node: NodeId, place: Place, is_own: Bool) {
  (word, mask) = @own_bit(node, place.inherited_index else return)
  if is_own { @own_bits[word] |= mask } else { @own_bits[word] &= ~mask }
}
