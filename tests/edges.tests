// The claims are about calls that return, so a bad index or an endless loop would break none of
// them. These tests make every call at the sizes where words, tiles and batches end.

import stylestore { Declaration, Element, Layout, Property, Styles, ValueChange }

data Page { styles: Styles, properties: List<Property>, root: Element }

// Each property is inherited, and has a group to itself.
fn new_page(property_count: Int) -> Page {
  var layout = Layout.new()
  properties = List.filled_by(property_count, index => {
    layout.declare(Declaration {
      name: "{index}",
      bits: 64,
      work: :repaint,
      is_inherited: true,
      family: "{index}",
    })
  })

  var styles = Styles.new(layout)
  root = styles.add()
  Page { styles, properties, root }
}

fn Page.set_all(edit self, element: Element, value: u64) {
  for property in @properties { _ = @styles.set(element, property, value) }
}

fn Page.has_all(self, element: Element, value: u64) -> Bool {
  @properties.all(property => @styles.get(element, property) == value)
}

test "every call works when the groups or the marks just fill a word, or just don't" {
  var page = new_page(each(1, 63, 64, 65, 127, 128, 129))
  last = page.properties[page.properties.size - 1]
  child = page.styles.add(page.root)
  page.set_all(page.root, 7)

  before = page.styles.snapshot(child)
  expect page.styles.set(child, last, 8) == :repaint
  expect page.styles.compare(before, child) == :repaint and page.has_all(before, 7)
  expect page.styles.unset(child, last) == :repaint
  expect page.styles.compare(before, child) == :nothing

  page.styles.join(page.root)
  page.styles.join(child)
  expect page.properties.all(property => page.styles.shares(page.root, child, property))
  expect page.styles.move(child, none) == :repaint and page.has_all(child, 0)

  page.styles.join_all()
  expect page.styles.group_count() == 2 and page.has_all(page.root, 7)
  for element in [page.root, child, before] { page.styles.remove(element) }
  expect page.styles.group_count() == 1
}

test "a restyle drops every own value when the marks just fill a word, or just don't" {
  var page = new_page(each(0, 1, 63, 64, 65, 127, 128, 129))
  child = page.styles.add(page.root)
  _ = page.styles.restyle(child, page.properties.map(property => (property, u64.max_value())))
  snapshot = page.styles.snapshot(child)
  _ = page.styles.restyle(snapshot, [])
  expect page.has_all(child, u64.max_value()) and page.has_all(snapshot, 0)

  _ = page.styles.restyle(child, [])
  _ = page.styles.move(snapshot, child)
  page.set_all(page.root, 7)
  expect page.has_all(child, 7) and page.has_all(snapshot, 7)
}

// With the root and the hidden top, 62 descendants fill a tile. The largest page frees its groups
// in several batches.
test "a change reaches the last element of a wide or a deep page, and removing it frees them all" {
  (count, is_deep) = (each(61, 62, 63, 126, 127, 1100), each(true, false))
  var page = new_page(2), descendants = List<Element>()
  for _ in 0..count {
    parent = if is_deep { descendants.last() else page.root } else { page.root }
    element = page.styles.add(parent)

    // This leaves it following its parent, but with private groups.
    page.set_all(element, 1)
    for property in page.properties { _ = page.styles.unset(element, property) }
    descendants.push(element)
  }

  expect page.styles.group_count() == 1 + 2 * count
  if each(true, false) { page.styles.join_all() }

  stranger = page.styles.add()
  page.set_all(page.root, 7)
  expect descendants.all(element => page.has_all(element, 7)) and page.has_all(stranger, 0)

  page.styles.remove(page.root)
  expect page.styles.element_count() == 1 and page.styles.group_count() == 1
}

test "a change reaches the end of a chain in which each parent is newer than its child" {
  var page = new_page(1)
  deepest = page.root
  for _ in 0..1000 {
    parent = page.styles.add()
    expect page.styles.move(page.root, parent) == :nothing
    page.root = parent
  }

  page.set_all(page.root, 7)
  expect page.has_all(deepest, 7) and page.styles.copy_count() == 1
}

test "a report reaches the last element of a tile or a block, and the last property of a word" {
  (count, is_deep) = (each(61, 62, 63, 126, 127, 510, 511), each(true, false))
  var page = new_page(each(1, 65)), elements: List<Element> = [page.root]
  for at in 0..count {
    elements.push(page.styles.add(elements[if is_deep { at } else { 0 }]))
  }

  page.styles.begin_frame()
  page.set_all(page.root, u64.max_value())

  // Each ends with a value that no other has.
  for at, element in elements { page.set_all(element, u64.max_value() - u64(at)) }
  report = page.styles.end_frame()
  expect report.element_count() == elements.size
  for index, entry in report.entries {
    at = elements.find(entry.element) else panic("it isn't on the page")
    after = u64.max_value() - u64(at)
    expect report.changes(index)
      == page.properties.map(property => ValueChange { property, before: 0, after })
  }
}
