// No claim says how long a call takes. These tests make a few calls for each element of a large
// page, so they'd run into a test's limit on steps if each call went through the whole page.

import random
import stylestore { Declaration, Element, Layout, Property, Styles }

const page_size = 200_000

test "a deep page can be built by making each element and then appending it" {
  var styles = Styles.new(Layout.new())
  root = styles.add()
  var deepest = root
  for _ in 0..page_size {
    element = styles.add()
    expect styles.move(element, deepest) == :nothing
    deepest = element
  }

  styles.remove(root)
  expect styles.element_count() == 0
}

type Order = downward | upward | shuffled

fn Order.indexes(self) -> List<Int> {
  var indexes = List.filled_by(page_size, index => index), rng = random.new(1)
  match self {
    :downward => {}
    :upward => indexes.reverse()
    :shuffled => rng.shuffle(edit indexes)
  }

  indexes
}

// With one child each, the page is a single chain.
fn parent_for(index: Int, elements: [Element], children_each: Int) -> Element? {
  if index == 0 { none } else { elements[(index - 1) / children_each] }
}

test "a page of any shape can be put together from small pieces, in any order" {
  (children_each, piece_size) = (each(1, 2, page_size), each(1, 2))
  var styles = Styles.new(Layout.new()), elements = List<Element>()
  for index in 0..page_size {
    is_loose = index % piece_size == 0
    elements.push(
      styles.add(if is_loose { none } else { parent_for(index, elements, children_each) })
    )
  }

  for index in each(Order.all).indexes() {
    if styles.parent(elements[index]) is none {
      _ = styles.move(elements[index], parent_for(index, elements, children_each))
    }
  }

  styles.remove(elements[0])
  expect styles.element_count() == 0
}

fn color_and_width() -> (Layout, Property, Property) {
  var layout = Layout.new()
  color =
    layout.declare(Declaration { name: "color", bits: 24, work: :repaint, is_inherited: true })
  width = layout.declare(Declaration { name: "width", bits: 32, work: :geometry })
  (layout, color, width)
}

fn add_page(edit styles: Styles, children_each: Int) -> List<Element> {
  var elements = List<Element>()
  for index in 0..page_size {
    elements.push(styles.add(parent_for(index, elements, children_each)))
  }

  elements
}

test "a call that concerns one element is quick wherever that element is" {
  children_each = each(1, page_size)
  (layout, color, width) = color_and_width()
  var styles = Styles.new(layout)
  elements = add_page(edit styles, children_each)
  for index, element in elements {
    before = styles.snapshot(element)
    expect styles.set(element, color, 0) == :nothing and styles.unset(element, color) == :nothing
    expect styles.set(element, width, u64(index + 1)) == :geometry
    expect styles.restyle(element, [(color, 0), (width, u64(index + 2))]) == :geometry
    expect styles.restyle(element, [(width, u64(index + 1))]) == :geometry
    styles.join(element)
    expect styles.move(element, styles.parent(element)) == :nothing
    expect styles.compare(before, element) == :geometry
    styles.remove(before)
  }

  for element in reverse elements { styles.remove(element) }
  expect styles.group_count() == 1
}

test "a restyle that keeps an inherited value doesn't visit the descendants" {
  (layout, color, _) = color_and_width()
  var styles = Styles.new(layout)
  root = styles.add()
  _ = styles.set(root, color, 5)
  for _ in 0..page_size {
    _ = styles.add(root)
    expect styles.restyle(root, [(color, 1), (color, 5)]) == :nothing
  }
}

test "a frame takes time for what it touches, and not for the page or for earlier frames" {
  children_each = each(1, page_size)
  (layout, color, width) = color_and_width()
  var styles = Styles.new(layout)
  styles.begin_frame()
  elements = add_page(edit styles, children_each)
  expect styles.end_frame().element_count() == page_size
  for index in 0..page_size by 4 {
    styles.begin_frame()
    expect styles.end_frame().element_count() == 0

    styles.begin_frame()
    _ = styles.set(elements[index], width, 1)
    _ = styles.set(elements[page_size - 1], color, u64(index + 1))
    expect styles.end_frame().element_count() == 2
  }
}
