// Tries unusual uses of a page with two properties, as a caller would.

import sim
import stylestore { Declaration, Element, Layout, Property, Report, Styles }
import tasks
import ./small_page { describe }

data Page {
  styles: Styles,
  color: Property,
  width: Property,
  root: Element,
  names: Map<Element, Text>,
}

fn new_page() -> Page {
  var layout = Layout.new()
  color =
    layout.declare(Declaration { name: "color", bits: 24, work: :repaint, is_inherited: true })
  width = layout.declare(Declaration { name: "width", bits: 8, work: :geometry, initial: 100 })
  var styles = Styles.new(layout)
  root = styles.add()
  Page { styles, color, width, root, names: Map.of_pairs([(root, "root")]) }
}

fn Page.add(edit self, name: Str, parent: Element) -> Element {
  element = @styles.add(parent)
  @names[element] = name
  element
}

fn refusal<E: Shown>(call: fn() fails E) -> Text? {
  call() catch e { return "{e}" }
  none
}

test "each refusal says what was wrong" {
  var page = new_page(), layout = copy page.styles.layout
  again = Declaration { name: "color", bits: 1, work: :repaint, initial: 2 }
  expect refusal(() => { _ = layout.declare(again) }) == "the property color is already declared"
  expect refusal(() => { _ = page.styles.set(page.root, page.width, 256) })
    == "256 doesn't fit in the 8 bits of width"
  expect refusal(() => { _ = page.styles.move(page.root, page.root) })
    == "an element can't be moved under itself or one of its descendants"
  expect refusal(() => { _ = page.styles.end_frame() }) == "there's no open frame to end"
  page.styles.begin_frame()
  expect refusal(() => page.styles.begin_frame()) == "a frame can't begin while another is open"
}

test "a page that's copied in a frame gets a frame of its own" {
  var page = new_page()
  page.styles.begin_frame()
  _ = page.styles.set(page.root, page.color, 5)
  var twin = copy page.styles
  _ = page.styles.set(page.root, page.color, 0)
  _ = twin.set(page.root, page.width, 50)

  (original, copied) = (page.styles.end_frame(), twin.end_frame())
  expect original.element_count() == 0 and original.work == :nothing
  expect describe(copied, twin.layout, page.names)
    == ["root: geometry, color 0 to 5, width 100 to 50"]
}

test "of many kinds of change, a report has just those that weren't taken back" {
  var page = new_page(), children = Map<Int, Element>()
  for number in 1..=24 { children[number] = page.add(number.zero_pad(2), page.root) }

  page.styles.begin_frame()
  for number, child in children { _ = page.styles.set(child, page.width, u64(number % 12)) }
  for number, child in children {
    if not [1, 11, 23].has(number) { _ = page.styles.unset(child, page.width) }
  }

  _ = page.styles.set(children[23], page.color, 4)
  expect describe(page.styles.end_frame(), page.styles.layout, page.names) == [
    "01: geometry, width 100 to 1",
    "11: geometry, width 100 to 11",
    "23: geometry, color 0 to 4, width 100 to 11",
  ]
}

test "a page that shrinks in a frame still inherits, joins and reports" {
  var page = new_page()
  (a, list) = (page.add("a", page.root), page.styles.add(page.root))
  children = List.filled_by(1000, _ => page.styles.add(list))
  for at, child in children { _ = page.styles.set(child, page.color, u64(at + 1)) }
  b = children[999]

  page.styles.begin_frame()
  _ = page.styles.move(b, none)
  page.styles.remove(list)
  page.styles.join_all()
  expect page.styles.group_count() == 3

  _ = page.styles.set(page.root, page.color, 1000)
  c = page.add("c", a)
  expect page.styles.group_count() == 4

  page.styles.join_all()
  expect page.styles.group_count() == 3 and page.styles.element_count() == 4
  expect [a, b, c].all(each => page.styles.shares(page.root, each, page.color))
  expect describe(page.styles.end_frame(), page.styles.layout, page.names)
    == ["a: repaint, color 0 to 1000", "c: geometry, new", "root: repaint, color 0 to 1000"]
}

test "a snapshot that's moved into the tree keeps its values until they're unset" {
  var page = new_page()
  snapshot = page.styles.snapshot(page.root)
  child = page.styles.add(snapshot)
  _ = page.styles.set(page.root, page.color, 5)

  expect page.styles.move(snapshot, page.root) == :nothing
  expect [snapshot, child].map(each => page.styles.get(each, page.color)) == [0, 0]
  expect page.styles.unset(snapshot, page.color) == :repaint
  expect [snapshot, child].map(each => page.styles.get(each, page.color)) == [5, 5]

  page.styles.remove(snapshot)
  expect page.styles.element_count() == 1 and page.styles.group_count() == 3
}

test "asking for changes past the end of a report panics" {
  sim.allow_panics(1)
  var page = new_page()
  page.styles.begin_frame()
  _ = page.styles.add(page.root)
  report = page.styles.end_frame()
  expect report.element_count() == 1 and report.changes(0).is_empty()
  expect tasks.isolated(() => report.changes(report.element_count())) fails tasks.StopReport { .. }
}
