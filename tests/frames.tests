// Tries frames on a small page, as a caller would.

import stylestore {
  Declaration, Element, FrameAlreadyOpen, Layout, NoOpenFrame, Property, Report, Styles,
}

data Page {
  styles: Styles,
  color: Property,
  width: Property,
  size: Property,
  cursor: Property,
  body: Element,
  menu: Element,
  note: Element,
  item: Element,
  link: Element,
  names: Map<Element, Text>,
  groups_when_empty: Int,
}

// The body has the menu and the note, and the menu has the item and the link.
fn new_page() -> Page {
  var layout = Layout.new()
  color =
    layout.declare(Declaration { name: "color", bits: 24, work: :repaint, is_inherited: true })
  width = layout.declare(Declaration { name: "width", bits: 32, work: :geometry, initial: 100 })
  size = layout.declare(Declaration {
    name: "size",
    bits: 16,
    work: :geometry,
    is_inherited: true,
    initial: 16,
  })

  cursor =
    layout.declare(Declaration { name: "cursor", bits: 6, work: :nothing, is_inherited: true })

  var styles = Styles.new(layout)
  groups_when_empty = styles.group_count()
  body = styles.add()
  (menu, note) = (styles.add(body), styles.add(body))
  (item, link) = (styles.add(menu), styles.add(menu))
  _ = styles.set(link, color, 7)
  _ = styles.set(note, size, 20)

  var names = Map<Element, Text>()
  for at, name in ["body", "menu", "note", "item", "link"] {
    names[[body, menu, note, item, link][at]] = name
  }

  Page {
    styles,
    color,
    width,
    size,
    cursor,
    body,
    menu,
    note,
    item,
    link,
    names,
    groups_when_empty,
  }
}

fn Page.add(edit self, name: Str, parent: Element) -> Element {
  element = @styles.add(parent)
  @names[element] = name
  element
}

// A line for each entry. They're sorted, since a report may have any order.
fn Page.describe(self, report: Report) -> List<Text> {
  var lines = List<Text>()
  for entry in report.entries {
    lines.push(
      "{@names[entry.element]}{if entry.is_new { " is new" } else { "" }}: {entry.work.name}"
    )
  }

  expect report.element_count() == lines.size
  lines.sorted()
}

test "one frame is open at a time, and a refusal doesn't disturb it" {
  var page = new_page()
  expect page.styles.end_frame() fails NoOpenFrame {}
  page.styles.begin_frame()
  _ = page.add("badge", page.note)
  expect page.styles.begin_frame() fails FrameAlreadyOpen {}
  report = page.styles.end_frame()
  expect page.describe(report) == ["badge is new: geometry"] and report.work == :geometry
  expect page.styles.end_frame() fails NoOpenFrame {}

  page.styles.begin_frame()
  empty = page.styles.end_frame()
  expect empty.element_count() == 0 and empty.work == :nothing
}

test "an element that takes the place of a removed one is new, and one that's gone isn't listed" {
  var page = new_page()
  page.styles.begin_frame()
  page.styles.remove(page.item)
  badge = page.add("badge", page.menu)
  page.styles.remove(page.add("tip", badge))
  page.styles.remove(page.link)
  expect page.describe(page.styles.end_frame()) == ["badge is new: geometry"]
}
