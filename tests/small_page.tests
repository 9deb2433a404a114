// A page of five elements, for the tests that act as a caller would.

import stylestore { Element, Layout, Report, Styles }
import ./properties { color, size, usual_layout }

pub data Page {
  styles: Styles,
  body: Element,
  menu: Element,
  note: Element,
  item: Element,
  link: Element,
  names: Map<Element, Text>,
  groups_when_empty: Int,
}

// The body has the menu and the note, and the menu has the item and the link.
pub fn new_page() -> Page {
  var styles = Styles.new(usual_layout)
  groups_when_empty = styles.group_count()
  body = styles.add()
  (menu, note) = (styles.add(body), styles.add(body))
  (item, link) = (styles.add(menu), styles.add(menu))
  _ = styles.set(link, color, 7)
  _ = styles.set(note, size, 20)

  var names = Map<Element, Text>()
  for at, name in ["body", "menu", "note", "item", "link"] {
    names[[body, menu, note, item, link][at]] = name
  }

  Page { styles, body, menu, note, item, link, names, groups_when_empty }
}

pub fn Page.add(edit self, name: Str, parent: Element) -> Element {
  element = @styles.add(parent)
  @names[element] = name
  element
}

pub fn Page.describe(self, report: Report) -> List<Text> {
  describe(report, @styles.layout, @names)
}

// A line for each entry. They're sorted, since a report may have any order.
pub fn describe(report: Report, layout: Layout, names: Map<Element, Text>) -> List<Text> {
  var lines = List<Text>()
  for index, entry in report.entries {
    var line = "{names[entry.element]}: {entry.work.name}"
    if entry.is_new { line.add(", new") }
    for change in report.changes(index) {
      line.add(", {layout.name(change.property)} {change.before} to {change.after}")
    }

    lines.push(line)
  }

  expect report.element_count() == lines.size
  lines.sorted()
}
