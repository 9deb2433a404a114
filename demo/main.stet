// Styles a menu of a thousand items, and asks what a few changes to it would cost a browser.

import stylestore { Declaration, Element, Layout, Property, Styles }

const red = 0xff_00_00
const pointer = 1

fn report_change(
  edit styles: Styles,
  watched: Element,
  changed: Element,
  property: Property,
  value: u64,
) {
  before = styles.snapshot(watched)
  _ = styles.set(changed, property, value)
  Console.print(
    "The menu's {styles.layout.name(property)} changed. An item needs: {styles.compare(before, watched).name}"
  )
  styles.remove(before)
}

fn main() {
  var layout = Layout.new()
  color =
    layout.declare(Declaration { name: "color", bits: 24, work: :repaint, is_inherited: true })
  font_size = layout.declare(Declaration {
    name: "font-size",
    bits: 16,
    work: :geometry,
    is_inherited: true,
    initial: 16,
  })

  cursor =
    layout.declare(Declaration { name: "cursor", bits: 6, work: :nothing, is_inherited: true })
  padding = layout.declare(Declaration { name: "padding", bits: 16, work: :geometry })

  var styles = Styles.new(layout)
  menu = styles.add()
  items = List.filled_by(1000, _ => styles.add(menu))
  Console.print("Groups for {styles.element_count()} new elements: {styles.group_count()}")

  for item in items { _ = styles.set(item, padding, 0) }
  Console.print("After setting the padding that they had: {styles.group_count()}")
  for item in items { _ = styles.set(item, padding, 8) }
  Console.print("After setting another: {styles.group_count()}")
  styles.join_all()
  Console.print("After joining: {styles.group_count()}")

  for (property, value) in [(cursor, pointer), (color, red), (font_size, 20), (padding, 12)] {
    report_change(edit styles, watched: items[0], changed: menu, property, u64(value))
  }
}
