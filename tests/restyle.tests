// Tries `restyle` on a small page, as a caller would.

import stylestore { Element, TooWide }
import ./properties { color, cursor, size, width }
import ./small_page { Page, new_page }

// The link has set its color to 7 already, and the note its size to 20.
fn styled_page() -> Page {
  var page = new_page()
  _ = page.styles.set(page.body, color, 3)
  _ = page.styles.set(page.menu, color, 5)
  _ = page.styles.set(page.menu, width, 50)
  page
}

fn values(page: Page, element: Element) -> List<u64> {
  [color, width, size, cursor].map(each => page.styles.get(element, each))
}

test "a new style replaces the old one, and reaches the descendants that follow it" {
  var page = styled_page()
  expect page.styles.restyle(page.menu, [(size, 18), (cursor, 2)]) == :geometry
  expect values(page, page.menu) == [3, 100, 18, 2]
  expect values(page, page.item) == [3, 100, 18, 2]
  expect values(page, page.link) == [7, 100, 18, 2]
  expect values(page, page.body) == [3, 100, 16, 0]
  expect values(page, page.note) == [3, 100, 20, 0]
  expect page.styles.parent(page.menu) == page.body and page.styles.parent(page.item) == page.menu
}

test "an empty list clears an element's style" {
  var page = styled_page()
  expect page.styles.restyle(page.link, []) == :repaint
  expect values(page, page.link) == [5, 100, 16, 0]
  _ = page.styles.set(page.menu, color, 9)
  expect page.styles.get(page.link, color) == 9

  expect page.styles.restyle(page.body, []) == :repaint
  elements = [page.body, page.note, page.menu, page.item, page.link]
  expect elements.map(element => page.styles.get(element, color)) == [0, 0, 9, 9, 9]
}

test "the later of two listed values wins" {
  var page = styled_page()
  expect page.styles.restyle(page.item, [(cursor, 1), (cursor, 4)]) == :nothing
  expect values(page, page.item) == [5, 100, 16, 4]
}

test "a listed value is the element's own, even if its parent has the same" {
  var page = styled_page()
  expect page.styles.restyle(page.link, [(color, 5)]) == :repaint
  _ = page.styles.set(page.menu, color, 9)
  expect page.styles.get(page.item, color) == 9 and page.styles.get(page.link, color) == 5
}

test "a restyle is refused for the first value that's too wide, and changes nothing" {
  var page = styled_page()
  page.styles.begin_frame()
  expect page.styles.restyle(page.menu, [
    (color, 1),
    (cursor, 64),
    (size, 65536),
    (cursor, 1),
  ]) fails TooWide { name: "cursor", bits: 6, value: 64 }
  expect values(page, page.menu) == [5, 50, 16, 0]
  expect page.styles.end_frame().element_count() == 0
  _ = page.styles.set(page.body, color, 8)
  expect page.styles.get(page.menu, color) == 5

  // Nor does any of it turn up in the next restyle.
  expect page.styles.restyle(page.item, []) == :nothing
  expect values(page, page.item) == [5, 100, 16, 0]
}

test "a frame reports what a restyle changed" {
  var page = styled_page()
  page.styles.begin_frame()
  _ = page.styles.restyle(page.menu, [(color, 6)])
  expect page.describe(page.styles.end_frame())
    == ["item: repaint, color 5 to 6", "menu: geometry, color 5 to 6, width 50 to 100"]
}

test "a snapshot and its source are restyled apart" {
  var page = styled_page()
  snapshot = page.styles.snapshot(page.menu)
  expect page.styles.restyle(page.menu, [(width, 60)]) == :geometry
  expect values(page, page.menu) == [3, 60, 16, 0] and values(page, snapshot) == [5, 50, 16, 0]

  expect page.styles.restyle(snapshot, [(cursor, 1)]) == :geometry
  expect values(page, snapshot) == [0, 100, 16, 1] and values(page, page.menu) == [3, 60, 16, 0]
}

test "a restyle that ends with the same values needs no work, and copies nothing" {
  var page = styled_page()

  // This shares all of the menu's groups, so any write on the way would copy one.
  _ = page.styles.snapshot(page.menu)
  copies = page.styles.copy_count()
  expect page.styles.restyle(page.menu, [(width, 1), (color, 5), (size, 16), (width, 50)])
    == :nothing
  expect values(page, page.menu) == [5, 50, 16, 0] and page.styles.copy_count() == copies
}
