// Tries frames on a small page, as a caller would.

import stylestore { FrameAlreadyOpen, NoOpenFrame, OwnAncestor, TooWide }
import ./properties { color, cursor, size, width }
import ./small_page { new_page }

test "one frame is open at a time, and a refusal doesn't disturb it" {
  var page = new_page()
  expect page.styles.end_frame() fails NoOpenFrame {}
  page.styles.begin_frame()
  _ = page.add("badge", page.note)
  expect page.styles.begin_frame() fails FrameAlreadyOpen {}
  report = page.styles.end_frame()
  expect page.describe(report) == ["badge: geometry, new"] and report.work == :geometry
  expect page.styles.end_frame() fails NoOpenFrame {}

  page.styles.begin_frame()
  empty = page.styles.end_frame()
  expect empty.element_count() == 0 and empty.work == :nothing
}

test "an element that takes the place of a removed one is new, and one that's gone isn't listed" {
  var page = new_page()
  page.styles.begin_frame()
  _ = page.styles.set(page.item, width, 50)
  _ = page.styles.set(page.link, width, 50)
  page.styles.remove(page.item)
  badge = page.add("badge", page.menu)
  page.styles.remove(page.add("tip", badge))
  page.styles.remove(page.link)
  expect page.describe(page.styles.end_frame()) == ["badge: geometry, new"]
}

test "an inherited change is reported for each element that it reaches" {
  var page = new_page()
  page.styles.begin_frame()
  _ = page.styles.set(page.body, color, 5)
  _ = page.styles.set(page.menu, size, 18)
  report = page.styles.end_frame()
  expect report.element_count() == 5 and report.work == :geometry
  expect page.describe(report) == [
    "body: repaint, color 0 to 5",
    "item: geometry, color 0 to 5, size 16 to 18",
    "link: geometry, size 16 to 18",
    "menu: geometry, color 0 to 5, size 16 to 18",
    "note: repaint, color 0 to 5",
  ]
}

test "only the net change is reported, even if it needs no work" {
  var page = new_page()
  page.styles.begin_frame()
  _ = page.styles.set(page.body, size, 30)
  _ = page.styles.set(page.item, width, 50)
  _ = page.styles.set(page.menu, cursor, 1)
  _ = page.styles.set(page.menu, cursor, 2)
  _ = page.styles.unset(page.body, size)
  _ = page.styles.set(page.item, width, 100)
  report = page.styles.end_frame()
  expect report.work == :nothing
  expect page.describe(report) == [
    "item: nothing, cursor 0 to 2",
    "link: nothing, cursor 0 to 2",
    "menu: nothing, cursor 0 to 2",
  ]
}

test "a value that's caught on the way is reported" {
  var page = new_page()
  page.styles.begin_frame()
  _ = page.styles.set(page.body, color, 5)
  _ = page.styles.set(page.menu, color, 5)
  _ = page.styles.unset(page.body, color)
  expect page.describe(page.styles.end_frame())
    == ["item: repaint, color 0 to 5", "menu: repaint, color 0 to 5"]
}

test "a move is reported by the values that it changes, and a report never changes" {
  var page = new_page()
  page.styles.begin_frame()
  _ = page.styles.move(page.menu, page.note)
  first = page.styles.end_frame()
  expected = ["item", "link", "menu"].map(name => "{name}: geometry, size 16 to 20")
  expect page.describe(first) == expected

  page.styles.begin_frame()
  _ = page.styles.move(page.menu, page.body)
  _ = page.styles.move(page.menu, page.note)
  _ = page.styles.move(page.item, page.link)
  expect page.describe(page.styles.end_frame()) == ["item: repaint, color 0 to 7"]

  page.styles.remove(page.body)
  expect page.describe(first) == expected and first.work == :geometry
}

test "an element that's moved under a new one, and outlives its parents, keeps its old values" {
  var page = new_page()
  page.styles.begin_frame()
  badge = page.add("badge", page.note)
  _ = page.styles.move(page.item, badge)
  _ = page.styles.set(badge, color, 3)
  _ = page.styles.move(page.link, none)
  page.styles.remove(page.menu)
  expect page.describe(page.styles.end_frame())
    == ["badge: geometry, new", "item: geometry, color 0 to 3, size 16 to 20"]
}

test "an element or a snapshot is new in just the frame that added it" {
  var page = new_page()
  page.styles.begin_frame()
  _ = page.styles.set(page.menu, color, 9)
  page.styles.remove(page.menu)
  badge = page.add("badge", page.note)
  _ = page.styles.set(badge, width, 40)
  page.styles.remove(page.add("tip", badge))
  snapshot = page.styles.snapshot(page.note)
  page.names[snapshot] = "snapshot"
  expect page.describe(page.styles.end_frame())
    == ["badge: geometry, new", "snapshot: geometry, new"]

  page.styles.begin_frame()
  _ = page.styles.set(page.note, size, 21)
  expect page.describe(page.styles.end_frame())
    == ["badge: geometry, size 20 to 21", "note: geometry, size 20 to 21"]
}

test "quiet calls and refusals report nothing, and copy nothing" {
  var page = new_page()
  expect page.styles.end_frame() fails NoOpenFrame {}
  copies = page.styles.copy_count()
  page.styles.begin_frame()
  _ = page.styles.set(page.item, color, 0)
  _ = page.styles.set(page.link, color, 7)
  expect page.styles.set(page.body, cursor, 64) fails TooWide { .. }
  expect page.styles.move(page.body, page.item) fails OwnAncestor {}
  page.styles.join_all()
  report = page.styles.end_frame()
  expect report.element_count() == 0 and report.work == :nothing
  expect page.styles.copy_count() == copies

  page.styles.begin_frame()
  _ = page.styles.set(page.note, width, 1)
  expect page.styles.begin_frame() fails FrameAlreadyOpen {}
  expect page.describe(page.styles.end_frame()) == ["note: geometry, width 100 to 1"]
}

test "joining doesn't confuse a frame, and its report keeps no group in use" {
  var page = new_page()
  page.styles.begin_frame()
  _ = page.styles.set(page.item, width, 50)
  _ = page.styles.set(page.note, width, 50)
  _ = page.styles.unset(page.link, color)
  page.styles.join_all()
  _ = page.styles.set(page.note, width, 100)
  report = page.styles.end_frame()

  page.styles.remove(page.body)
  expect page.styles.group_count() == page.groups_when_empty
  expect page.describe(report) == ["item: geometry, width 100 to 50", "link: repaint, color 7 to 0"]
}

test "neighbors that get the same write are each reported with their own values" {
  var page = new_page()
  (a, b) = (page.add("a", page.body), page.add("b", page.body))
  (c, d) = (page.add("c", page.body), page.add("d", page.body))
  _ = page.styles.set(b, color, 3)

  page.styles.begin_frame()
  for element in [d, a, c, b] { _ = page.styles.set(element, color, 7) }
  _ = page.styles.set(c, color, 0)
  page.styles.remove(d)
  _ = page.styles.set(page.add("e", page.body), color, 7)
  expect page.describe(page.styles.end_frame())
    == ["a: repaint, color 0 to 7", "b: repaint, color 3 to 7", "e: geometry, new"]
}
