import sim
import tasks

data Page {
  styles: Styles,
  color: Property,
  font_size: Property,
  cursor: Property,
  width: Property,
  background: Property,
}

fn new_page() -> Page {
  var sheet = Layout.new()
  color = sheet.declare(Declaration { name: "color", bits: 24, work: :repaint, is_inherited: true })
  font_size = sheet.declare(Declaration {
    name: "font-size",
    bits: 16,
    work: :geometry,
    is_inherited: true,
    initial: 16,
  })

  cursor =
    sheet.declare(Declaration { name: "cursor", bits: 5, work: :nothing, is_inherited: true })
  width = sheet.declare(Declaration { name: "width", bits: 32, work: :geometry, initial: 100 })
  background = sheet.declare(Declaration { name: "background", bits: 32, work: :repaint })
  Page { styles: Styles.new(sheet), color, font_size, cursor, width, background }
}

test "elements share a group until one of them changes it" {
  var page = new_page()
  a = page.styles.add()
  b = page.styles.add()
  expect page.styles.set(a, page.width, 100) == :nothing
  expect page.styles.shares(a, b, page.width) and page.styles.copy_count() == 0

  expect page.styles.set(a, page.width, 300) == :geometry
  expect page.styles.get(a, page.width) == 300 and page.styles.get(b, page.width) == 100
  expect not page.styles.shares(a, b, page.width) and page.styles.shares(a, b, page.color)

  // The group is private now, so these don't copy it again.
  expect page.styles.set(a, page.background, 1) == :repaint
  expect page.styles.unset(a, page.width) == :geometry
  expect page.styles.get(a, page.width) == 100 and page.styles.copy_count() == 1
}

test "a value that's too wide is refused, and changes nothing" {
  var page = new_page()
  parent = page.styles.add()
  a = page.styles.add(parent)
  expect page.styles.set(a, page.cursor, 32) fails TooWide { name: "cursor", bits: 5, value: 32 }
  expect page.styles.get(a, page.cursor) == 0 and page.styles.copy_count() == 0
  expect page.styles.shares(a, parent, page.cursor)

  // It still follows its parent.
  _ = page.styles.set(parent, page.cursor, 31)
  expect page.styles.get(a, page.cursor) == 31
}

test "a new element gets nothing from the removed one that it replaces" {
  var page = new_page()
  first = page.styles.add()
  _ = page.styles.set(first, page.width, 300)
  page.styles.remove(first)
  expect page.styles.group_count() == 2 and page.styles.element_count() == 0

  second = page.styles.add()
  expect page.styles.get(second, page.width) == 100 and not page.styles.has(first)
}

test "a layout may have no properties" {
  var empty = Styles.new(Layout.new())
  empty.remove(empty.add())
  expect empty.group_count() == 0
}

test "descendants follow an inherited property, and no other" {
  var page = new_page()
  body = page.styles.add()
  _ = page.styles.set(body, page.font_size, 20)
  _ = page.styles.set(body, page.width, 800)
  list = page.styles.add(body)
  item = page.styles.add(list)
  aside = page.styles.add(body)
  expect page.styles.parent(item) == list and page.styles.parent(body) is none
  expect page.styles.get(item, page.font_size) == 20 and page.styles.get(item, page.width) == 100

  _ = page.styles.set(list, page.color, 5)
  _ = page.styles.set(list, page.background, 6)
  expect [body, list, item, aside].map(each => page.styles.get(each, page.color)) == [0, 5, 5, 0]
  expect page.styles.get(item, page.background) == 0
}

test "setting the value that's inherited copies nothing, but stops following the parent" {
  var page = new_page()
  body = page.styles.add()
  link = page.styles.add(body)
  text = page.styles.add(link)
  expect page.styles.set(link, page.color, 0) == :nothing and page.styles.copy_count() == 0

  _ = page.styles.set(body, page.color, 5)
  expect page.styles.get(link, page.color) == 0 and page.styles.get(text, page.color) == 0

  expect page.styles.unset(link, page.color) == :repaint
  expect page.styles.get(link, page.color) == 5 and page.styles.get(text, page.color) == 5
}

test "a change that a thousand descendants inherit copies one group" {
  var page = new_page()
  body = page.styles.add()
  var deepest = body
  for _ in 0..500 {
    _ = page.styles.add(deepest)
    deepest = page.styles.add(deepest)
  }

  _ = page.styles.set(body, page.color, 5)
  expect page.styles.shares(body, deepest, page.color) and page.styles.copy_count() == 1

  page.styles.remove(body)
  expect not page.styles.has(deepest) and page.styles.group_count() == 2
}

test "a comparison with a snapshot gives the most expensive work that's still needed" {
  var page = new_page()
  body = page.styles.add()
  item = page.styles.add(body)
  before = page.styles.snapshot(item)
  expect page.styles.copy_count() == 0

  _ = page.styles.set(item, page.cursor, 3)
  expect page.styles.compare(before, item) == :nothing
  _ = page.styles.set(body, page.color, 5)
  expect page.styles.compare(before, item) == :repaint
  _ = page.styles.set(item, page.width, 7)
  expect page.styles.compare(before, item) == :geometry
  _ = page.styles.set(item, page.width, 100)
  expect page.styles.compare(before, item) == :repaint
}

// Its neighbors need other kinds of work, so a mask that's off by one bit gets a wrong answer.
test "a change to any one bit needs exactly its property's work" {
  var sheet = Layout.new(), declared = List<(Property, Declaration)>()
  for bits in 1..=64 {
    declaration = Declaration { name: "{bits}", bits: Width(bits), work: Work.all[bits % 3] }
    declared.push((sheet.declare(declaration), declaration))
  }

  var styles = Styles.new(sheet)
  (plain, changed) = (styles.add(), styles.add())
  for (property, declaration) in declared {
    for bit in 0..declaration.bits {
      _ = styles.set(changed, property, u64(1) << bit)
      expect styles.compare(plain, changed) == declaration.work
    }

    _ = styles.unset(changed, property)
  }
}

test "equal groups are joined, and a later write parts them again" {
  var page = new_page()
  (a, b) = (page.styles.add(), page.styles.add())
  for element in [a, b] { _ = page.styles.set(element, page.width, 300) }
  expect page.styles.group_count() == 4

  if each(true, false) {
    page.styles.join_all()
  } else {
    for element in [a, b] { page.styles.join(element) }
  }

  expect page.styles.shares(a, b, page.width) and page.styles.group_count() == 3

  _ = page.styles.set(a, page.width, 100)
  expect page.styles.get(b, page.width) == 300
  page.styles.join(a)
  expect page.styles.shares(a, page.styles.add(), page.width) and page.styles.group_count() == 3
}

// Every group here starts as zeros, so one group serves both slots.
test "a group that's shared between slots is still copied for just one of them" {
  var sheet = Layout.new()
  color = sheet.declare(Declaration { name: "color", bits: 8, work: :repaint, is_inherited: true })
  width = sheet.declare(Declaration { name: "width", bits: 8, work: :geometry })
  var styles = Styles.new(sheet)
  parent = styles.add()
  child = styles.add(parent)
  for element in [parent, child] { _ = styles.set(element, width, 1) }
  _ = styles.set(parent, color, 1)
  styles.join_all()
  expect styles.group_count() == 2

  _ = styles.set(parent, color, 2)
  expect styles.get(child, color) == 2 and styles.get(child, width) == 1
}

test "a moved element keeps its own values, and inherits the rest from its new parent" {
  var page = new_page()
  (list, aside) = (page.styles.add(), page.styles.add())
  item = page.styles.add(list)
  text = page.styles.add(item)
  _ = page.styles.set(item, page.font_size, 12)
  _ = page.styles.set(aside, page.font_size, 30)
  _ = page.styles.set(aside, page.color, 5)

  expect page.styles.move(item, aside) == :repaint
  expect page.styles.get(text, page.color) == 5 and page.styles.get(text, page.font_size) == 12
  expect page.styles.move(text, none) == :geometry
  expect page.styles.get(text, page.color) == 0 and page.styles.get(text, page.font_size) == 16
}

test "an element can't become its own ancestor" {
  var page = new_page()
  body = page.styles.add()
  line = page.styles.add(body)
  text = page.styles.add(line)
  expect page.styles.move(body, each(body, text)) fails OwnAncestor {}
  expect [body, line, text].map(each => page.styles.parent(each)) == [none, body, line]
  _ = page.styles.set(body, page.color, 7)
  expect page.styles.get(text, page.color) == 7 and page.styles.copy_count() == 1
}

test "a removed element can't be used to reach the one that replaced it" {
  sim.allow_panics(1)
  var page = new_page()
  removed = page.styles.add()
  page.styles.remove(removed)
  live = page.styles.add()
  misuse = each(0..10)
  expect tasks.isolated(() => {
    var styles = copy page.styles
    match misuse {
      0 => _ = styles.get(removed, page.width)
      1 => _ = styles.set(removed, page.width, 1)
      2 => _ = styles.unset(removed, page.width)
      3 => _ = styles.add(removed)
      4 => _ = styles.snapshot(removed)
      5 => _ = styles.compare(live, removed)
      6 => _ = styles.move(removed, none)
      7 => _ = styles.move(live, removed)
      8 => _ = styles.restyle(removed, [])
      else => styles.remove(removed)
    }
  }) fails tasks.StopReport { .. }
}

test "a property that was declared too late can't be used to reach another" {
  sim.allow_panics(1)
  var page = new_page(), sheet = copy page.styles.layout
  late = sheet.declare(Declaration { name: "height", bits: 32, work: :geometry })
  element = page.styles.add()
  misuse = each(0..5)
  expect tasks.isolated(() => {
    var styles = copy page.styles
    match misuse {
      0 => _ = styles.get(element, late)
      1 => _ = styles.set(element, late, 1)
      2 => _ = styles.unset(element, late)
      3 => _ = styles.restyle(element, [(page.width, 1), (late, 1)])
      else => _ = styles.shares(element, element, late)
    }
  }) fails tasks.StopReport { .. }
}

// The bits that say which values are an element's own take three words here.
test "an element that sets one of many inherited properties still follows all the others" {
  var sheet = Layout.new()
  properties = List.filled_by(130, n => {
    sheet.declare(Declaration { name: "{n}", bits: 8, work: :repaint, is_inherited: true })
  })

  var styles = Styles.new(sheet)
  parent = styles.add()
  (child, sibling) = (styles.add(parent), styles.add(parent))
  own = properties[each(0, 63, 64, 129)]
  _ = styles.set(child, own, 0)
  for property in properties {
    _ = styles.set(parent, property, 1)
    expect styles.get(child, property) == if property == own { 0 } else { 1 }
    expect styles.get(sibling, property) == 1
  }
}

test "a group of initial values is never changed or freed, and is stored only once" {
  var sheet = Layout.new()
  left = sheet.declare(Declaration { name: "left", bits: 8, work: :geometry, family: "position" })
  _ = sheet.declare(Declaration { name: "width", bits: 8, work: :geometry })
  var styles = Styles.new(sheet)
  expect styles.group_count() == 1

  element = styles.add()
  styles.remove(styles.snapshot(element))
  _ = styles.set(element, left, 7)
  styles.remove(element)
  expect styles.get(styles.add(), left) == 0 and styles.group_count() == 1
}

test "an element can be moved under its own snapshot" {
  var page = new_page()
  body = page.styles.add()
  _ = page.styles.set(body, page.color, 7)
  text = page.styles.add(body)
  before = page.styles.snapshot(text)
  expect page.styles.move(text, before) == :nothing

  // Both had only borrowed the body's group, which would now be freed and reused.
  page.styles.remove(body)
  _ = page.styles.set(page.styles.add(), page.color, 8)
  expect page.styles.get(before, page.color) == 7 and page.styles.get(text, page.color) == 7

  _ = page.styles.set(before, page.color, 9)
  expect page.styles.get(text, page.color) == 9 and page.styles.compare(before, text) == :nothing
}

// `group_count` leaves out the free groups, so it wouldn't show them piling up.
test "a page that keeps changing takes no more memory for its groups" {
  var page = new_page()
  for _ in 0..100 {
    body = page.styles.add()
    link = page.styles.add(body)
    _ = page.styles.set(body, page.color, 5)
    _ = page.styles.set(link, page.width, 300)
    before = page.styles.snapshot(link)
    _ = page.styles.set(link, page.width, 400)
    expect page.styles.group_count() == 5 and page.styles.rows.pool.groups.size == 5
    for element in [before, body] { page.styles.remove(element) }
  }
}
