import sim
import tasks
import ./tests/properties { background, color, cursor, size, usual_layout, width }

test "elements share a group until one of them changes it" {
  var styles = Styles.new(usual_layout)
  a = styles.add()
  b = styles.add()
  expect styles.set(a, width, 100) == :nothing
  expect styles.shares(a, b, width) and styles.copy_count() == 0

  expect styles.set(a, width, 300) == :geometry
  expect styles.get(a, width) == 300 and styles.get(b, width) == 100
  expect not styles.shares(a, b, width) and styles.shares(a, b, color)

  // The group is private now, so these don't copy it again.
  expect styles.set(a, background, 1) == :repaint
  expect styles.unset(a, width) == :geometry
  expect styles.get(a, width) == 100 and styles.copy_count() == 1
}

test "a value that's too wide is refused, and changes nothing" {
  var styles = Styles.new(usual_layout)
  parent = styles.add()
  a = styles.add(parent)
  expect styles.set(a, cursor, 64) fails TooWide { name: "cursor", bits: 6, value: 64 }
  expect styles.get(a, cursor) == 0 and styles.copy_count() == 0
  expect styles.shares(a, parent, cursor)

  // It still follows its parent.
  _ = styles.set(parent, cursor, 63)
  expect styles.get(a, cursor) == 63
}

test "a new element gets nothing from the removed one that it replaces" {
  var styles = Styles.new(usual_layout)
  first = styles.add()
  _ = styles.set(first, width, 300)
  styles.remove(first)
  expect styles.group_count() == 2 and styles.element_count() == 0

  second = styles.add()
  expect styles.get(second, width) == 100 and not styles.has(first)
}

test "a layout may have no properties" {
  var empty = Styles.new(Layout.new())
  empty.remove(empty.add())
  expect empty.group_count() == 0
}

test "descendants follow an inherited property, and no other" {
  var styles = Styles.new(usual_layout)
  body = styles.add()
  _ = styles.set(body, size, 20)
  _ = styles.set(body, width, 800)
  list = styles.add(body)
  item = styles.add(list)
  aside = styles.add(body)
  expect styles.parent(item) == list and styles.parent(body) is none
  expect styles.get(item, size) == 20 and styles.get(item, width) == 100

  _ = styles.set(list, color, 5)
  _ = styles.set(list, background, 6)
  expect [body, list, item, aside].map(each => styles.get(each, color)) == [0, 5, 5, 0]
  expect styles.get(item, background) == 0
}

test "setting the value that's inherited copies nothing, but stops following the parent" {
  var styles = Styles.new(usual_layout)
  body = styles.add()
  link = styles.add(body)
  text = styles.add(link)
  expect styles.set(link, color, 0) == :nothing and styles.copy_count() == 0

  _ = styles.set(body, color, 5)
  expect styles.get(link, color) == 0 and styles.get(text, color) == 0

  expect styles.unset(link, color) == :repaint
  expect styles.get(link, color) == 5 and styles.get(text, color) == 5
}

test "a change that a thousand descendants inherit copies one group" {
  var styles = Styles.new(usual_layout)
  body = styles.add()
  var deepest = body
  for _ in 0..500 {
    _ = styles.add(deepest)
    deepest = styles.add(deepest)
  }

  _ = styles.set(body, color, 5)
  expect styles.shares(body, deepest, color) and styles.copy_count() == 1

  styles.remove(body)
  expect not styles.has(deepest) and styles.group_count() == 2
}

test "a comparison with a snapshot gives the most expensive work that's still needed" {
  var styles = Styles.new(usual_layout)
  body = styles.add()
  item = styles.add(body)
  before = styles.snapshot(item)
  expect styles.copy_count() == 0

  _ = styles.set(item, cursor, 3)
  expect styles.compare(before, item) == :nothing
  _ = styles.set(body, color, 5)
  expect styles.compare(before, item) == :repaint
  _ = styles.set(item, width, 7)
  expect styles.compare(before, item) == :geometry
  _ = styles.set(item, width, 100)
  expect styles.compare(before, item) == :repaint
}

// Its neighbors need other kinds of work, so a mask that's off by one bit gets a wrong answer.
test "a change to any one bit needs exactly its property's work" {
  var sheet = Layout.new(), declared = List<(Property, Declaration)>()
  for bits in 1..=64 {
    declaration = Declaration { name: "{bits}", bits: Width(bits), work: Work.all[bits % 3] }
    declared.push((sheet.declare(declaration), declaration))
  }

  var styles = Styles.new(sheet)
  (plain, changed) = (styles.add(), styles.add())
  for (property, declaration) in declared {
    for bit in 0..declaration.bits {
      _ = styles.set(changed, property, u64(1) << bit)
      expect styles.compare(plain, changed) == declaration.work
    }

    _ = styles.unset(changed, property)
  }
}

test "equal groups are joined, and a later write parts them again" {
  var styles = Styles.new(usual_layout)
  (a, b) = (styles.add(), styles.add())
  for element in [a, b] { _ = styles.set(element, width, 300) }
  expect styles.group_count() == 4

  if each(true, false) {
    styles.join_all()
  } else {
    for element in [a, b] { styles.join(element) }
  }

  expect styles.shares(a, b, width) and styles.group_count() == 3

  _ = styles.set(a, width, 100)
  expect styles.get(b, width) == 300
  styles.join(a)
  expect styles.shares(a, styles.add(), width) and styles.group_count() == 3
}

// Every group here starts as zeros, so one group serves both slots.
test "a group that's shared between slots is still copied for just one of them" {
  var sheet = Layout.new()
  inherited =
    sheet.declare(Declaration { name: "inherited", bits: 8, work: :repaint, is_inherited: true })
  other = sheet.declare(Declaration { name: "other", bits: 8, work: :geometry })
  var styles = Styles.new(sheet)
  parent = styles.add()
  child = styles.add(parent)
  for element in [parent, child] { _ = styles.set(element, other, 1) }
  _ = styles.set(parent, inherited, 1)
  styles.join_all()
  expect styles.group_count() == 2

  _ = styles.set(parent, inherited, 2)
  expect styles.get(child, inherited) == 2 and styles.get(child, other) == 1
}

test "a moved element keeps its own values, and inherits the rest from its new parent" {
  var styles = Styles.new(usual_layout)
  (list, aside) = (styles.add(), styles.add())
  item = styles.add(list)
  text = styles.add(item)
  _ = styles.set(item, size, 12)
  _ = styles.set(aside, size, 30)
  _ = styles.set(aside, color, 5)

  expect styles.move(item, aside) == :repaint
  expect styles.get(text, color) == 5 and styles.get(text, size) == 12
  expect styles.move(text, none) == :geometry
  expect styles.get(text, color) == 0 and styles.get(text, size) == 16
}

test "an element can't become its own ancestor" {
  var styles = Styles.new(usual_layout)
  body = styles.add()
  line = styles.add(body)
  text = styles.add(line)
  expect styles.move(body, each(body, text)) fails OwnAncestor {}
  expect [body, line, text].map(each => styles.parent(each)) == [none, body, line]
  _ = styles.set(body, color, 7)
  expect styles.get(text, color) == 7 and styles.copy_count() == 1
}

test "a removed element can't be used to reach the one that replaced it" {
  sim.allow_panics(1)
  var styles = Styles.new(usual_layout)
  removed = styles.add()
  styles.remove(removed)
  live = styles.add()
  misuse = each(0..10)
  expect tasks.isolated(() => {
    var misused = copy styles
    match misuse {
      0 => _ = misused.get(removed, width)
      1 => _ = misused.set(removed, width, 1)
      2 => _ = misused.unset(removed, width)
      3 => _ = misused.add(removed)
      4 => _ = misused.snapshot(removed)
      5 => _ = misused.compare(live, removed)
      6 => _ = misused.move(removed, none)
      7 => _ = misused.move(live, removed)
      8 => _ = misused.restyle(removed, [])
      else => misused.remove(removed)
    }
  }) fails tasks.StopReport { .. }
}

test "a property that was declared too late can't be used to reach another" {
  sim.allow_panics(1)
  var styles = Styles.new(usual_layout), sheet = usual_layout
  late = sheet.declare(Declaration { name: "height", bits: 32, work: :geometry })
  element = styles.add()
  misuse = each(0..5)
  expect tasks.isolated(() => {
    var misused = copy styles
    match misuse {
      0 => _ = misused.get(element, late)
      1 => _ = misused.set(element, late, 1)
      2 => _ = misused.unset(element, late)
      3 => _ = misused.restyle(element, [(width, 1), (late, 1)])
      else => _ = misused.shares(element, element, late)
    }
  }) fails tasks.StopReport { .. }
}

// The bits that say which values are an element's own take three words here.
test "an element that sets one of many inherited properties still follows all the others" {
  var sheet = Layout.new()
  properties = List.filled_by(130, n => {
    sheet.declare(Declaration { name: "{n}", bits: 8, work: :repaint, is_inherited: true })
  })

  var styles = Styles.new(sheet)
  parent = styles.add()
  (child, sibling) = (styles.add(parent), styles.add(parent))
  own = properties[each(0, 63, 64, 129)]
  _ = styles.set(child, own, 0)
  for property in properties {
    _ = styles.set(parent, property, 1)
    expect styles.get(child, property) == if property == own { 0 } else { 1 }
    expect styles.get(sibling, property) == 1
  }
}

test "a group of initial values is never changed or freed, and is stored only once" {
  var sheet = Layout.new()
  left = sheet.declare(Declaration { name: "left", bits: 8, work: :geometry, family: "position" })
  _ = sheet.declare(Declaration { name: "width", bits: 8, work: :geometry })
  var styles = Styles.new(sheet)
  expect styles.group_count() == 1

  element = styles.add()
  styles.remove(styles.snapshot(element))
  _ = styles.set(element, left, 7)
  styles.remove(element)
  expect styles.get(styles.add(), left) == 0 and styles.group_count() == 1
}

test "an element can be moved under its own snapshot" {
  var styles = Styles.new(usual_layout)
  body = styles.add()
  _ = styles.set(body, color, 7)
  text = styles.add(body)
  before = styles.snapshot(text)
  expect styles.move(text, before) == :nothing

  // Both had only borrowed the body's group, which would now be freed and reused.
  styles.remove(body)
  _ = styles.set(styles.add(), color, 8)
  expect styles.get(before, color) == 7 and styles.get(text, color) == 7

  _ = styles.set(before, color, 9)
  expect styles.get(text, color) == 9 and styles.compare(before, text) == :nothing
}

// `group_count` leaves out the free groups, so it wouldn't show them piling up.
test "a page that keeps changing takes no more memory for its groups" {
  var styles = Styles.new(usual_layout)
  for _ in 0..100 {
    body = styles.add()
    link = styles.add(body)
    _ = styles.set(body, color, 5)
    _ = styles.set(link, width, 300)
    before = styles.snapshot(link)
    _ = styles.set(link, width, 400)
    expect styles.group_count() == 5 and styles.rows.pool.groups.size == 5
    for element in [before, body] { styles.remove(element) }
  }
}
