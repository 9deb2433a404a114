// Times each call on a large page with 600 properties, and checks the answers as it goes. It has a
// million elements, unless an argument gives another number.

import random
import stylestore { Declaration, Element, Width, Work }
import ./bench { Page, check, timed }

const property_count = 600
const rule_count = 200
const writes_per_rule = 6
const widths: List<Width> = [1, 2, 3, 4, 5, 8, 16, 32, 32, 32, 32, 64]

// A quarter of the properties are inherited.
fn declaration(index: Int) -> Declaration {
  Declaration {
    name: "p{index}",
    bits: widths[index / 4 % widths.size],
    work: [Work.geometry, :repaint, :geometry, :repaint, :nothing][index % 5],
    is_inherited: index % 4 == 0,
  }
}

// Like a rule in a style sheet, each sets a few neighboring properties. One in ten sets inherited
// ones.
fn rule_property(rule: Int, write: Int) -> Int {
  (rule * 28 + write * 4 + if rule % 10 == 0 { 0 } else { 1 }) % property_count
}

fn apply_rules(edit page: Page) {
  var rng = random.new(2)
  for element in page.elements {
    rule = rng.below(rule_count)
    for write in 0..writes_per_rule {
      _ = page.styles.set(element, page.properties[rule_property(rule, write)], 1)
    }
  }
}

// The plain way to compare, which reads every property.
fn plain_compare(page: Page, a: Element, b: Element, works: [Work]) -> Work {
  var work = Work.nothing
  for index, property in page.properties {
    if page.styles.get(a, property) != page.styles.get(b, property) {
      work = work.costlier(works[index])
    }

    if work == :geometry { break }
  }

  work
}

fn time_styling(edit page: Page, count: Int) {
  timed("add", count, () => page.grow_to(count))
  timed("set, with its copies", count * writes_per_rule, () => apply_rules(edit page))

  private_groups = page.styles.group_count()
  timed("join_all, for each element", count, () => page.styles.join_all())
  Console.print("  {private_groups} groups were joined into {page.styles.group_count()}")

  copies = page.styles.copy_count()
  timed("set, to the same value", count * writes_per_rule, () => apply_rules(edit page))
  check(page.styles.copy_count() == copies, "an existing value was copied")
}

fn time_reading(page: Page) {
  var total: u64 = 0
  timed("get", page.elements.size * 20, () => {
    for element in page.elements {
      for index in 0..property_count by 30 {
        total += page.styles.get(element, page.properties[index])
      }
    }
  })

  check(total > 0, "no value was kept")

  works = List.filled_by(property_count, index => declaration(index).work)
  var fast = List<Work>(), plain = List<Work>()
  timed("compare", page.elements.size - 1, () => {
    for at in 1..page.elements.size {
      fast.push(page.styles.compare(page.elements[at - 1], page.elements[at]))
    }
  })

  timed("the same, a property at a time", page.elements.size - 1, () => {
    for at in 1..page.elements.size {
      plain.push(plain_compare(page, page.elements[at - 1], page.elements[at], works))
    }
  })

  check(fast == plain, "the comparisons disagree")
}

fn time_changing(edit page: Page) {
  count = page.elements.size
  timed("snapshot, set, compare and remove", count, () => {
    for element in page.elements {
      before = page.styles.snapshot(element)
      _ = page.styles.set(element, page.properties[6], 1)
      check(page.styles.compare(before, element) == :repaint, "a repaint was missed")
      page.styles.remove(before)
    }
  })

  // No rule sets this property, so it reaches every element.
  (root, inherited) = (page.elements[0], page.properties[32])
  timed("set at the root, for each descendant", count, () => {
    _ = page.styles.set(root, inherited, 1)
  })

  check(page.elements.all(element => page.styles.get(element, inherited) == 1), "inheritance")
  timed("remove the root, for each descendant", count, () => page.styles.remove(root))
}

// A walk that recursed would overflow the stack here.
fn time_chain(edit page: Page, count: Int) {
  (root, other) = (page.styles.add(), page.styles.add())
  var deepest = root
  for _ in 1..count { deepest = page.styles.add(deepest) }
  _ = page.styles.set(other, page.properties[0], 1)
  timed("move one long chain, for each descendant", count, () => {
    _ = page.styles.move(root, other)
  })

  check(page.styles.get(deepest, page.properties[0]) == 1, "inheritance after a move")
  page.styles.remove(other)
}

// Each move has to rule out a cycle without climbing all the way to the root.
fn time_appending(edit page: Page, count: Int) {
  root = page.styles.add()
  var deepest = root
  timed("add, and move to the end of a long chain", count, () => {
    for _ in 0..count {
      element = page.styles.add()
      _ = page.styles.move(element, deepest)
      deepest = element
    }
  })

  page.styles.remove(root)
  check(not page.styles.has(deepest), "an appended element wasn't under the root")
}

fn main() -> u8 {
  count = if Env.args() is [given] { given.to_int() else 0 } else { 1_000_000 }
  if count < 1000 {
    Log.line("the number of elements has to be at least 1000")
    return 2
  }

  var page = Page.new(List.filled_by(property_count, declaration), :nested)
  initial_groups = page.styles.group_count()
  Console.print("{count} elements, with {page.styles.layout.groups_per_element()} groups each")
  time_styling(edit page, count)
  time_reading(page)
  time_changing(edit page)
  time_chain(edit page, count)
  time_appending(edit page, count)
  check(page.styles.group_count() == initial_groups, "a group was never freed")
  0
}
