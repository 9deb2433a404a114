// Times `join_all` on a page of two elements that once had a million more, against one that never
// did, and checks the answers as it goes.

import ./bench { Page, check, declarations }

fn shrunken_page(removed: Int) -> Page {
  var page = Page.new(declarations(600, inherited: 0, families: 20))
  page.elements = List.filled_by(2, _ => page.styles.add())
  (list, property) = (page.styles.add(), page.properties[599])
  for value in 1..=removed {
    _ = page.styles.set(page.styles.add(list), property, u64(value))
  }

  page.styles.remove(list)
  page
}

// Each round leaves a group for the join to free.
fn time_round(edit page: Page) -> Duration {
  (element, property) = (page.elements[0], page.properties[599])
  start = Clock.monotonic()
  _ = page.styles.set(element, property, 1)
  _ = page.styles.unset(element, property)
  page.styles.join_all()
  elapsed = Clock.monotonic() - start
  check(page.styles.group_count() == 1, "a group wasn't joined")
  elapsed
}

fn check_regrowth(edit page: Page) {
  values: List<u64> = [5, 5, 6]
  property = page.properties[599]
  children = values.map(_ => page.styles.add(page.elements[0]))
  for at, child in children { _ = page.styles.set(child, property, values[at]) }
  page.styles.join_all()
  check(page.styles.group_count() == 3 and page.styles.element_count() == 5, "the counts")
  check(children.map(child => page.styles.get(child, property)) == values, "the values")
}

// Returns the median time of the rounds after the first.
fn time_rounds(removed: Int) -> Duration {
  var page = shrunken_page(removed)
  first = time_round(edit page)
  later = List.filled_by(99, _ => time_round(edit page)).sorted()
  check_regrowth(edit page)
  Console.print("{removed} removed: {first}, and then {later[49]} a round, or {later[98]} at worst")
  later[49]
}

fn main() {
  never_large = time_rounds(removed: 0)

  // The allowance is for a coarse clock or a busy machine.
  check(time_rounds(removed: 1_000_000) <= never_large * 3 + 2us, "joining stayed slow")
}
