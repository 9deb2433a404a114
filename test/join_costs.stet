// Times `join_all` on a page of two elements that once had a million more, against one that never
// did, and checks the answers as it goes.

import stylestore { Declaration, Element, Layout, Property, Styles, Work }

data WrongAnswer { what: Text }

fn check(is_right: Bool, what: Str) {
  if not is_right { fail WrongAnswer { what } }
}

data Page { styles: Styles, first: Element, last_property: Property }

fn Page.new(removed: Int) -> Page {
  var layout = Layout.new()
  properties = List.filled_by(600, index => {
    work = [Work.geometry, :nothing, :repaint][index % 3]
    layout.declare(Declaration { name: "p{index}", bits: 24, work, family: "f{index % 20}" })
  })

  last_property = properties[599]
  var styles = Styles.new(layout)
  (first, _, third) = (styles.add(), styles.add(), styles.add())
  for value in 1..=removed { _ = styles.set(styles.add(third), last_property, u64(value)) }
  styles.remove(third)
  Page { styles, first, last_property }
}

// Each round leaves a group for the join to free.
fn Page.time_round(edit self) -> Duration {
  start = Clock.monotonic()
  _ = @styles.set(@first, @last_property, 1)
  _ = @styles.unset(@first, @last_property)
  @styles.join_all()
  elapsed = Clock.monotonic() - start
  check(@styles.group_count() == 1, "a group wasn't joined")
  elapsed
}

fn Page.check_regrowth(edit self) {
  values: List<u64> = [5, 5, 6]
  children = values.map(_ => @styles.add(@first))
  for at, child in children { _ = @styles.set(child, @last_property, values[at]) }
  @styles.join_all()
  check(@styles.group_count() == 3 and @styles.element_count() == 5, "the counts")
  check(children.map(child => @styles.get(child, @last_property)) == values, "the values")
}

// Returns the median time of the rounds after the first.
fn time_rounds(removed: Int) -> Duration {
  var page = Page.new(removed)
  first = page.time_round()
  later = List.filled_by(99, _ => page.time_round()).sorted()
  page.check_regrowth()
  Console.print("{removed} removed: {first}, and then {later[49]} a round, or {later[98]} at worst")
  later[49]
}

fn main() {
  never_large = time_rounds(removed: 0)

  // The allowance is for a coarse clock or a busy machine.
  check(time_rounds(removed: 1_000_000) <= never_large * 3 + 2us, "joining stayed slow")
}
