// Shrinks a large page to a few elements, drawn at random, and goes on using it. The rounds would
// run into a test's limit on steps if each join went through all the elements or groups that it
// once had.

import random { Rng }
import stylestore { Declaration, Element, Layout, Property, Styles }

const large_size = 200_000

// What the large page's elements had. If they were joined, the directory was large too.
type Past = no_groups | own_groups | joined_groups

data Page { styles: Styles, width: Property, widths: Map<Element, u64> = Map(), rng: Rng }

fn new_page(seed: u64) -> Page {
  var layout = Layout.new()
  width = layout.declare(Declaration { name: "width", bits: 32, work: :geometry })
  Page { styles: Styles.new(layout), width, rng: random.new(seed) }
}

fn Page.set(edit self, element: Element, value: Int) {
  _ = @styles.set(element, @width, u64(value))
  @widths[element] = u64(value)
}

fn Page.any_element(edit self) -> Element { @widths.key_at(@rng.below(@widths.size)) }

fn Page.shrink_to(edit self, size: Int) {
  while @widths.size > size {
    element = @any_element()
    @styles.remove(element)
    @widths.swap_remove(element)
  }
}

// There's one group for each different value, and one for the initial value.
fn Page.join_all(edit self) {
  @styles.join_all()
  expect @styles.group_count() == Set.of(@widths.values() + [0]).size
  for element, value in @widths { expect @styles.get(element, @width) == value }
}

test "joining everything is quick on a small page, whatever it once was" {
  past = each(Past.all)
  var page = new_page(seed: 1)
  for _ in 0..2 {
    for value in 0..large_size {
      page.set(page.styles.add(), if past == :no_groups { 0 } else { value })
    }

    if past == :joined_groups { page.join_all() }
    for _ in 0..50_000 {
      page.shrink_to(1 + page.rng.below(6))
      page.set(page.styles.add(), page.rng.below(3))
      page.set(page.any_element(), page.rng.below(3))
      page.join_all()
    }
  }
}

test "no two groups are left equal as a page shrinks and grows again" (seed: u64) {
  var page = new_page(seed)
  for _ in 0..30 {
    size = page.rng.below([4, 40, 400][page.rng.below(3)])
    page.shrink_to(size)
    while page.widths.size < size { page.set(page.styles.add(), page.rng.below(size)) }
    for _ in 0..size / 4 { page.set(page.any_element(), page.rng.below(size)) }
    if page.rng.below(4) > 0 { page.join_all() }
  }
}
