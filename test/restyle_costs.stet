// Times `restyle` against unsetting every property and setting the listed ones by hand, and checks
// that both leave the same values.

import random
import stylestore { Element, Property }
import ./bench { Page, check, declarations, time_per_call }

// Each call gives `listed` random values to one of the page's first `targets` elements.
table Load   | properties: Int | elements: Int | targets: Int | listed: Int | calls: Int {
  classes    | 600             | 100_000       | 100_000      | 6           | 10_000
  clearing   | 600             | 1             | 1            | 0           | 10_000
  long_lists | 600             | 1             | 1            | 600         | 1_000
  repeats    | 600             | 1             | 1            | 100_000     | 16
  tiny       | 4               | 1             | 1            | 2           | 200_000
  root       | 600             | 1_000_000     | 1            | 40          | 2
}

const list_count = 16
const rounds = 5

fn new_page(load: Load) -> Page {
  var page = Page.new(declarations(load.properties, inherited: load.properties / 4))
  page.grow_to(load.elements)
  page
}

fn restyle_by_hand(edit page: Page, element: Element, style: [(Property, u64)]) {
  for property in page.properties { _ = page.styles.unset(element, property) }
  for (property, value) in style { _ = page.styles.set(element, property, value) }
}

// Returns the nanoseconds that a call took.
fn time_round(edit page: Page, load: Load, seed: u64, is_by_hand: Bool) -> F64 {
  var rng = random.new(seed)
  lists = List.filled_by(list_count, _ => {
    List.filled_by(
      load.listed,
      _ => (page.properties[rng.below(load.properties)], u64(rng.below(4))),
    )
  })

  targets = List.filled_by(load.calls, _ => page.elements[rng.below(load.targets)])
  time_per_call(load.calls, () => {
    for call, element in targets {
      style = lists[call % list_count]
      if is_by_hand {
        restyle_by_hand(edit page, element, style)
      } else {
        _ = page.styles.restyle(element, style)
      }
    }
  })
}

// The two ways take turns, and the best round of each counts.
fn time_load(load: Load) {
  var page = new_page(load), twin = new_page(load)
  var restyled = F64.infinity(), by_hand = F64.infinity()
  for round in 0..rounds {
    restyled = min(restyled, time_round(edit page, load, u64(round), is_by_hand: false))
    by_hand = min(by_hand, time_round(edit twin, load, u64(round), is_by_hand: true))
  }

  Console.print("{load.name}: {restyled.to_fixed(1)} ns, or {by_hand.to_fixed(1)} ns by hand")
  for at in 0..load.elements by 97 {
    for index, property in page.properties {
      expected = twin.styles.get(twin.elements[at], twin.properties[index])
      check(page.styles.get(page.elements[at], property) == expected, load.name)
    }
  }
}

fn main() {
  for load in Load.all { time_load(load) }
}
