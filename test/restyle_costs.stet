// Times `restyle` against unsetting every property and setting the listed ones by hand, and checks
// that both leave the same values.

import random
import stylestore { Declaration, Element, Layout, Property, Styles, Work }

// Each call gives `listed` random values to one of the page's first `targets` elements.
table Load   | properties: Int | elements: Int | targets: Int | listed: Int | calls: Int {
  classes    | 600             | 100_000       | 100_000      | 6           | 10_000
  clearing   | 600             | 1             | 1            | 0           | 10_000
  long_lists | 600             | 1             | 1            | 600         | 1_000
  repeats    | 600             | 1             | 1            | 100_000     | 16
  tiny       | 4               | 1             | 1            | 2           | 200_000
  root       | 600             | 1_000_000     | 1            | 40          | 2
}

const list_count = 16
const rounds = 5

data WrongAnswer { load: Text }

data Page { styles: Styles, properties: List<Property>, elements: List<Element> }

// The first quarter of the properties are inherited, and each parent has eight children.
fn Page.new(load: Load) -> Page {
  var layout = Layout.new()
  properties = List.filled_by(load.properties, index => {
    layout.declare(Declaration {
      name: "p{index}",
      bits: 24,
      work: Work.all[index % 3],
      is_inherited: index < load.properties / 4,
    })
  })

  var styles = Styles.new(layout), elements = List<Element>()
  for index in 0..load.elements {
    elements.push(styles.add(if index == 0 { none } else { elements[(index - 1) / 8] }))
  }

  Page { styles, properties, elements }
}

fn Page.restyle_by_hand(edit self, element: Element, style: [(Property, u64)]) {
  for property in @properties { _ = @styles.unset(element, property) }
  for (property, value) in style { _ = @styles.set(element, property, value) }
}

// Returns the nanoseconds that a call took.
fn Page.time_round(edit self, load: Load, seed: u64, is_by_hand: Bool) -> F64 {
  var rng = random.new(seed)
  lists = List.filled_by(list_count, _ => {
    List.filled_by(load.listed, _ => (@properties[rng.below(load.properties)], u64(rng.below(4))))
  })

  targets = List.filled_by(load.calls, _ => @elements[rng.below(load.targets)])
  start = Clock.monotonic()
  for call, element in targets {
    style = lists[call % list_count]
    if is_by_hand { @restyle_by_hand(element, style) } else { _ = @styles.restyle(element, style) }
  }

  (Clock.monotonic() - start).float_seconds() * 1e9 / F64(load.calls)
}

// The two ways take turns, and the best round of each counts.
fn time_load(load: Load) {
  var page = Page.new(load), twin = Page.new(load)
  var restyled = F64.infinity(), by_hand = F64.infinity()
  for round in 0..rounds {
    restyled = min(restyled, page.time_round(load, u64(round), is_by_hand: false))
    by_hand = min(by_hand, twin.time_round(load, u64(round), is_by_hand: true))
  }

  Console.print("{load.name}: {restyled.to_fixed(1)} ns, or {by_hand.to_fixed(1)} ns by hand")
  for at in 0..load.elements by 97 {
    for index, property in page.properties {
      expected = twin.styles.get(twin.elements[at], twin.properties[index])
      if page.styles.get(page.elements[at], property) != expected {
        fail WrongAnswer { load: load.name }
      }
    }
  }
}

fn main() {
  for load in Load.all { time_load(load) }
}
