// What the benchmarks have in common: checks, timing, and pages to work on.

import random { Rng }
import stylestore { Declaration, Element, Layout, Property, Styles, Work }

pub data WrongAnswer { what: Text }

pub fn check(is_right: Bool, what: Str) {
  if not is_right { fail WrongAnswer { what } }
}

// Returns how many nanoseconds it took for each of its calls.
pub fn time_per_call<E>(calls: Int, run: fn() fails E) -> F64 fails E {
  start = Clock.monotonic()
  run()
  (Clock.monotonic() - start).float_seconds() * 1e9 / F64(calls)
}

pub fn timed<E>(name: Str, calls: Int, run: fn() fails E) fails E {
  Console.print("{name.pad_end(44)}{time_per_call(calls, run).to_fixed(1).pad_start(8)} ns")
}

// On a bushy page each parent has eight children. A nested one is in document order, and mostly 10
// to 30 deep. On a shuffled one, any earlier element may be the parent.
pub type Shape = bushy | nested | shuffled

pub data Page {
  styles: Styles,
  properties: List<Property>,
  shape: Shape,
  elements: List<Element> = [],

  // On a nested page, the latest element and those above it.
  ancestors: List<Element> = [],
  rng: Rng = random.new(1),
}

// Properties of 24 bits. The first `inherited` are inherited, and the families take turns.
pub fn declarations(count: Int, inherited: Int, families: Int = 1) -> List<Declaration> {
  List.filled_by(count, index => Declaration {
    name: "p{index}",
    bits: 24,
    work: [Work.geometry, :nothing, :repaint][index % 3],
    is_inherited: index < inherited,
    family: "f{index % families}",
  })
}

pub fn Page.new(declared: [Declaration], shape: Shape = :bushy) -> Page {
  var layout = Layout.new()
  properties = declared.map(declaration => layout.declare(declaration))
  Page { styles: Styles.new(layout), properties, shape }
}

pub fn Page.grow_to(edit self, count: Int) {
  while @elements.size < count { _ = @add() }
}

// Gives each new element six values, and joins it. It takes 600 properties, and leaves the first
// ten unset, so that a change to those reaches every element.
pub fn Page.grow_styled_to(edit self, count: Int) {
  while @elements.size < count {
    element = @add()
    rule = @rng.below(98)
    for property in @properties[10 + 6 * rule..][..6] { _ = @styles.set(element, property, 1) }
    @styles.join(element)
  }
}

fn Page.add(edit self) -> Element {
  parent = @next_parent()
  element = @styles.add(parent)
  @elements.push(element)
  if @shape == :nested { @ancestors.push(element) }
  element
}

fn Page.next_parent(edit self) -> Element? {
  if @elements.is_empty() { return none }

  match @shape {
    :bushy => @elements[(@elements.size - 1) / 8]
    :shuffled => @elements[@rng.below(@elements.size)]
    :nested => {
      while @ancestors.size > 1 and @rng.below(40) < @ancestors.size { _ = @ancestors.pop() }
      @ancestors[@ancestors.size - 1]
    }
  }
}
