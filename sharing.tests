// Compares the package with a plain version that has groups too, to check exactly which elements
// share one. The plain version counts no references, and gives every changed group a new number.

import random { Rng }
import ./group { Words, largest_value }
import ./stylestore { Declaration, Element, Layout, Property, Styles, Width, Work }

data PlainElement {
  parent: Element?,
  groups: List<Int>,
  own: Set<Property> = Set(),
  children: List<Element> = [],
}

data PlainStyles {
  layout: Layout,
  properties: List<Property>,
  initial: List<Int> = [],
  elements: Map<Element, PlainElement> = Map(),
  groups: List<Words> = [],
  joined: Map<Words, Int> = Map(),
  copy_count: Int = 0,
}

fn PlainStyles.new(layout: Layout, properties: [Property]) -> PlainStyles {
  var plain = PlainStyles { layout, properties }
  for slot in layout.slots {
    plain.initial.push(plain.joined.get_or_insert(slot.initial, plain.groups.size))
    plain.groups.push(slot.initial)
  }

  plain
}

fn PlainStyles.row(self, element: Element?) -> [Int] {
  if element is some(known) { @elements[known].groups } else { @initial }
}

fn PlainStyles.references(self) -> Map<Int, Int> {
  var counts = Map<Int, Int>()
  for number in @initial { counts.increment(number) }
  for _, element in @elements {
    for number in element.groups { counts.increment(number) }
  }

  counts
}

fn PlainStyles.is_inherited(self, property: Property) -> Bool {
  @layout.slots[@layout.places[property.index].slot].is_inherited
}

fn PlainStyles.group_of(self, element: Element?, property: Property) -> Int {
  @row(element)[@layout.places[property.index].slot]
}

fn PlainStyles.get(self, element: Element?, property: Property) -> u64 {
  @layout.places[property.index].field.load(@groups[@group_of(element, property)])
}

fn PlainStyles.compare(self, a: Element, b: Element) -> Work {
  var work = Work.nothing
  for property in @properties {
    if @get(a, property) != @get(b, property) {
      work = work.costlier(@layout.places[property.index].work)
    }
  }

  work
}

fn PlainStyles.set_parent(edit self, element: Element, parent: Element?) {
  if @elements[element].parent is some(former) {
    @elements[former].children.retain(child => child != element)
  }

  @elements[element].parent = parent
  if parent is some(known) { @elements[known].children.push(element) }
}

fn PlainStyles.add(edit self, element: Element, parent: Element?) {
  groups = List.filled_by(@initial.size, slot => {
    if @layout.slots[slot].is_inherited { @row(parent)[slot] } else { @initial[slot] }
  })

  @elements[element] = PlainElement { parent: none, groups }
  @set_parent(element, parent)
}

fn PlainStyles.remove(edit self, element: Element) {
  for child in copy @elements[element].children { @remove(child) }
  @set_parent(element, none)
  _ = @elements.swap_remove(element)
}

fn PlainStyles.is_within(self, element: Element?, root: Element) -> Bool {
  element is some(known) and (known == root or @is_within(@elements[known].parent, root))
}

fn PlainStyles.followers(self, element: Element, property: Property) -> List<Element> {
  var found: List<Element> = [element]
  for child in @elements[element].children {
    if @is_inherited(property) and not @elements[child].own.has(property) {
      found.append(@followers(child, property))
    }
  }

  found
}

fn PlainStyles.change(edit self, element: Element, property: Property, value: u64) {
  if @get(element, property) == value { return }

  place = @layout.places[property.index]
  references = @references()
  for number, holders in @followers(element, property).group_by(each => @group_of(each, property)) {
    if references[number] > holders.size { @copy_count += 1 }
    for holder in holders { @elements[holder].groups[place.slot] = @groups.size }
    var words = @groups[number]
    place.field.store(edit words, value)
    @groups.push(words)
  }
}

fn PlainStyles.set(edit self, element: Element, property: Property, value: u64) {
  @elements[element].own.add(property)
  @change(element, property, value)
}

fn PlainStyles.unset(edit self, element: Element, property: Property) {
  _ = @elements[element].own.swap_remove(property)
  source = if @is_inherited(property) { @elements[element].parent } else { none }
  @change(element, property, @get(source, property))
}

fn PlainStyles.restyle(edit self, element: Element, style: [(Property, u64)]) {
  for property in copy @properties {
    if style.last_where(((listed, _)) => listed == property) is some((_, value)) {
      @set(element, property, value)
    } else {
      @unset(element, property)
    }
  }
}

fn PlainStyles.move(edit self, element: Element, parent: Element?) {
  @set_parent(element, parent)
  for property in copy @properties {
    if not @elements[element].own.has(property) { @unset(element, property) }
  }
}

fn PlainStyles.join(edit self, elements: [Element]) {
  references = @references()
  @joined.retain((_, number) => references.has(number))
  for element in elements {
    for edit number in @elements[element].groups {
      number = @joined.get_or_insert(@groups[number], number)
    }
  }
}

data Trial {
  real: Styles,
  plain: PlainStyles,

  // Steps only write these few properties, and favor the latest elements, so that they often meet.
  busy: List<Property>,
  rng: Rng,
}

// The largest layout has more slots than a word has bits, and the one before it has over a hundred
// properties in a group.
fn new_trial(seed: u64) -> Trial {
  var rng = random.new(seed), layout = Layout.new()
  (count, families, widest) = [(4, 2, 2), (40, 2, 64), (200, 1, 2), (150, 150, 2)][rng.below(4)]
  properties = List.filled_by(count, index => {
    layout.declare(Declaration {
      name: "{index}",
      bits: Width(1 + rng.below(widest)),
      work: Work.all[rng.below(3)],
      is_inherited: rng.below(3) > 0,
      initial: u64(rng.below(2)),
      family: "{index % families}",
    })
  })

  // Slots that are 64 apart are held together.
  busy = rng.sample(properties, min(count, 2 + rng.below(10)))
    .flat_map(property => [property, properties[(property.index + 64) % count]])
  Trial { real: Styles.new(layout), plain: PlainStyles.new(layout, properties), busy, rng }
}

fn Trial.any_element(edit self) -> Element {
  count = @plain.elements.size
  @plain.elements.key_at(count - 1 - @rng.below(min(count, [2, count][@rng.below(2)])))
}

fn Trial.any_parent(edit self) -> Element? {
  if @plain.elements.is_empty() or @rng.below(8) == 0 { none } else { @any_element() }
}

fn Trial.any_value(edit self, property: Property) -> u64 {
  [0, 1, largest_value(@plain.layout.places[property.index].field.width)][@rng.below(3)]
}

fn Trial.add(edit self, parent: Element?) -> Element {
  element = @real.add(parent)
  @plain.add(element, parent)
  element
}

fn Trial.remove(edit self, element: Element) {
  @real.remove(element)
  @plain.remove(element)
}

fn Trial.write(edit self, element: Element) {
  property = @busy[@rng.below(@busy.size)]
  if @rng.below(4) == 0 {
    _ = @real.unset(element, property)
    return @plain.unset(element, property)
  }

  value = @any_value(property)
  _ = @real.set(element, property, value)
  @plain.set(element, property, value)
}

fn Trial.restyle(edit self, element: Element) {
  style = List.filled_by(@rng.below(6), _ => {
    property = @busy[@rng.below(@busy.size)]
    (property, @any_value(property))
  })

  _ = @real.restyle(element, style)
  @plain.restyle(element, style)
}

// Any step may come between a snapshot and its comparison, and some snapshots are kept.
fn Trial.change_and_compare(edit self, element: Element) {
  before = @real.snapshot(element)
  @plain.elements[before] = PlainElement {
    parent: none,
    groups: @plain.row(element),
    own: Set.of(@plain.properties),
  }

  for _ in 0..@rng.below(5) {
    if @rng.below(3) == 0 { @step() } else { @write(element) }
    if not @real.has(before) or not @real.has(element) { return }
    @expect_same_counts()
    @expect_same_pair(before, element)
    @expect_same_pair(@any_element(), before)
  }

  if @rng.below(4) > 0 { @remove(before) }
}

fn Trial.step(edit self) {
  if @plain.elements.is_empty() { _ = @add(none) }
  (element, parent) = (@any_element(), @any_parent())
  match @rng.below(27) {
    0..=4 => _ = @add(parent)
    5 => @remove(element)
    6..=8 => @change_and_compare(element)
    9..=11 => {
      @real.join(element)
      @plain.join([element])
    }
    12 => {
      @real.join_all()
      @plain.join(@plain.elements.keys())
    }
    13..=14 if not @plain.is_within(parent, element) => {
      _ = @real.move(element, parent)
      @plain.move(element, parent)
    }
    15..=17 => @restyle(element)
    else => @write(element)
  }
}

fn Trial.expect_same_counts(self) {
  expect @real.element_count() == @plain.elements.size
  expect @real.group_count() == @plain.references().size
  expect @real.copy_count() == @plain.copy_count
}

fn Trial.expect_same_pair(self, a: Element, b: Element) {
  expect @real.compare(a, b) == @plain.compare(a, b)
  for property in @busy {
    expect @real.get(a, property) == @plain.get(a, property)
    is_shared = @plain.group_of(a, property) == @plain.group_of(b, property)
    expect @real.shares(a, b, property) == is_shared
  }
}

fn Trial.expect_agreement(edit self) {
  @expect_same_counts()
  for element in @plain.elements.keys() {
    @expect_same_pair(element, @plain.elements[element].parent else @any_element())
  }
}

test "a small page shares and copies the groups that the plain version does" (seed: u64) {
  var trial = new_trial(seed)
  for _ in 0..10 {
    for _ in 0..12 { trial.step() }
    trial.expect_agreement()
  }
}

// Here a long walk gives way to a sweep, and moves put some parents after their children.
test "a larger page shares and copies the groups that the plain version does" (seed: u64) {
  var trial = new_trial(seed)
  _ = trial.add(none)
  for _ in 0..80 {
    element = trial.add(trial.any_element())
    if trial.rng.below(4) == 0 { trial.write(element) }
  }

  for _ in 0..12 {
    trial.step()
    if trial.plain.elements.size > 3 {
      trial.write(trial.plain.elements.key_at(trial.rng.below(3)))
    }
  }

  trial.expect_agreement()
}

// The plain version knows nothing of frames.
test "a frame changes nothing about which groups are shared and copied" (seed: u64) {
  var trial = new_trial(seed)
  for _ in 0..6 {
    trial.real.begin_frame()
    for _ in 0..12 { trial.step() }
    trial.expect_agreement()
    _ = trial.real.end_frame()
    trial.expect_same_counts()
  }
}
