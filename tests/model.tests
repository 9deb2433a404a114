// Compares the package with a plain model, through long runs of random steps. The model keeps only
// what each element has set, and works a value out by looking up through its ancestors.

import random { Rng }
import stylestore {
  Declaration, Element, Layout, OwnAncestor, Property, Report, ReportEntry, Styles, TooWide,
  ValueChange, Width, Work,
}

data PlainElement { parent: Element?, own: Map<Int, u64> = Map() }
data Model { declarations: List<Declaration>, elements: Map<Element, PlainElement> = Map() }

fn Model.value(self, element: Element, index: Int) -> u64 {
  if @elements[element].own.get(index) is some(value) { return value }
  if @declarations[index].is_inherited and @elements[element].parent is some(parent) {
    return @value(parent, index)
  }

  @declarations[index].initial
}

fn Model.is_within(self, element: Element, ancestor: Element) -> Bool {
  element == ancestor
    or (@elements[element].parent is some(parent) and @is_within(parent, ancestor))
}

fn Model.values(self, element: Element) -> List<u64> {
  List.filled_by(@declarations.size, index => @value(element, index))
}

fn costliest(works: [Work]) -> Work {
  if works.has(:geometry) { :geometry } else if works.has(:repaint) { :repaint } else { :nothing }
}

fn Model.compare(self, a: [u64], b: [u64]) -> Work {
  var needed = List<Work>()
  for index, declaration in @declarations {
    if a[index] != b[index] { needed.push(declaration.work) }
  }

  costliest(needed)
}

data Trial {
  real: Styles,
  model: Model,
  properties: List<Property>,

  // Steps only use these few properties, so that they often meet.
  busy: List<Int>,
  removed: List<Element> = [],
  rng: Rng,
}

fn ones(bits: Int) -> u64 {
  if bits == 64 { u64.max_value() } else { (u64(1) << bits) - 1 }
}

// There are few choices, so that a write often repeats a value.
fn any_value(edit rng: Rng, bits: Int) -> u64 {
  [0, 1, u64(1) << (bits - 1), ones(bits)][rng.below(4)]
}

fn new_trial(seed: u64) -> Trial {
  var rng = random.new(seed), layout = Layout.new(), declarations = List<Declaration>()

  // The largest has more inherited properties than a word has bits.
  for index in 0..[3, 30, 160][rng.below(3)] {
    bits = Width([1, 64, 1 + rng.below(64)][rng.below(3)])
    declarations.push(Declaration {
      name: "p{index}",
      bits,
      work: Work.all[rng.below(3)],
      is_inherited: rng.below(3) > 0,
      initial: any_value(edit rng, bits),
      family: ["", "", "rare"][rng.below(3)],
    })
  }

  properties = declarations.map(declaration => layout.declare(declaration))
  busy = List.filled_by(6, _ => rng.below(declarations.size))
  Trial { real: Styles.new(layout), model: Model { declarations }, properties, busy, rng }
}

fn Trial.any_element(edit self) -> Element {
  @model.elements.key_at(@rng.below(@model.elements.size))
}

fn Trial.any_parent(edit self) -> Element? {
  if @model.elements.is_empty() or @rng.below(6) == 0 { none } else { @any_element() }
}

fn Trial.add(edit self) {
  parent = @any_parent()
  copies = @real.copy_count()
  element = @real.add(parent)
  expect not @model.elements.has(element) and @real.copy_count() == copies
  @model.elements[element] = PlainElement { parent }
}

fn Trial.snapshot(edit self, element: Element) {
  copies = @real.copy_count()
  snapshot = @real.snapshot(element)
  expect not @model.elements.has(snapshot) and @real.copy_count() == copies

  var own = Map<Int, u64>()
  for index in 0..@properties.size { own[index] = @model.value(element, index) }
  @model.elements[snapshot] = PlainElement { parent: none, own }
}

fn Trial.remove(edit self, element: Element) {
  @real.remove(element)
  gone = @model.elements.keys().filter(each => @model.is_within(each, element))
  @model.elements.retain((each, _) => not gone.has(each))
  @removed.extend(gone)
}

fn Trial.move(edit self, element: Element) {
  parent = @any_parent()
  if parent is some(known) and @model.is_within(known, element) {
    expect @real.move(element, parent) fails OwnAncestor {}
    return
  }

  before = @model.values(element)
  copies = @real.copy_count()
  @model.elements[element].parent = parent
  expect @real.move(element, parent) == @model.compare(before, @model.values(element))
  if before == @model.values(element) { expect @real.copy_count() == copies }
}

// Sets a property or unsets it.
fn Trial.write(edit self) {
  element = @any_element()
  index = @busy[@rng.below(@busy.size)]
  before = @model.value(element, index)
  (copies, groups) = (@real.copy_count(), @real.group_count())

  work = if @rng.below(4) == 0 {
    _ = @model.elements[element].own.swap_remove(index)
    @real.unset(element, @properties[index])
  } else {
    value = any_value(edit @rng, @model.declarations[index].bits)
    @model.elements[element].own[index] = value
    @real.set(element, @properties[index], value)
  }

  if @model.value(element, index) == before {
    expect work == :nothing and @real.copy_count() == copies and @real.group_count() == groups
  } else {
    expect work == @model.declarations[index].work
  }
}

// The list often repeats a property, and now and then has values that are too wide.
fn Trial.restyle(edit self, element: Element) {
  var style = List<(Property, u64)>(), own = Map<Int, u64>(), refusals = List<TooWide>()
  for _ in 0..@rng.below(7) {
    index = @busy[@rng.below(@busy.size)]
    Declaration { name, bits, .. } = @model.declarations[index]
    is_too_wide = bits < 64 and @rng.below(10) == 0
    value = if is_too_wide { ones(bits) + 1 } else { any_value(edit @rng, bits) }
    if is_too_wide { refusals.push(TooWide { name, bits, value }) }
    style.push((@properties[index], value))
    own[index] = value
  }

  before = @model.values(element)
  (copies, groups) = (@real.copy_count(), @real.group_count())
  if refusals.is_empty() { @model.elements[element].own = own }
  after = @model.values(element)

  var refusal: TooWide? = none
  work = @real.restyle(element, style) catch e {
    refusal = e
    :nothing
  }

  expect refusal == refusals.first() and work == @model.compare(before, after)
  if before == after {
    expect @real.copy_count() == copies and @real.group_count() == groups
  }
}

// Afterward, two elements whose values are the same share every group.
fn Trial.join_all(edit self) {
  copies = @real.copy_count()
  @real.join_all()
  expect @real.copy_count() == copies

  elements = @model.elements.keys()
  for at, a in elements {
    for b in elements[..at] {
      is_same = @busy.all(index => @model.value(a, index) == @model.value(b, index))
      expect is_same == @properties.all(property => @real.shares(a, b, property))
    }
  }
}

fn Trial.step(edit self) {
  if @model.elements.size < 2 { return @add() }
  match @rng.below(27) {
    0..=3 => @add()
    4 => @remove(@any_element())
    5 => @snapshot(@any_element())
    6..=8 => {
      (a, b) = (@any_element(), @any_element())
      expect @real.compare(a, b) == @model.compare(@model.values(a), @model.values(b))
    }
    9 => @real.join(@any_element())
    10 => @join_all()
    11..=12 => @move(@any_element())
    13..=15 => @restyle(@any_element())
    else => @write()
  }
}

fn Trial.expect_agreement(self, indexes: [Int]) {
  expect @real.element_count() == @model.elements.size
  expect not @removed.any(element => @real.has(element))
  for element, plain in @model.elements {
    expect @real.parent(element) == plain.parent
    for index in indexes {
      expect @real.get(element, @properties[index]) == @model.value(element, index)
    }
  }
}

test "the package agrees with the model, and frees every group in the end" (seed: u64) {
  var trial = new_trial(seed)
  initial_groups = trial.real.group_count()
  for _ in 0..150 {
    trial.step()
    trial.expect_agreement(trial.busy)
  }

  trial.expect_agreement(List.filled_by(trial.properties.size, index => index))
  while not trial.model.elements.is_empty() { trial.remove(trial.any_element()) }
  expect trial.real.group_count() == initial_groups
}

// All that a report says, by element.
data Listed { entry: ReportEntry, changes: List<ValueChange> }

fn contents(report: Report) -> Map<Element, Listed> {
  var listed = Map<Element, Listed>()
  for index, entry in report.entries {
    expect not listed.has(entry.element)
    listed[entry.element] = Listed { entry, changes: report.changes(index) }
  }

  listed
}

// Compares each element with a copy of the model from when the frame began.
fn Trial.expected_since(self, start: Model) -> Map<Element, Listed> {
  var listed = Map<Element, Listed>()
  written = Set.of(@busy).keys().sorted()
  for element, _ in @model.elements {
    if not start.elements.has(element) {
      entry = ReportEntry { element, work: :geometry, is_new: true }
      listed[element] = Listed { entry, changes: [] }
      continue
    }

    differing = written.filter(index => start.value(element, index) != @model.value(element, index))
    if differing.is_empty() { continue }

    work = costliest(differing.map(index => @model.declarations[index].work))
    changes = differing.map(index => ValueChange {
      property: @properties[index],
      before: start.value(element, index),
      after: @model.value(element, index),
    })

    listed[element] = Listed { entry: ReportEntry { element, work, is_new: false }, changes }
  }

  listed
}

fn Trial.run_frame(edit self, steps: Int) -> Report {
  start = @model
  @real.begin_frame()
  for _ in 0..steps { @step() }
  report = @real.end_frame()

  expected = @expected_since(start)
  expect contents(report) == expected and report.element_count() == expected.size
  expect report.work == costliest(expected.map((_, listed) => listed.entry.work))
  report
}

test "each report agrees with the model, and outlasts the page and its groups" (seed: u64) {
  var trial = new_trial(seed), reports = List<(Report, Map<Element, Listed>)>()
  initial_groups = trial.real.group_count()
  for _ in 0..8 {
    for _ in 0..trial.rng.below(8) { trial.step() }
    report = trial.run_frame(steps: trial.rng.below(30))
    reports.push((report, contents(report)))
    trial.expect_agreement(trial.busy)
  }

  while not trial.model.elements.is_empty() { trial.remove(trial.any_element()) }
  expect trial.real.group_count() == initial_groups
  for (report, said) in reports { expect contents(report) == said }
}

// A change near this page's root gives way to a sweep.
test "a report on several tiles agrees with the model, and has a repeatable order" (seed: u64) {
  var trial = new_trial(seed)
  for _ in 0..140 {
    trial.add()
    if trial.rng.below(4) == 0 { trial.write() }
  }

  var twin = copy trial
  expect trial.run_frame(steps: 12).entries == twin.run_frame(steps: 12).entries
}

test "a report on several blocks agrees with the model, after many similar writes" (seed: u64) {
  var trial = new_trial(seed)
  for _ in 0..1100 {
    trial.add()
    if trial.rng.below(4) == 0 { trial.write() }
  }

  start = trial.model
  trial.real.begin_frame()
  for _ in 0..1000 { trial.write() }
  for _ in 0..3 {
    trial.move(trial.any_element())
    trial.remove(trial.any_element())
    trial.add()
  }

  expect contents(trial.real.end_frame()) == trial.expected_since(start)
}
