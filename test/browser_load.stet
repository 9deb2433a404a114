// Times a browser's work on one very large page, as an ordinary caller of the package. Every answer
// goes into a checksum. An argument of `usual`, `scattered` or `tiny` runs just that page.

import random { Rng }
import stylestore { Declaration, Element, Layout, Property, Styles, Width, Work }

const property_count = 600
const family_size = 30
const rule_count = 2000
const usual_widths: List<Width> = [1, 2, 3, 4, 5, 8, 16, 24, 32, 32, 32, 64, 64]

// On a scattered page the properties are wider, every family has some that are inherited, and rules
// pay no heed to families. The checksums are those that the package gave before it was tuned.
table Load  | elements: Int | frames: Int | restyles: Int | checksum: u64 {
  usual     | 500_000       | 2000        | 1000          | 0x4a26_c9d0_c0e5_5a3b
  scattered | 200_000       | 400         | 1000          | 0xc52b_a8c3_dc41_d5bf
  tiny      | 500           | 200         | 10            | 0x7676_9074_379a_60ce
}

data Setting { property: Property, value: u64 }

data Sheet {
  layout: Layout,
  properties: List<Property> = [],
  widths: List<Width> = [],
  inherited: List<Int> = [],
  read_for_geometry: List<Property> = [],
  read_for_repaint: List<Property> = [],
  rules: List<List<Setting>> = [],

  // The nth rule is here about 1/n times as often as the first.
  rule_lottery: List<u16> = [],
}

fn Sheet.new(load: Load, edit rng: Rng) -> Sheet {
  var sheet = Sheet { layout: Layout.new() }
  for index in 0..property_count { sheet.declare(index, load, edit rng) }
  rng.shuffle(edit sheet.read_for_geometry)
  rng.shuffle(edit sheet.read_for_repaint)
  sheet.read_for_geometry.truncate(30)
  sheet.read_for_repaint.truncate(10)
  for rule in 0..rule_count {
    sheet.rules.push(sheet.any_rule(load, edit rng))
    sheet.rule_lottery.grow_by(rule_count / (rule + 1), u16(rule))
  }

  sheet
}

fn Sheet.declare(edit self, index: Int, load: Load, edit rng: Rng) {
  family = index / family_size
  is_inherited = (if load == :scattered { index } else { family }) % 4 == 0
  usual_width = usual_widths[rng.below(usual_widths.size)]
  bits = if load == :scattered { Width(1 + rng.below(64)) } else { usual_width }
  work = [Work.geometry, :repaint, :geometry, :repaint, :nothing][rng.below(5)]
  property = @layout.declare(Declaration {
    name: "p{index}",
    bits,
    work,
    is_inherited,
    initial: if rng.below(4) == 0 { rng.next() >> (64 - bits) } else { 0 },
    family: "f{family}",
  })

  @properties.push(property)
  @widths.push(bits)
  if is_inherited { @inherited.push(index) }
  if work == :geometry { @read_for_geometry.push(property) }
  if work == :repaint { @read_for_repaint.push(property) }
}

fn Sheet.any_setting(self, index: Int, edit rng: Rng) -> Setting {
  Setting { property: @properties[index], value: rng.next() >> (64 - @widths[index]) }
}

// A rule has 2 to 10 values, in runs of about four from one family.
fn Sheet.any_rule(self, load: Load, edit rng: Rng) -> List<Setting> {
  var indexes = List<Int>(), family = 0
  size = 2 + rng.below(9)
  while indexes.size < size {
    if indexes.is_empty() or load == :scattered or rng.below(5) == 0 {
      family = rng.below(property_count / family_size)
    }

    indexes.push_unique(family * family_size + rng.below(family_size))
  }

  indexes.map(index => @any_setting(index, edit rng))
}

fn Sheet.draw_rule(self, edit rng: Rng) -> u16 { @rule_lottery[rng.below(@rule_lottery.size)] }

// Three rules that have 5 to 30 values between them.
fn Sheet.draw_rules(self, edit rng: Rng) -> [u16; 3] {
  [@draw_rule(edit rng), @draw_rule(edit rng), @draw_rule(edit rng)]
}

data Styled { element: Element, rules: [u16; 3] }

// A subtree of about 500 elements, which moves between two parents.
data Section { start: Int, size: Int, parent: Element, other_parent: Element }

data Page {
  sheet: Sheet,
  styles: Styles,
  root: Element,
  rng: Rng,
  elements: List<Styled> = [],
  sections: List<Section> = [],
  checksum: u64 = 0,
}

fn Page.new(load: Load) -> Page {
  var rng = random.new(1)
  sheet = Sheet.new(load, edit rng)
  var styles = Styles.new(sheet.layout)
  root = styles.add()
  Page { sheet, styles, root, rng }
}

fn Page.note(edit self, answer: u64) { @checksum = @checksum.rotate_left(7) *% 31 +% answer }

fn Page.apply_rules(edit self, styled: Styled) {
  var work = Work.nothing
  for rule in styled.rules {
    for setting in @sheet.rules[rule] {
      work = work.costlier(@styles.set(styled.element, setting.property, setting.value))
    }
  }

  @note(u64(Int(work)))
}

fn Page.add_styled(edit self, parent: Element) -> Styled {
  styled = Styled { element: @styles.add(parent), rules: @sheet.draw_rules(edit @rng) }
  @apply_rules(styled)
  if @rng.below(20) == 0 {
    var index = @rng.below(property_count)
    while @sheet.widths[index] < 32 { index = @rng.below(property_count) }
    unique = @sheet.any_setting(index, edit @rng)
    _ = @styles.set(styled.element, unique.property, unique.value)
  }

  @styles.join(styled.element)
  styled
}

fn Page.append(edit self, parent: Element) -> Element {
  styled = @add_styled(parent)
  @elements.push(styled)
  styled.element
}

// Adds a section's elements in document order, down to 20 levels below its parent.
fn Page.fill(edit self, section: Section) {
  var ancestors: List<Element> = [section.parent]
  for at in section.start..section.start + section.size {
    while ancestors.size > 2 and @rng.below(21) < ancestors.size { _ = ancestors.pop() }
    styled = @add_styled(ancestors[ancestors.size - 1])
    ancestors.push(styled.element)
    if at < @elements.size { @elements[at] = styled } else { @elements.push(styled) }
  }
}

fn Page.add_section(edit self, container: Element) {
  (parent, other_parent) = (@styles.add(container), @styles.add(container))
  for index in @rng.sample(@sheet.inherited, 5 + @rng.below(16)) {
    property = @sheet.properties[index]
    _ = @styles.set(other_parent, property, @styles.get(parent, property) ^ 1)
  }

  section = Section { start: @elements.size, size: 400 + @rng.below(201), parent, other_parent }
  @fill(section)
  @sections.push(section)
}

// Sections, and a few long lists, hang from containers that are 8 levels deep.
fn Page.build(edit self, count: Int) {
  var containers: List<Element> = [@root]
  while @elements.size < count {
    while containers.size < 8 { containers.push(@append(containers[containers.size - 1])) }
    container = containers[containers.size - 1]
    if @sections.size > 0 and @rng.below(40) == 0 {
      list = @append(@append(container))
      for _ in 0..2000 + @rng.below(3000) { _ = @append(list) }
    } else {
      @add_section(container)
    }

    while containers.size > 1 and @rng.below(2) == 0 { _ = containers.pop() }
  }
}

fn Page.restyle(edit self) {
  styled = @elements[@rng.below(@elements.size)]
  element = styled.element
  before = @styles.snapshot(element)
  @apply_rules(styled)
  for _ in 0..1 + @rng.below(3) {
    rule = @sheet.rules[@sheet.draw_rule(edit @rng)]
    Setting { property, value } = rule[@rng.below(rule.size)]
    _ = if @rng.below(2) == 0 {
      @styles.set(element, property, value)
    } else {
      @styles.unset(element, property)
    }
  }

  work = @styles.compare(before, element)
  var total = u64(Int(work))
  match work {
    :geometry => {
      for property in @sheet.read_for_geometry { total = total +% @styles.get(element, property) }
    }
    :repaint => {
      for property in @sheet.read_for_repaint { total = total +% @styles.get(element, property) }
    }
    :nothing => {}
  }

  @note(total)
  @styles.remove(before)
}

fn Page.move_section(edit self) {
  edit section = @sections[@rng.below(@sections.size)]
  swap(edit section.parent, edit section.other_parent)
  work = @styles.move(@elements[section.start].element, section.parent)
  @note(u64(Int(work)))
}

fn Page.change_theme(edit self) {
  for index in @rng.sample(@sheet.inherited, 20) {
    Setting { property, value } = @sheet.any_setting(index, edit @rng)
    is_same = value == @styles.get(@root, property)
    _ = @styles.set(@root, property, if is_same { value ^ 1 } else { value })
  }
}

type Phase = build | restyle | move | remove | rebuild | theme | join_all | remove_page

data Stopwatch { last: MonotonicTime, totals: List<Duration> }

// Charges the time since the last lap to a phase.
fn Stopwatch.lap(edit self, phase: Phase) {
  now = Clock.monotonic()
  @totals[Int(phase)] += now - @last
  @last = now
}

fn Page.run_frame(edit self, load: Load, edit watch: Stopwatch) {
  for _ in 0..load.restyles { @restyle() }
  watch.lap(:restyle)
  @move_section()
  watch.lap(:move)
  section = @sections[@rng.below(@sections.size)]
  @styles.remove(@elements[section.start].element)
  watch.lap(:remove)
  @fill(section)
  watch.lap(:rebuild)
}

fn Page.run(edit self, load: Load, edit watch: Stopwatch) {
  @build(load.elements)
  watch.lap(:build)
  for frame in 1..=load.frames {
    @run_frame(load, edit watch)
    @note(u64(@styles.group_count()))
    if frame % 200 == 0 {
      @change_theme()
      watch.lap(:theme)
      @styles.join_all()
      watch.lap(:join_all)
    }
  }

  Console.print("{@styles.element_count()} elements share {@styles.group_count()} groups")
  @styles.remove(@root)
  @note(u64(@styles.group_count()))
  watch.lap(:remove_page)
}

fn print_time(name: Str, time: Duration) {
  Console.print("{name.pad_end(12)}{(time.float_seconds() * 1000.0).to_fixed(1).pad_start(9)} ms")
}

// Returns whether every answer was right.
fn time_load(load: Load) -> Bool {
  var page = Page.new(load)
  Console.print("The {load.name} page: {page.styles.layout.groups_per_element()} groups each")
  start = Clock.monotonic()
  var watch = Stopwatch { last: start, totals: List.filled(Phase.all.size, 0s) }
  page.run(load, edit watch)
  for phase in Phase.all { print_time(phase.name, watch.totals[Int(phase)]) }
  print_time("total", watch.last - start)
  if page.checksum != load.checksum {
    Log.line("an answer was wrong, since the checksum is 0x{page.checksum.hex(16)}")
  }

  page.checksum == load.checksum
}

fn main() -> u8 {
  chosen = Load.all.filter(load => Env.args() is not [given] or "{given}" == load.name)
  if chosen.is_empty() {
    Log.line("the load has to be usual, scattered or tiny")
    return 2
  }

  if chosen.all(load => time_load(load)) { 0 } else { 1 }
}
