// Times frames on large pages, and checks the answers as it goes. To see the memory that one job
// takes, run just that: `PAGE WAY` for a theme change, as in `styled frame`, or else
// `small_frames`, `rewrites` or `additions`.

import random
import stylestore { Declaration, Element, Layout, Property, Styles, Work }

const theme_size = 10

// A bare page has only the theme's properties, which makes its snapshots as cheap as they can be.
// A shuffled page's elements aren't in document order.
table Kind | properties: Int | writes_each: Int | is_shuffled: Bool {
  styled   | 600             | 6                | false
  bare     | 10              | 0                | false
  shuffled | 10              | 0                | true
}

// How the caller finds out what a theme change did.
type Way = untracked | snapshots | frame

data WrongAnswer { what: Text }

fn check(is_right: Bool, what: Str) {
  if not is_right { fail WrongAnswer { what } }
}

fn timed<E>(name: Str, run: fn() fails E) fails E {
  start = Clock.monotonic()
  run()
  milliseconds = (Clock.monotonic() - start).float_seconds() * 1000.0
  Console.print("{name.pad_end(52)}{milliseconds.to_fixed(1).pad_start(8)} ms")
}

data Page { styles: Styles, properties: List<Property>, elements: List<Element> }

// The first quarter of the properties are inherited, or all of them if there's only the theme.
fn Page.new(kind: Kind, count: Int) -> Page {
  var layout = Layout.new()
  properties = List.filled_by(kind.properties, index => {
    layout.declare(Declaration {
      name: "p{index}",
      bits: 24,
      work: [Work.repaint, :geometry, :nothing][index % 3],
      is_inherited: index < max(theme_size, kind.properties / 4),
    })
  })

  var styles = Styles.new(layout)
  root = styles.add()
  var page = Page { styles, properties, elements: [root] }
  page.grow(kind, count)
  page
}

// No element sets a property of the theme, so a change to it reaches them all.
fn Page.grow(edit self, kind: Kind, count: Int) {
  var rng = random.new(1), ancestors: List<Element> = [@elements[0]]
  while @elements.size < count {
    while ancestors.size > 1 and rng.below(40) < ancestors.size { _ = ancestors.pop() }
    parents = if kind.is_shuffled { @elements[..] } else { ancestors[ancestors.size - 1..] }
    element = @styles.add(parents[rng.below(parents.size)])
    rule = rng.below(98)
    for write in 0..kind.writes_each {
      _ = @styles.set(element, @properties[theme_size + rule * kind.writes_each + write], 1)
    }

    @styles.join(element)
    ancestors.push(element)
    @elements.push(element)
  }
}

fn Page.set_theme(edit self) {
  for property in @properties[..theme_size] { _ = @styles.set(@elements[0], property, 7) }
}

// Returns how many elements were found to need geometry.
fn Page.change_theme(edit self, way: Way) -> Int {
  match way {
    :untracked => {
      @set_theme()
      0
    }
    :snapshots => {
      snapshots = List.filled_by(@elements.size, at => @styles.snapshot(@elements[at]))
      @set_theme()
      var count = 0
      for at, before in snapshots {
        if @styles.compare(before, @elements[at]) == :geometry { count += 1 }
        @styles.remove(before)
      }

      count
    }
    :frame => {
      @styles.begin_frame()
      @set_theme()
      @styles.end_frame().entries.count(entry => entry.work == :geometry)
    }
  }
}

fn time_theme(kind: Kind, way: Way) {
  var page = Page.new(kind, 500_000), found = 0
  timed("a theme on the {kind.name} page: {way.name}", () => { found = page.change_theme(way) })
  check(way == :untracked or found == page.elements.size, "an element's work was missed")
}

fn time_small_frames() {
  var page = Page.new(:styled, 1_000_000), rng = random.new(2)
  timed("100,000 empty frames", () => {
    for _ in 0..100_000 {
      page.styles.begin_frame()
      check(page.styles.end_frame().element_count() == 0, "an empty frame reported something")
    }
  })

  timed("100,000 frames that write to one random element", () => {
    for value in 2..100_002 {
      element = page.elements[rng.below(page.elements.size)]
      page.styles.begin_frame()
      _ = page.styles.set(element, page.properties[599], u64(value))
      report = page.styles.end_frame()
      check(report.entries is [entry] and entry.element == element, "a write was missed")
    }
  })
}

fn time_rewrites() {
  var page = Page.new(:bare, 2)
  page.styles.begin_frame()
  timed("10 million writes of one inherited value", () => {
    for value in 1..=10_000_000 {
      _ = page.styles.set(page.elements[0], page.properties[0], u64(value))
    }
  })

  changes = page.styles.end_frame().changes(1)
  check(changes is [change] and change.before == 0 and change.after == 10_000_000, "the net change")
}

fn time_additions() {
  var page = Page.new(:bare, 2)
  page.styles.begin_frame()
  timed("10 million elements added, styled and removed", () => {
    for _ in 0..10_000_000 {
      element = page.styles.add(page.elements[0])
      _ = page.styles.set(element, page.properties[0], 1)
      page.styles.remove(element)
    }
  })

  check(page.styles.end_frame().element_count() == 0, "a removed element was listed")
}

fn main() -> u8 {
  words = Env.args().map(word => "{word}")
  match words {
    [] => {
      for kind in Kind.all {
        for way in Way.all { time_theme(kind, way) }
      }

      time_small_frames()
      time_rewrites()
      time_additions()
    }
    ["small_frames"] => time_small_frames()
    ["rewrites"] => time_rewrites()
    ["additions"] => time_additions()
    [page, how] if Kind.from_name(page) is some(kind) and Way.from_name(how) is some(way) => {
      time_theme(kind, way)
    }
    else => {
      Log.line("give a page and a way, or small_frames, rewrites or additions")
      return 2
    }
  }

  0
}
