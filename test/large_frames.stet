// Makes large changes to pages of about 500,000 elements. With no arguments, it checks all that
// their reports say. Given `JOB WAY`, as in `theme_150 frame`, it prints that job's time and the
// peak memory of the process.

import random
import stylestore { Declaration, Element, Layout, Property, Report, Styles, ValueChange, Work }
import unix { Process }

const page_size = 500_000

// A job changes `changed` properties of `entries` elements. A page with no lists is bushy.
table Job          | declared: Int | inherited: Int | changed: Int | lists: Int | entries: Int {
  sorted_10        | 10            | 10             | 10           | 10         | 500_010
  sorted_100       | 10            | 10             | 10           | 100        | 500_100
  filled_in_turns  | 10            | 10             | 10           | 100        | 500_100
  moved_list       | 600           | 40             | 40           | 10         | 50_001
  style_sheet      | 600           | 0              | 30           | 0          | 500_000
  all_different    | 600           | 0              | 30           | 0          | 500_000
  theme_10         | 10            | 10             | 10           | 0          | 500_000
  theme_40         | 40            | 40             | 40           | 0          | 500_000
  theme_150        | 150           | 150            | 150          | 0          | 500_000
  theme_150_of_600 | 600           | 150            | 150          | 0          | 500_000
}

// How the caller finds out what a job did.
type Way = untracked | snapshots | frame

data WrongAnswer { what: Text }

fn check(is_right: Bool, what: Str) {
  if not is_right { fail WrongAnswer { what } }
}

data Page {
  job: Job,
  styles: Styles,
  changed: List<Property>,
  root: Element,
  lists: List<Element> = [],

  // The elements that the job changes, in the order that they were added.
  watched: List<Element> = [],

  // Where a list is moved to.
  themed: Element? = none,
}

fn Page.new(job: Job) -> Page {
  var layout = Layout.new()
  properties = List.filled_by(job.declared, index => {
    layout.declare(Declaration {
      name: "p{index}",
      bits: 24,
      work: [Work.geometry, :nothing, :repaint][index % 3],
      is_inherited: index < job.inherited,
      family: if job.inherited == 0 { "f{index % 20}" } else { "" },
    })
  })

  changed = List.filled_by(
    job.changed,
    at => properties[if job.inherited == 0 { 396 + 7 * at } else { at }],
  )
  var styles = Styles.new(layout)
  root = styles.add()
  var page = Page { job, styles, changed, root }
  if job.lists == 0 { page.grow_bushy() } else { page.grow_lists() }
  if job == :moved_list {
    themed = page.styles.add()
    page.set_theme(themed)
    page.themed = themed
    page.watched.retain(each => each == page.lists[0] or page.styles.parent(each) == page.lists[0])
  }

  page
}

fn Page.grow_bushy(edit self) {
  @watched.push(@root)
  for at in 1..page_size { @watched.push(@styles.add(@watched[(at - 1) / 8])) }
}

fn Page.grow_lists(edit self) {
  for _ in 0..@job.lists { @lists.push(@styles.add(@root)) }
  list_size = page_size / @lists.size
  for at in 0..page_size {
    list = @lists[if @job == :filled_in_turns { at % @lists.size } else { at / list_size }]
    @watched.push(@styles.add(list))
  }

  @watched.extend(@lists)
  if @job == :filled_in_turns { return }

  var rng = random.new(1)
  for at, list in @lists {
    var children = copy @watched[at * list_size..][..list_size]
    rng.shuffle(edit children)
    for child in children { _ = @styles.move(child, list) }
  }
}

fn Page.set_theme(edit self, element: Element) {
  for property in @changed { _ = @styles.set(element, property, 7) }
}

fn Page.restyle_each(edit self) {
  var style = @changed.map(property => (property, u64(7)))
  for element in @watched {
    _ = @styles.restyle(element, style)
    @styles.join(element)
    if @job == :all_different {
      for edit setting in style { setting.1 += 1 }
    }
  }
}

fn Page.change(edit self) {
  match @job {
    :sorted_10 | :sorted_100 | :filled_in_turns => {
      for list in copy @lists { @set_theme(list) }
    }
    :moved_list => _ = @styles.move(@lists[0], @themed)
    :style_sheet | :all_different => @restyle_each()
    :theme_10 | :theme_40 | :theme_150 | :theme_150_of_600 => @set_theme(@root)
  }
}

fn Page.change_in_frame(edit self) -> Report {
  @styles.begin_frame()
  @change()
  @styles.end_frame()
}

// Returns how many elements were found to need geometry.
fn Page.change_by(edit self, way: Way) -> Int {
  match way {
    :untracked => {
      @change()
      0
    }
    :snapshots => {
      snapshots = List.filled_by(@watched.size, at => @styles.snapshot(@watched[at]))
      @change()
      var count = 0
      for at, before in snapshots {
        if @styles.compare(before, @watched[at]) == :geometry { count += 1 }
      }

      count
    }
    :frame => @change_in_frame().entries.count(entry => entry.work == :geometry)
  }
}

fn measure(job: Job, way: Way) {
  var page = Page.new(job)
  start = Clock.monotonic()
  found = page.change_by(way)
  elapsed = Clock.monotonic() - start
  check(way == :untracked or found == job.entries, "an element's work was missed")
  :ok(_, _, peak) = Process.resource_usage() else panic("the peak memory can't be read")
  Console.print("{elapsed.ms()} ms {peak / 1_000_000} MB")
}

fn check_report(job: Job) {
  var page = Page.new(job)
  report = page.change_in_frame()
  check(report.element_count() == job.entries, "{job.name} has the wrong number of entries")

  var positions = Map<Element, Int>()
  for at, element in page.watched { positions[element] = at }
  for index, entry in report.entries {
    at = positions.swap_remove(entry.element) else fail WrongAnswer { what: "an extra entry" }
    after = u64(if job == :all_different { 7 + at } else { 7 })
    expected = page.changed.map(property => ValueChange { property, before: 0, after })
    check(entry.work == :geometry and not entry.is_new, "an entry is wrong")
    check(report.changes(index) == expected, "an entry's changes are wrong")
  }
}

fn main() -> u8 {
  words = Env.args().map(word => "{word}")
  match words {
    [] => {
      for job in Job.all { check_report(job) }
    }
    [name, how] if Job.from_name(name) is some(job) and Way.from_name(how) is some(way) => {
      measure(job, way)
    }
    else => {
      Log.line("give a job and a way")
      return 2
    }
  }

  0
}
