// Makes large changes to pages of about 500,000 elements. With no arguments, it checks all that
// their reports say. Given `JOB WAY`, as in `theme_150 frame`, it prints that job's time and the
// peak memory of the process.

import random
import stylestore { Element, Property, Report, ValueChange }
import unix { Process }
import ./bench { Page, Shape, WrongAnswer, check, declarations }

const page_size = 500_000

// A job changes `changed` properties of `entries` elements.
table Job           | declared: Int | inherited: Int | changed: Int | lists: Int | entries: Int {
  sorted_10         | 10            | 10             | 10           | 10         | 500_010
  sorted_100        | 10            | 10             | 10           | 100        | 500_100
  filled_in_turns   | 10            | 10             | 10           | 100        | 500_100
  moved_list        | 600           | 40             | 40           | 10         | 50_001
  style_sheet       | 600           | 0              | 30           | 0          | 500_000
  all_different     | 600           | 0              | 30           | 0          | 500_000
  theme_10          | 10            | 10             | 10           | 0          | 500_000
  theme_10_nested   | 10            | 10             | 10           | 0          | 500_000
  theme_10_shuffled | 10            | 10             | 10           | 0          | 500_000
  theme_10_styled   | 600           | 150            | 10           | 0          | 500_000
  theme_40          | 40            | 40             | 40           | 0          | 500_000
  theme_150         | 150           | 150            | 150          | 0          | 500_000
  theme_150_of_600  | 600           | 150            | 150          | 0          | 500_000
}

// How the caller finds out what a job did.
type Way = untracked | snapshots | frame

// The page's `elements` are those that the job changes.
data Trial {
  job: Job,
  page: Page,
  changed: List<Property>,
  lists: List<Element> = [],

  // Where a list is moved to.
  themed: Element? = none,
}

fn Trial.new(job: Job) -> Trial {
  // A restyle's properties are spread over all the families.
  is_restyle = job.inherited == 0
  families = if is_restyle { 20 } else { 1 }
  page = Page.new(declarations(job.declared, job.inherited, families), shape_for(job))
  changed =
    List.filled_by(job.changed, at => page.properties[if is_restyle { 396 + 7 * at } else { at }])

  var trial = Trial { job, page, changed }
  if job.lists > 0 {
    trial.grow_lists()
  } else if job == :theme_10_styled {
    trial.page.grow_styled_to(page_size)
  } else {
    trial.page.grow_to(page_size)
  }

  if job == :moved_list { trial.prepare_move() }
  trial
}

table shape_for(job: Job) -> Shape {
  :theme_10_nested or :theme_10_styled => :nested
  :theme_10_shuffled                   => :shuffled
  _                                    => :bushy
}

fn Trial.prepare_move(edit self) {
  (list, themed) = (@lists[0], @page.styles.add())
  @set_theme(themed)
  @themed = themed
  @page.elements.retain(each => each == list or @page.styles.parent(each) == list)
}

fn Trial.grow_lists(edit self) {
  root = @page.styles.add()
  for _ in 0..@job.lists { @lists.push(@page.styles.add(root)) }
  list_size = page_size / @lists.size
  for at in 0..page_size {
    list = @lists[if @job == :filled_in_turns { at % @lists.size } else { at / list_size }]
    @page.elements.push(@page.styles.add(list))
  }

  @page.elements.extend(@lists)
  if @job == :filled_in_turns { return }

  var rng = random.new(1)
  for at, list in @lists {
    var children = copy @page.elements[at * list_size..][..list_size]
    rng.shuffle(edit children)
    for child in children { _ = @page.styles.move(child, list) }
  }
}

fn Trial.set_theme(edit self, element: Element) {
  for property in @changed { _ = @page.styles.set(element, property, 7) }
}

fn Trial.restyle_each(edit self) {
  var style = @changed.map(property => (property, u64(7)))
  for element in @page.elements {
    _ = @page.styles.restyle(element, style)
    @page.styles.join(element)
    if @job == :all_different {
      for edit setting in style { setting.1 += 1 }
    }
  }
}

fn Trial.change(edit self) {
  match @job {
    :sorted_10 | :sorted_100 | :filled_in_turns => {
      for list in copy @lists { @set_theme(list) }
    }
    :moved_list => _ = @page.styles.move(@lists[0], @themed)
    :style_sheet | :all_different => @restyle_each()
    else => @set_theme(@page.elements[0])
  }
}

fn Trial.change_in_frame(edit self) -> Report {
  @page.styles.begin_frame()
  @change()
  @page.styles.end_frame()
}

// Returns how many elements were found to need geometry.
fn Trial.change_by(edit self, way: Way) -> Int {
  match way {
    :untracked => {
      @change()
      0
    }
    :snapshots => {
      snapshots =
        List.filled_by(@page.elements.size, at => @page.styles.snapshot(@page.elements[at]))
      @change()
      var count = 0
      for at, before in snapshots {
        if @page.styles.compare(before, @page.elements[at]) == :geometry { count += 1 }
      }

      count
    }
    :frame => @change_in_frame().entries.count(entry => entry.work == :geometry)
  }
}

fn measure(job: Job, way: Way) {
  var trial = Trial.new(job)
  start = Clock.monotonic()
  found = trial.change_by(way)
  elapsed = Clock.monotonic() - start
  check(way == :untracked or found == job.entries, "an element's work was missed")
  :ok(_, _, peak) = Process.resource_usage() else panic("the peak memory can't be read")
  Console.print("{elapsed.ms()} ms {peak / 1_000_000} MB")
}

fn check_report(job: Job) {
  var trial = Trial.new(job)
  report = trial.change_in_frame()
  check(report.element_count() == job.entries, "{job.name} has the wrong number of entries")

  var positions = Map<Element, Int>()
  for at, element in trial.page.elements { positions[element] = at }
  for index, entry in report.entries {
    at = positions.swap_remove(entry.element) else fail WrongAnswer { what: "an extra entry" }
    after = u64(if job == :all_different { 7 + at } else { 7 })
    expected = trial.changed.map(property => ValueChange { property, before: 0, after })
    check(entry.work == :geometry and not entry.is_new, "an entry is wrong")
    check(report.changes(index) == expected, "an entry's changes are wrong")
  }
}

fn main() -> u8 {
  words = Env.args().map(word => "{word}")
  match words {
    [] => {
      for job in Job.all { check_report(job) }
    }
    [name, how] if Job.from_name(name) is some(job) and Way.from_name(how) is some(way) => {
      measure(job, way)
    }
    else => {
      Log.line("give a job and a way")
      return 2
    }
  }

  0
}
