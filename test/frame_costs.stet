// Times frames that come to few changes, and checks the answers as it goes. To see the memory that
// one job takes, give its name.

import random
import ./bench { Page, check, declarations, timed }

type Job = small_frames | rewrites | additions

fn parent_and_child() -> Page {
  var page = Page.new(declarations(10, inherited: 10))
  page.grow_to(2)
  page
}

fn time_small_frames() {
  var page = Page.new(declarations(600, inherited: 150), :nested), rng = random.new(2)
  page.grow_styled_to(1_000_000)
  timed("an empty frame", 100_000, () => {
    for _ in 0..100_000 {
      page.styles.begin_frame()
      check(page.styles.end_frame().element_count() == 0, "an empty frame reported something")
    }
  })

  timed("a frame that writes to one random element", 100_000, () => {
    for value in 2..100_002 {
      element = page.elements[rng.below(page.elements.size)]
      page.styles.begin_frame()
      _ = page.styles.set(element, page.properties[599], u64(value))
      report = page.styles.end_frame()
      check(report.entries is [entry] and entry.element == element, "a write was missed")
    }
  })
}

fn time_rewrites() {
  var page = parent_and_child()
  page.styles.begin_frame()
  timed("rewriting one inherited value", 10_000_000, () => {
    for value in 1..=10_000_000 {
      _ = page.styles.set(page.elements[0], page.properties[0], u64(value))
    }
  })

  changes = page.styles.end_frame().changes(1)
  check(changes is [change] and change.before == 0 and change.after == 10_000_000, "the net change")
}

fn time_additions() {
  var page = parent_and_child()
  page.styles.begin_frame()
  timed("adding, styling and removing an element", 10_000_000, () => {
    for _ in 0..10_000_000 {
      element = page.styles.add(page.elements[0])
      _ = page.styles.set(element, page.properties[0], 1)
      page.styles.remove(element)
    }
  })

  check(page.styles.end_frame().element_count() == 0, "a removed element was listed")
}

fn main() -> u8 {
  chosen = Job.all.filter(job => Env.args() is not [given] or "{given}" == job.name)
  if chosen.is_empty() {
    Log.line("the job has to be small_frames, rewrites or additions")
    return 2
  }

  for job in chosen {
    match job {
      :small_frames => time_small_frames()
      :rewrites => time_rewrites()
      :additions => time_additions()
    }
  }

  0
}
