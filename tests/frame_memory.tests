// Gives all of a page's elements the same changes, in orders that are drawn at random, and counts
// the memory that it takes to find out what changed.

import random { Rng }
import sim
import stylestore { Declaration, Element, Layout, Property, Styles }

const page_size = 2000
const theme_size = 12

type Filling = in_order | in_turns | at_random
type Writing = at_the_root | on_each_list | by_moving_lists | by_restyling | a_value_at_a_time
data Order { filling: Filling, is_sorted: Bool, writing: Writing, seed: u64 }

data Page {
  styles: Styles,
  theme: List<(Property, u64)>,
  root: Element,
  themed: Element,
  lists: List<Element>,
  items: List<Element> = [],
  rng: Rng,
}

fn new_page(order: Order) -> Page {
  var layout = Layout.new(), rng = random.new(order.seed)
  theme = List.filled_by(theme_size, index => {
    declaration = Declaration { name: "{index}", bits: 24, work: :repaint, is_inherited: true }
    (layout.declare(declaration), u64(1 + rng.below(9)))
  })

  var styles = Styles.new(layout)
  (root, themed) = (styles.add(), styles.add())
  _ = styles.restyle(themed, theme)
  lists = List.filled_by(1 + rng.below(100), _ => styles.add(root))
  var page = Page { styles, theme, root, themed, lists, rng }
  page.fill(order)
  page
}

fn Page.fill(edit self, order: Order) {
  for at in 0..page_size {
    list = match order.filling {
      :in_order => at * @lists.size / page_size
      :in_turns => at % @lists.size
      :at_random => @rng.below(@lists.size)
    }

    @items.push(@styles.add(@lists[list]))
  }

  @rng.shuffle(edit @lists)
  @rng.shuffle(edit @items)
  if order.is_sorted {
    for item in @items { _ = @styles.move(item, @styles.parent(item)) }
  }
}

fn Page.write(edit self, writing: Writing) {
  match writing {
    :at_the_root => _ = @styles.restyle(@root, @theme)
    :on_each_list => {
      for list in @lists { _ = @styles.restyle(list, @theme) }
    }
    :by_moving_lists => {
      for list in @lists { _ = @styles.move(list, @themed) }
    }
    :by_restyling => {
      for item in @items { _ = @styles.restyle(item, @theme) }
    }
    :a_value_at_a_time => {
      var writes = @items.flat_map(item => @theme.map(setting => (item, setting)))
      @rng.shuffle(edit writes)
      for (item, (property, value)) in writes { _ = @styles.set(item, property, value) }
    }
  }
}

// What a frame and its report ask for, on top of what the writes would without one.
fn bytes_for_frame(order: Order) -> Int {
  var untracked = new_page(order), page = new_page(order)
  with_frame = sim.bytes_allocated(() => {
    page.styles.begin_frame()
    page.write(order.writing)
    expect page.styles.end_frame().element_count() >= page_size
  })

  with_frame - sim.bytes_allocated(() => untracked.write(order.writing))
}

test "a frame takes about the same memory in any order of adds, moves and writes" (order: Order) {
  tidy = Order { filling: :in_order, is_sorted: false, writing: :at_the_root, seed: order.seed }
  expect 2 * bytes_for_frame(order) <= 3 * bytes_for_frame(tidy)
}
