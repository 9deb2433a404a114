# stylestore

A package that stores the style of each element on a page. Properties are packed into groups of 64 bytes, with inherited ones apart from the rest, and an element holds a 4-byte reference to each of its groups. Elements share a group until a write really changes it, and equal groups can be joined again. Masked word comparisons tell whether a change needs new geometry, a repaint or nothing, and a frame reports all that many changes came to.

Add it to your project with `stet add DIR web/stylestore`, where DIR is this folder.

```stet
import web/stylestore { Declaration, Layout, Styles }

fn main() {
  var layout = Layout.new()
  color = layout.declare(Declaration { name: "color", bits: 24, work: :repaint, is_inherited: true })
  width = layout.declare(Declaration { name: "width", bits: 32, work: :geometry, initial: 100 })

  var styles = Styles.new(layout)
  body = styles.add()
  link = styles.add(body)
  before = styles.snapshot(link)

  _ = styles.set(body, color, 0xff0000)  // The link inherits this.
  _ = styles.set(link, width, 100)       // It already has this, so nothing is copied.
  Console.print("{styles.get(link, color).hex(6)} {styles.compare(before, link).name}")  // ff0000 repaint
  styles.remove(before)
}
```

demo/main.stet is a longer example.

## Declaring properties
A `Declaration` has a `name`, a size of 1 to 64 `bits`, and the `work` that a change needs, which is `:nothing`, `:repaint` or `:geometry`. It may also have `is_inherited`, an `initial` value and a `family`. Different families never share a group, so give one to properties that tend to be set together. `layout.declare` fails with `DuplicateName` or `TooWide`. `layout.find(name)` and `layout.name(property)` go between names and properties.

A value is an unsigned number, and two are equal if their bits are. Store a float by its `bits()`, and something larger, such as a list of fonts, by its index in a table of your own.

## Calls on `Styles`
| Call | What it does |
|-|-|
| `add(parent)`, `add()` | Adds an element, which shares all of its groups. |
| `get(element, property)` | Returns a value, in constant time whether or not it's inherited. |
| `set(element, property, value)` | Gives the element its own value. Fails with `TooWide` if that doesn't fit. |
| `unset(element, property)` | Goes back to the parent's value if the property is inherited, or else to the initial one. |
| `restyle(element, style)` | Replaces all of its own values with a list of `(property, value)`. Fails with `TooWide`. |
| `move(element, parent)` | Gives it a new parent, or `none`, to inherit from. Fails with `OwnAncestor`. |
| `remove(element)` | Removes it and its descendants. |
| `snapshot(element)` | Adds an element with no parent that keeps the current values. Remove it when you're done. |
| `compare(a, b)` | Returns the most expensive work of any property that differs. |
| `join(element)` | Shares its groups with equal ones that were joined before, or that hold the initial values. |
| `join_all()` | Joins every element, so that no two groups are equal. |
| `begin_frame()` | Begins a frame. Fails with `FrameAlreadyOpen`. |
| `end_frame()` | Ends it, and returns its `Report`. Fails with `NoOpenFrame`. |
| `has`, `parent`, `shares`, `element_count`, `group_count`, `copy_count` | Say what's stored, and how much of it is shared. |

`set`, `unset`, `restyle` and `move` return the work that they cause, and `work.costlier(other)` combines two of those. A change to an inherited property visits each descendant that follows it, and each one where it stops, so it's fastest to style a parent before adding its children. To rule out a cycle, `move` takes at most a step for each ancestor of the new parent, or for each moved element if those are fewer.

**Styling a very deep page from the top takes quadratic time.** If each element of an existing chain gets its own inherited value in turn, each write visits all those below it. That takes about 1 ms for a chain of 512, but 0.8 s for 12,500 and 3 s for 25,000. It's the price of reading any value in constant time. The package sets no limit on depth, so if you take pages from strangers, limit how deep they can be, for example to 512.

`join` acts on one element. Others that shared its old group, such as its children, keep that group until they're joined too.

Passing a removed element panics. Nothing ties an `Element` or a `Property` to where it came from, so don't use one with an unrelated `Styles` or `Layout`. It could silently read or change something else there.

## Restyling
When an element's class changes, give `restyle` the values that its rules now come to. You needn't remember what it had. This goes on from the example above:

```stet
  _ = styles.restyle(link, [(color, 0x00ff00), (width, 50)])
  work = styles.restyle(link, [(width, 50)])  // It follows the body's color again.
  Console.print("{styles.get(link, color).hex(6)} {work.name}")  // ff0000 repaint
  _ = styles.restyle(link, [])  // This clears its style.
```

- A listed value becomes the element's own. If a property is listed twice, the later value wins.
- Every other property is unset. It follows the parent if it's inherited and there is one, and otherwise has its initial value. That goes for a snapshot too.
- The element keeps its parent and its children. Descendants keep their own values, and inherit as usual.
- It returns the most expensive work of the element's properties that end up different. So giving it the same style again needs `:nothing`, and copies no group.
- If any value is too wide, even one that a later value overrides, it fails as `set` would for the first of them, and changes nothing.

## Frames
Begin a frame, make any calls, and end it to learn which elements ended up different. This goes on from the example above:

```stet
  styles.begin_frame()
  _ = styles.set(body, color, 0x0000ff)
  _ = styles.set(link, width, 50)
  _ = styles.set(link, width, 100)  // It's back as it was, so this isn't reported.
  report = styles.end_frame()

  Console.print("{report.element_count()} elements need {report.work.name}")  // 2 elements need repaint
  for index, entry in report.entries {
    if entry.element != link { continue }
    for change in report.changes(index) {
      name = styles.layout.name(change.property)
      Console.print("{name} {change.before.hex(6)} to {change.after.hex(6)}")  // color ff0000 to 0000ff
    }
  }
```

| On a `Report` | What it gives |
|-|-|
| `entries` | A `ReportEntry` for each element that's new or has a different value, with its `element`, `work` and `is_new`. |
| `changes(index)` | A `ValueChange` for each differing value of the entry at that index, with its `property`, `before` and `after`, in the order declared. |
| `element_count()` | The number of entries. |
| `work` | The most expensive work of them all, or `:nothing` if there are none. |

- Only the net change counts, whether it came by a write, a restyle, a move or inheritance. An element is listed even if its changes need `:nothing`.
- An element or a snapshot that was added in the frame is new, with `:geometry` and no changes. One that's gone isn't listed.
- The entries have no particular order, but the same calls give the same one.
- A report is a value of its own, which never changes and uses no group. Its elements may have been removed since, which `styles.has` tells.
- Every other call gives the same answers in a frame as outside one, and shares and copies the same groups.

## Speed
These are typical times on one core of a shared x86-64 machine, where a cache miss takes over 200 ns and runs vary by a quarter. To run a benchmark, build it, as in `stet build test/browser_load.stet -o tmp/browser_load`.

test/browser_load.stet does a browser's work on a page of 500,000 elements with 600 properties, in 40 groups each. It peaks at 195 MB. Its times include the caller's own work.

| Work | Time | For each |
|-|-:|-:|
| Add, style and join 1.5 million elements | 2.0 s | 1.3 µs |
| Restyle 2 million random elements, each with a snapshot | 3.7 s | 1.9 µs |
| Move 2,000 subtrees of 500 elements | 0.23 s | 115 µs |
| Remove 2,000 such subtrees, and then the page | 0.22 s | 150 ns an element |
| Set 200 inherited values at the root | 1.2 s | 6 ms |
| `join_all`, 10 times | 0.7 s | 70 ms |

test/large_page.stet times single calls on a million elements in document order, with 23 groups each.

| Call | Time |
|-|-:|
| `get` | 3 ns |
| `set`, to the same value | 15 ns |
| `set`, with its copies and inheritance | 64 ns |
| `compare` | 43 ns, against 1119 ns for reading a property at a time |
| `add` | 85 ns |
| `remove`, for each element | 43 ns |
| `join_all`, for each element | 82 ns |

An element takes 144 bytes there, plus 72 for each private group. The whole run peaks at 280 MB, before 1.5 million groups are joined into 174. Freed memory is reused, but isn't given back.

`join_all` takes time for the page as it is now, except that the first one after a large removal goes through what was removed. In test/join_costs.stet, where two elements are left of a million, that one takes 1 ms, and later ones take under 1 µs, as on a page that was never large. The table of joined groups does keep its size, so on such a page, tidying it adds up to 1 ms to one join in every 100,000 or more newly joined groups.

A snapshot is cheapest if you remove it before you take another, join or move anything, or remove anything else.

### The cost of a frame
test/frame_costs.stet changes ten inherited properties at the root of 500,000 elements, and reads each element's work. These are medians of 11 runs, with the peak memory of the whole process. They come from a machine that's about twice as fast as the one above.

| Page | The writes alone | With snapshots | With a frame |
|-|-:|-:|-:|
| 600 properties, with 6 set on each element | 14 ms, 112 MB | 131 ms, 224 MB | 19 ms, 127 MB |
| Just the ten, where snapshots are cheapest | 11 ms, 26 MB | 38 ms, 54 MB | 18 ms, 33 MB |
| The same, with elements out of document order | 91 ms, 26 MB | 150 ms, 54 MB | 98 ms, 33 MB |

test/large_frames.stet measures other large changes in the same way. Its pages have about 500,000 elements, and its properties have 24 bits.

| Change | The writes alone | With snapshots | With a frame |
|-|-:|-:|-:|
| 10 properties on each of 10 sorted lists | 91 ms, 25 MB | 107 ms, 51 MB | 100 ms, 32 MB |
| The same on 100 sorted lists | 40 ms, 25 MB | 54 ms, 51 MB | 46 ms, 32 MB |
| The same on 100 lists that were filled in turns | 40 ms, 25 MB | 56 ms, 51 MB | 62 ms, 32 MB |
| Moving a sorted list of 50,000, which changes 40 properties | 34 ms, 101 MB | 39 ms, 111 MB | 37 ms, 104 MB |
| 10 properties at the root | 9 ms, 25 MB | 30 ms, 54 MB | 15 ms, 33 MB |
| 40 properties at the root | 31 ms, 30 MB | 69 ms, 60 MB | 42 ms, 52 MB |
| 150 properties at the root | 120 ms, 53 MB | 245 ms, 106 MB | 161 ms, 90 MB |
| The same, with 600 declared | 133 ms, 111 MB | 285 ms, 221 MB | 168 ms, 149 MB |
| Restyling and joining each element, with the same 30 values | 0.8 s, 105 MB | 0.9 s, 211 MB | 1.1 s, 123 MB |
| The same, with different values for each | 1.1 s, 477 MB | 1.0 s, 581 MB | 2.0 s, 1082 MB |

A frame divides the elements into blocks of 512, by where they're stored. A property that changes in a block takes 130 to 260 bytes, and that serves all the elements there that get the same change, in whatever order. A change is the same if its values are, both before and after. Any other change takes 32 to 64 bytes, which up to 64 neighbors share if they have only a few kinds between them.

So these can still cost more with a frame than with snapshots:
- Giving every element different values, as in the last row, or the same value to elements that all had different ones.
- Changing many properties of a few elements that are far apart, if you'd only have to snapshot those.
- A theme of hundreds of properties, or of many narrow ones, on a layout that has few others. A frame pays for each property, and a snapshot mostly for each group.

On a million elements, an empty frame takes 10 ns, and one that writes to a random element takes 0.6 µs. Rewriting a value, or adding and removing an element, ten million times in one frame peaks at under 1 MB. A program with no frames runs as it did before they were added, within the noise.

### The cost of a restyle
A restyle takes a short step for each declared property and each listed value, and writes only what changes. test/restyle_costs.stet times it against unsetting every property and setting the listed ones. These are the best of five rounds, on the faster machine.

| Properties | Listed values | Element | `restyle` | By hand |
|-:|-:|-|-:|-:|
| 600 | 6 | A random one of 100,000 | 1.5 µs | 3.0 µs |
| 600 | 0 | The only one | 0.7 µs | 2.0 µs |
| 600 | 600 | The only one | 5.4 µs | 11 µs |
| 600 | 100,000 | The only one | 0.14 ms | 1.1 ms |
| 4 | 2 | The only one | 30 ns | 44 ns |
| 600 | 40 | The root of a million, where passing values down takes all the time | 14 ms | 14 ms |

The first restyle makes one list with room for a value of each property, and later ones reuse it. Elements take no more memory.

## What's proved
These are proved of the code that runs, for every layout, every page and every order of calls. Their limits are under "Where the proofs stop".

**Values**
- `get` returns what `set` wrote. After `unset`, and for a new element, it returns the parent's value of an inherited property, or else the initial one. A snapshot starts with its source's values, and inherits none.
- `set` and `unset` change one property, of that element and the descendants that follow it. Every other value of every element stays as it was.
- After `restyle`, each listed property has its last listed value, as the element's own, and every other is as it would be after `unset`. No parent changes. Of the other elements, only descendants change, and only in values that they inherit.
- An element that hasn't set an inherited property always has its parent's value, or the initial one if it has no parent.
- `move` changes only inherited values, and only in the moved subtree. `add`, `snapshot`, `join` and `join_all` change no existing value or parent. `remove` takes exactly the subtree, alters no other element, and never lets a removed element be mistaken for a new one.

**Work**
- `compare` returns exactly the most expensive work that was declared for any property whose values differ.
- `set`, `unset`, `restyle` and `move` return exactly the most expensive work of the element's properties that the call leaves different.

**Groups**
- A `set`, `unset`, `restyle` or `move` that leaves all of the element's values as they were copies no group and changes none. Nor does `add` or `snapshot`.
- After `join_all`, no two groups are equal. After `join`, each of the element's groups counts as joined, and no two joined groups are equal.
- A group is free exactly when no element uses it and it doesn't hold the initial values, and `group_count` counts the others. A free one is reused before a new one is made.
- No two properties overlap, and inherited ones are laid out in different groups from the rest. Two such groups may be stored as one while their bits are equal. Each property keeps the size, work, inheritance and initial value that it was declared with.

**Frames**
- A report lists exactly the elements that are there at the end, and are new or have a value that differs from the beginning. It lists each once, and says rightly which are new.
- An entry's work is exactly the most expensive of its differing properties, or geometry if it's new, and the report's is the most expensive of its entries'.
- `changes` gives exactly the differing properties, each once and in the order declared, with their values at the beginning and the end. A new element has none.
- `begin_frame` and `end_frame` change no value and no group, and no other call begins or ends a frame. No group stays in use for a frame or its report, and all of the other rules here hold in a frame too.

**Refusals**
- `set` fails exactly when the value is too wide, and `restyle` when any listed value is.
- `move` fails exactly when the new parent is the element or one of its descendants.
- `declare` fails exactly when the name is taken or the initial value is too wide.
- `begin_frame` fails exactly when a frame is open, and `end_frame` when none is.
- A call that fails changes nothing.

The claims are in stylestore.stet, layout.stet and report.stet, and the one about reuse is in pool.stet. terms.stet and proofs/ define their words.

### Where the proofs stop
- **They cover calls that return.** That a valid call never panics or loops forever is only tested. Indexes and overflow are checked at run time, and so is that an element hasn't been removed.
- **They don't protect you from mixing up pages.** An element of another `Styles`, or a property of another `Layout`, may be taken for one of this page's, and the call then reads, changes or removes that one.
- **How much is shared after a real change is only tested:** that a group is copied only if something else uses it, and just once for all the descendants that follow. If a `restyle` or `move` changes some values, it's only tested that the unchanged ones copy nothing.
- **That a join lasts is only tested.** A group should count as joined until it's changed or freed, so that a later `join` finds it.
- **Also only tested:**
  - A frame shares and copies the same groups as its calls would without one, and doesn't grow with repeated writes. The same calls give a report the same order.
  - A refusal has the right name and numbers, and a restyle's is for the first bad value.
  - `element_count`, `copy_count` and `layout.name` give the right answers.
  - Different families are laid out in different groups.
  - A removed element's memory is reused.
- **Speed and memory are only measured and tested.** That includes a frame's memory being about the same in any order, and `join_all` being quick once a large page is gone.

tests/model.tests runs random steps on random layouts, beside a plain model that has no groups, and checks each frame's report against it. sharing.tests does the same with a plain version that has groups, to check exactly which are shared and copied. tests/edges.tests tries the sizes where words, tiles and batches end. tests/scaling.tests checks that a call on one element, or a small frame, stays quick on a very deep or wide page, and tests/shrunken_page.tests that `join_all` does on one that has shrunk. tests/frame_memory.tests counts a frame's memory in random orders. The scripts in test/ run pages of up to a million elements, and test/frame_memory.sh checks that a frame peaks no higher than snapshots where the elements get the same changes.
