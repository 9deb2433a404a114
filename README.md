# stylestore

This package keeps the style of every element on a page, for a browser or any other program that lays out a tree of elements. An element can have hundreds of properties, and most of them match its parent's or the defaults. So the package stores values in groups, which elements share until one of them really changes a value.

It also tells you what your changes came to: which elements ended up different, and whether each needs new geometry, a repaint or nothing.

## A whole example
With this package in a folder named stylestore, make a project beside it:

```sh
stet new menu tool empty
cd menu
stet add ../stylestore web/stylestore
```

Put this in src/main.stet:

```stet
import web/stylestore { Declaration, Layout, Styles }

fn main() {
  // Declare the properties.
  var layout = Layout.new()
  color =
    layout.declare(Declaration { name: "color", bits: 24, work: :repaint, is_inherited: true })
  width = layout.declare(Declaration { name: "width", bits: 16, work: :geometry, initial: 100 })

  // Build a page, which is a menu with two items.
  var styles = Styles.new(layout)
  menu = styles.add()
  (home, help) = (styles.add(menu), styles.add(menu))
  names = Map.of_pairs([(menu, "menu"), (home, "home"), (help, "help")])

  // Restyle it in a frame. The items inherit the menu's color.
  styles.begin_frame()
  _ = styles.restyle(menu, [(color, 255)])
  for item in [home, help] { _ = styles.restyle(item, [(width, 50)]) }
  Console.print("Copied {styles.copy_count()} groups, so there are {styles.group_count()}.")

  // The items' two copies are equal, so joining leaves one.
  for item in [home, help] { styles.join(item) }
  Console.print("After joining there are {styles.group_count()}.")
  Console.print("The items share their width's group: {styles.shares(home, help, width)}")

  // Read the report.
  report = styles.end_frame()
  for index, entry in report.entries {
    Console.print("{names[entry.element]} needs {entry.work.name}")
    for change in report.changes(index) {
      Console.print("  {layout.name(change.property)}: {change.before} to {change.after}")
    }
  }
}
```

Then run it:

```sh
stet run
```

It prints:

```text
Copied 3 groups, so there are 5.
After joining there are 4.
The items share their width's group: true
menu needs repaint
  color: 0 to 255
home needs geometry
  color: 0 to 255
  width: 100 to 50
help needs geometry
  color: 0 to 255
  width: 100 to 50
```

demo/main.stet is another example, which compares snapshots in place of using a frame.

## Declaring properties
A `Declaration` has a `name`, a size of 1 to 64 `bits`, and the `work` that a change needs, which is `:nothing`, `:repaint` or `:geometry`. It may also have `is_inherited`, an `initial` value and a `family`. Different families are laid out in different groups, so give one to properties that tend to be set together.

`layout.declare` fails with `DuplicateName` if the name is taken, or with `TooWide` if the initial value doesn't fit. `layout.find(name)` and `layout.name(property)` go between names and properties. Declare them all before you call `Styles.new`, which takes its own copy of the layout. Using a property that was declared later panics.

A value is an unsigned number, and two are equal if their bits are. Store a float by its `bits()`, and something larger, such as a list of fonts, by its index in a table of your own.

## Building and changing a page
An element that hasn't set a property has its parent's value if the property is inherited. If it isn't, or there's no parent, the element has the initial value.

| Call on `Styles` | What it does |
|-|-|
| `add(parent)`, `add()` | It adds an element that has set nothing. |
| `get(element, property)` | It returns a value, in constant time whether or not it's inherited. |
| `set(element, property, value)` | It gives the element its own value, so that it stops following its parent, even if the two are equal. It fails with `TooWide` if the value doesn't fit. |
| `unset(element, property)` | It takes the element's own value away. |
| `restyle(element, style)` | It replaces all of the element's own values with a list of `(property, value)`. |
| `move(element, parent)` | It gives the element a new parent, or `none`, to inherit from. It fails with `OwnAncestor` if that would make a cycle. |
| `remove(element)` | It removes the element and its descendants. |
| `snapshot(element)` | It adds an element with no parent that keeps the current values. Remove it when you're done. |
| `compare(a, b)` | It returns the most expensive work of any property that differs between the two. It doesn't look at their descendants. |
| `has(element)` | It says whether the element is still there. Any other call panics if you give it a removed one. |
| `parent(element)` | It returns the element's parent, or `none`. |
| `element_count()` | It counts the elements, including snapshots. |

`set`, `unset`, `restyle` and `move` return the work that they cause for that element, and `work.costlier(other)` combines two of those.

### Restyling
When an element's class changes, give `restyle` the values that its rules now come to. You needn't remember what it had.

- A listed value becomes the element's own. If a property is listed twice, the later value wins.
- Every other property is unset, so an empty list clears the style. That goes for a snapshot too.
- The element keeps its parent and its children. Descendants keep their own values, and inherit as usual.
- Giving an element the same style again needs `:nothing`, and copies no group.
- If any value is too wide, even one that a later value overrides, the call fails as `set` would for the first of them, and changes nothing.

If you build the list at run time, the compiler may give your call a `slow-guard` warning. It can't prove that each listed property is in the layout, so it checks that on every call. This costs one comparison for each listed value, which is under a nanosecond, or about 3% of a restyle that sets 600 values. It doesn't grow with the page. So accept the check, by putting this comment on the line above the call:

    // allow(slow-guard): restyle goes through the whole list anyway.

## Sharing and joining
A write that changes a shared group makes a copy of it. Copies are only joined when you ask, so an element keeps its own even after it's moved, or set back to its parent's values.

`join(element)` makes an element share its groups with equal ones that were joined before, or that hold the initial values. A good time for it is when the element is fully styled. Others that shared its old groups, such as its children, keep those until they're joined too. `join_all()` joins every element, so that no two groups are equal. Neither changes a value.

Four calls tell you how much is shared:

- `styles.shares(a, b, property)` says whether two elements keep that property in the very same stored group. If they do, their values are equal, but equal values needn't be shared.
- `styles.group_count()` is the number of groups that are in use now, including those that hold the initial values. A shared group counts once.
- `styles.copy_count()` is the number of copies that have ever been made, so joining and removing don't lower it. A group is changed in place, with no copy, if everything that uses it gets the change. A later version may make fewer copies for the same calls.
- `layout.groups_per_element()` is the number of groups that the properties were divided into, and so the number that each element refers to. `group_count` can be lower, because joining goes by a group's bits alone, and so one stored group can serve different properties.

## Frames and reports
Call `begin_frame()`, make any changes, and call `end_frame()` to get a `Report` of the elements that ended up different. Only one frame can be open, so the first can fail with `FrameAlreadyOpen`, and the second with `NoOpenFrame`.

| On a `Report` | What it gives |
|-|-|
| `entries` | There's a `ReportEntry` for each element that's new or has a different value, with its `element`, `work` and `is_new`. |
| `changes(index)` | It returns a `ValueChange` for each differing value of that entry, with its `property`, `before` and `after`, in the order declared. It panics if there's no entry at that index. |
| `element_count()` | It counts the entries. |
| `work` | This is the most expensive work of them all, or `:nothing` if there are none. |

- Only the net change counts, whether it came by a write, a restyle, a move or inheritance. An element is listed even if its changes need `:nothing`.
- An element or a snapshot that was added in the frame is new, with `:geometry` and no changes. One that's gone isn't listed.
- The entries have no particular order, but the same calls give the same one.
- A report is a value of its own, which never changes and uses no group. Its elements may have been removed since, which `styles.has` tells.
- Every other call gives the same answers in a frame as outside one, and shares and copies the same groups.

## What to watch for
**Styling a very deep page from the top takes quadratic time.** If each element of an existing chain gets its own inherited value in turn, each write visits all those below it. That takes about a millisecond for a chain of 512, but seconds for one of 25,000. The package sets no limit on depth, so if you take pages from strangers, limit how deep they can be, for example to 512.

**A handle of another page isn't refused.** Nothing ties an `Element` or a `Property` to where it came from, so don't use one with an unrelated `Styles` or `Layout`. It could silently read, change or remove something else there.

**Some changes cost more in a frame than with snapshots.** A frame is cheap when many elements get the same change, since it stores that once for hundreds of them. These can cost more:
- Giving every element different values takes nearly twice the time and memory. Giving the same value to elements that all had different ones is costly for the same reason.
- Changing many properties of a few elements that are far apart can cost more than taking snapshots of just those.
- A theme can cost more if it has hundreds of properties, or many narrow ones, and the layout has few others. A frame pays for each property, and a snapshot mostly for each group.

[SPEED.md](SPEED.md) has the measured times and memory. If you're going to change the package, [DESIGN.md](DESIGN.md) says how its files fit together.

## What's proved
These are proved of the code that runs, for every layout, every page and every order of calls. Their limits are in the next section.

**Values**
- `get` returns what `set` wrote. After `unset`, and for a new element, it returns the parent's value of an inherited property, or else the initial one. A snapshot starts with its source's values, and inherits none.
- `set` and `unset` change one property, of that element and the descendants that follow it. Every other value of every element stays as it was.
- After `restyle`, each listed property has its last listed value, as the element's own, and every other is as it would be after `unset`. No parent changes. Of the other elements, only descendants change, and only in values that they inherit.
- An element that hasn't set an inherited property always has its parent's value, or the initial one if it has no parent.
- `move` changes only inherited values, and only in the moved subtree. `add`, `snapshot`, `join` and `join_all` change no existing value or parent. `remove` takes exactly the subtree, alters no other element, and never lets a removed element be mistaken for a new one.

**Work**
- `compare` returns exactly the most expensive work that was declared for any property whose values differ.
- `set`, `unset`, `restyle` and `move` return exactly the most expensive work of the element's properties that the call leaves different.

**Groups**
- A `set`, `unset`, `restyle` or `move` that leaves all of the element's values as they were copies no group and changes none. Nor does `add` or `snapshot`.
- After `join_all`, no two groups are equal. After `join`, each of the element's groups counts as joined, and no two joined groups are equal.
- A group is free exactly when no element uses it and it doesn't hold the initial values, and `group_count` counts the others. A free one is reused before a new one is made.
- No two properties overlap, and inherited ones are laid out in different groups from the rest. Two such groups may be stored as one while their bits are equal. Each property keeps the size, work, inheritance and initial value that it was declared with.

**Frames**
- A report lists exactly the elements that are there at the end, and are new or have a value that differs from the beginning. It lists each once, and says rightly which are new.
- An entry's work is exactly the most expensive of its differing properties, or geometry if it's new, and the report's is the most expensive of its entries'.
- `changes` gives exactly the differing properties, each once and in the order declared, with their values at the beginning and the end. A new element has none.
- `begin_frame` and `end_frame` change no value and no group, and no other call begins or ends a frame. No group stays in use for a frame or its report, and all of the other rules here hold in a frame too.

**Refusals**
- `set` fails exactly when the value is too wide, and `restyle` when any listed value is.
- `move` fails exactly when the new parent is the element or one of its descendants.
- `declare` fails exactly when the name is taken or the initial value is too wide.
- `begin_frame` fails exactly when a frame is open, and `end_frame` when none is.
- A call that fails changes nothing.

The claims are in stylestore.stet, layout.stet and report.stet, and the one about reuse is in pool.stet. terms.stet and proofs/ define their words.

## What's only tested
- **The proofs cover calls that return.** That a valid call never panics or loops forever is only tested. Indexes and overflow are checked at run time, and so is that an element hasn't been removed.
- **They don't protect you from mixing up pages.** An element of another `Styles`, or a property of another `Layout`, may be taken for one of this page's, and the call then reads, changes or removes that one.
- **How much is shared after a real change is only tested:** that a group is copied only if something else uses it, and just once for all the descendants that follow. If a `restyle` or `move` changes some values, it's only tested that the unchanged ones copy nothing.
- **That a join lasts is only tested.** A group should count as joined until it's changed or freed, so that a later `join` finds it.
- **These are only tested too:**
  - A frame shares and copies the same groups as its calls would without one, and doesn't grow with repeated writes. The same calls give a report the same order.
  - A refusal has the right name and numbers, and a restyle's is for the first bad value.
  - `element_count`, `copy_count` and `layout.name` give the right answers.
  - Different families are laid out in different groups.
  - A removed element's memory is reused.
- **Speed and memory are only measured and tested.** That includes a frame's memory being about the same in any order, and `join_all` being quick once a large page is gone.

tests/model.tests runs random steps on random layouts, beside a plain model that has no groups, and checks each frame's report against it. sharing.tests does the same with a plain version that has groups, to check exactly which are shared and copied. tests/edges.tests tries the sizes where words, tiles and batches end. tests/scaling.tests checks that a call on one element, or a small frame, stays quick on a very deep or wide page, and tests/shrunken_page.tests that `join_all` does on one that has shrunk. tests/frame_memory.tests counts a frame's memory in random orders. The scripts in test/ run pages of up to a million elements, and test/frame_memory.sh checks that a frame peaks no higher than snapshots where the elements get the same changes. test/readme.sh runs the example at the top of this page.
