# Reviews

## 2027-01-07, of c35b8ea
I found no wrong answer, lost data or panic, and one small bug, about memory.

### Bug: a large theme change takes more memory with a frame than with snapshots
- **Input.** Declare properties of 24 bits in one family, and add 500,000 unstyled elements to one tree, in document order. In a frame, set every inherited property at the root, and then read each entry's work. In another process, snapshot every element, make the same writes, and compare.
- **Right answer.** The frame takes less memory. NOTES.md says of a frame's time and memory, "For a theme change, it takes less of both than snapshots."
- **What it did.** It took more, in each of three runs, and about the same time. These are peaks for the whole process:

| Properties | Inherited, and set | With a frame | With snapshots |
|-:|-:|-:|-:|
| 40 | 40 | 77 MB | 58 MB |
| 150 | 150 | 198 MB | 103 MB |
| 600 | 150 | 254 MB | 212 MB |

The ticket for frames only asked this of ten properties. With 10 or 20, the frame took less time and memory on each page that I tried.

### Gaps for the owner to decide
README.md or NOTES.md names each of these.
1. **Restyling a whole page in one frame takes much memory.** With 600 properties in 20 families, I restyled each of 500,000 elements with the same 30 values, and joined it. That peaked at 811 MB and took 2.8 s, against 292 MB and 1.1 s with snapshots, or 146 MB with neither.
2. **Styling a very deep page from the top takes quadratic time.** Giving each element of an existing chain its own color took 3.9 s for 25,000 elements and 52 s for 100,000. A page of 100,000 that's of ordinary depth took 42 ms. It matters if the caller doesn't limit how deep a stranger's page can be.
3. **`join_all` stays slow once a large page is gone.** After removing a million elements with 600 properties, each call that freed a group took 31 ms on a page of one element.

The owner has already accepted these two, so they only show what it costs:
- **An element of another page is accepted.** Given one, `restyle` cleared an unrelated element, and `remove` emptied the wrong page, with no warning.
- **A moved element keeps private groups until it's joined.** Under a parent with values in 20 inherited groups, 500,000 calls of `add()` and then `move` took 836 MB, against 142 MB for `add(parent)`.

### What I tried
All of it ran in a separate program, which added the package as README.md says.
- README.md's three examples, which print what they say.
- 6,000 random pages beside a model of my own, checking values, work, refusals, reports, counts and leaks. They had 2 to about 1,500 elements, 1 to 1,500 properties of 1 to 64 bits, up to 1,500 groups in an element, empty and non-ASCII names, and many equal values. Snapshots were restyled, moved and given children, and lists had repeats and several bad values.
- Flat, deep and shuffled pages, the largest of a million elements; 100,000 properties, each in its own family; and 2 million joins of groups built to have the same hash, which took 0.6 s.
- Over 2³¹ snapshots taken and removed in one frame. No removed element came back, and memory didn't grow.
- `restyle` against doing it by hand, on eight loads. It was as fast or faster, except by a few nanoseconds when clearing a layout of one property.

## 2027-01-08, of ec9efb9
I looked where the review above didn't. I found no wrong answer, lost data or panic, and one more small bug, about a frame's cost. The code hasn't changed, so that review's bug and gaps still stand.

### Bug: theming sorted lists takes seven times the memory with a frame as with snapshots
- **Input.** Declare ten inherited properties of 24 bits. Give a root ten lists of 50,000 children each, added in document order. Sort each list, by calling `move(child, list)` on its children in a random order. Then, in a frame, set the ten properties on each of the ten lists, and read each entry's work. In another process, snapshot every element, make the same writes, and compare.
- **Right answer.** The frame takes less time and less memory, as NOTES.md says it does for a theme change.
- **What it did.** Both ways found the same number of elements needing geometry, but the frame took seven times the memory, and about four times as long. These are medians of three runs, with peaks for the whole process:

| Page | Theme set on | With a frame | With snapshots |
|-|-|-:|-:|
| 10 sorted lists | Each list | 406 ms, 377 MB | 107 ms, 51 MB |
| 100 sorted lists of 5,000 | Each list | 338 ms, 363 MB | 59 ms, 49 MB |
| 10 lists that were filled in turns, with no moves | Each list | 117 ms, 81 MB | 49 ms, 51 MB |
| 10 lists in document order (fine) | Each list | 35 ms, 38 MB | 38 ms, 50 MB |
| 10 sorted lists (fine) | The root | 40 ms, 42 MB | 52 ms, 51 MB |

One `move` shows it too. On a page of 500,000 elements with 600 properties, I moved one sorted list of 50,000 under a parent that differs in 40 inherited values. That peaked at 251 MB in a frame, against 117 MB with snapshots of the list, or 111 MB in a frame with the list in its first order.

This breaks the same sentence as the earlier bug, but ten properties are enough. The ticket for frames only asked it of a theme that's set at the root, and that held on each page that I tried.

### What I tried
- **Sharing, which is only tested.** From a separate program, I made 5 million random calls on 10,000 pages, with 1 to 200 groups in an element, in frames and out of them. Each `set`, `unset`, `restyle` and `move` made exactly the fewest copies that it could, and parted only elements whose values came to differ. Joins lasted, `element_count` was right, and no group leaked.
- **A long run.** 200,000 frames of 100 restyles, moves and removals each, with random values, joins and snapshots, stayed under 14 MB and didn't slow down.
- **"The other calls keep their answers, speed and memory."** test/browser_load.stet's usual page and test/large_page.stet take the same memory as they did before frames and before `restyle`, and the same time within the noise.
- **Other builds.** The tests pass as JavaScript, as Wasm and optimized, though the last two can't run the two tests of panics. A program made of README.md's examples passes `stet release`.
- **As a caller.** An `Element` or a `Property` as a Map's key, a `Styles` copied in the middle of a frame, frames and restyles with no properties, and reading 10 million changes from one report, which took 0.9 s.
