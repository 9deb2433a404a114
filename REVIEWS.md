# Reviews

## 2027-01-07, of c35b8ea
I found no wrong answer, lost data or panic, and one small bug, about memory.

### Bug: a large theme change takes more memory with a frame than with snapshots
- **Input.** Declare properties of 24 bits in one family, and add 500,000 unstyled elements to one tree, in document order. In a frame, set every inherited property at the root, and then read each entry's work. In another process, snapshot every element, make the same writes, and compare.
- **Right answer.** The frame takes less memory. NOTES.md says of a frame's time and memory, "For a theme change, it takes less of both than snapshots."
- **What it did.** It took more, in each of three runs, and about the same time. These are peaks for the whole process:

| Properties | Inherited, and set | With a frame | With snapshots |
|-:|-:|-:|-:|
| 40 | 40 | 77 MB | 58 MB |
| 150 | 150 | 198 MB | 103 MB |
| 600 | 150 | 254 MB | 212 MB |

The ticket for frames only asked this of ten properties. With 10 or 20, the frame took less time and memory on each page that I tried.

### Gaps for the owner to decide
README.md or NOTES.md names each of these.
1. **Restyling a whole page in one frame takes much memory.** With 600 properties in 20 families, I restyled each of 500,000 elements with the same 30 values, and joined it. That peaked at 811 MB and took 2.8 s, against 292 MB and 1.1 s with snapshots, or 146 MB with neither.
2. **Styling a very deep page from the top takes quadratic time.** Giving each element of an existing chain its own color took 3.9 s for 25,000 elements and 52 s for 100,000. A page of 100,000 that's of ordinary depth took 42 ms. It matters if the caller doesn't limit how deep a stranger's page can be.
3. **`join_all` stays slow once a large page is gone.** After removing a million elements with 600 properties, each call that freed a group took 31 ms on a page of one element.

The owner has already accepted these two, so they only show what it costs:
- **An element of another page is accepted.** Given one, `restyle` cleared an unrelated element, and `remove` emptied the wrong page, with no warning.
- **A moved element keeps private groups until it's joined.** Under a parent with values in 20 inherited groups, 500,000 calls of `add()` and then `move` took 836 MB, against 142 MB for `add(parent)`.

### What I tried
All of it ran in a separate program, which added the package as README.md says.
- README.md's three examples, which print what they say.
- 6,000 random pages beside a model of my own, checking values, work, refusals, reports, counts and leaks. They had 2 to about 1,500 elements, 1 to 1,500 properties of 1 to 64 bits, up to 1,500 groups in an element, empty and non-ASCII names, and many equal values. Snapshots were restyled, moved and given children, and lists had repeats and several bad values.
- Flat, deep and shuffled pages, the largest of a million elements; 100,000 properties, each in its own family; and 2 million joins of groups built to have the same hash, which took 0.6 s.
- Over 2³¹ snapshots taken and removed in one frame. No removed element came back, and memory didn't grow.
- `restyle` against doing it by hand, on eight loads. It was as fast or faster, except by a few nanoseconds when clearing a layout of one property.
