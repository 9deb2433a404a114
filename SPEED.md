# Speed and memory
These figures are all from one core of one shared x86-64 machine, and are medians of several runs. Runs vary by a tenth, and by much more when the elements are out of order. To repeat one, build its program and run that, as in `stet build test/large_page.stet -o tmp/large_page`.

## Single calls
test/large_page.stet times each call on a million elements in document order, with 600 properties in 23 groups each.

| Call | Time |
|-|-:|
| `get` | 1.2 ns |
| `set`, to the same value | 7 ns |
| `set`, with its copies and inheritance | 23 ns |
| `compare` | 14 ns, against 427 ns for reading a property at a time |
| `add` | 36 ns |
| `remove`, for each element | 24 ns |
| `join_all`, for each element | 29 ns |

An element takes 144 bytes there, plus 72 for each private group. The whole run peaks at 287 MB, before 1.5 million groups are joined into 174. Freed memory is reused, but isn't given back.

A change to an inherited property visits each descendant that follows it, and each one where it stops, so it's fastest to style a parent before adding its children. To rule out a cycle, `move` takes at most a step for each ancestor of the new parent, or for each moved element if those are fewer. A snapshot is cheapest if you remove it before you take another, join or move anything, or remove anything else.

`join_all` takes time for the page as it is now, except that the first one after a large removal goes through what was removed. In test/join_costs.stet, where two elements are left of a million, that one takes 1 ms, and later ones take under 1 µs, as on a page that was never large. The table of joined groups does keep its size, so on such a page, tidying it adds up to 1 ms to one join in every 100,000 or more newly joined groups.

## A browser's work
test/browser_load.stet works on a page of 500,000 elements with 600 properties, in 40 groups each. It peaks at 195 MB. Its times include the caller's own work.

| Work | Time | For each |
|-|-:|-:|
| Add, style and join 1.5 million elements | 0.9 s | 0.6 µs |
| Restyle 2 million random elements, each with a snapshot | 1.6 s | 0.8 µs |
| Move 2,000 subtrees of 500 elements | 0.12 s | 58 µs |
| Remove 2,000 such subtrees, and then the page | 0.09 s | 63 ns an element |
| Set 200 inherited values at the root | 0.36 s | 1.8 ms |
| `join_all`, 10 times | 0.22 s | 22 ms |

## Frames
test/large_frames.stet makes a large change to a page of about 500,000 elements, and finds each element's work, either by a frame or by comparing snapshots. Its properties have 24 bits. The memory is the peak of the whole process.

| Change | The writes alone | With snapshots | With a frame |
|-|-:|-:|-:|
| 10 properties at the root | 8 ms, 25 MB | 27 ms, 53 MB | 13 ms, 33 MB |
| The same, with the elements out of order | 44 ms, 25 MB | 71 ms, 54 MB | 55 ms, 33 MB |
| The same in order, with 600 declared and 6 set on each element | 12 ms, 111 MB | 80 ms, 221 MB | 17 ms, 126 MB |
| 40 properties at the root | 29 ms, 30 MB | 64 ms, 60 MB | 37 ms, 52 MB |
| 150 properties at the root | 103 ms, 53 MB | 209 ms, 106 MB | 134 ms, 90 MB |
| The same, with 600 declared | 119 ms, 111 MB | 253 ms, 221 MB | 147 ms, 149 MB |
| 10 properties on each of 10 sorted lists | 88 ms, 25 MB | 101 ms, 51 MB | 94 ms, 32 MB |
| The same on 100 sorted lists | 39 ms, 25 MB | 55 ms, 51 MB | 49 ms, 32 MB |
| The same on 100 lists that were filled in turns | 42 ms, 25 MB | 57 ms, 51 MB | 62 ms, 32 MB |
| Moving a sorted list of 50,000, which changes 40 properties | 28 ms, 101 MB | 31 ms, 112 MB | 29 ms, 104 MB |
| Restyling and joining each element, with the same 30 values | 0.6 s, 105 MB | 0.7 s, 209 MB | 0.9 s, 123 MB |
| The same, with different values for each | 1.0 s, 477 MB | 0.9 s, 582 MB | 1.5 s, 996 MB |

A frame divides the elements into blocks of 512, by where they're stored. A property that changes in a block takes 130 to 260 bytes, and that serves all the elements there that get the same change, in whatever order. A change is the same if its values are, both before and after. Any other change takes 32 to 64 bytes, which up to 64 neighbors share if they have only a few kinds between them. That's why the last row costs more with a frame.

On a million elements, test/frame_costs.stet finds that an empty frame takes 9 ns, and one that writes to a random element takes 0.5 µs. Rewriting a value, or adding and removing an element, ten million times in one frame takes under 1 MB.

## Restyles
A restyle takes a short step for each declared property and each listed value, and writes only what changes. test/restyle_costs.stet times it against unsetting every property and setting the listed ones.

| Properties | Listed values | Element | `restyle` | By hand |
|-:|-:|-|-:|-:|
| 600 | 6 | A random one of 100,000 | 1.5 µs | 2.9 µs |
| 600 | 0 | The only one | 0.7 µs | 2.0 µs |
| 600 | 600 | The only one | 5.4 µs | 10 µs |
| 600 | 100,000 | The only one | 0.16 ms | 1.0 ms |
| 4 | 2 | The only one | 28 ns | 42 ns |
| 600 | 40 | The root of a million, where passing values down takes all the time | 13 ms | 13 ms |

The first restyle makes one list with room for a value of each property, and later ones reuse it. Elements take no more memory.
