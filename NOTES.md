# Notes

## Open questions about the spec
None.

## Rules that must always hold
1. An element reads back exactly the values that it was given. After `set`, its other properties
   are as they were, and after `restyle`, nothing is left of its earlier style.
2. Changing one element never alters another, except that a descendant follows an inherited
   property that it hasn't set itself.
3. Writing the value that an element already has never copies a group, whether by `set`, `unset`,
   `move` or `restyle`, in a frame or outside one. A frame itself never alters a value.
4. A comparison reports exactly the most expensive work that any differing property needs.
5. Joining changes no value, and leaves equal groups shared. Joining everything leaves no two groups
   equal, and is quick on a small page however large the page once was.
6. Inherited properties are laid out in different groups from the rest.
7. A group that nothing uses any more is reused, and an ended frame keeps none in use.
8. A removed element is never mistaken for a new one.
9. A report lists exactly the surviving elements that are new or whose values differ, each once. It
   gives each exactly its own differing values, however like its neighbors' they are, and the most
   expensive work that they need.
10. A call that's refused changes nothing.
11. When a page's elements all get the same changes, a frame's memory is about the same in whatever
    order they were added, moved or written.

## Other rules
- Names of properties are compared exactly, so `Color` isn't `color`.
- A property is inherited for every element or for none. There's nothing like CSS's `inherit` for a
  property that isn't declared as inherited.
- Ids have 32 bits, so adding more than about 4 billion live elements or groups panics.
- A restyle writes only the value that each property ends with. One that it drops and lists again, or
  that a later one overrides, copies no group and visits no descendant.
- A restyle is no slower than unsetting every property and setting the listed ones by hand.
- The first `join_all` after a large removal may still take time for what was removed. So may a rare
  join that tidies the table of joined groups, which gets rarer the larger the page was.
- A frame's time follows what its calls touch, and its memory the elements and values that they
  touch, however many writes there were. A program that begins no frame pays neither.
- For a theme of up to 150 properties of 24 bits, a moved list or a restyled page, where the elements
  all get the same changes, a frame takes no more memory than snapshots, and at most one and a half
  times as long. For ten properties at the root it takes less of both. test/large_frames.stet has
  the pages that this is promised for.
