# Notes

## Open questions about the spec
None.

## Rules that must always hold
1. An element reads back exactly the value that I gave it, and its other properties stay as they were.
2. Changing one element never alters another, except that a descendant follows an inherited
   property that it hasn't set itself.
3. Writing the value that an element already has never copies a group, whether by `set`, `unset`,
   `move` or `restyle`.
4. A comparison reports exactly the most expensive work that any differing property needs.
5. Joining changes no value, and leaves equal groups shared.
6. Inherited properties are laid out in different groups from the rest.
7. A group that nothing uses any more is reused, and a removed element is never mistaken for a new one.
8. A report lists exactly the surviving elements that are new or whose values differ, each once, with
   exactly the differing values and the most expensive work that they need.
9. A frame never alters a value, and writing an existing value copies no group inside one either.
10. An ended frame leaves no group in use.
11. After a restyle, the element has the listed values, and nothing is left of its earlier style.
12. A refused restyle changes nothing.
13. When a page's elements all get the same changes, a frame's memory is about the same in whatever
    order they were added, moved or written.
14. A report gives each element exactly its own differing values, however like its neighbors' they are.
15. Joining everything on a small page is quick however large the page once was, and still leaves no
    two groups equal.

## Other rules
- Writing an inherited value makes it the element's own, even if it already had that value, so it
  stops following its parent.
- A comparison covers just two elements, and not their descendants.
- `copy_count` counts the copies that were really made, so tuning may lower it.
- Handles aren't tied to their page. An element of another `Styles`, or a property of another layout,
  isn't refused, and may reach something unrelated.
- A join acts on one element, so a parent and a child can stop sharing until both are joined.
- An element with no parent has the initial value of each inherited property that it hasn't set.
- A property is inherited for every element or for none. There's nothing like CSS's `inherit` for a
  property that isn't declared as inherited.
- Names of properties are compared exactly, so `Color` isn't `color`.
- Groups are joined only on request. An element that's set back to its parent's values, or moved,
  may keep private groups until then.
- An inherited change copies a group only if something that doesn't get the change also uses it.
  Otherwise the group is changed in place, however many elements share it, and `copy_count` stays.
- Joining goes by a group's bits alone, so one group can serve different properties, and
  `group_count` can be less than `groups_per_element`.
- The first `join_all` after a large removal may still take time for what was removed. So may a rare
  join that tidies the table of joined groups, which gets rarer the larger the page was.
- `Styles.new` takes its own copy of the layout. Using a property that was declared later panics.
- Ids have 32 bits, so adding more than about 4 billion live elements or groups panics.
- A frame's time follows what its calls touch, and its memory the elements and values that they
  touch, however many writes there were.
- For each large change in README.md's tables where the elements all get the same changes, a frame
  takes no more memory than snapshots, and at most one and a half times as long. Those are themes of
  up to 150 properties of 24 bits, a moved list and a restyled page. For ten properties at the root
  it takes less of both. Other work can cost more with a frame, and README.md says which.
- A program that never begins a frame pays no time or memory for them.
- `report.changes` panics on an index that has no entry.
- A restyle writes only the value that each property ends with. One that it drops and lists again, or
  that a later one overrides, copies no group and visits no descendant.
- A restyle is no slower than unsetting every property and setting the listed ones by hand.
