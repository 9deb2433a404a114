# Notes

## Open questions about the spec
- **Does writing the value that an element already inherits make it the element's own?** The spec
  doesn't say. Here it does, as in CSS, so the element stops following its parent. No group is
  copied for that.
- **What does a comparison compare?** Here it's the values of two elements. To compare an element
  with its past, take a snapshot first. A comparison doesn't look at descendants.
- **Is `copy_count` an answer that has to stay the same between versions?** Here it counts the copies
  that were really made, so tuning has lowered it. Values, work, `shares` and `group_count` are
  unchanged.
- **Should an element of one `Styles` be refused by another?** Here it isn't, so a browser that mixes
  up two documents changes an unrelated element with no warning. The same goes for a property of
  another layout. To catch that, each would need an id from the caller, and handles would be larger.
- **Should `join` bring along the other users of a group?** Here it doesn't, so a parent and a child
  can stop sharing although nothing was written, until both are joined. Bringing descendants along
  would make `join` walk the subtree.
- **Should a moved element share its new parent's groups?** Here it copies each group in which a value
  changes. So `add()` and then `move` can take 72 bytes more for each inherited group than
  `add(parent)`, until it's joined. Sharing would change the answers of `shares` and `group_count`.

## Rules that must always hold
1. An element reads back exactly the value that I gave it, and its other properties stay as they were.
2. Changing one element never alters another, except that a descendant follows an inherited
   property that it hasn't set itself.
3. Writing the value that an element already has never copies a group, whether by `set`, `unset` or
   `move`.
4. A comparison reports exactly the most expensive work that any differing property needs.
5. Joining changes no value, and leaves equal groups shared.
6. Inherited properties are laid out in different groups from the rest.
7. A group that nothing uses any more is reused, and a removed element is never mistaken for a new one.

## Other rules
- An element with no parent has the initial value of each inherited property that it hasn't set.
- A property is inherited for every element or for none. There's nothing like CSS's `inherit` for a
  property that isn't declared as inherited.
- Names of properties are compared exactly, so `Color` isn't `color`.
- Groups are joined only on request. An element that's set back to its parent's values, or moved,
  may keep a private group until then.
- An inherited change copies a group only if something that doesn't get the change also uses it.
  Otherwise the group is changed in place, however many elements share it, and `copy_count` stays.
- Joining goes by a group's bits alone, so one group can serve different properties, and
  `group_count` can be less than `groups_per_element`.
- `Styles.new` takes its own copy of the layout. Using a property that was declared later panics.
- Ids have 32 bits, so adding more than about 4 billion live elements or groups panics.
