# Notes

## Open questions about the spec
- **Does writing the value that an element already inherits make it the element's own?** The spec
  doesn't say. Here it does, as in CSS, so the element stops following its parent. No group is
  copied for that.
- **What does a comparison compare?** Here it's the values of two elements. To compare an element
  with its past, take a snapshot first. A comparison doesn't look at descendants.

## Rules that must always hold
1. An element reads back exactly the value that I gave it, and its other properties stay as they were.
2. Changing one element never alters another, except that a descendant follows an inherited
   property that it hasn't set itself.
3. Writing the value that an element already has never copies a group.
4. A comparison reports exactly the most expensive work that any differing property needs.
5. Joining changes no value, and leaves equal groups shared.
6. No group holds both an inherited property and one that isn't.
7. A group that nothing uses any more is reused, and a removed element is never mistaken for a new one.

## Other rules
