# How the files fit together
This page is for someone who is going to change the package. README.md says how to use it, and NOTES.md has the rules that it must keep.

## The words
| Word | Meaning |
|-|-|
| Group | 64 bytes of packed values. A *field* is one property's bits in it. |
| Slot | One of the groups that every element has. A *place* gives a property's slot and field. |
| Node | The number that an element is stored under. The *top* is a hidden node, which is above every root and has the initial values. |
| Row, cell | A node's row has a group's id for each slot, and a cell is one slot of one row. |
| Holder, borrower | A cell holds its group if the pool counts it. Otherwise it borrows the group of its parent or of the top. The latest snapshot borrows from its source, and that's the *loan*. |
| Marks | A node's bits, which say which groups it holds and which values are its own. |
| Follower | A descendant that an inherited change reaches. |
| Tile, block | A tile is 64 neighboring nodes, with a bit for each in a mask. A block is 8 tiles, and a tile's *offset* is its position there. |
| Batch | Up to 64 groups that are looked up together. |
| Pass | One visit to each node or group that may be in use. |
| Difference | A `ValueChange`, with the nodes of a tile that have it. |

## The files
stylestore.stet is the only public module. A `Styles` has a layout, the rows and perhaps an open frame. Its calls check their arguments, state the public claims, and leave the work to those three.

**The layout.** layout.stet gives each property a place, and group.stet reads, writes and compares fields.

**The rows.** rows.stet has a part in rows/ for each job. It keeps four things in step:
- tree.stet has the parents and children, and walk.stet goes through a subtree.
- grid.stet has each node's row.
- marks.stet has each node's marks, and says which bit means what.
- pool.stet owns the groups, and counts, copies and joins them. directory.stet finds a joined group by its contents.

followers.stet finds whom an inherited change reaches. The tree and the pool each have a roster, from roster.stet, which lets `join_all` skip what's vacant. set_bits.stet has the loops over masks.

**The frame.** frame.stet takes notes for each block that's touched, using the masks of node_set.stet. first_changes.stet stores a block's first change to each value. At the end, frame/reporting.stet turns the notes into each tile's differences, which difference.stet defines, and report.stet keeps those for the caller.

## The path of a write
`set`, `unset` and `restyle` all come to `Rows.replace_own` in rows/writing.stet, which updates the marks and chooses the value. It calls `Rows.change`, as a move does for each inherited value. That stops if the value is already there. Otherwise it writes to the node and its followers, with the pool copying any group that others use too, and tells the frame which nodes changed.

## The checks
- Claims are beside the code. terms.stet defines the words of the public ones. Those of the larger modules are in proofs/, with their lemmas. ledger.stet and repeats.stet serve the proofs too, and proofs/found/ is written by `stet prove`.
- A spec function or a plain model may look just like the code that it checks. Keep the two apart, or one slip would change both.
- x.tests tests x.stet from the inside, and tests/ acts as a caller would. tests/properties.tests and tests/small_page.tests are shared setup.
- test/ has the benchmarks, which check their answers and run with `stet test --scripts`. They share test/bench.stet.
