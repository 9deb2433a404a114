// Keeps notes of what happens during a frame, and makes a report of them at its end.
//
// It notes the first change to each value, and at the end rereads those that were changed again.
// The notes are of values and not groups, so a frame changes nothing about how groups are shared.
// The followers of a change all had the same value, so one note serves up to a tile of them.

part proofs/frame

import masks { first_set_bit }
import ./followers { TileMask, covers }
import ./layout { Layout, Place, Property, Work }
import ./marks { nodes_per_tile }
import ./report { Difference, Report, ValueChange, are_apart }
import ./rows { Rows }
import ./set_bits { SetBits, with_bit_if }
import ./tree { NodeId, top }

pub data FrameAlreadyOpen {}

FrameAlreadyOpen is Shown {
  fn text(self) -> Text { "a frame can't begin while another is open" }
}

pub data NoOpenFrame {}

NoOpenFrame is Shown {
  fn text(self) -> Text { "there's no open frame to end" }
}

// What's known about one tile. Each mask has a bit for each of its nodes.
type Notes {
  added: u64 = 0,

  // The first change to each value, and for each property, the nodes that have had one.
  first_changes: List<Difference> = [],
  changed: Map<Property, u64> = Map(),

  // The nodes that have had some value changed again.
  rewritten: u64 = 0,
}
  claim are_apart(@first_changes)
  claim every property: Property {
    every bit in 0..nodes_per_tile {
      has_bit(@changed.get(property) else 0, bit)
        == any each in @first_changes { each.concerns(bit, property) }
    }
  }

internal type Frame {
  // Only the tiles that were touched are here.
  tiles: Map<u32, Notes> = Map(),
  internal readonly start: ProofOnly<Rows>,
}

internal fn Frame.new(start: ProofOnly<Rows>) -> Frame { Frame { start } }

// A removal needs no note, since by the end its node is either vacant or has been added again.
internal fn Frame.note_added(edit self, node: NodeId) {
  claim @has_noted_added(old self, node)

  edit notes = @tiles.get_or_insert(node / nodes_per_tile, Notes {})
  notes.added = with_bit_if(notes.added, node % nodes_per_tile, true)
}

internal fn Frame.note_change(edit self, masks: [TileMask], change: ValueChange, work: Work) {
  claim @has_noted(old self, masks, change, work)

  for at, mask in masks {
    invariant @has_noted(old self, masks[..at], change, work)

    edit notes = @tiles.get_or_insert(mask.tile, Notes {})
    notes.note(Difference { nodes: mask.nodes, change, work })
  }
}

fn Notes.note(edit self, difference: Difference) {
  claim @has_noted(old self, difference)

  edit changed = @changed.get_or_insert(difference.change.property, 0)
  nodes = difference.nodes & ~changed & ~@added
  @rewritten |= difference.nodes & changed
  changed |= nodes
  if nodes != 0 { @first_changes.push(Difference { ..difference, nodes }) }
}

internal fn Frame.report(take self, rows: Rows, layout: Layout) -> Report {
  var report = Report.new()
  for tile, notes in take @tiles {
    live = rows.tree.live_from(Int(tile) * nodes_per_tile)
    new_nodes = live & notes.added
    differences = notes.into_differences(tile, live, rows, layout)
    report.add_tile(rows.tree, tile, new_nodes, differences)
  }

  report
}

// A first change is also the net change, unless its node was rewritten.
fn Notes.into_differences(
  take self,
  tile: u32,
  live: u64,
  rows: Rows,
  layout: Layout,
) -> List<Difference> {
  survivors = live & ~@added
  var differences = take @first_changes, reread = List<Difference>()
  for edit each in differences {
    rewritten = Difference { ..each, nodes: each.nodes & survivors & @rewritten }
    add_net_changes(edit reread, rewritten, tile, rows, layout)
    each.nodes &= survivors & ~@rewritten
  }

  differences.retain(each => each.nodes != 0)
  differences.append(reread)
  differences.sort_by(each => each.change.property.index)
  differences
}

// Adds a difference for each value that these nodes have now, apart from the one they began with.
fn add_net_changes(
  edit differences: List<Difference>,
  first_change: Difference,
  tile: u32,
  rows: Rows,
  layout: Layout,
) {
  Difference { change, work, .. } = first_change
  (place, first) = (layout.places[change.property.index], Int(tile) * nodes_per_tile)
  var left = first_change.nodes
  while left != 0 {
    after = rows.value(u32(first + first_set_bit(left)), place)
    var nodes: u64 = 0
    for bit in SetBits(left) {
      nodes = with_bit_if(nodes, bit, rows.value(u32(first + bit), place) == after)
    }

    left &= ~nodes
    if after != change.before {
      differences.push(Difference { nodes, change: ValueChange { ..change, after }, work })
    }
  }
}
