// Keeps notes of what happens during a frame, and makes a report of them at its end.
//
// It notes the first change to each value, and at the end rereads those that were changed again.
// The notes are of values and not groups, so a frame changes nothing about how groups are shared.
// The followers of a change all had the same value, so one note serves up to a tile of them.

part proofs/frame

import masks { first_set_bit }
import ./layout { Layout, Place, Property, Work }
import ./marks { nodes_per_tile }
import ./node_set { BlockMask, covers, tiles_per_block }
import ./report {
  Difference, Noted, Report, ReportEntry, ValueChange, are_apart, are_in_order, look_up,
  needs_means_changed, noted,
}
import ./rows { Rows, work_between }
import ./set_bits { SetBits, with_bit_if }
import ./tree { Element, NodeId, top }

pub data FrameAlreadyOpen {}

FrameAlreadyOpen is Shown {
  fn text(self) -> Text { "a frame can't begin while another is open" }
}

pub data NoOpenFrame {}

NoOpenFrame is Shown {
  fn text(self) -> Text { "there's no open frame to end" }
}

// What's known about one tile. Each mask has a bit for each of its nodes.
type Notes {
  added: u64 = 0,

  // The first change to each value, and for each property, the nodes that have had one.
  first_changes: List<Difference> = [],
  changed: Map<Property, u64> = Map(),

  // The nodes that have had some value changed again.
  rewritten: u64 = 0,
}
  claim are_apart(@first_changes)
  claim every property: Property {
    every bit in 0..nodes_per_tile {
      has_bit(@changed.get(property) else 0, bit)
        == any each in @first_changes { each.concerns(bit, property) }
    }
  }

internal type Frame {
  // Only the tiles that were touched are here.
  tiles: Map<u32, Notes> = Map(),

  // The page when the frame began, for claims to compare with.
  internal readonly start: ProofOnly<Rows>,
}

internal fn Frame.new(start: ProofOnly<Rows>) -> Frame { Frame { start } }

// A removal needs no note, since by the end its node is either vacant or has been added again.
internal fn Frame.note_added(edit self, node: NodeId) {
  claim @has_noted_added(old self, node)

  edit notes = @tiles.get_or_insert(node / nodes_per_tile, Notes {})
  notes.added = with_bit_if(notes.added, node % nodes_per_tile, true)
}

internal fn Frame.note_change(edit self, masks: [BlockMask], change: ValueChange, work: Work) {
  claim @has_noted(old self, masks, change, work)

  for at, mask in masks {
    invariant @has_noted(old self, masks[..at], change, work)

    for lane, nodes in mask.nodes {
      if nodes == 0 { continue }

      edit notes = @tiles.get_or_insert(u32(mask.block * tiles_per_block + lane), Notes {})
      notes.note(Difference { nodes, change, work })
    }
  }
}

fn Notes.note(edit self, difference: Difference) {
  claim @has_noted(old self, difference)

  edit changed = @changed.get_or_insert(difference.change.property, 0)
  nodes = difference.nodes & ~changed & ~@added
  @rewritten |= difference.nodes & changed
  changed |= nodes
  if nodes != 0 { @first_changes.push(Difference { ..difference, nodes }) }
}

internal fn Frame.report(take self, rows: Rows, layout: Layout) -> Report {
  proved require @tracks(rows, layout)

  claim is_exact(result, old @start, rows, layout)

  spec frame = self
  var report = Report.new()
  tiles = (take @tiles).into_list()
  spec all = tiles
  for at, (tile, notes) in take tiles {
    // The report is complete for the tiles that are done, and has nothing about the others.
    invariant every later in all[at..] { not report.has_tile(later.0) }
    invariant every entry in report.entries { frame.is_right_entry(report, entry, rows) }
    invariant every node: NodeId {
      (any later in all[at..] { later.0 == node / nodes_per_tile })
        or frame.has_reported(report, node, rows, layout)
    }

    live = rows.tree.live_from(Int(tile) * nodes_per_tile)
    new_nodes = live & notes.added
    differences = notes.into_differences(tile, live, rows, layout)
    report.add_tile(rows.tree, tile, new_nodes, differences)
    prove identical(frame.tiles.get(tile), all[at].1)

    prove every node: NodeId {
      if node / nodes_per_tile == tile {
        has_bit(live, node % nodes_per_tile) == rows.tree.is_live(node)
      }
    }

    prove every node: NodeId {
      if node / nodes_per_tile == tile {
        has_bit(new_nodes, node % nodes_per_tile)
          == (rows.tree.is_live(node) and frame.is_added(node))
      }
    }

    prove every node: NodeId {
      if node / nodes_per_tile == tile { frame.has_reported(report, node, rows, layout) }
    }
  }

  proof report_is_exact(frame, report, rows, layout)
  report
}

// A first change is also the net change, unless its node was rewritten.
fn Notes.into_differences(
  take self,
  tile: u32,
  live: u64,
  rows: Rows,
  layout: Layout,
) -> List<Difference> {
  claim are_in_order(result)
  claim every bit in 0..nodes_per_tile {
    every property: Property {
      look_up(result, bit, property)
        == if has_bit(live, bit) {
          (old self).net_change(tile, bit, property, rows, layout)
        } else {
          none
        }
    }
  }

  survivors = live & ~@added
  (rewritten, others) = (survivors & @rewritten, survivors & ~@rewritten)
  var reread = List<Difference>()
  for at, each in @first_changes {
    invariant every bit in 0..nodes_per_tile {
      every property: Property {
        is_done = has_bit(rewritten, bit)
          and any done in @first_changes[..at] { done.concerns(bit, property) }
        look_up(reread, bit, property)
          == if is_done { @net_change(tile, bit, property, rows, layout) } else { none }
      }
    }

    add_reread(
      edit reread,
      Difference { ..each, nodes: each.nodes & rewritten },
      tile,
      rows,
      layout,
    )
  }

  merged(narrowed(take @first_changes, others), reread)
}

// Adds a difference for each value that these nodes have now, apart from the one they began with.
fn add_reread(
  edit differences: List<Difference>,
  first_change: Difference,
  tile: u32,
  rows: Rows,
  layout: Layout,
) {
  proved require are_apart(differences)
  proved require every bit in 0..nodes_per_tile {
    if has_bit(first_change.nodes, bit) {
      look_up(differences, bit, first_change.change.property) is none
    }
  }

  claim has_reread(differences, old differences, first_change, 0, tile, rows, layout)

  Difference { change, work, .. } = first_change
  (place, first) = (layout.places[change.property.index], Int(tile) * nodes_per_tile)
  var left = first_change.nodes
  while left != 0 {
    invariant every bit in 0..nodes_per_tile {
      if has_bit(left, bit) { has_bit(first_change.nodes, bit) }
    }

    invariant has_reread(differences, old differences, first_change, left, tile, rows, layout)

    after = rows.value(u32(first + first_set_bit(left)), place)
    nodes = nodes_with(after, left, tile, place, rows)
    left &= ~nodes
    if after != change.before {
      differences.push(Difference { nodes, change: ValueChange { ..change, after }, work })
    }
  }
}

// Those of a tile's nodes that have this value.
fn nodes_with(value: u64, nodes: u64, tile: u32, place: Place, rows: Rows) -> u64 {
  claim every bit in 0..nodes_per_tile {
    has_bit(result, bit) == (has_bit(nodes, bit) and value_at(rows, tile, bit, place) == value)
  }

  var found: u64 = 0
  for bit in SetBits(nodes) {
    invariant every k in 0..nodes_per_tile {
      is_done = has_bit(nodes, k) and not has_bit(_rest.mask, k)
      (has_bit(nodes, k) or not has_bit(_rest.mask, k))
        and has_bit(found, k) == (is_done and value_at(rows, tile, k, place) == value)
    }

    node = u32(Int(tile) * nodes_per_tile + bit)
    found = with_bit_if(found, bit, rows.value(node, place) == value)
  }

  found
}

// Leaves out every node but these.
fn narrowed(take differences: List<Difference>, nodes: u64) -> List<Difference> {
  proved require are_apart(differences)

  claim are_apart(result)
  claim every bit in 0..nodes_per_tile {
    every property: Property {
      look_up(result, bit, property)
        == if has_bit(nodes, bit) { look_up(old differences, bit, property) } else { none }
    }
  }

  for edit each in differences { each.nodes &= nodes }
  differences.retain(each => each.nodes != 0)
  differences
}

fn merged(take differences: List<Difference>, more: [Difference]) -> List<Difference> {
  proved require are_apart(differences), are_apart(more)
  proved require every bit in 0..nodes_per_tile {
    every property: Property {
      look_up(differences, bit, property) is none or look_up(more, bit, property) is none
    }
  }

  claim are_in_order(result)
  claim every bit in 0..nodes_per_tile {
    every property: Property {
      look_up(result, bit, property)
        == (look_up(old differences, bit, property) else look_up(more, bit, property))
    }
  }

  differences.extend(more)
  differences.sort_by(each => each.change.property.index)
  differences
}
