// Keeps notes of what happens during a frame, and makes a report of them at its end.
//
// It notes each value before its first change, and at the end compares the notes with the page. The
// notes are of values and not groups, so a frame changes nothing about how groups are shared. The
// followers of a change all had the same value, so one note serves up to a tile of them.

import masks { first_set_bit }
import ./followers { Followers, TileMask }
import ./layout { Layout, Place, Property }
import ./marks { nodes_per_tile }
import ./report { Difference, Report, ValueChange }
import ./rows { Rows }
import ./set_bits { SetBits, with_bit_if }
import ./tree { NodeId }

pub data FrameAlreadyOpen {}

FrameAlreadyOpen is Shown {
  fn text(self) -> Text { "a frame can't begin while another is open" }
}

pub data NoOpenFrame {}

NoOpenFrame is Shown {
  fn text(self) -> Text { "there's no open frame to end" }
}

// The value that these nodes of a tile had when the frame began.
data Original { nodes: u64, property: Property, value: u64 }

// What's known about one tile. Each mask has a bit for each of its nodes.
data Notes {
  added: u64 = 0,
  originals: List<Original> = [],

  // For each property, the nodes that have an original.
  noted: Map<Property, u64> = Map(),
}

internal type Frame {
  // Only the tiles that were touched are here.
  tiles: Map<u32, Notes> = Map(),

  // This is only kept to reuse its memory.
  followers: Followers = Followers {},
}

internal fn Frame.new() -> Frame { Frame {} }

// A removal needs no note, since by the end its node is either vacant or has been added again.
internal fn Frame.note_added(edit self, node: NodeId) {
  edit notes = @tiles.get_or_insert(node / nodes_per_tile, Notes {})
  notes.added = with_bit_if(notes.added, node % nodes_per_tile, true)
}

// Call this before the root and its followers are given this value.
internal fn Frame.note_change(
  edit self,
  rows: Rows,
  root: NodeId,
  property: Property,
  place: Place,
  value: u64,
) {
  before = rows.value(root, place)
  if before == value { return }

  rows.find_followers(root, place, edit @followers)
  for mask in @followers.masks {
    @tiles.get_or_insert(mask.tile, Notes {}).note(mask.nodes, property, before)
  }
}

// Call this once a node has its new parent, and before it inherits that parent's values.
internal fn Frame.note_move(edit self, rows: Rows, node: NodeId, layout: Layout) {
  parent = rows.tree.parent(node)
  for index, place in layout.places {
    if place.is_inherited() and not rows.is_own(node, place) {
      @note_change(rows, node, Property { index: u32(index) }, place, rows.value(parent, place))
    }
  }
}

fn Notes.note(edit self, nodes: u64, property: Property, value: u64) {
  edit noted = @noted.get_or_insert(property, 0)
  unnoted = nodes & ~noted & ~@added
  if unnoted == 0 { return }

  noted |= unnoted
  @originals.push(Original { nodes: unnoted, property, value })
}

internal fn Frame.report(take self, rows: Rows, layout: Layout) -> Report {
  var report = Report.new()
  for tile, notes in take @tiles {
    live = rows.tree.live_from(Int(tile) * nodes_per_tile)
    var differences = List<Difference>()
    for original in notes.originals.sorted_by(original => original.property.index) {
      survivors = TileMask { tile, nodes: original.nodes & live & ~notes.added }
      add_differences(edit differences, original, survivors, rows, layout)
    }

    report.add_tile(rows.tree, tile, new_nodes: live & notes.added, differences)
  }

  report
}

// Adds a difference for each other value that these nodes have now.
fn add_differences(
  edit differences: List<Difference>,
  original: Original,
  mask: TileMask,
  rows: Rows,
  layout: Layout,
) {
  Original { property, value: before, .. } = original
  (place, first) = (layout.places[property.index], Int(mask.tile) * nodes_per_tile)
  var left = mask.nodes
  while left != 0 {
    after = rows.value(u32(first + first_set_bit(left)), place)
    var nodes: u64 = 0
    for bit in SetBits(left) {
      nodes = with_bit_if(nodes, bit, rows.value(u32(first + bit), place) == after)
    }

    left &= ~nodes
    if after != before {
      change = ValueChange { property, before, after }
      differences.push(Difference { nodes, change, work: place.work })
    }
  }
}
