// Keeps notes of what happens during a frame, and makes a report of them at its end.

import ./marks { nodes_per_tile }
import ./report { Report }
import ./rows { Rows }
import ./set_bits { with_bit_if }
import ./tree { NodeId }

pub data FrameAlreadyOpen {}

FrameAlreadyOpen is Shown {
  fn text(self) -> Text { "a frame can't begin while another is open" }
}

pub data NoOpenFrame {}

NoOpenFrame is Shown {
  fn text(self) -> Text { "there's no open frame to end" }
}

// What's known about one tile. Each mask has a bit for each of its nodes.
data Notes { added: u64 = 0 }

// Only the tiles that were touched are here.
internal type Frame { tiles: Map<u32, Notes> = Map() }

internal fn Frame.new() -> Frame { Frame {} }

// A removal needs no note, since by the end its node is either vacant or has been added again.
internal fn Frame.note_added(edit self, node: NodeId) {
  edit notes = @tiles.get_or_insert(node / nodes_per_tile, Notes {})
  notes.added = with_bit_if(notes.added, node % nodes_per_tile, true)
}

internal fn Frame.report(self, rows: Rows) -> Report {
  var report = Report.new()
  for tile, notes in @tiles {
    live = rows.tree.live_from(Int(tile) * nodes_per_tile)
    report.add_tile(rows.tree, tile, new_nodes: live & notes.added)
  }

  report
}
