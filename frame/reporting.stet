// Turns a frame's notes into its report.

part of frame

internal fn Frame.report(take self, rows: Rows, layout: Layout) -> Report {
  proved require @tracks(rows, layout)

  claim is_exact(result, old @start, rows, layout)

  // Each block is freed once it's read, so that the report can use its memory.
  spec frame = self
  var report = Report.new()
  blocks = (take @blocks).into_list()
  spec all = blocks
  for at, (number, block) in take blocks {
    // The report is complete for the blocks that are done, and has nothing about the others.
    invariant every later in all[at..] {
      every tile: u32 {
        tile / tiles_per_block != later.0 or not report.has_tile(tile)
      }
    }

    invariant every node: NodeId {
      (any later in all[at..] { later.0 == block_of(node) })
        or frame.has_reported(report, node, rows, layout)
    }

    block.add_to(edit report, number, rows, layout, proof_only(frame))
  }

  proof report_is_exact(frame, report, rows, layout)
  report
}

fn Block.add_to(
  self,
  edit report: Report,
  number: u32,
  rows: Rows,
  layout: Layout,
  frame: ProofOnly<Frame>,
) {
  proved require identical(frame.blocks.get(number), self)
  proved require every tile: u32 {
    tile / tiles_per_block != number or not report.has_tile(tile)
  }

  proved require every entry in report.entries { frame.is_right_entry(report, entry, rows, layout) }

  claim frame.has_added_tiles(
    report,
    old report,
    number * tiles_per_block,
    tiles_per_block,
    rows,
    layout,
  )

  touched = either(@added, @first_changes.nodes())
  for offset in 0..tiles_per_block {
    invariant frame.has_added_tiles(
      report,
      old report,
      number * tiles_per_block,
      offset,
      rows,
      layout,
    )

    prove every node: NodeId {
      if node / nodes_per_tile == number * tiles_per_block + offset {
        block_of(node) == number and tile_offset(node) == offset
      }
    }

    if touched[offset] == 0 { continue }

    tile = u32(number * tiles_per_block + offset)
    @add_tile_to(edit report, tile, touched[offset], rows, layout, frame)
  }
}

// The touched nodes are those of the tile that were added or changed.
inline fn Block.add_tile_to(
  self,
  edit report: Report,
  tile: u32,
  touched: u64,
  rows: Rows,
  layout: Layout,
  frame: ProofOnly<Frame>,
) {
  proved require identical(frame.blocks.get(tile / tiles_per_block), self)
  proved require every node: NodeId {
    if node / nodes_per_tile == tile and frame.has_touched(node) {
      has_bit(touched, node % nodes_per_tile)
    }
  }

  proved require not report.has_tile(tile)
  proved require every entry in report.entries { frame.is_right_entry(report, entry, rows, layout) }

  claim frame.has_added_tiles(report, old report, tile, 1, rows, layout)

  live = rows.tree.live_among(Int(tile) * nodes_per_tile, touched)
  new_nodes = live & @added[tile % tiles_per_block]
  prove every node: NodeId {
    if node / nodes_per_tile == tile {
      has_bit(live, node % nodes_per_tile)
        == (rows.tree.is_live(node) and has_bit(touched, node % nodes_per_tile))
    }
  }

  prove every node: NodeId {
    if node / nodes_per_tile == tile {
      has_bit(new_nodes, node % nodes_per_tile)
        == (rows.tree.is_live(node) and frame.is_added(node))
    }
  }

  report.add_tile(rows.tree, layout, tile, new_nodes, @net_changes(tile, live, rows, layout))
  prove every node: NodeId {
    if node / nodes_per_tile == tile { frame.has_reported(report, node, rows, layout) }
  }
}

// A first change is also the net change, unless its node was rewritten.
fn Block.net_changes(self, tile: u32, live: u64, rows: Rows, layout: Layout) -> List<Difference> {
  claim are_in_order(result)
  claim every bit in 0..nodes_per_tile {
    every property: Property {
      look_up(result, bit, property)
        == if has_bit(live, bit) { @net_change(tile, bit, property, rows, layout) } else { none }
    }
  }

  offset = tile % tiles_per_block
  survivors = live & ~@added[offset]
  rewritten = survivors & @rewritten[offset]
  first_changes = @first_changes.in_tile(offset)
  var reread = List<Difference>()
  for at, each in first_changes {
    invariant every bit in 0..nodes_per_tile {
      every property: Property {
        is_done = has_bit(rewritten, bit)
          and any done in first_changes[..at] { done.concerns(bit, property) }
        look_up(reread, bit, property)
          == if is_done { @net_change(tile, bit, property, rows, layout) } else { none }
      }
    }

    if each.nodes & rewritten == 0 { continue }

    add_reread(
      edit reread,
      Difference { ..each, nodes: each.nodes & rewritten },
      tile,
      rows,
      layout,
    )
  }

  merged(narrowed(first_changes, survivors & ~rewritten), reread)
}

// Adds a difference for each value that these nodes have now, apart from the one they began with.
fn add_reread(
  edit differences: List<Difference>,
  first_change: Difference,
  tile: u32,
  rows: Rows,
  layout: Layout,
) {
  proved require are_apart(differences)
  proved require every bit in 0..nodes_per_tile {
    if has_bit(first_change.nodes, bit) {
      look_up(differences, bit, first_change.change.property) is none
    }
  }

  claim has_reread(differences, old differences, first_change, 0, tile, rows, layout)

  change = first_change.change
  (place, first) = (layout.places[change.property.index], Int(tile) * nodes_per_tile)
  var left = first_change.nodes
  while left != 0 {
    invariant every bit in 0..nodes_per_tile {
      if has_bit(left, bit) { has_bit(first_change.nodes, bit) }
    }

    invariant has_reread(differences, old differences, first_change, left, tile, rows, layout)

    after = rows.value(u32(first + first_set_bit(left)), place)
    nodes = nodes_with(after, left, tile, place, rows)
    left &= ~nodes
    if after != change.before {
      differences.push(Difference { nodes, change: ValueChange { ..change, after } })
    }
  }
}

// Those of a tile's nodes that have this value.
fn nodes_with(value: u64, nodes: u64, tile: u32, place: Place, rows: Rows) -> u64 {
  claim every bit in 0..nodes_per_tile {
    has_bit(result, bit) == (has_bit(nodes, bit) and value_at(rows, tile, bit, place) == value)
  }

  var found: u64 = 0
  for bit in SetBits(nodes) {
    invariant every k in 0..nodes_per_tile {
      is_done = has_bit(nodes, k) and not has_bit(_rest.mask, k)
      (has_bit(nodes, k) or not has_bit(_rest.mask, k))
        and has_bit(found, k) == (is_done and value_at(rows, tile, k, place) == value)
    }

    node = u32(Int(tile) * nodes_per_tile + bit)
    found = with_bit_if(found, bit, rows.value(node, place) == value)
  }

  found
}
