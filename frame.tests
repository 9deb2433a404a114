import ./layout { Declaration }
import ./rows { Rows }
import ./tree { top }

// Counts its blocks, and the changes that each tile has a note of.
fn Frame.item_count(self) -> Int {
  var count = @blocks.size
  for _, block in @blocks {
    for offset in 0..tiles_per_block { count += block.first_changes.in_tile(offset).size }
  }

  count
}

test "a frame doesn't grow as the same values are rewritten, and elements come and go" {
  var layout = Layout.new()
  _ = layout.declare(Declaration { name: "color", bits: 24, work: :repaint, is_inherited: true })
  var rows = Rows.new(layout), frame: Frame? = Frame.new(proof_only(rows))
  (place, root) = (layout.places[0], rows.add(top).node)
  for _ in 0..100 { _ = rows.add(root) }

  for value in 1..1000 {
    added = rows.add(root).node
    if edit frame is some(open) { open.note_added(added) }
    _ = rows.change(root, place, u64(value % 3), edit frame, proof_only(layout))
    rows.remove(added)

    // There's one block, and one change for all of its tiles.
    expect frame?.item_count() == 1 + tiles_per_block
  }
}
