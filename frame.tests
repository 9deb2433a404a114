import ./layout { Declaration }
import ./rows { Rows }
import ./tree { top }

// How many items there are in all of its maps and lists.
fn Frame.item_count(self) -> Int {
  @tiles.map((_, notes) => 1 + notes.changed.size + notes.first_changes.size).sum()
}

test "a frame doesn't grow as the same values are rewritten, and elements come and go" {
  var layout = Layout.new()
  _ = layout.declare(Declaration { name: "color", bits: 24, work: :repaint, is_inherited: true })
  var rows = Rows.new(layout), frame: Frame? = Frame.new(proof_only(rows))
  (place, root) = (layout.places[0], rows.add(top).node)
  for _ in 0..100 { _ = rows.add(root) }

  for value in 1..1000 {
    added = rows.add(root).node
    if edit frame is some(open) { open.note_added(added) }
    _ = rows.change(root, place, u64(value % 3), edit frame, proof_only(layout))
    rows.remove(added)

    // There are two tiles, each with a mask and a first change.
    expect frame?.item_count() == 6
  }
}
