import random { Rng }
import ./set_bits { SetBits }

fn any_change(edit rng: Rng, kinds: Int) -> ValueChange {
  kind = u64(rng.below(kinds))
  ValueChange {
    property: Property { index: u32(rng.below(3)) },
    before: kind % 2,
    after: 2 + kind / 2,
  }
}

fn few_nodes(edit rng: Rng) -> BlockNodes {
  var nodes = no_nodes
  for _ in 0..rng.below(9) {
    nodes[rng.below(tiles_per_block)] |= u64(1) << rng.below(nodes_per_tile)
  }

  nodes
}

// With few kinds of change they often repeat, and with many, most nodes have their own.
test "a block keeps the same first changes as a plain Map" (seed: u64) {
  var rng = random.new(seed), changes = FirstChanges.new()
  var plain = Map<(Int, Int, Property), ValueChange>()
  kinds = each(1, 3, 100)
  for _ in 0..rng.below(400) {
    (nodes, change) = (few_nodes(edit rng), any_change(edit rng, kinds))
    var repeated = no_nodes
    for offset, word in nodes {
      for bit in SetBits(word) {
        if plain.has((offset, bit, change.property)) { repeated[offset] |= u64(1) << bit }
        _ = plain.get_or_insert((offset, bit, change.property), change)
      }
    }

    expect changes.add(nodes, change) == repeated
  }

  for offset in 0..tiles_per_block {
    for each in changes.in_tile(offset) {
      for bit in SetBits(each.nodes) {
        expect plain.swap_remove((offset, bit, each.change.property)) == each.change
      }
    }
  }

  expect plain.is_empty()
}

test "a tile with a few kinds of change stores each once, in whatever order they come" (seed: u64) {
  var rng = random.new(seed), changes = FirstChanges.new()
  kinds = each(1, 2, 9)
  for _ in 0..400 {
    _ = changes.add(few_nodes(edit rng), any_change(edit rng, kinds))
  }

  for offset in 0..tiles_per_block {
    stored = changes.in_tile(offset).map(each => each.change)
    expect Set.of(stored).size == stored.size
  }
}
