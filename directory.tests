import random

// With the first salt in its first word, a group's second word makes no difference to its hash.
fn sample(number: Int, collides: Bool) -> Words {
  [if collides { salts[0] } else { 0 }, u64(number), 0, 0, 0, 0, 0, 0]
}

expect hash_of(sample(1, true)) == hash_of(sample(2, true))

test "a directory finds what a plain Map does, even if hashes collide" (seed: u64, collides: Bool) {
  var rng = random.new(seed), directory = Directory.new(), plain = Map<Words, GroupId>()
  var groups = List.filled(150, sample(0, collides))
  directory.make_room_for(149)
  for _ in 0..600 {
    id = u32(rng.below(groups.size))
    expect directory.has(id) == (plain.get(groups[id]) == id)
    if directory.has(id) { _ = plain.swap_remove(groups[id]) }
    directory.remove(id)
    groups[id] = sample(rng.below(200), collides)
    if rng.below(4) > 0 {
      has_equal = directory.find_or_add_each(groups, 1, [id], _ => {}) != 0
      found = if has_equal { directory.found[0] } else { id }
      expect found == plain.get_or_insert(groups[id], id)
    }
  }
}
