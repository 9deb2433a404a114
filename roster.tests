import random

test "a pass visits each used id once, and few others" (seed: u64) {
  var rng = random.new(seed), roster = Roster.new()
  var used = Set<u32>(), vacant = List<u32>()
  for _ in 0..30 {
    size = 1 + rng.below([4, 40, 400][rng.below(3)])
    while used.size < size { used.add(roster.reuse(edit vacant) else u32(used.size)) }
    for id in rng.sample(used.keys(), used.size - size) {
      used.swap_remove(id)
      vacant.push(id)
    }

    id_count = size + vacant.size
    roster.update(id_count, vacant, id => used.has(id))
    pass = roster.pass(id_count)
    visited = Set.of(List.filled_by(pass.size, step => pass.id_at(step)))
    expect visited.size == pass.size and visited.has_all(used) and pass.size <= 4 * size
  }
}
