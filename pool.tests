import ./group { zeros }

const low_byte = Field { word: 0, shift: 0, width: 8 }

test "a group with one holder is changed in place" {
  var pool = Pool.new()
  id = pool.add(zeros)
  expect pool.write(id, low_byte, 7) == id
  expect pool.groups[id][0] == 7 and pool.copy_count == 0
}

test "a shared group is copied, and its other holder keeps the old value" {
  var pool = Pool.new()
  common = pool.add([9; 8])
  pool.hold(common)
  private = pool.write(common, low_byte, 7)
  expect pool.groups[common] == [9; 8] and pool.groups[private] == [7, 9, 9, 9, 9, 9, 9, 9]

  // Each now has one holder.
  expect pool.write(common, low_byte, 1) == common and pool.write(private, low_byte, 2) == private
  expect pool.copy_count == 1
}

test "writing the value that's there copies nothing" {
  var pool = Pool.new()
  id = pool.add([9; 8])
  pool.hold(id)
  expect pool.write(id, low_byte, 9) == id and pool.size() == 1
}

test "a group's memory is reused once its last holder lets go" {
  var pool = Pool.new()
  id = pool.add(zeros)
  pool.hold(id)
  pool.release(id)
  expect pool.add(zeros) != id
  pool.release(id)
  expect pool.size() == 1
  expect pool.add([1; 8]) == id and pool.groups[id] == [1; 8]
}

test "holders that change in one wave share one copy, and the next wave starts afresh" {
  var pool = Pool.new()
  common = pool.add(zeros)
  for _ in 0..3 { pool.hold(common) }
  first = pool.write_in_wave(common, low_byte, 7)
  expect pool.write_in_wave(common, low_byte, 7) == first and pool.copy_count == 1
  pool.end_wave()

  second = pool.write_in_wave(common, low_byte, 8)
  expect [common, first, second].map(id => pool.groups[id][0]) == [0, 7, 8]
}

test "equal groups are joined, and a different one is left alone" {
  var pool = Pool.new()
  (a, b, other) = (pool.add([1; 8]), pool.add([1; 8]), pool.add([1, 1, 1, 1, 1, 1, 1, 2]))
  expect [a, b, other].map(id => pool.join(id)) == [a, a, other] and pool.size() == 2
  expect pool.write(a, low_byte, 7) != a
}

test "nothing is joined to a group that has since been changed or freed" {
  var pool = Pool.new()
  (first, second) = (pool.add(zeros), pool.add(zeros))
  _ = pool.join(first)
  if each(true, false) { _ = pool.write(first, low_byte, 7) } else { pool.release(first) }
  expect pool.join(second) == second
}

test "a permanent group is never changed or freed, and is added only once" {
  var pool = Pool.new()
  id = pool.add_permanent(zeros)
  expect pool.add_permanent(zeros) == id
  private = pool.write(id, low_byte, 7)
  for each_id in [private, id, id] { pool.release(each_id) }
  expect pool.groups[id] == zeros and pool.size() == 1
}

// The directory has to grow several times on the way.
test "joining every group leaves one of each, and keeps the words of each reference" {
  var pool = Pool.new()
  var references = List.filled_by(1000, n => pool.add([u64(n % 300); 8]))
  pool.join_all(edit references)
  expect pool.size() == 300
  for n, id in references {
    expect pool.groups[id] == [u64(n % 300); 8]
    pool.release(id)
  }

  expect pool.size() == 0
}
