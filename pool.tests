import ./group { zeros }

const low_byte = Field { word: 0, shift: 0, width: 8 }

fn cell(node: Int) -> Cell { Cell(u32(node), 0) }

fn Pool.join(edit self, node: Int, id: GroupId) -> GroupId {
  if @find_equals([id], 1) == 0 { id } else { @trade_for_equal(cell(node), id, 0) }
}

test "a group with one holder is changed in place" {
  var pool = Pool.new()
  id = pool.add(cell(0), zeros)
  expect pool.write(cell(0), id, low_byte, 7) == id
  expect pool.groups[id][0] == 7 and pool.copy_count == 0
}

test "a shared group is copied, and its other holder keeps the old value" {
  var pool = Pool.new()
  common = pool.add(cell(0), [9; 8])
  pool.hold(cell(1), common)
  private = pool.write(cell(1), common, low_byte, 7)
  expect pool.groups[common] == [9; 8] and pool.groups[private] == [7, 9, 9, 9, 9, 9, 9, 9]

  // Each now has one holder.
  expect pool.write(cell(0), common, low_byte, 1) == common
  expect pool.write(cell(1), private, low_byte, 2) == private
  expect pool.copy_count == 1
}

test "writing the value that's there copies nothing" {
  var pool = Pool.new()
  id = pool.add(cell(0), [9; 8])
  pool.hold(cell(1), id)
  expect pool.write(cell(0), id, low_byte, 9) == id and pool.size() == 1
}

test "a group's memory is reused once its last holder lets go" {
  var pool = Pool.new()
  id = pool.add(cell(0), zeros)
  pool.hold(cell(1), id)
  pool.release(cell(0), id)
  expect pool.add(cell(2), zeros) != id
  pool.release(cell(1), id)
  expect pool.size() == 1
  expect pool.add(cell(0), [1; 8]) == id and pool.groups[id] == [1; 8]
}

test "holders that change together share one copy, and the next change starts afresh" {
  var pool = Pool.new()
  common = pool.add(cell(0), zeros)
  for node in 1..4 { pool.hold(cell(node), common) }
  var first = List.filled_by(2, node => Holder { cell: cell(node), id: common })
  pool.write_each(edit first, low_byte, 7)
  expect first[0].id == first[1].id and pool.copy_count == 1

  var second: List<Holder> = [Holder { cell: cell(2), id: common }]
  pool.write_each(edit second, low_byte, 8)
  expect [common, first[0].id, second[0].id].map(id => pool.groups[id][0]) == [0, 7, 8]
}

test "a group isn't copied if all of its holders change together" {
  var pool = Pool.new()
  id = pool.add(cell(0), zeros)
  pool.hold(cell(1), id)
  var holders = List.filled_by(2, node => Holder { cell: cell(node), id })
  pool.write_each(edit holders, low_byte, 7)
  expect holders.is_empty() and pool.groups[id][0] == 7 and pool.copy_count == 0
  expect pool.holder_counts[id] == 2
}

test "equal groups are joined, and a different one is left alone" {
  var pool = Pool.new()
  (a, b) = (pool.add(cell(0), [1; 8]), pool.add(cell(1), [1; 8]))
  other = pool.add(cell(2), [1, 1, 1, 1, 1, 1, 1, 2])
  expect [pool.join(0, a), pool.join(1, b), pool.join(2, other)] == [a, a, other]
    and pool.size() == 2
  expect pool.write(cell(0), a, low_byte, 7) != a
}

test "nothing is joined to a group that has since been changed or freed" {
  var pool = Pool.new()
  (first, second) = (pool.add(cell(0), zeros), pool.add(cell(1), zeros))
  _ = pool.join(0, first)
  if each(true, false) {
    _ = pool.write(cell(0), first, low_byte, 7)
  } else {
    pool.release(cell(0), first)
  }

  expect pool.join(1, second) == second
}

// The directory has to grow several times on the way.
test "joining every group leaves one of each, and keeps the words of each reference" {
  var pool = Pool.new()
  var grid = Grid.new(List.filled_by(1000, n => pool.add(cell(n), [u64(n % 300); 8])))
  pool.join_all(edit grid, Roster.new().pass(1))
  expect pool.size() == 300
  for n, id in grid.row(0) {
    expect pool.groups[id] == [u64(n % 300); 8]
    pool.release(cell(n), id)
  }

  expect pool.size() == 0
}
