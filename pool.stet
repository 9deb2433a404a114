// Owns the groups, counts the references to each, copies a shared one when it's changed, and joins
// equal ones.

import ./directory { Directory }
import ./group { Field, GroupId, Words }
import ./set_bits { each_bit }

// No group has this id. An optional would take twice the room.
const no_group: GroupId = 0xffff_ffff

// These are kept apart from the words, so that a read or a comparison doesn't load them.
type Header {
  holders: Size = 1,

  // The copy of this group that the current wave made.
  successor: GroupId = no_group,
}

internal type Pool {
  internal readonly groups: List<Words>,
  headers: List<Header>,
  vacant: List<GroupId>,

  // The groups with ids below this are never changed or freed, so their holders aren't counted.
  permanent_count: Size,
  copied_in_wave: List<GroupId>,

  // The groups that others are joined to. One is taken off when it's changed or freed, so a join
  // only has to look up the groups that were written since the last one.
  listed: Directory,
  internal readonly copy_count: Size,
}

internal fn Pool.new() -> Pool {
  Pool {
    groups: [],
    headers: [],
    vacant: [],
    permanent_count: 0,
    copied_in_wave: [],
    listed: Directory.new(),
    copy_count: 0,
  }
}

// The number of groups that are in use.
internal fn Pool.size(self) -> Int { @groups.size - @vacant.size }

// Returns the only reference to a new group.
internal fn Pool.add(edit self, words: Words) -> GroupId {
  if @vacant.pop() is some(id) {
    @groups[id] = words
    @headers[id] = Header {}
    return id
  }

  if @groups.size >= no_group { panic("there are too many groups for a 32-bit id") }
  id = u32(@groups.size)
  @groups.push(words)
  @headers.push(Header {})
  @listed.make_room_for(id)
  id
}

// Returns a group that lasts as long as the pool. These have to be added before any others. Most
// references are to initial values, and counting those would slow the adding of an element.
internal fn Pool.add_permanent(edit self, words: Words) -> GroupId {
  require @size() == @permanent_count

  id = @join(@add(words))
  @permanent_count = Size(@size())
  id
}

internal fn Pool.hold(edit self, id: GroupId) {
  if not @is_permanent(id) { @headers[id].holders += 1 }
}

internal fn Pool.release(edit self, id: GroupId) {
  if @is_permanent(id) { return }
  @headers[id].holders -= 1
  if @headers[id].holders == 0 {
    @listed.remove(id)
    @vacant.push(id)
  }
}

// Changes a field for one holder of a group, and returns the group that it holds afterward.
internal fn Pool.write(edit self, id: GroupId, field: Field, value: u64) -> GroupId {
  if field.load(@groups[id]) == value { return id }

  private = if @is_shared(id) { @private_copy(id) } else { id }
  @listed.remove(private)
  field.store(edit @groups[private], value)
  private
}

// A wave writes one value to one field for many holders, each of them once. Those that shared a
// group before it share one copy afterward. Call `end_wave` before any other use of the pool.
internal fn Pool.write_in_wave(edit self, id: GroupId, field: Field, value: u64) -> GroupId {
  successor = @headers[id].successor
  if successor != no_group {
    @hold(successor)
    @release(id)
    return successor
  }

  written = @write(id, field, value)
  if written != id {
    @headers[id].successor = written
    @copied_in_wave.push(id)
  }

  written
}

internal fn Pool.end_wave(edit self) {
  while @copied_in_wave.pop() is some(id) { @headers[id].successor = no_group }
}

// Trades one holder's group for the listed one that equals it, or lists it if there's none.
internal fn Pool.join(edit self, id: GroupId) -> GroupId {
  if @listed.find_or_add_each(@groups, 1, _ => id, _ => {}) == 0 { return id }

  equal = @listed.found[0]
  @hold(equal)
  @release(id)
  equal
}

// Joins every group, and redirects the references to each one that's freed.
internal fn Pool.join_all(edit self, edit references: [GroupId]) {
  freed = List.filled_by(@groups.size.ceil_div(64), block => @join_block(block * 64))
  if freed.all(mask => mask == 0) { return }

  for edit id in references {
    if (freed[id / 64] >> (id % 64)) & 1 != 0 { id = u32(@groups[id][0]) }
  }
}

// Joins 64 groups, and returns a mask of those that it freed. Each of those is left with its
// equal's id as its first word.
fn Pool.join_block(edit self, first: Int) -> u64 {
  var live: u64 = 0
  for bit, header in @headers[first..].first_items(64) {
    live |= u64(header.holders > 0) << bit
    @groups.prefetch(first + 64 + bit)
  }

  freed = @listed.find_or_add_each(
    @groups,
    live,
    bit => u32(first + bit),
    equal => {
      @groups.prefetch(equal)
      @headers.prefetch(equal)
    },
  )

  each_bit(freed, bit => {
    (id, equal) = (u32(first + bit), @listed.found[bit])
    @headers[equal].holders += @headers[id].holders
    @headers[id].holders = 0
    @groups[id][0] = equal
    @vacant.push(id)
  })

  freed
}

fn Pool.is_permanent(self, id: GroupId) -> Bool { id < @permanent_count }

fn Pool.is_shared(self, id: GroupId) -> Bool { @is_permanent(id) or @headers[id].holders > 1 }

fn Pool.private_copy(edit self, id: GroupId) -> GroupId {
  @copy_count += 1
  @release(id)
  @add(@groups[id])
}
