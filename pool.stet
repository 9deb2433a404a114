// Owns the groups, counts the references to each, copies a shared one when it's changed, and joins
// equal ones.

import ./group { Field, Words }

internal type GroupId = u32

// No group has this id. An optional would take twice the room.
const no_group: GroupId = 0xffff_ffff

// These are kept apart from the words, so that a read or a comparison doesn't load them.
type Header {
  holders: Size = 1,

  // The copy of this group that the current wave made.
  successor: GroupId = no_group,
  is_listed: Bool = false,
}

internal type Pool {
  internal readonly groups: List<Words>,
  headers: List<Header>,
  vacant: List<GroupId>,

  // The groups with ids below this are never changed or freed, so their holders aren't counted.
  permanent_count: Size,
  copied_in_wave: List<GroupId>,

  // The groups that others are joined to. One is taken off when it's changed or freed, so a join
  // only has to look up the groups that were written since the last one.
  listed: Map<Words, GroupId>,
  internal readonly copy_count: Size,
}

internal fn Pool.new() -> Pool {
  Pool {
    groups: [],
    headers: [],
    vacant: [],
    permanent_count: 0,
    copied_in_wave: [],
    listed: Map(),
    copy_count: 0,
  }
}

// The number of groups that are in use.
internal fn Pool.size(self) -> Int { @groups.size - @vacant.size }

// Returns the only reference to a new group.
internal fn Pool.add(edit self, words: Words) -> GroupId {
  if @vacant.pop() is some(id) {
    @groups[id] = words
    @headers[id] = Header {}
    return id
  }

  if @groups.size >= no_group { panic("there are too many groups for a 32-bit id") }
  id = u32(@groups.size)
  @groups.push(words)
  @headers.push(Header {})
  id
}

// Returns a group that lasts as long as the pool. These have to be added before any others. Most
// references are to initial values, and counting those would slow the adding of an element.
internal fn Pool.add_permanent(edit self, words: Words) -> GroupId {
  require @groups.size == @permanent_count

  if @listed.get(words) is some(equal) { return equal }
  @permanent_count += 1
  id = @add(words)
  @join(id)
}

internal fn Pool.hold(edit self, id: GroupId) {
  if not @is_permanent(id) { @headers[id].holders += 1 }
}

internal fn Pool.release(edit self, id: GroupId) {
  if @is_permanent(id) { return }
  @headers[id].holders -= 1
  if @headers[id].holders == 0 {
    @unlist(id)
    @vacant.push(id)
  }
}

// Changes a field for one holder of a group, and returns the group that it holds afterward.
internal fn Pool.write(edit self, id: GroupId, field: Field, value: u64) -> GroupId {
  if field.load(@groups[id]) == value { return id }

  private = if @is_shared(id) { @private_copy(id) } else { id }
  @unlist(private)
  field.store(edit @groups[private], value)
  private
}

// A wave writes one value to one field for many holders, each of them once. Those that shared a
// group before it share one copy afterward. Call `end_wave` before any other use of the pool.
internal fn Pool.write_in_wave(edit self, id: GroupId, field: Field, value: u64) -> GroupId {
  successor = @headers[id].successor
  if successor != no_group {
    @hold(successor)
    @release(id)
    return successor
  }

  written = @write(id, field, value)
  if written != id {
    @headers[id].successor = written
    @copied_in_wave.push(id)
  }

  written
}

internal fn Pool.end_wave(edit self) {
  while @copied_in_wave.pop() is some(id) { @headers[id].successor = no_group }
}

// Trades one holder's group for the listed one that equals it, or lists it if there's none.
internal fn Pool.join(edit self, id: GroupId) -> GroupId {
  if @headers[id].is_listed { return id }

  equal = @listed.get_or_insert(@groups[id], id)
  if equal == id {
    @headers[id].is_listed = true
  } else {
    @hold(equal)
    @release(id)
  }

  equal
}

fn Pool.is_permanent(self, id: GroupId) -> Bool { id < @permanent_count }

fn Pool.is_shared(self, id: GroupId) -> Bool { @is_permanent(id) or @headers[id].holders > 1 }

fn Pool.unlist(edit self, id: GroupId) {
  if not @headers[id].is_listed { return }
  @headers[id].is_listed = false
  _ = @listed.swap_remove(@groups[id])
}

fn Pool.private_copy(edit self, id: GroupId) -> GroupId {
  @copy_count += 1
  @release(id)
  @add(@groups[id])
}
