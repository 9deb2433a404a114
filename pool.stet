// Owns the groups, counts the holders of each, copies a shared one when it's changed, and joins
// equal ones.

part proofs/pool

import masks { Lane64 }
import ./directory { Directory, batch_size }
import ./grid { Grid }
import ./group { Field, GroupId, Words, storing_again, zeros }
import ./ledger { Cell, Ledger, holders_are_counted, only_holder }
import ./repeats { has_no_repeats }
import ./roster { Pass, Roster }
import ./set_bits { SetBits, with_bit_if }

// How many items ahead a loop prefetches.
const lookahead = 24

// Vacant groups are reused from the end of their list, so one is prefetched this many turns early.
const reuse_lookahead = 8

// A cell, and the group that it holds.
internal data Holder { cell: Cell, id: GroupId }

internal type Pool {
  internal readonly groups: List<Words> = [],

  // These are kept apart from the words, so that a read or a comparison doesn't load them.
  holder_counts: List<Size> = [],
  vacant: List<GroupId> = [],
  roster: Roster = Roster.new(),

  // During `join_all`, the group that took each one's holders, or else the group itself.
  successors: List<GroupId> = [],

  // The groups that others are joined to. One is taken off when it's changed or freed, so a join
  // only has to look up the groups that were written since the last one.
  directory: Directory,
  internal readonly copy_count: Size = 0,

  // The cells that the counts stand for. Only this reads a method's `cell`, so that costs nothing.
  ledger: ProofOnly<Ledger> = proof_only(Ledger.new()),
}

internal fn Pool.new() -> Pool {
  claim result.is_valid() and every cell: Cell { result.held_by(cell) is none }

  Pool { directory: Directory.new() }
}

// The number of groups that are in use.
internal fn Pool.size(self) -> Int {
  claim if @is_valid() {
    result == range_list(0, @groups.size).count(id => @is_used(id))
  } by {
    vacant_ones_are_counted(self, @groups.size)
  }

  @groups.size - @vacant.size
}

// Returns the only reference to a new group.
internal fn Pool.add(edit self, cell: Cell, words: Words) -> GroupId {
  proved require @is_valid(), @held_by(cell) is none

  claim @is_valid() and @has_changed_hold(old self, cell, result)
  claim @keeps_used_groups(old self) and @groups.get(result) == words

  id = @allocate(cell)
  @groups[id] = words
  id
}

internal inline fn Pool.hold(edit self, cell: Cell, id: GroupId) {
  proved require @is_valid(), @held_by(cell) is none, @is_used(id)

  claim @is_valid() and @has_changed_hold(old self, cell, id) and @uses_same_groups(old self)

  @count_in(cell, id)
}

internal inline fn Pool.release(edit self, cell: Cell, id: GroupId) {
  proved require @is_valid(), @held_by(cell) == id

  claim @is_valid() and @has_changed_hold(old self, cell, none)
  claim @keeps_joins(old self)
  claim every other: Int { other == id or @is_used(other) == (old self).is_used(other) }

  @count_out(cell, id)
  if @holder_counts[id] == 0 {
    @directory.remove(id)
    @vacant.push(id)
  }
}

internal fn Pool.release_each(edit self, holders: [Holder]) {
  proved require @is_valid(), @has_holders(holders)

  claim @is_valid() and @has_dropped(old self, holders) and @keeps_joins(old self)

  for holder in holders.first_items(lookahead) { @holder_counts.prefetch(holder.id) }
  for at, holder in holders {
    invariant @is_valid() and @has_dropped(old self, holders[..at]) and @keeps_joins(old self)

    if holders.get(at + lookahead) is some(later) { @holder_counts.prefetch(later.id) }
    @release(holder.cell, holder.id)
  }
}

// Changes a field for one holder of a group, and returns the group that it holds afterward.
internal inline fn Pool.write(
  edit self,
  cell: Cell,
  id: GroupId,
  field: Field,
  value: u64,
) -> GroupId {
  proved require @is_valid(), @held_by(cell) == id

  claim @is_valid() and @has_changed_hold(old self, cell, result)
  claim every other: Cell { @has_written(old self, other, other == cell, field, value) }

  proof storing_again(field, @groups.get(id) else zeros)
  if field.load(@groups[id]) == value { return id }

  if @holder_counts[id] > 1 {
    @count_out(cell, id)
    return @changed_copy(cell, id, field, value)
  }

  @store_for_only_holder(cell, id, field, value)
  id
}

inline fn Pool.store_for_only_holder(edit self, cell: Cell, id: GroupId, field: Field, value: u64) {
  proved require @is_valid(), @held_by(cell) == id, @ledger.count(id) <= 1

  claim @is_valid()
  claim every other: Cell { @has_written(old self, other, other == cell, field, value) }

  proof only_holder(@ledger, cell, id)
  @store(id, field, value)
}

// Returns the only reference to a copy that has this value.
internal inline fn Pool.changed_copy(
  edit self,
  cell: Cell,
  original: GroupId,
  field: Field,
  value: u64,
) -> GroupId {
  proved require @is_valid(), @held_by(cell) is none, @is_used(original)

  claim @is_valid() and @has_changed_hold(old self, cell, result) and @keeps_used_groups(old self)
  claim @groups.get(result) == field.stored((old @groups)[original], value)

  @copy_count += 1
  id = @allocate(cell)
  @groups[id] = @groups[original]
  field.store(edit @groups[id], value)
  id
}

// Changes a field for many holders, none of which has the value yet. A group is only copied if it
// has other holders too, and then just once. It leaves in the list the holders that got a copy.
internal fn Pool.write_each(edit self, edit holders: List<Holder>, field: Field, value: u64) {
  proved require @is_valid(), @has_holders(holders)

  claim @is_valid() and @has_holders(holders) and @has_moved_only(old self, holders)
  claim every holder in holders { is_among(old holders, holder.cell) }
  claim every cell: Cell {
    @has_written(old self, cell, is_among(old holders, cell), field, value)
  }

  @write_private(edit holders, field, value)

  // The rest let go for now, so a count that reaches 0 shows that a group has no other holders.
  spec before = self
  @let_go(holders, field, value)
  copied = @put_shared_first(edit holders)
  prove before.has_holders(holders) and @has_dropped(before, holders)
  @take_back(holders[copied..])

  // Every group that was in use is again, so none of them is vacant.
  prove every id: GroupId { @is_used(id) == before.is_used(id) } by {
    prove if @ledger.any_holder(id) is some(cell) { before.held_by(cell) == id }
    prove if before.ledger.any_holder(id) is some(cell) { @is_used(id) }
  }

  prove every cell: Cell {
    is_among(holders, cell)
      == (is_among(holders[..copied], cell) or is_among(holders[copied..], cell))
  }

  holders.truncate(copied)
  @give_copies(edit holders, field, value)
}

// Writes to each group that this leaves with no holder. Those aren't freed, so take them back.
inline fn Pool.let_go(edit self, holders: [Holder], field: Field, value: u64) {
  proved require @is_counted(), @has_holders(holders)

  claim @has_let_go(old self, holders, field, value)

  for at, holder in holders {
    invariant @has_let_go(old self, holders[..at], field, value)

    if holders.get(at + lookahead) is some(later) { @prefetch(later.id) }
    @count_out(holder.cell, holder.id)
    if @holder_counts[holder.id] == 0 { @store(holder.id, field, value) }
    proof holders_are_counted(@ledger)
  }
}

// Moves to the front the holders whose groups are still in use, and returns how many they are.
inline fn Pool.put_shared_first(self, edit holders: [Holder]) -> Size {
  proved require @is_counted()

  claim is_permutation(holders, old holders) and result <= holders.size
  claim every at, holder in holders { @is_used(holder.id) == (at < result) }

  var shared: Size = 0
  for at in 0..holders.size {
    // Of the holders that it has looked at, the shared ones come first.
    invariant every done in 0..at { @is_used(holders[done].id) == (done < shared) }

    if holders.get(at + lookahead) is some(later) { @holder_counts.prefetch(later.id) }
    if @holder_counts[holders[at].id] > 0 {
      holders.swap(at, shared)
      shared += 1
    }
  }

  shared
}

inline fn Pool.take_back(edit self, holders: [Holder]) {
  proved require @is_counted(), @are_empty_handed(holders)

  claim @is_counted() and @has_holders(holders) and @has_moved_only(old self, holders)
  claim @keeps_used_groups(old self)

  for at, holder in holders {
    invariant @is_counted()
      and @has_holders(holders[..at])
      and @has_moved_only(old self, holders[..at])

    @count_in(holder.cell, holder.id)
  }
}

// Writes to each group that has only one holder, and takes that holder off the list.
inline fn Pool.write_private(edit self, edit holders: List<Holder>, field: Field, value: u64) {
  proved require @is_valid(), @has_holders(holders)

  claim @is_valid() and @has_written_all_but(old self, old holders, holders, field, value)

  for holder in holders.first_items(lookahead) { @prefetch(holder.id) }
  var kept = 0
  for at in 0..holders.size {
    invariant 0 <= kept <= at
      and every later in at..holders.size { holders[later] == (old holders)[later] }
    invariant @has_written_all_but(old self, (old holders)[..at], holders[..kept], field, value)

    if holders.get(at + lookahead) is some(later) { @prefetch(later.id) }
    holder = holders[at]
    if @holder_counts[holder.id] == 1 {
      @store_for_only_holder(holder.cell, holder.id, field, value)
    } else {
      holders[kept] = holder
      kept += 1
    }
  }

  holders.truncate(kept)
}

// Holders that have let go of the same group get the same copy.
inline fn Pool.give_copies(edit self, edit holders: [Holder], field: Field, value: u64) {
  proved require @is_valid(), @are_empty_handed(holders)
  proved require every holder in holders { @is_used(holder.id) }

  claim @is_valid() and @has_given_copies(old self, old holders, holders, field, value)

  var copies = Map<GroupId, GroupId>()
  last = holders.size - 1
  for at, edit holder in holders {
    invariant every later in at..holders.size { holders[later] == (old holders)[later] }
    invariant @is_valid()
    invariant @has_given_copies(old self, (old holders)[..at], holders[..at], field, value)
    invariant every original, made in copies {
      @is_used(made) and @words(made) == field.stored((old self).words(original), value)
    }

    if copies.get(holder.id) is some(made) {
      @hold(holder.cell, made)
      holder.id = made
    } else {
      made = @changed_copy(holder.cell, holder.id, field, value)

      // There's usually one holder, and then the Map needn't allocate.
      if at < last { copies[holder.id] = made }
      holder.id = made
    }
  }
}

// Looks for a listed equal of each id that has a bit in the mask, and lists those that have none.
// Returns the bits of the others, for `trade_for_equal`.
internal inline fn Pool.find_equals(edit self, ids: [GroupId], mask: u64) -> u64 {
  proved require @is_valid(),
    every bit, id in ids {
      if has_bit(mask, bit) { @is_used(id) }
    }

  claim @is_valid() and every id: Int {
    if (old self).is_joined(id) { @is_joined(id) }
  }

  claim every bit in 0..64 {
    if has_bit(result, bit) {
      has_bit(mask, bit) and bit < ids.size and @has_found_equal(ids[bit], bit)
    } else if has_bit(mask, bit) {
      bit < ids.size and @is_joined(ids[bit])
    }
  }

  @directory.find_or_add_each(@groups, mask, ids, equal => {
    @groups.prefetch(equal)
    @holder_counts.prefetch(equal)
  })
}

// Trades a holder's group for the equal that was just found for this bit, and returns that.
internal inline fn Pool.trade_for_equal(
  edit self,
  cell: Cell,
  id: GroupId,
  bit: Lane64,
) -> GroupId {
  proved require @is_valid(), @held_by(cell) == id, @has_found_equal(id, bit)

  claim @is_valid() and @has_changed_hold(old self, cell, result)
  claim @words(result) == @words(id) and @is_joined(result)
  claim every other: Int { @is_joined(other) == (old self).is_joined(other) }
  claim every other: GroupId {
    every k in 0..64 {
      @has_found_equal(other, k) == (old self).has_found_equal(other, k)
    }
  }

  equal = @directory.found[bit]
  @release(cell, id)
  @hold(cell, equal)
  equal
}

// Joins every group, and updates these nodes' rows to match.
internal fn Pool.join_all(edit self, edit grid: Grid, nodes: Pass) {
  proved require @is_valid(), has_no_repeats(nodes.ids())

  claim @is_valid() and every cell: Cell { @holds_joined_equal(old self, cell) }

  // Wherever a row had a holder's group, it has the one that the holder has now.
  claim every cell: Cell {
    every holder: Cell {
      if nodes.ids().has(cell.node)
          and grid.has(cell.node)
          and cell.slot < grid.slot_count
          and (old self).held_by(holder) == (old grid).at(cell.node, cell.slot) {
        @held_by(holder) == grid.at(cell.node, cell.slot)
      }
    }
  }

  @update_roster()
  if @find_successors() { grid.redirect(@successors, nodes) }

  // The list is kept while groups are skipped, since a new one would take time for those too.
  if @skips_no_group() { @successors = [] }
}

// Joins every group, and returns whether that freed any.
fn Pool.find_successors(edit self) -> Bool {
  proved require @is_valid()

  claim @is_valid()
  claim every cell: Cell { @has_joined(old self, cell) }
  claim result or every cell: Cell { @held_by(cell) == (old self).held_by(cell) }

  @successors.grow_to(@groups.size, 0)
  var ids: [GroupId; batch_size] = [0; batch_size], has_freed = false
  spec all = @pass().ids()
  for batch in 0..@pass().size.ceil_div(batch_size) {
    invariant every cell: Cell {
      if (old self).held_by(cell) is some(id) and all.first_items(batch * batch_size).has(id) {
        @has_joined(old self, cell)
      } else {
        @held_by(cell) == (old self).held_by(cell)
      }
    }

    invariant has_freed or every cell: Cell { @held_by(cell) == (old self).held_by(cell) }

    (pass, first) = (@pass(), batch * batch_size)
    size = min(batch_size, pass.size - first)
    for at in 0..size { ids[at] = pass.id_at(first + at) }
    if @join_batch(ids[..size]) { has_freed = true }
  }

  has_freed
}

fn Pool.update_roster(edit self) {
  proved require @is_valid()

  claim @is_valid()

  @roster.update(@groups.size, @vacant, id => @holder_counts[id] > 0)
}

inline fn Pool.pass(self) -> Pass { @roster.pass(@groups.size) }

inline fn Pool.skips_no_group(self) -> Bool { @pass().size == @groups.size }

// Joins those of these groups that are in use, and returns whether that freed any.
simd fn Pool.join_batch(edit self, ids: [GroupId]) -> Bool {
  proved require @is_valid(), ids.size <= batch_size, has_no_repeats(ids)

  claim @is_valid()
  claim every cell: Cell {
    if (old self).held_by(cell) is some(id) and ids.has(id) { @has_joined(old self, cell) }
  }

  claim every cell: Cell {
    @held_by(cell) == (old self).held_by(cell)
      or (result
        and (old self).held_by(cell) is some(id)
        and ids.has(id)
        and not (old self).is_joined(id))
  }

  claim every id: GroupId {
    (ids.has(id) or @successors.get(id) == (old @successors).get(id))
      and if (old self).is_joined(id) { @is_joined(id) }
  }

  for id in ids { @successors[id] = id }

  freed = @find_equals(ids, @used_among(ids))
  spec searched = self
  for bit in SetBits(freed) {
    invariant every k in 0..64 {
      if has_bit(_rest.mask, k) { has_bit(freed, k) and k < ids.size and @is_used(ids[k]) }
    }

    invariant every k, id in ids {
      is_done = has_bit(freed, k) and not has_bit(_rest.mask, k)
      @successors.get(id) == if is_done { @directory.found[k] } else { id }
    }

    invariant every cell: Cell {
      @held_by(cell)
        == if searched.held_by(cell) is some(id) and ids.has(id) {
          @successors.get(id)
        } else {
          searched.held_by(cell)
        }
    }

    (id, equal) = (ids[bit], @directory.found[bit])
    @hand_over(id, equal)
    @successors[id] = equal
  }

  freed != 0
}

inline fn Pool.used_among(self, ids: [GroupId]) -> u64 {
  proved require @is_valid(), ids.size <= batch_size

  claim every bit in 0..64 {
    has_bit(result, bit) == (bit < ids.size and @is_used(ids[bit]))
  }

  is_in_order = @skips_no_group()
  var used: u64 = 0
  for bit, id in ids {
    used = with_bit_if(used, bit, @holder_counts[id] > 0)
    if is_in_order { @groups.prefetch(Int(id) + batch_size) }
  }

  used
}

// Gives all of a group's holders to its successor, and frees it.
inline fn Pool.hand_over(edit self, id: GroupId, successor: GroupId) {
  proved require @is_valid(), @is_used(id), not @is_joined(id), @is_joined(successor)

  claim @is_valid() and every other: Int {
    @is_used(other) == ((old self).is_used(other) and other != id)
  }

  claim every cell: Cell {
    @held_by(cell)
      == if (old self).held_by(cell) == id { successor } else { (old self).held_by(cell) }
  }

  @holder_counts[successor] += replace(edit @holder_counts[id], 0)
  @ledger = proof_only(@ledger.with_holds_moved(id, successor))
  @vacant.push(id)
}

inline fn Pool.prefetch(self, id: GroupId) {
  @groups.prefetch(id)
  @holder_counts.prefetch(id)
}

inline fn Pool.count_in(edit self, cell: Cell, id: GroupId) {
  @holder_counts[id] += 1
  @ledger = proof_only(@ledger.with_hold(cell, id))
}

inline fn Pool.count_out(edit self, cell: Cell, id: GroupId) {
  @holder_counts[id] -= 1
  @ledger = proof_only(@ledger.with_hold(cell, none))
}

inline fn Pool.store(edit self, id: GroupId, field: Field, value: u64) {
  @directory.remove(id)
  field.store(edit @groups[id], value)
}

// Returns a group with one holder, and leaves its words for the caller to fill in.
inline fn Pool.allocate(edit self, cell: Cell) -> GroupId {
  proved require @is_valid(), @held_by(cell) is none

  claim @is_valid() and @has_changed_hold(old self, cell, result) and @keeps_used_groups(old self)
  claim not (old self).is_used(result) and not @is_joined(result)

  // A group that nothing uses is taken before any more memory is.
  claim @groups.size == old @groups.size
    or every id in 0..old @groups.size { (old self).is_used(id) }

  if @vacant.get(@vacant.size - reuse_lookahead) is some(later) { @prefetch(later) }
  id = @roster.reuse(edit @vacant) else { @grow() }
  @holder_counts[id] = 1
  @ledger = proof_only(@ledger.with_hold(cell, id))
  id
}

// Every new group is made here, so no caller can pass over a free one.
fn Pool.grow(edit self) -> GroupId {
  proved require every id in 0..@groups.size { @is_used(id) }

  id = u32.of(@groups.size) else panic("there are too many groups for a 32-bit id")
  @groups.push(zeros)
  @holder_counts.push(0)
  @directory.make_room_for(id)
  id
}
