// A row of group ids for each node, with one id for each slot.

import ./group { GroupId }
import ./repeats { has_no_repeats }
import ./roster { Pass }
import ./tree { NodeId, top }

const ids_per_cache_line = 16

// How far ahead `redirect` prefetches, in rows if they're scattered, or else in ids.
const row_lookahead = 16
const id_lookahead = 64 * ids_per_cache_line

internal type Grid { ids: List<GroupId>, internal readonly slot_count: u32 }

internal fn Grid.new(take top_row: List<GroupId>) -> Grid {
  claim result.slot_count == top_row.size
  claim every slot, id in top_row { result.at(top, slot) == id }

  Grid { slot_count: u32(top_row.size), ids: top_row }
}

internal inline fn Grid.get(self, node: NodeId, slot: Size) -> GroupId {
  claim result == @at(node, slot)

  @ids[@cell(node, slot)]
}

internal inline fn Grid.row(self, node: NodeId) -> [GroupId] {
  claim result.size == @slot_count
  claim every slot in 0..@slot_count { result[slot] == @at(node, slot) }

  @ids[@cell(node, 0)..][..@slot_count]
}

internal inline fn Grid.set(edit self, node: NodeId, slot: Size, id: GroupId) {
  claim if slot < @slot_count {
    every other: NodeId {
      every each in 0..@slot_count {
        @at(other, each)
          == if other == node and each == slot { id } else { (old self).at(other, each) }
      }
    }
  }

  @ids[@cell(node, slot)] = id
}

internal inline fn Grid.make_room_for(edit self, node: NodeId) {
  claim every other: NodeId {
    if other <= node or (old self).has(other) { @has(other) }
  }

  claim every other: NodeId {
    every slot in 0..@slot_count { @at(other, slot) == (old self).at(other, slot) }
  }

  @ids.grow_to(@cell(node, @slot_count), 0)
}

internal inline fn Grid.copy_row(edit self, source: NodeId, node: NodeId) {
  claim @differs_only_at(old self, node)
  claim every slot in 0..@slot_count { @at(node, slot) == (old self).at(source, slot) }

  @ids.copy_items(@cell(source, 0), @cell(node, 0), @slot_count)
}

// Takes each id from the parent if its mask is all ones, and from the top if it's 0.
internal inline fn Grid.blend_row(edit self, parent: NodeId, node: NodeId, masks: [u32]) {
  require masks.size == @slot_count, node != parent, node != top

  claim @differs_only_at(old self, node)
  claim every slot, mask in masks { @at(node, slot) == (old self).blend(parent, slot, mask) }

  (row, parent_row) = (@cell(node, 0), @cell(parent, 0))
  for slot, mask in masks {
    invariant every done in 0..slot {
      @at(node, done) == (old self).blend(parent, done, masks[done])
    }

    @ids[row + slot] = (@ids[parent_row + slot] & mask) | (@ids[slot] & ~mask)
  }
}

// Replaces each id with its successor, in these nodes' rows.
internal fn Grid.redirect(edit self, successors: [GroupId], nodes: Pass) {
  proved require has_no_repeats(nodes.ids())

  claim every node: NodeId {
    every slot in 0..@slot_count {
      if @has(node) and nodes.ids().has(node) {
        successors.get((old self).at(node, slot)) == @at(node, slot)
      }
    }
  }

  // It's quicker to take all of the rows as one.
  if @ids.size == nodes.size * @slot_count { return replace_each(edit @ids, successors) }

  for step in 0..nodes.size {
    invariant every each: NodeId {
      every slot in 0..@slot_count {
        before = (old self).at(each, slot)
        @at(each, slot)
          == if nodes.ids()[..step].has(each) { successors.get(before) } else { before }
      }
    }

    if step + row_lookahead < nodes.size { @prefetch_row(nodes.id_at(step + row_lookahead)) }
    @redirect_row(nodes.id_at(step), successors)
  }
}

inline fn Grid.redirect_row(edit self, node: NodeId, successors: [GroupId]) {
  claim @differs_only_at(old self, node)
  claim every slot in 0..@slot_count {
    successors.get((old self).at(node, slot)) == @at(node, slot)
  }

  for edit id in @ids[@cell(node, 0)..][..@slot_count] { id = successors[id] }
}

inline fn replace_each(edit ids: [GroupId], successors: [GroupId]) {
  claim every at, id in ids { successors.get((old ids)[at]) == id }

  var first = 0
  while first < ids.size {
    ids.prefetch(first + id_lookahead)
    for edit id in ids[first..].first_items(ids_per_cache_line) { id = successors[id] }
    first += ids_per_cache_line
  }
}

// For these two, the node needn't exist.
internal inline fn Grid.prefetch(self, node: NodeId, slot: Size) {
  @ids.prefetch(@cell(node, slot))
}

// A row may start anywhere in a cache line, so its last id can be in one more.
internal inline fn Grid.prefetch_row(self, node: NodeId) {
  (start, end) = (@cell(node, 0), @cell(node, @slot_count))
  for at in start..end by ids_per_cache_line { @ids.prefetch(at) }
  @ids.prefetch(end - 1)
}

inline fn Grid.cell(self, node: NodeId, slot: Size) -> Int { Int(node) * @slot_count + slot }

// An id that there's no room for yet counts as 0.
internal spec fn Grid.at(self, node: Int, slot: Int) -> GroupId {
  opaque
  @ids.get(node * @slot_count + slot) else 0
}

internal spec fn Grid.differs_only_at(self, before: Grid, node: NodeId) -> Bool {
  every other: NodeId {
    every slot in 0..@slot_count { other == node or @at(other, slot) == before.at(other, slot) }
  }
}

internal spec fn Grid.has(self, node: Int) -> Bool { (node + 1) * @slot_count <= @ids.size }

internal spec fn Grid.blend(self, parent: NodeId, slot: Int, mask: u32) -> GroupId {
  (@at(parent, slot) & mask) | (@at(top, slot) & ~mask)
}
