// Lets a pass over all the nodes or groups skip the vacant ones, once those are most of them.
//
// Its owner keeps the vacant ids in a stack. Those at the bottom of that can be dormant, and then
// this lists the others. While none is dormant it lists nothing, and a pass visits every id.

import ./repeats { has_no_repeats }

// Ids are only dormant while they outnumber the others by this much. Short of that, it's about as
// quick to visit them all in order.
const ratio = 3

internal type Roster { dormant_count: Size = 0, awake: List<u32> = [] }
  claim has_no_repeats(@awake) and (@dormant_count > 0 or @awake.is_empty())

internal fn Roster.new() -> Roster {
  claim result.fits([]) and every id: u32 { result.visits(id) }

  Roster {}
}

// The ids that a pass has to visit, or none if that's all of them.
internal fn Roster.ids(self) -> [u32]? {
  claim every id: u32 { @visits(id) == (result is not some(ids) or ids.has(id)) }
  claim result is not some(ids) or has_no_repeats(ids)

  if @dormant_count == 0 { none } else { @awake[..] }
}

internal fn Roster.count(self, id_count: Size) -> Size {
  proved require id_count <= pow2(32)

  claim result == @order(id_count).size

  @ids()?.size else id_count
}

// Puts in the batch the ids that a pass visits from this step on, and returns how many they are.
internal inline fn Roster.fill(self, edit batch: [u32; 64], step: Size, id_count: Size) -> Size {
  proved require id_count <= pow2(32), step <= @order(id_count).size

  claim result == min(64, @order(id_count).size - step)
  claim every at in 0..result { batch[at] == @order(id_count)[step + at] }

  size = min(64, @count(id_count) - step)
  if @ids() is some(ids) {
    for at in 0..size { batch[at] = ids[step + at] }
  } else {
    for at in 0..size { batch[at] = u32(step + at) }
  }

  size
}

// Call this before a pass. It takes no longer than that pass would have without it.
internal inline fn Roster.update(
  edit self,
  id_count: Size,
  vacant: [u32],
  is_used: pure fn(u32) -> Bool,
) {
  proved require @fits(vacant), every id in vacant { not is_used(id) }

  claim @fits(vacant) and every id: u32 {
    if id < id_count and is_used(id) and (old self).visits(id) { @visits(id) }
  }

  if vacant.size - @dormant_count <= ratio * (id_count - vacant.size) { return }

  if @dormant_count == 0 {
    for id in 0..id_count {
      invariant has_no_repeats(@awake)
      invariant every each: u32 { @awake.has(each) == (each < id and is_used(each)) }

      if is_used(u32(id)) { @awake.push(u32(id)) }
    }
  } else {
    @awake.retain(id => is_used(id))
  }

  @dormant_count = vacant.size
}

// Takes an id off the owner's stack.
internal inline fn Roster.reuse(edit self, edit vacant: List<u32>) -> u32? {
  proved require @fits(vacant), has_no_repeats(vacant)

  claim result == (old vacant).last() and vacant == (old vacant)[..max(old vacant.size - 1, 0)]
  claim @fits(vacant) and every id: u32 {
    if (old self).visits(id) or result == id { @visits(id) }
  }

  id = try vacant.pop()
  if vacant.size < @dormant_count { @wake(id) }
  id
}

fn Roster.wake(edit self, id: u32) {
  proved require not @awake.has(id)

  @dormant_count -= 1
  @awake.push(id)
  if @dormant_count < ratio * @awake.size { self = Roster {} }
}

internal spec fn Roster.visits(self, id: u32) -> Bool { @dormant_count == 0 or @awake.has(id) }

// Of the vacant ids, a pass skips just the dormant ones.
internal spec fn Roster.fits(self, vacant: [u32]) -> Bool {
  @dormant_count <= vacant.size and every at, id in vacant { @visits(id) == (at >= @dormant_count) }
}

internal spec fn Roster.order(self, id_count: Int) -> [u32] {
  require 0 <= id_count <= pow2(32)

  claim has_no_repeats(result)
  claim every id: u32 {
    if id < id_count and @visits(id) { result.has(id) }
  }

  if @dormant_count == 0 { range_list(0, id_count).map(id => u32(id)) } else { @awake }
}
