// Lets a pass over all the nodes or groups skip the vacant ones, once those are most of them.
//
// Its owner keeps the vacant ids in a stack. Those at the bottom of that can be dormant, and then
// this lists the others. While none is dormant it lists nothing, and a pass visits every id.

import ./repeats { has_no_repeats }

// Ids are only dormant while they outnumber the others by this much. Short of that, it's about as
// quick to visit them all in order.
const ratio = 3

internal type Roster { dormant_count: Size = 0, awake: List<u32> = [] }
  claim has_no_repeats(@awake) and (@dormant_count > 0 or @awake.is_empty())

internal fn Roster.new() -> Roster {
  claim result.fits([]) and every id: u32 { result.visits(id) }

  Roster {}
}

// The ids to visit, with one for each step. If `awake` is empty, they're all those below `size`.
internal type Pass { internal readonly size: Size, awake: [u32] }
  where size <= 1 << 32 and (awake.is_empty() or size == awake.size)

// A pass over an owner that has this many ids, whether used or vacant.
internal inline fn Roster.pass(self, id_count: Size) -> Pass {
  claim has_no_repeats(result.ids())
  claim every id: u32 {
    if id < id_count and @visits(id) { result.ids().has(id) }
  }

  Pass { size: if @dormant_count == 0 { id_count } else { @awake.size }, awake: @awake }
}

internal inline fn Pass.id_at(self, step: Size) -> u32 {
  require step < @size

  claim result == @ids()[step]

  if @awake.is_empty() { u32(step) } else { @awake[step] }
}

// Call this before a pass. It takes no longer than that pass would have without it.
internal inline fn Roster.update(
  edit self,
  id_count: Size,
  vacant: [u32],
  is_used: pure fn(u32) -> Bool,
) {
  proved require @fits(vacant), every id in vacant { not is_used(id) }

  claim @fits(vacant) and every id: u32 {
    if id < id_count and is_used(id) and (old self).visits(id) { @visits(id) }
  }

  if vacant.size - @dormant_count <= ratio * (id_count - vacant.size) { return }

  if @dormant_count == 0 {
    for id in 0..id_count {
      invariant has_no_repeats(@awake)
      invariant every each: u32 { @awake.has(each) == (each < id and is_used(each)) }

      if is_used(u32(id)) { @awake.push(u32(id)) }
    }
  } else {
    @awake.retain(id => is_used(id))
  }

  @dormant_count = vacant.size
}

// Takes an id off the owner's stack.
internal inline fn Roster.reuse(edit self, edit vacant: List<u32>) -> u32? {
  proved require @fits(vacant), has_no_repeats(vacant)

  claim result == (old vacant).last() and vacant == (old vacant)[..max(old vacant.size - 1, 0)]
  claim @fits(vacant) and every id: u32 {
    if (old self).visits(id) or result == id { @visits(id) }
  }

  id = try vacant.pop()
  if vacant.size < @dormant_count { @wake(id) }
  id
}

fn Roster.wake(edit self, id: u32) {
  proved require not @awake.has(id)

  @dormant_count -= 1
  @awake.push(id)
  if @dormant_count < ratio * @awake.size { self = Roster {} }
}

internal spec fn Roster.visits(self, id: u32) -> Bool { @dormant_count == 0 or @awake.has(id) }

// Of the vacant ids, a pass skips just the dormant ones.
internal spec fn Roster.fits(self, vacant: [u32]) -> Bool {
  @dormant_count <= vacant.size and every at, id in vacant { @visits(id) == (at >= @dormant_count) }
}

internal spec fn Pass.ids(self) -> [u32] {
  claim result.size == @size

  if @awake.is_empty() { range_list(0, @size).map(id => u32(id)) } else { @awake }
}
