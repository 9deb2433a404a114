// Lets a pass over all the nodes or groups skip the vacant ones, once those are most of them.
//
// Its owner keeps the vacant ids in a stack. Those at the bottom of that can be dormant, and then
// this lists the others. While none is dormant it lists nothing, and a pass visits every id.

import ./tree { has_no_repeats }

// Ids are only dormant while they outnumber the others by this much. Short of that, it's about as
// quick to visit them all in order.
const ratio = 3

internal type Roster { dormant_count: Size = 0, awake: List<u32> = [] }

internal fn Roster.new() -> Roster { Roster {} }

// The ids that a pass has to visit, or none if that's all of them.
internal fn Roster.ids(self) -> [u32]? {
  if @dormant_count == 0 { none } else { @awake[..] }
}

// Call this before a pass. It takes no longer than that pass would have without it.
internal inline fn Roster.update(
  edit self,
  id_count: Size,
  vacant: [u32],
  is_used: pure fn(u32) -> Bool,
) {
  if vacant.size - @dormant_count <= ratio * (id_count - vacant.size) { return }

  if @dormant_count == 0 {
    for id in 0..id_count {
      if is_used(u32(id)) { @awake.push(u32(id)) }
    }
  } else {
    @awake.retain(id => is_used(id))
  }

  @dormant_count = vacant.size
}

// Takes an id off the owner's stack.
internal inline fn Roster.reuse(edit self, edit vacant: List<u32>) -> u32? {
  id = try vacant.pop()
  if vacant.size < @dormant_count { @wake(id) }
  id
}

fn Roster.wake(edit self, id: u32) {
  @dormant_count -= 1
  @awake.push(id)
  if @dormant_count < ratio * @awake.size { self = Roster {} }
}
