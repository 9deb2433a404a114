// Lists the groups that others are joined to, and finds one by its words.
//
// Taking a group off only clears a bit. Its entry stays in the table until it's overwritten or the
// table is rebuilt, so an entry is a guess that has to be checked against the group.

import hint
import masks { Lane64 }
import ./group { GroupId, Words, words_per_group }
import ./set_bits { each_bit }

// A page chooses its values, and could make their hashes collide. So a search that gets this far
// goes on in a Map, whose hash has a secret seed.
const longest_search = 32

const salts: Words = [
  0xa076_1d64_78bd_642f, 0xe703_7ed1_a0b4_28db, 0x8ebc_6af0_9c88_c6e3, 0x5899_65cc_7537_4cc3,
  0x1d8e_4e27_c47d_124f, 0x9e37_79b9_7f4a_7c15, 0xbf58_476d_1ce4_e5b9, 0x94d0_49bb_1331_11eb,
]

// The tag is a part of the hash, or 0 if the entry is empty.
data Entry { tag: u32 = 0, id: GroupId = 0 }

internal type Directory {
  entries: List<Entry>,
  overflow: Map<Words, GroupId>,

  // How many more entries can be added before the table is rebuilt.
  room: Int,

  // This has a bit for each group.
  listed: List<u64>,

  // The searches that are under way.
  hashes: [u64; 64] = [0; 64],
  internal readonly found: [GroupId; 64] = [0; 64],
}

internal fn Directory.new() -> Directory {
  Directory { entries: List.filled(longest_search, Entry {}), overflow: Map(), room: 0, listed: [] }
}

inline fn hash_of(words: Words) -> u64 {
  var sum: u64 = 0
  for at in 0..words_per_group by 2 {
    sum = sum +% mixed(words[at] ^ salts[at], words[at + 1] ^ salts[at + 1])
  }

  mixed(sum, salts[5])
}

// Call this for each new id.
internal fn Directory.make_room_for(edit self, id: GroupId) { @listed.grow_to(id / 64 + 1, 0) }

internal fn Directory.has(self, id: GroupId) -> Bool { (@listed[id / 64] >> (id % 64)) & 1 != 0 }

// Call this when a group is changed or freed.
internal fn Directory.remove(edit self, id: GroupId) { @listed[id / 64] &= ~(u64(1) << (id % 64)) }

// Does `find_or_add` for the group of each bit in the mask, unless it's listed. Returns the bits of
// those that have an equal, and leaves the equals in `found`. It makes three passes, so that the
// groups all wait for memory at the same time.
internal inline fn Directory.find_or_add_each(
  edit self,
  groups: [Words],
  mask: u64,
  id_of: fn(Lane64) -> GroupId,
  prefetch_equal: fn(GroupId),
) -> u64 {
  if @room <= 0 { @rebuild(groups) }

  var unlisted: u64 = 0, with_equals: u64 = 0
  each_bit(mask, bit => { unlisted |= u64(not @has(id_of(bit))) << bit })
  each_bit(unlisted, bit => @start_search(groups[id_of(bit)], bit))
  each_bit(unlisted, bit => prefetch_equal(@guess(@hashes[bit])))
  each_bit(unlisted, bit => {
    id = id_of(bit)
    @found[bit] = @find_or_add(groups, id, @hashes[bit])
    with_equals |= u64(@found[bit] != id) << bit
  })

  with_equals
}

inline fn Directory.start_search(edit self, words: Words, bit: Lane64) {
  @hashes[bit] = hash_of(words)
  @entries.prefetch(@home(@hashes[bit]))
}

// The group that a search will most likely find.
inline fn Directory.guess(self, hash: u64) -> GroupId {
  for entry in @entries[@home(hash)..][..longest_search] {
    if (entry.tag == 0) | (entry.tag == tag_of(hash)) { return entry.id }
  }

  0
}

// Returns the listed group that equals this one. If there's none, it lists this one.
inline fn Directory.find_or_add(edit self, groups: [Words], id: GroupId, hash: u64) -> GroupId {
  (home, tag) = (@home(hash), tag_of(hash))
  for at in home..home + longest_search {
    entry = @entries[at]
    if entry.tag == 0 {
      @room -= 1
    } else if entry.tag != tag {
      continue
    } else if @has(entry.id) and groups[entry.id] == groups[id] {
      return entry.id
    } else {
      @retire_if_stale(groups, at)
      continue
    }

    @entries[at] = Entry { tag, id }
    @mark_listed(id)
    return id
  }

  @find_or_add_in_overflow(groups, id)
}

// A group that keeps being freed and made again would leave a trail of entries with its tag, and
// each would cost a look at a group. No hash has an even tag.
fn Directory.retire_if_stale(edit self, groups: [Words], at: Int) {
  Entry { tag, id } = @entries[at]
  if not @has(id) or tag_of(hash_of(groups[id])) != tag { @entries[at].tag = 2 }
}

fn Directory.find_or_add_in_overflow(edit self, groups: [Words], id: GroupId) -> GroupId {
  hint.no_inline()
  if @overflow.get(groups[id]) is some(found) and @has(found) and groups[found] == groups[id] {
    return found
  }

  @overflow[groups[id]] = id
  @room -= 1
  @mark_listed(id)
  id
}

// Makes a table that's at most a third full, with no stale entries.
fn Directory.rebuild(edit self, groups: [Words]) {
  hint.no_inline()
  count = max(@listed.sum(word => word.count_ones()), @listed.size) + 8
  @entries.clear()
  @entries.grow_to(3 * count + longest_search, Entry {})
  @overflow = Map()
  @room = count

  for block in 0..@listed.size {
    each_bit(@listed.get(block + 1) else 0, bit => groups.prefetch((block + 1) * 64 + bit))
    each_bit(@listed[block], bit => @start_search(groups[block * 64 + bit], bit))
    each_bit(@listed[block], bit => @add_distinct(groups, u32(block * 64 + bit), @hashes[bit]))
  }
}

inline fn Directory.add_distinct(edit self, groups: [Words], id: GroupId, hash: u64) {
  home = @home(hash)
  for edit entry in @entries[home..][..longest_search] {
    if entry.tag == 0 {
      entry = Entry { tag: tag_of(hash), id }
      return
    }
  }

  @overflow[groups[id]] = id
}

fn Directory.mark_listed(edit self, id: GroupId) { @listed[id / 64] |= u64(1) << (id % 64) }

// Where a search starts. The table goes on past the last home, so no search has to wrap around.
inline fn Directory.home(self, hash: u64) -> Int {
  Int(hash.mul_high(u64(@entries.size - longest_search)))
}

fn tag_of(hash: u64) -> u32 { u32.wrap(hash) | 1 }

inline fn mixed(a: u64, b: u64) -> u64 { (a *% b) ^ a.mul_high(b) }
