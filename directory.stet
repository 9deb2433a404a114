// Lists the groups that others are joined to, and finds one by its words.
//
// Taking a group off only clears a bit. Its entry stays in the table until it's overwritten or the
// table is rebuilt, so an entry is a guess that has to be checked against the group.

part proofs/directory

import masks { Lane64, bitmask_x16 }
import ./group { GroupId, Words, are_equal, words_per_group }
import ./set_bits { SetBits, with_bit_if }

// Groups are looked up in batches of this many, so that a mask has a bit for each.
internal const batch_size = 64

const bucket_size = 12

const salts: Words = [
  0xa076_1d64_78bd_642f, 0xe703_7ed1_a0b4_28db, 0x8ebc_6af0_9c88_c6e3, 0x5899_65cc_7537_4cc3,
  0x1d8e_4e27_c47d_124f, 0x9e37_79b9_7f4a_7c15, 0xbf58_476d_1ce4_e5b9, 0x94d0_49bb_1331_11eb,
]

// This is one cache line. A tag is a part of a hash, or 0 if its entry is empty. The last four tags
// only fill out a vector, and are always 0.
data Bucket { tags: [u8; 16] = [0; 16], ids: [GroupId; bucket_size] = [0; bucket_size] }

internal type Directory {
  buckets: List<Bucket>,

  // The groups whose buckets were full. A page could choose values whose hashes collide, but they
  // would only end up here, and a Map's hash has a secret seed.
  overflow: Map<Words, GroupId>,

  // How many more entries can be added before the table is rebuilt.
  room: Int,

  // This has a bit for each group.
  listed: List<u64>,

  // The searches that are under way.
  hashes: [u64; batch_size] = [0; batch_size],
  internal readonly found: [GroupId; batch_size] = [0; batch_size],
}

internal fn Directory.new() -> Directory {
  claim result.indexes([]) and every id: Int { not result.lists(id) }

  Directory { buckets: [], overflow: Map(), room: 0, listed: [] }
}

inline fn hash_of(words: Words) -> u64 {
  var sum: u64 = 0
  for at in 0..words_per_group by 2 {
    sum = sum +% mixed(words[at] ^ salts[at], words[at + 1] ^ salts[at + 1])
  }

  mixed(sum, salts[5])
}

// Call this for each new id.
internal fn Directory.make_room_for(edit self, id: GroupId) {
  claim every other: Int { @lists(other) == (old self).lists(other) }
  claim @has_same_table(old self)

  @listed.grow_to(id / 64 + 1, 0)
}

internal fn Directory.has(self, id: GroupId) -> Bool {
  claim result == @lists(id)

  (@listed[id / 64] >> (id % 64)) & 1 != 0
}

// Call this when a group is changed or freed.
internal fn Directory.remove(edit self, id: GroupId) {
  claim every other: Int { @lists(other) == ((old self).lists(other) and other != id) }
  claim @has_same_table(old self) and @found == old @found

  @listed[id / 64] &= ~(u64(1) << (id % 64))
}

// Does `find_or_add` for the group of each bit in the mask, unless it's listed. Returns the bits of
// those that have an equal, and leaves the equals in `found`. It works in passes, so that the
// groups all wait for memory at the same time.
internal inline fn Directory.find_or_add_each(
  edit self,
  groups: [Words],
  mask: u64,
  ids: [GroupId],
  prefetch_equal: fn(GroupId),
) -> u64 {
  proved require @indexes(groups)

  claim @indexes(groups)
  claim every bit in 0..64 {
    if has_bit(mask, bit) {
      @has_answer(groups, ids, bit, result)
    } else {
      not has_bit(result, bit)
    }
  }

  claim @has_added_only(old self, ids, mask)

  if @room <= 0 { @rebuild(groups) }

  unlisted = @unlisted(ids, mask)
  for bit in SetBits(unlisted) {
    invariant every k in 0..64 {
      if has_bit(unlisted, k) and not has_bit(_rest.mask, k) {
        k < ids.size and @is_hashed(groups, ids[k], k)
      }
    }

    @start_search(groups[ids[bit]], bit)
  }

  for bit in SetBits(unlisted) { prefetch_equal(@guess(@hashes[bit])) }

  var with_equals: u64 = 0
  for bit in SetBits(unlisted) {
    invariant every k in 0..64 {
      if has_bit(_rest.mask, k) { has_bit(unlisted, k) }
    }

    invariant every k in 0..64 {
      if has_bit(mask, k) and not has_bit(_rest.mask, k) {
        @has_answer(groups, ids, k, with_equals)
      } else {
        not has_bit(with_equals, k)
      }
    }

    @found[bit] = @find_or_add(groups, ids[bit], @hashes[bit])
    with_equals = with_bit_if(with_equals, bit, @found[bit] != ids[bit])
  }

  with_equals
}

inline fn Directory.unlisted(self, ids: [GroupId], mask: u64) -> u64 {
  claim every bit in 0..64 {
    if has_bit(mask, bit) {
      bit < ids.size and has_bit(result, bit) != @lists(ids[bit])
    } else {
      not has_bit(result, bit)
    }
  }

  var unlisted: u64 = 0
  for bit in SetBits(mask) {
    invariant every k in 0..64 {
      if has_bit(_rest.mask, k) { has_bit(mask, k) }
    }

    invariant every k in 0..64 {
      if has_bit(mask, k) and not has_bit(_rest.mask, k) {
        k < ids.size and has_bit(unlisted, k) != @lists(ids[k])
      } else {
        not has_bit(unlisted, k)
      }
    }

    unlisted = with_bit_if(unlisted, bit, not @has(ids[bit]))
  }

  unlisted
}

inline fn Directory.start_search(edit self, words: Words, bit: Lane64) {
  claim @hashes == (old @hashes).with_item_at(bit, hashed(words))

  @hashes[bit] = hash_of(words)
  @buckets.prefetch(@home(@hashes[bit]))
}

// The group that a search will most likely find, or else 0. It has no branches.
inline fn Directory.guess(self, hash: u64) -> GroupId {
  bucket = @buckets[@home(hash)]
  matches = bucket.with_tag(tag_of(hash))
  bucket.ids[matches.trailing_zeros() % 16] * u32(matches != 0)
}

// Returns the listed group that equals this one. If there's none, it lists this one.
inline fn Directory.find_or_add(edit self, groups: [Words], id: GroupId, hash: u64) -> GroupId {
  proved require @indexes(groups), id < groups.size, hash == hashed(groups[id])

  claim @indexes(groups) and @has_added(old self, result)
  claim groups.get(result) == groups[id] and (result == id or (old self).lists(result))

  (home, tag) = (@home(hash), tag_of(hash))
  matches = @buckets[home].with_tag(tag)
  var at = @buckets[home].first_empty()
  is_full = at >= bucket_size
  for entry in SetBits(matches) {
    invariant every k in 0..64 {
      if has_bit(_rest.mask, k) { has_bit(matches, k) }
    }

    invariant every k, other in @buckets[home].ids {
      if @buckets[home].tags[k] == tag and @lists(other) and groups.get(other) == groups[id] {
        has_bit(_rest.mask, k)
      }
    }

    invariant is_full or @is_spare(groups, home, at)

    other = @buckets[home].ids[entry]
    if @has(other) and are_equal(groups[other], groups[id]) { return other }

    // A group that keeps being freed and made again would otherwise fill its bucket.
    if not @has(other) or @home(hash_of(groups[other])) != home { at = entry }
  }

  if is_full { return @find_or_add_in_overflow(groups, id) }

  @room -= Int(@buckets[home].tags[at] == 0)
  @buckets[home].put(at, tag, id)
  @mark_listed(id)
  id
}

fn Directory.find_or_add_in_overflow(edit self, groups: [Words], id: GroupId) -> GroupId {
  proved require @indexes(groups), id < groups.size
  proved require @buckets.get(@home_of(groups[id])) is some(bucket)
    and bucket.is_full()
    and every other: GroupId {
      if @lists(other) and groups.get(other) == groups[id] {
        not bucket.has_entry(groups[id], other)
      }
    }

  claim @indexes(groups) and @has_added(old self, result)
  claim groups.get(result) == groups[id] and (result == id or (old self).lists(result))

  if @overflow.get(groups[id]) is some(found) and @has(found) and groups[found] == groups[id] {
    return found
  }

  @overflow[groups[id]] = id
  @room -= 1
  @mark_listed(id)
  id
}

// Makes a table with no stale entries. Its buckets start with at most 3 entries on average, and it
// lasts until they have 7. Few are full by then.
simd fn Directory.rebuild(edit self, groups: [Words]) {
  proved require @indexes(groups)

  claim @indexes(groups) and @listed == old @listed

  count = @listed.sum(word => word.count_ones())

  // A smaller table than these would have to be rebuilt too often.
  size = max(count / 3 + 4, max(@buckets.size, @listed.size))
  @buckets.clear()
  @buckets.grow_to(size, Bucket {})
  @overflow = Map()
  @room = 7 * size - count

  for batch in 0..@listed.size {
    invariant every id, words in groups {
      if @lists(id) and id < batch * batch_size { @can_find(words, id) }
    }

    for bit in SetBits(@listed.get(batch + 1) else 0) {
      groups.prefetch((batch + 1) * batch_size + bit)
    }

    @add_batch(groups, batch)
  }
}

// Adds the listed groups of one word of `listed`.
inline fn Directory.add_batch(edit self, groups: [Words], batch: Size) {
  proved require @lists_distinct(groups)

  claim every id, words in groups {
    if @lists(id) and (id / batch_size == batch or (old self).can_find(words, id)) {
      @can_find(words, id)
    }
  }

  (first, listed) = (batch * batch_size, @listed[batch])
  prove every k in 0..64 { has_bit(listed, k) == @lists(first + k) }
  for bit in SetBits(listed) {
    invariant every k in 0..64 {
      if has_bit(listed, k) and not has_bit(_rest.mask, k) { @is_hashed(groups, first + k, k) }
    }

    @start_search(groups[first + bit], bit)
  }

  for bit in SetBits(listed) {
    invariant every k in 0..64 {
      if has_bit(_rest.mask, k) { has_bit(listed, k) }
    }

    invariant every id, words in groups {
      is_done = id / batch_size == batch and not has_bit(_rest.mask, id - first)
      if @lists(id) and (is_done or (old self).can_find(words, id)) { @can_find(words, id) }
    }

    @add_distinct(groups, u32(first + bit), @hashes[bit])
  }
}

inline fn Directory.add_distinct(edit self, groups: [Words], id: GroupId, hash: u64) {
  proved require id < groups.size, hash == hashed(groups[id])

  claim @can_find(groups[id], id)
  claim every other, words in groups {
    if words != groups[id] and (old self).can_find(words, other) { @can_find(words, other) }
  }

  edit bucket = @buckets[@home(hash)]
  at = bucket.first_empty()
  if at < bucket_size { bucket.put(at, tag_of(hash), id) } else { @overflow[groups[id]] = id }
}

fn Directory.mark_listed(edit self, id: GroupId) {
  claim @has_added(old self, id)

  @listed[id / 64] |= u64(1) << (id % 64)
}

inline fn Directory.home(self, hash: u64) -> Int {
  claim result == scaled(hash, @buckets.size)

  Int(hash.mul_high(u64(@buckets.size)))
}

// A mask of the entries that have this tag.
inline fn Bucket.with_tag(self, tag: u8) -> u16 {
  claim every at in 0..64 { has_bit(result, at) == (@tags.get(at) == tag) }

  bitmask_x16(at => @tags[at] == tag)
}

inline fn Bucket.first_empty(self) -> Int {
  claim if result < bucket_size { @tags.get(result) == 0 } else { @is_full() }

  @with_tag(0).trailing_zeros()
}

inline fn Bucket.put(edit self, at: Int, tag: u8, id: GroupId) {
  @tags[at] = tag
  @ids[at] = id
}

fn tag_of(hash: u64) -> u8 { max(u8.wrap(hash), 1) }

inline fn mixed(a: u64, b: u64) -> u64 { (a *% b) ^ a.mul_high(b) }
