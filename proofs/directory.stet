// The terms that the directory's claims use.

part of directory

internal spec fn Directory.lists(self, id: Int) -> Bool { is_in(@listed, id) }

spec fn is_in(bits: [u64], id: Int) -> Bool {
  opaque
  id >= 0 and has_bit(bits.get(id / 64) else 0, id % 64)
}

// No two listed groups are equal, and a search for the words of one would find it.
internal spec fn Directory.indexes(self, groups: [Words]) -> Bool {
  @lists_distinct(groups) and every id, words in groups {
    if @lists(id) { @can_find(words, id) }
  }
}

spec fn Directory.lists_distinct(self, groups: [Words]) -> Bool {
  (every id: Int {
    if @lists(id) { 0 <= id < groups.size and id <= u32.max_value() }
  })
    and every a in 0..groups.size {
      every b in 0..groups.size {
        if @lists(a) and @lists(b) and a != b { groups[a] != groups[b] }
      }
    }
}

spec fn Directory.can_find(self, words: Words, id: Int) -> Bool {
  is_in_table(@buckets, @overflow, words, id)
}

spec fn is_in_table(
  buckets: [Bucket],
  overflow: Map<Words, GroupId>,
  words: Words,
  id: Int,
) -> Bool {
  opaque
  buckets.get(scaled(hashed(words), buckets.size)) is some(bucket)
    and (bucket.has_entry(words, id)
      or (bucket.is_full() and overflow.get(words) is some(found) and found == id))
}

spec fn Bucket.has_entry(self, words: Words, id: Int) -> Bool {
  any at in 0..bucket_size { @ids[at] == id and @tags[at] == tag_of(hashed(words)) }
}

spec fn Bucket.is_full(self) -> Bool {
  every at in 0..bucket_size { @tags[at] != 0 }
}

// No listed group needs this entry in order to be found.
spec fn Directory.is_spare(self, groups: [Words], home: Int, at: Int) -> Bool {
  @buckets.get(home) is some(bucket)
    and bucket.ids.get(at) is some(id)
    and (bucket.tags[at] == 0
      or not @lists(id)
      or (id < groups.size and @home_of(groups[id]) != home))
}

// Either the group of this bit is listed, or `found` has a listed equal of it.
internal spec fn Directory.has_answer(
  self,
  groups: [Words],
  ids: [GroupId],
  bit: Int,
  with_equals: u64,
) -> Bool {
  0 <= bit < min(ids.size, 64)
    and if has_bit(with_equals, bit) {
      @found[bit] != ids[bit]
        and @lists(@found[bit])
        and groups.get(@found[bit]) == groups.get(ids[bit])
    } else {
      @lists(ids[bit])
    }
}

internal spec fn Directory.has_added_only(
  self,
  before: Directory,
  ids: [GroupId],
  mask: u64,
) -> Bool {
  every id: Int {
    if before.lists(id) {
      @lists(id)
    } else {
      not @lists(id) or any bit, each in ids { each == id and has_bit(mask, bit) }
    }
  }
}

spec fn Directory.has_added(self, before: Directory, id: GroupId) -> Bool {
  every other: Int { @lists(other) == (before.lists(other) or other == id) }
}

internal spec fn Directory.has_same_table(self, before: Directory) -> Bool {
  @buckets == before.buckets and identical(@overflow, before.overflow)
}

spec fn Directory.is_hashed(self, groups: [Words], id: Int, bit: Int) -> Bool {
  groups.get(id) is some(words) and @hashes.get(bit) == hashed(words)
}

spec fn Directory.home_of(self, words: Words) -> Int { scaled(hashed(words), @buckets.size) }

// These two keep the arithmetic out of the proofs, which hold for any hash.
spec fn hashed(words: Words) -> u64 {
  opaque
  hash_of(words)
}

spec fn scaled(hash: u64, size: Int) -> Int {
  opaque
  hash * size / pow2(64)
}
