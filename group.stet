// A group is a fixed number of words, with fields packed into them.

internal const words_per_group = 8
internal const bits_per_word = 64

internal type GroupId = u32
internal type Words = [u64; words_per_group]
pub type Width = Int where 1 <= it <= bits_per_word

internal const zeros: Words = [0; words_per_group]

// A run of bits in a group. It never crosses from one word to the next, so one load reads it.
internal data Field { word: u8, shift: u8, width: u8 }
  where word < words_per_group and width >= 1 and Int(shift) + width <= bits_per_word

// The largest value that fits in this many bits.
internal fn largest_value(width: Width) -> u64 {
  claim result + 1 == pow2(width)

  u64.max_value() >> (bits_per_word - width)
}

internal fn Field.largest(self) -> u64 { largest_value(@width) }

// The field's bits within its word.
internal fn Field.mask(self) -> u64 { @largest() <<% @shift }

internal fn Field.load(self, words: Words) -> u64 { @loaded_from(words[@word]) }

internal fn Field.store(self, edit words: Words, value: u64) {
  require value <= @largest()

  claim words == @stored(old words, value)
  claim @load(words) == value
  claim every other: Field {
    if @is_apart_from(other) { other.load(words) == other.load(old words) }
  }

  words[@word] = @stored_in(words[@word], value)
}

// Makes a mask find the differences in this field too, and no others.
internal fn Field.add_to(self, edit mask: Words) {
  claim every a: Words {
    every b: Words {
      is_different_under(mask, a, b) == (is_different_under(old mask, a, b) or @load(a) != @load(b))
    }
  } by {
    wider_mask(self, (old mask)[@word], a[@word], b[@word])
  }

  mask[@word] |= @mask()
}

// Whether two groups differ in any bit of the mask. It has no branches, so it can be vectorized.
internal inline fn differ_under(mask: Words, a: Words, b: Words) -> Bool {
  claim result == is_different_under(mask, a, b)

  var found: u64 = 0
  for word in 0..words_per_group { found |= (a[word] ^ b[word]) & mask[word] }
  found != 0
}

// This is quicker than ==, which makes a call.
internal inline fn are_equal(a: Words, b: Words) -> Bool {
  claim result == (a == b)

  not differ_under([u64.max_value(); words_per_group], a, b)
}

inline fn Field.loaded_from(self, word: u64) -> u64 { (word >> @shift) & @largest() }

inline fn Field.stored_in(self, word: u64, value: u64) -> u64 {
  (word & ~@mask()) | (value <<% @shift)
}

internal spec fn Field.is_apart_from(self, other: Field) -> Bool {
  @word != other.word or @shift + @width <= other.shift or other.shift + other.width <= @shift
}

// A group's words once this field has that value.
internal spec fn Field.stored(self, words: Words, value: u64) -> Words {
  opaque

  claim if value <= @largest() { @load(result) == value }
  claim every other: Field {
    if value <= @largest() and @is_apart_from(other) { other.load(result) == other.load(words) }
  } by {
    if @word == other.word { neighbor_is_kept(self, other, words[@word], value) }
  }

  var changed = words
  changed[@word] = @stored_in(words[@word], value)
  changed
}

internal spec fn is_different_under(mask: Words, a: Words, b: Words) -> Bool {
  opaque
  any word in 0..words_per_group { (a[word] ^ b[word]) & mask[word] != 0 }
}

proof fn wider_mask(field: Field, mask: u64, a: u64, b: u64) {
  claim ((a ^ b) & (mask | field.mask()) != 0)
    == ((a ^ b) & mask != 0 or field.loaded_from(a) != field.loaded_from(b))

  mask_finds_difference(field, a, b)
}

proof fn neighbor_is_kept(field: Field, other: Field, word: u64, value: u64) {
  require value <= field.largest(), field.is_apart_from(other), field.word == other.word

  claim other.loaded_from(field.stored_in(word, value)) == other.loaded_from(word)

  stored = field.stored_in(word, value)
  prove (stored ^ word) & ~field.mask() == 0 by bits
  prove field.mask() & other.mask() == 0 by bits
  mask_finds_difference(other, stored, word)
}

proof fn mask_finds_difference(field: Field, a: u64, b: u64) {
  claim ((a ^ b) & field.mask() == 0) == (field.loaded_from(a) == field.loaded_from(b)) by bits
}

internal proof fn storing_again(field: Field, words: Words) {
  claim field.stored(words, field.load(words)) == words

  word = words[field.word]
  prove field.stored_in(word, field.loaded_from(word)) == word by bits
}
