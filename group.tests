test largest_value {
  1  => 1
  5  => 31
  64 => 0xffff_ffff_ffff_ffff
}

test "a store changes the field's bits and no others" {
  var words: Words = [u64.max_value(); words_per_group]
  field = Field { word: 2, shift: 4, width: 8 }
  field.store(edit words, 0x5a)
  expect words[2] == 0xffff_ffff_ffff_f5af and field.load(words) == 0x5a
  expect words.count(word => word == u64.max_value()) == 7
}

test "every field holds its largest value in exactly its own bits" {
  for width in 1..=64 {
    for shift in 0..=64 - width {
      var words = zeros
      field = Field { word: 7, shift: u8(shift), width: u8(width) }
      field.store(edit words, field.largest())
      expect words[7].count_ones() == width and words[7].trailing_zeros() == shift
      expect field.load(words) == field.largest()
    }
  }
}

test "a comparison sees any one bit of its mask, and no other bit" {
  for word in 0..8 {
    for bit in 0..64 {
      var flipped = zeros, all_others: Words = [u64.max_value(); 8]
      flipped[word] = u64(1) << bit
      all_others[word] ^= flipped[word]
      expect differ_under(flipped, zeros, flipped) and not differ_under(all_others, zeros, flipped)
    }
  }
}
