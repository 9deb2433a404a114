// Loops over the bits of a mask.

import masks { Lane64, clear_first_set_bit }

// Visits the position of each bit that's set, from the lowest.
internal inline fn each_bit(mask: u64, visit: fn(Lane64)) {
  var rest = mask
  while rest != 0 {
    visit(Lane64(rest.trailing_zeros()))
    rest = clear_first_set_bit(rest)
  }
}
