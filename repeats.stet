// A term that the claims about nodes and those about groups both use. None of this is compiled.

internal spec fn has_no_repeats(ids: [u32]) -> Bool {
  every i, a in ids {
    every j, b in ids { i == j or a != b }
  }
}
