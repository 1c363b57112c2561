// Why ties are settled as they should be.
part of placement

proof fn rank_is_transitive(high: Performance, middle: Performance, low: Performance) {
  claim if outranks(high, middle) and outranks(middle, low) { outranks(high, low) }

  fraction.order_is_transitive(low.carts_a_period(), middle.carts_a_period(), high.carts_a_period())

  // If the high and the low one tie, then the middle one ties with both.
  fraction.order_is_transitive(middle.carts_a_period(), high.carts_a_period(), low.carts_a_period())
}

spec fn is_in_order(all: [List<Size>]) -> Bool {
  every later in 0..all.size {
    every earlier in 0..later { all[earlier] < all[later] }
  }
}
