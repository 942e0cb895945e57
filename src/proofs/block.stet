// Lemmas that tie a block's bits to its products.
part of block

proof fn lanes_count_products(lanes: u64, all: [Product], test: fn(Product) -> Bool) {
  require all.size <= lane_count
  require every lane in 0..lane_count {
    has_bit(lanes, lane) == (lane < all.size and test(all[lane]))
  }

  claim range_list(0, lane_count).count(lane => has_bit(lanes, lane)) == all.count(test)

  first_lanes_count_products(lanes, all, test, lane_count)
}

proof fn first_lanes_count_products(lanes: u64, all: [Product], test: fn(Product) -> Bool, n: Int) {
  require 0 <= n
  require every lane in 0..n {
    has_bit(lanes, lane) == (lane < all.size and test(all[lane]))
  }

  claim range_list(0, n).count(lane => has_bit(lanes, lane)) == all[..min(n, all.size)].count(test)

  if n > 0 { first_lanes_count_products(lanes, all, test, n - 1) }
}

proof fn absent_choice_gains_nothing(block: Block, filters: [Choice], choice: Choice) {
  require not block.variants_with.has(choice)
  claim gain(block.products, filters, choice) == 0

  prove every lane, product in block.products {
    every layer, variant in product.variants { not variant.choices.has(choice) }
  } by {
    prove not has_choice(block.products, choice, layer, lane)
  }

  meaning.gain_counts_new_products(block.products, filters, choice)
}
