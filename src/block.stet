// Up to 64 products, with a bit set of their variants for each choice that any of them has.
part proofs/block

import ./bit_sets { Dense, Lane, lane_count, Sparse }
import ./meaning {
  gain, has_one_of, is_cheapest_match, match_count, matches, passes, variant_matches,
}
import ./products { Choice, Facet, Hit, max_facets, Product, Variant }

pub type Block {
  pub readonly products: List<Product>,
  layer_count: Size,
  variants: Sparse,
  variants_with: Map<Choice, Sparse>,
}
  // The bit sets say exactly which variants there are, and which choices each one has.
  claim @products.size <= lane_count
  claim every layer: Int, lane: Int {
    @variants.holds(layer, lane) == is_variant(@products, layer, lane)
  }
  claim every choice: Choice, layer: Int, lane: Int {
    is_listed(@variants_with, choice, layer, lane) == has_choice(@products, choice, layer, lane)
  }

  // A search never reaches past the last layer, or meets a choice that no variant has.
  claim every product in @products { product.variants.size <= @layer_count }
  claim @variants.fits(@layer_count) and sets_fit(@variants_with, @layer_count)
  claim every choice, _ in @variants_with { is_offered(@products, choice) }

spec fn sets_fit(sets: Map<Choice, Sparse>, layer_count: Int) -> Bool {
  every choice: Choice {
    if sets.get(choice) is some(set) { set.fits(layer_count) }
  }
}

spec fn is_offered(all: [Product], choice: Choice) -> Bool {
  any product in all {
    any variant in product.variants { variant.choices.has(choice) }
  }
}

spec fn is_variant(all: [Product], layer: Int, lane: Int) -> Bool {
  0 <= lane < all.size and 0 <= layer < all[lane].variants.size
}

spec fn has_choice(all: [Product], choice: Choice, layer: Int, lane: Int) -> Bool {
  is_variant(all, layer, lane) and all[lane].variants[layer].choices.has(choice)
}

spec fn is_listed(sets: Map<Choice, Sparse>, choice: Choice, layer: Int, lane: Int) -> Bool {
  sets.get(choice) is some(set) and set.holds(layer, lane)
}

pub fn Block.new(take products: List<Product>) -> Block {
  require products.size <= lane_count
  claim result.products == products

  layer_count: Size = products.map(product => product.variants.size).max() else 0
  var variants = Sparse(), variants_with = Map<Choice, Sparse>()
  for layer in 0..layer_count {
    invariant variants.fits(layer_count) and sets_fit(variants_with, layer_count)

    for lane, product in products {
      invariant variants.fits(layer_count) and sets_fit(variants_with, layer_count)
      invariant every choice: Choice {
        if variants_with.has(choice) { is_offered(products, choice) }
      }

      invariant every y: Int, x: Int {
        variants.holds(y, x) == (is_before(y, x, layer, lane) and is_variant(products, y, x))
      }

      invariant every choice: Choice, y: Int, x: Int {
        is_listed(variants_with, choice, y, x)
          == (is_before(y, x, layer, lane) and has_choice(products, choice, y, x))
      }

      variant = product.variants.get(layer) else continue
      variants.add(layer, lane)
      list_variant(edit variants_with, variant.choices, layer, lane)
    }
  }

  Block { products, layer_count, variants, variants_with }
}

spec fn is_before(y: Int, x: Int, layer: Int, lane: Int) -> Bool {
  y < layer or (y == layer and x < lane)
}

// Adds a variant to the set of each of its choices.
fn list_variant(edit sets: Map<Choice, Sparse>, choices: [Choice], layer: Size, lane: Lane) {
  claim every choice: Choice {
    sets.has(choice) == ((old sets).has(choice) or choices.has(choice))
  }

  claim every count: Int {
    if sets_fit(old sets, count) and layer < count { sets_fit(sets, count) }
  }

  claim every choice: Choice, y: Int, x: Int {
    is_listed(sets, choice, y, x)
      == (is_listed(old sets, choice, y, x) or (y == layer and x == lane and choices.has(choice)))
  }

  for at, added in choices {
    invariant every choice: Choice {
      sets.has(choice) == ((old sets).has(choice) or choices[..at].has(choice))
    }

    invariant every count: Int {
      if sets_fit(old sets, count) and layer < count { sets_fit(sets, count) }
    }

    invariant every choice: Choice, y: Int, x: Int {
      is_listed(sets, choice, y, x)
        == (is_listed(old sets, choice, y, x)
          or (y == layer and x == lane and choices[..at].has(choice)))
    }

    sets.get_or_insert(added, Sparse()).add(layer, lane)
  }
}

// ## Matching

// Returns the number of products that match.
pub fn Block.total(self, filters: [Choice]) -> Int {
  claim 0 <= result <= lane_count
  claim result == match_count(@products, filters)

  lanes = @matching_lanes(filters)
  proof lanes_count_products(lanes, @products, product => matches(product, filters))
  bit_sets.count_lanes(lanes)
}

fn Block.matching_lanes(self, filters: [Choice]) -> u64 {
  claim every lane in 0..lane_count {
    has_bit(result, lane) == (lane < @products.size and matches(@products[lane], filters))
  }

  @matching(filters).lanes()
}

// Returns the variants that match. All of the filters are applied before the layers are merged, or
// one variant could supply the color and another the size.
fn Block.matching(self, filters: [Choice]) -> Dense {
  claim result.layer_count() == @layer_count
  claim every layer: Int, lane: Int {
    result.holds(layer, lane)
      == (is_variant(@products, layer, lane)
        and variant_matches(@products[lane].variants[layer], filters))
  }

  var matching = @having_required(filters)
  if matching.lanes() == 0 { return matching }

  var is_applied = [false; max_facets]  // for each `any` facet, by its number
  for at, filter in filters {
    invariant every facet: Facet {
      if facet.match() is :any {
        is_applied[facet.number()] == meaning.has_filter_on(filters[..at], facet)
      }
    }

    invariant every layer: Int, lane: Int {
      matching.holds(layer, lane)
        == (is_variant(@products, layer, lane)
          and has_required(@products[lane].variants[layer], filters)
          and every done in filters[..at] {
            passes(@products[lane].variants[layer], filters, done.facet)
          })
    }

    if filter.facet.match() is :all or is_applied[filter.facet.number()] { continue }
    is_applied[filter.facet.number()] = true
    matching.intersect(@allowed_by(filters, filter.facet))
  }

  matching
}

spec fn has_required(variant: Variant, filters: [Choice]) -> Bool {
  every filter in filters { filter.facet.match() is :any or variant.choices.has(filter) }
}

// Returns the variants that have every filter in the `all` facets.
fn Block.having_required(self, filters: [Choice]) -> Dense {
  claim result.layer_count() == @layer_count
  claim every layer: Int, lane: Int {
    result.holds(layer, lane)
      == (is_variant(@products, layer, lane)
        and has_required(@products[lane].variants[layer], filters))
  }

  var having = Dense.empty(@layer_count)
  having.add_all(@variants)
  for at, filter in filters {
    invariant every layer: Int, lane: Int {
      having.holds(layer, lane)
        == (is_variant(@products, layer, lane)
          and has_required(@products[lane].variants[layer], filters[..at]))
    }

    if filter.facet.match() is :any { continue }
    having.intersect(@allowed_by([filter], filter.facet))

    // When nothing matches, the search is repeated without each filter, so it pays to stop early.
    if having.lanes() == 0 { return having }
  }

  having
}

// Returns the variants that have any of one facet's filters.
fn Block.allowed_by(self, filters: [Choice], facet: Facet) -> Dense {
  claim result.layer_count() == @layer_count
  claim every layer: Int, lane: Int {
    result.holds(layer, lane)
      == (is_variant(@products, layer, lane)
        and has_one_of(@products[lane].variants[layer], filters, facet))
  }

  var allowed = Dense.empty(@layer_count)
  for filter in filters {
    if filter.facet == facet and @variants_with.get(filter) is some(set) { allowed.add_all(set) }
  }

  allowed
}

// ## Counts and results

// For each of a facet's choices, adds to `gains` the products that selecting it would find, apart
// from those that an `any` facet's own filters already find.
pub fn Block.add_gains(self, filters: [Choice], facet: Facet, edit gains: [Int]) {
  proved require meaning.are_numbered_below(@products, facet, gains.size)
  proved require every sum in gains { sum <= Int.max_value() - lane_count }
  claim every at, sum in gains { sum <= (old gains)[at] + lane_count }
  claim every choice: Choice {
    if choice.facet == facet and choice.number < gains.size {
      gains[choice.number] == (old gains)[choice.number] + gain(@products, filters, choice)
    }
  }

  found = if products.widens(filters, facet) { @matching_lanes(filters) } else { 0 }
  candidates = @matching(products.still_needed(filters, facet))
  prove every choice: Choice {
    if choice.facet == facet and not @variants_with.has(choice) {
      gain(@products, filters, choice) == 0
    }
  } by {
    absent_choice_gains_nothing(self, filters, choice)
  }

  for choice, set in @variants_with {
    invariant every any_choice: Choice {
      if any_choice.facet == facet and any_choice.number < gains.size {
        gains[any_choice.number]
          == (old gains)[any_choice.number]
            + if _rest.has(any_choice) { 0 } else { gain(@products, filters, any_choice) }
      }
    }

    invariant every at, sum in gains { sum <= (old gains)[at] + lane_count }

    if choice.facet != facet { continue }
    reached = candidates.lanes_shared_with(set)
    gained = bit_sets.lanes_without(reached, found)
    prove every layer: Int, lane: Int {
      set.holds(layer, lane) == is_listed(@variants_with, choice, layer, lane)
    }

    prove every lane in 0..lane_count {
      has_bit(reached, lane)
        == (lane < @products.size and meaning.offers(@products[lane], filters, choice))
    }

    proof lanes_count_products(
      gained,
      @products,
      product => meaning.is_gained(product, filters, choice),
    )
    proof meaning.gain_counts_new_products(@products, filters, choice)
    gains[choice.number] += bit_sets.count_lanes(gained)
  }
}

// Returns a hit for each product that matches.
pub fn Block.hits(self, filters: [Choice]) -> List<Hit> {
  claim result.map(hit => hit.product) == @products.filter(product => matches(product, filters))
  claim every hit in result { is_cheapest_match(hit, filters) }

  matching = @matching(filters)
  lanes = matching.lanes()
  var hits = List<Hit>()
  for lane, product in @products {
    invariant hits.map(hit => hit.product)
      == @products[..lane].filter(done => matches(done, filters))
    invariant every hit in hits { is_cheapest_match(hit, filters) }

    prove has_bit(lanes, lane) == matches(product, filters)
    if not bit_sets.has_lane(lanes, lane) { continue }
    variant = product.variants[cheapest_layer(product, lane, matching)]
    hits.push(Hit { product, variant, rank: product.rank, price: variant.price })
  }

  hits
}

// Of a product's matching variants, returns the position of the first with the lowest price.
fn cheapest_layer(product: Product, lane: Lane, matching: Dense) -> Size {
  proved require product.variants.size <= matching.layer_count()
  proved require any layer in 0..product.variants.size { matching.holds(layer, lane) }
  claim result < product.variants.size and matching.holds(result, lane)
  claim every layer, variant in product.variants {
    if matching.holds(layer, lane) { product.variants[result].price <= variant.price }
  }

  var cheapest: Size? = none
  for layer, variant in product.variants {
    invariant if cheapest is some(best) { best < layer and matching.holds(best, lane) }
    invariant every done in 0..layer {
      if matching.holds(done, lane) {
        cheapest is some(best) and product.variants[best].price <= product.variants[done].price
      }
    }

    if not matching.has(layer, lane) { continue }
    if cheapest is some(best) and product.variants[best].price <= variant.price { continue }
    cheapest = layer
  }

  cheapest else panic("a product that matches has a variant that does")
}
