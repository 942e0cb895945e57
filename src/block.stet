// Up to 64 products, with a bit set of their variants for each choice that any of them has.
import ./bit_sets { Dense, Lane, lane_count, Sparse }
import ./products { Choice, Facet, Hit, Product }

pub type Block {
  products: List<Product>,
  layer_count: Size,
  variants: Sparse,
  variants_with: Map<Choice, Sparse>,
}

pub fn Block.new(take products: List<Product>) -> Block {
  require products.size <= lane_count

  layer_count: Size = products.map(product => product.variants.size).max() else 0
  var variants = Sparse(), variants_with = Map<Choice, Sparse>()
  for layer in 0..layer_count {
    for lane, product in products {
      variant = product.variants.get(layer) else continue
      variants.add(layer, lane)
      for choice in variant.choices {
        variants_with.get_or_insert(choice, Sparse()).add(layer, lane)
      }
    }
  }

  Block { products, layer_count, variants, variants_with }
}

// Returns the number of products that match.
pub fn Block.total(self, filters: [Choice]) -> Int { @matching(filters).lanes().count_ones() }

// For each of a facet's choices, adds to `gains` the products that selecting it would find, apart
// from those that the facet's own filters already find.
pub fn Block.add_gains(self, filters: [Choice], facet: Facet, edit gains: [Int]) {
  found = if products.restricts(filters, facet) { @matching(filters).lanes() } else { 0 }
  candidates = @matching(products.outside(filters, facet))
  for choice, set in @variants_with {
    if choice.facet == facet {
      gains[choice.number] += (candidates.lanes_shared_with(set) & ~found).count_ones()
    }
  }
}

// Returns a hit for each product that matches.
pub fn Block.hits(self, filters: [Choice]) -> List<Hit> {
  matching = @matching(filters)
  lanes = matching.lanes()
  var hits = List<Hit>()
  for lane, product in @products {
    if not bit_sets.has_lane(lanes, lane) { continue }
    variant = product.variants[cheapest_layer(product, lane, matching)]
    hits.push(Hit { product, variant, rank: product.rank, price: variant.price })
  }

  hits
}

// Of a product's matching variants, returns the position of the first with the lowest price.
fn cheapest_layer(product: Product, lane: Lane, matching: Dense) -> Size {
  var cheapest: Size? = none
  for layer, variant in product.variants {
    if not matching.has(layer, lane) { continue }
    if cheapest is some(best) and product.variants[best].price <= variant.price { continue }
    cheapest = layer
  }

  cheapest else panic("a product that matches has a variant that does")
}

// Returns the variants that match. All of the filters are applied before the layers are merged, or
// one variant could supply the color and another the size.
fn Block.matching(self, filters: [Choice]) -> Dense {
  var matching = Dense.empty(@layer_count)
  matching.add_all(@variants)
  for facet in Facet.all {
    if products.restricts(filters, facet) { matching.intersect(@allowed_by(filters, facet)) }
  }

  matching
}

// Returns the variants that have any of one facet's filters.
fn Block.allowed_by(self, filters: [Choice], facet: Facet) -> Dense {
  var allowed = Dense.empty(@layer_count)
  for filter in filters {
    if filter.facet == facet and @variants_with.get(filter) is some(set) { allowed.add_all(set) }
  }

  allowed
}
