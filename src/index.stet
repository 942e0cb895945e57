// Searches all of a catalog's products, a block at a time.
import ./bit_sets { lane_count }
import ./block { Block }
import ./products { Choice, Facet, Product }

pub type Index { blocks: List<Block> }

pub fn Index.new(take all: List<Product>) -> Index {
  // A block has a layer for each variant of its largest product, so similar sizes go together.
  all.sort_by_int(product => product.variants.size)

  var blocks = List<Block>()
  for chunk in all.chunks(lane_count) { blocks.push(Block(chunk)) }

  Index { blocks }
}

// Returns the number of products that match.
pub fn Index.total(self, filters: [Choice]) -> Int { @blocks.sum(block => block.total(filters)) }

// Returns the total that selecting each of a facet's choices would give, by the choice's number.
pub fn Index.counts(self, filters: [Choice], facet: Facet, choice_count: Size) -> List<Int> {
  // A facet's first filter narrows the search, and a later one adds to what's been found.
  kept = if products.restricts(filters, facet) { @total(filters) } else { 0 }
  var counts = List.filled(choice_count, kept)
  for block in @blocks { block.add_gains(filters, facet, edit counts) }

  counts
}
