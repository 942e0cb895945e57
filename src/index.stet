// Searches all of a catalog's products, a block at a time.
import ./bit_sets { lane_count }
import ./block { Block }
import ./products { Choice, Product }

pub type Index { blocks: List<Block> }

pub fn Index.new(take products: List<Product>) -> Index {
  // A block has a layer for each variant of its largest product, so similar sizes go together.
  products.sort_by_int(product => product.variants.size)

  var blocks = List<Block>()
  for chunk in products.chunks(lane_count) { blocks.push(Block(chunk)) }

  Index { blocks }
}

// Returns the number of products that match.
pub fn Index.total(self, filters: [Choice]) -> Int { @blocks.sum(block => block.total(filters)) }
