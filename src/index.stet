// Searches all of a catalog's products, a block at a time.
import ./bit_sets { lane_count }
import ./block { Block }
import ./meaning { count_without, is_cheapest_match, match_count, matches }
import ./products { Choice, Facet, Hit, Product }

pub type Index { blocks: List<Block> }

pub spec fn Index.products(self) -> [Product] { products_in(@blocks) }

spec fn products_in(blocks: [Block]) -> [Product] { blocks.flat_map(block => block.products) }

pub fn Index.new(take all: List<Product>) -> Index {
  // No product is lost or repeated.
  claim is_permutation(result.products(), old all)

  // A block has a layer for each variant of its largest product, so similar sizes go together.
  all.sort_by_int(product => product.variants.size)

  var blocks = List<Block>()
  for chunk in all.chunks(lane_count) {
    invariant products_in(blocks) + _rest.remaining().flat_map(part => part) == all

    blocks.push(Block(chunk))
  }

  Index { blocks }
}

// Returns the number of products that match.
pub fn Index.total(self, filters: [Choice]) -> Int {
  claim result == match_count(@products(), filters)
  claim result <= @blocks.size * lane_count

  @blocks.sum(block => block.total(filters))
}

// Returns a hit for each product that matches, in no useful order.
pub fn Index.hits(self, filters: [Choice]) -> List<Hit> {
  // **Results.** Each product that matches is listed once, so there are as many as the total says.
  claim result.map(hit => hit.product) == @products().filter(product => matches(product, filters))
  claim result.size == match_count(@products(), filters)
  claim every hit in result { is_cheapest_match(hit, filters) }

  var hits = List<Hit>()
  for block in @blocks { hits.append(block.hits(filters)) }

  hits
}

// Returns the total that selecting each of a facet's choices would give, by the choice's number.
pub fn Index.counts(self, filters: [Choice], facet: Facet, choice_count: Size) -> List<Int> {
  proved require meaning.are_numbered_below(@products(), facet, choice_count)

  // **Counts.** The count beside a choice is the number of products that match once it's selected.
  claim result.size == choice_count
  claim every choice: Choice {
    if choice.facet == facet and choice.number < choice_count {
      result[choice.number] == match_count(@products(), filters + [choice])
    }
  }

  kept = if products.widens(filters, facet) { @total(filters) } else { 0 }
  var counts = List.filled(choice_count, kept)
  for at, block in @blocks {
    invariant every choice: Choice {
      if choice.facet == facet and choice.number < choice_count {
        counts[choice.number] == kept + meaning.gain(products_in(@blocks[..at]), filters, choice)
      }
    }

    invariant every count in counts { count <= kept + at * lane_count }

    block.add_gains(filters, facet, edit counts)
  }

  counts
}

// A filter, and the number of products that would match without it.
pub data Removal { filter: Choice, total: Int }

// If a search finds nothing, returns each filter whose removal alone would find something.
pub fn Index.helpful_removals(self, filters: [Choice]) -> List<Removal> {
  // **Suggestions.** Each one helps, by as much as it says, and none that would help is left out.
  spec is_empty = match_count(@products(), filters) == 0
  claim every removal in result {
    is_empty
      and filters.has(removal.filter)
      and removal.total == count_without(@products(), filters, removal.filter)
      and removal.total > 0
  }

  claim every filter in filters {
    if is_empty and count_without(@products(), filters, filter) > 0 {
      any removal in result { removal.filter == filter }
    }
  }

  claim if is_empty {
    result.size == filters.count(filter => count_without(@products(), filters, filter) > 0)
  }

  if @total(filters) > 0 { return [] }

  var removals = List<Removal>()
  for at, filter in filters {
    invariant every done in filters[..at] {
      if count_without(@products(), filters, done) > 0 {
        any removal in removals { removal.filter == done }
      }
    }

    invariant removals.size
      == filters[..at].count(done => count_without(@products(), filters, done) > 0)

    others = products.without(filters, filter)

    // Removing one of an `any` facet's several filters only narrows the search.
    proof meaning.removing_one_of_several_narrows(@products(), filters, filter)
    if products.widens(others, filter.facet) { continue }
    total = @total(others)
    if total > 0 { removals.push(Removal { filter, total }) }
  }

  removals
}
