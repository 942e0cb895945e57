// Puts a search's results in order, and cuts them into pages.
import ./products { Hit }

pub type Order = name | price | price_desc

pub type PageNumber = Int where it >= 1
pub type PageSize = Int where 1 <= it <= 1000

// Ties go by name. No two products have the same rank, so every request finds the same order.
pub fn sort(edit hits: [Hit], order: Order) {
  hits.sort_by_int(hit => hit.rank)
  match order {
    :name => {}
    :price => hits.sort_by_int(hit => hit.price)
    :price_desc => hits.sort_by_int(hit => -hit.price)
  }
}

pub fn page_count(hits: [Hit], size: PageSize) -> Int { hits.size.ceil_div(size) }

// A page after the last is empty.
pub fn page_of(hits: [Hit], number: PageNumber, size: PageSize) -> [Hit] {
  if number > page_count(hits, size) { return hits[..0] }
  hits[(number - 1) * size..].first_items(size)
}
