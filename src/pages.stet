// Puts a search's results in order, and cuts them into pages.
import ./meaning { is_named_before }
import ./products { Hit }

pub const default_page_size = 20
pub const max_page_size = 1000

pub type Order = name | price | price_desc

pub type PageNumber = Int where it >= 1
pub type PageSize = Int where 1 <= it <= max_page_size

// The order that a client asks for. It's strict, so the results have only one such order.
pub spec fn comes_before(a: Hit, b: Hit, order: Order) -> Bool {
  spec by_name = is_named_before(a.product.name, a.product.id, b.product.name, b.product.id)
  match order {
    :name => by_name
    :price => a.variant.price < b.variant.price or (a.variant.price == b.variant.price and by_name)
    :price_desc =>
      a.variant.price > b.variant.price or (a.variant.price == b.variant.price and by_name)
  }
}

pub spec fn may_precede(a: Hit, b: Hit, order: Order) -> Bool {
  match order {
    :name => a.rank <= b.rank
    :price => a.price < b.price or (a.price == b.price and a.rank <= b.rank)
    :price_desc => a.price > b.price or (a.price == b.price and a.rank <= b.rank)
  }
}

// Ties go by name. No two products have the same rank, so every request finds the same order.
pub fn sort(edit hits: [Hit], order: Order) {
  claim is_permutation(hits, old hits)
  claim every j in 0..hits.size {
    every i in 0..j { may_precede(hits[i], hits[j], order) }
  }

  hits.sort_by_int(hit => hit.rank)
  match order {
    :name => {}
    :price => hits.sort_by_int(hit => hit.price)
    :price_desc => hits.sort_by_int(hit => -hit.price)
  }
}

pub fn page_count(hits: [Hit], size: PageSize) -> Int {
  claim (result - 1) * size < hits.size <= result * size

  hits.size.ceil_div(size)
}

// A page after the last is empty.
pub fn page_of(hits: [Hit], number: PageNumber, size: PageSize) -> [Hit] {
  // Each page begins where the one before it ends, and is full unless the results run out.
  claim result == hits[min((number - 1) * size, hits.size)..min(number * size, hits.size)]

  if number > page_count(hits, size) { return hits[..0] }
  hits[(number - 1) * size..].first_items(size)
}
