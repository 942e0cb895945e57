// Estimates the memory that a reply takes to build and send, so that it can be reserved first. The
// search's own memory isn't reserved, since no connection holds that while it waits for its client.
import json
import ./names { NamedChoice, NamedFacet, Names }
import ./pages { default_page_size, max_page_size, PageSize }
import ./products { Choice, Facet, max_facets, Product }

const row_overhead = 80  // bytes of JSON in a row, apart from its texts
const json_copies = 3  // a buffer that grows by doubling, and the finished line
const hit_size = 128  // a search's hit, a list that grows by doubling, and the room to sort it
const layer_size = 32  // a word in each of the bit sets that a search has at once
const running_size = 1 << 20  // the listener, its helper threads and one connection

// One snapshot's needs, in bytes.
pub type MemoryNeeds {
  facets: [Int; max_facets],
  largest_listings: List<Int>,  // a full page of them, largest first
  search: Int,
}

pub fn MemoryNeeds.new(all: [Product], names: Names) -> MemoryNeeds {
  var facets = [0; max_facets]
  for facet in names.all_facets() {
    facets[facet.number()] = for_choices(names.choices_of(facet), names)
  }

  layer_count: Size = all.map(product => product.variants.size).max() else 0
  MemoryNeeds {
    facets,
    search: add_up([all.size.saturating_mul(hit_size), layer_count * layer_size]),
    largest_listings: all
      .map(product => for_listing(product))
      .sorted()
      .last_items(max_page_size)
      .reversed(),
  }
}

pub fn MemoryNeeds.for_counts(self, facets: [Facet]) -> Int {
  add_up(facets.map(facet => @facets[facet.number()]))
}

pub fn MemoryNeeds.for_page(self, size: PageSize) -> Int {
  add_up(@largest_listings.first_items(size))
}

// Enough for one shopper to get a full COUNTS, or a page of the usual size, with its search.
pub fn MemoryNeeds.for_serving(self) -> Int {
  add_up([max(add_up(@facets), @for_page(default_page_size)), @search, running_size])
}

// A filter may be named again as a suggestion.
pub fn for_status(filters: [Choice], names: Names) -> Int {
  proved require names.knows_all(filters)

  for_choices(filters, names).saturating_mul(2)
}

pub fn for_refresh(filters: [Choice], dropped: [NamedChoice], names: Names) -> Int {
  proved require names.knows_all(filters)

  rows = dropped.map(filter => for_row([filter.facet, filter.value]))
  for_status(filters, names).saturating_add(add_up(rows))
}

pub fn for_facets(facets: [NamedFacet]) -> Int {
  add_up(facets.map(facet => for_row([facet.name])))
}

fn for_choices(choices: [Choice], names: Names) -> Int {
  proved require names.knows_all(choices)

  add_up(choices.map(choice => for_row([names.facet_name(choice.facet), names.name_of(choice)])))
}

fn for_listing(product: Product) -> Int {
  sku = product.variants.map(variant => for_text(variant.sku)).max() else 0
  for_row([product.id, product.name]).saturating_add(sku)
}

// A row is held once as a record, and again in each copy of its JSON.
fn for_row(texts: [Str]) -> Int {
  add_up(texts.map(text => for_text(text))).saturating_add((1 + json_copies) * row_overhead)
}

// JSON takes up to six bytes for one of the text's.
fn for_text(text: Str) -> Int { text.size + json_copies * json.quote(text).size }

// The sum saturates, since the largest Int is as far beyond any machine as a larger need would be.
fn add_up(needs: [Int]) -> Int {
  var sum = 0
  for need in needs { sum = sum.saturating_add(need) }

  sum
}
