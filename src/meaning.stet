// What it means to match, which the claims in other modules refer to. None of this is built, and it
// knows nothing of bit sets.
part proofs/meaning

import unicode
import ./products { Choice, Facet, Hit, Product, Variant }

pub spec fn has_filter_on(filters: [Choice], facet: Facet) -> Bool {
  any filter in filters { filter.facet == facet }
}

pub spec fn has_one_of(variant: Variant, filters: [Choice], facet: Facet) -> Bool {
  any filter in filters { filter.facet == facet and variant.choices.has(filter) }
}

pub spec fn has_each_of(variant: Variant, filters: [Choice], facet: Facet) -> Bool {
  every filter in filters { filter.facet != facet or variant.choices.has(filter) }
}

// A variant has to have one of the selected choices in an `any` facet, and each in an `all` facet.
pub spec fn passes(variant: Variant, filters: [Choice], facet: Facet) -> Bool {
  match facet.match() {
    :any => not has_filter_on(filters, facet) or has_one_of(variant, filters, facet)
    :all => has_each_of(variant, filters, facet)
  }
}

pub spec fn variant_matches(variant: Variant, filters: [Choice]) -> Bool {
  every facet: Facet { passes(variant, filters, facet) }
}

// One variant has to pass all of the filters by itself.
pub spec fn matches(product: Product, filters: [Choice]) -> Bool {
  any variant in product.variants { variant_matches(variant, filters) }
}

// A product counts once, however many of its variants match.
pub spec fn match_count(all: [Product], filters: [Choice]) -> Int {
  all.count(product => matches(product, filters))
}

// The hit shows its product's cheapest matching variant, and will be sorted by that one's price.
pub spec fn is_cheapest_match(hit: Hit, filters: [Choice]) -> Bool {
  hit.product.variants.has(hit.variant)
    and variant_matches(hit.variant, filters)
    and hit.price == hit.variant.price
    and hit.rank == hit.product.rank
    and every other in hit.product.variants {
      if variant_matches(other, filters) { hit.price <= other.price }
    }
}

// The products have no choice in this facet but those that are numbered below `count`.
pub spec fn are_numbered_below(all: [Product], facet: Facet, count: Int) -> Bool {
  every product in all {
    every variant in product.variants {
      every choice in variant.choices { choice.facet != facet or choice.number < count }
    }
  }
}

// ## The order of names

// Names go by the code points of their lower-case forms, and then by id.
pub spec fn is_named_before(name: Text, id: Text, other_name: Text, other_id: Text) -> Bool {
  spec lower = unicode.lowered(name)
  spec other_lower = unicode.lowered(other_name)
  lower.less(other_lower) or (lower == other_lower and id.less(other_id))
}

// No two products have the same id, and comparing ranks is the same as comparing names.
pub spec fn is_ranked_by_name(all: [Product]) -> Bool {
  all.all_distinct(product => product.id) and every a in all {
    every b in all {
      (a.rank < b.rank) == is_named_before(a.name, a.id, b.name, b.id)
    }
  }
}

// ## What removing a filter does

pub spec fn count_without(all: [Product], filters: [Choice], removed: Choice) -> Int {
  match_count(all, filters.filter(filter => filter != removed))
}

// ## What selecting a choice does

// In an `any` facet, a filter after the first adds to what's been found. Every other one narrows
// it.
pub spec fn is_widened(filters: [Choice], facet: Facet) -> Bool {
  facet.match() is :any and has_filter_on(filters, facet)
}

// The number of products that a choice finds, apart from those that it only adds to.
pub spec fn gain(all: [Product], filters: [Choice], choice: Choice) -> Int {
  match_count(all, filters + [choice])
    - if is_widened(filters, choice.facet) { match_count(all, filters) } else { 0 }
}

pub spec fn other_filters(filters: [Choice], choice: Choice) -> [Choice] {
  filters.filter(filter => filter.facet != choice.facet or choice.facet.match() is :all)
}

// One variant has the choice, and passes the filters that the choice is no alternative to.
pub spec fn offers(product: Product, filters: [Choice], choice: Choice) -> Bool {
  any variant in product.variants {
    variant.choices.has(choice) and variant_matches(variant, other_filters(filters, choice))
  }
}

pub spec fn is_gained(product: Product, filters: [Choice], choice: Choice) -> Bool {
  offers(product, filters, choice)
    and not (is_widened(filters, choice.facet) and matches(product, filters))
}
