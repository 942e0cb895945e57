// What it means to match, which the claims in other modules refer to. None of this is built, and it
// knows nothing of bit sets.
import ./products { Choice, Facet, Product, Variant }

pub spec fn has_filter_on(filters: [Choice], facet: Facet) -> Bool {
  any filter in filters { filter.facet == facet }
}

pub spec fn has_one_of(variant: Variant, filters: [Choice], facet: Facet) -> Bool {
  any filter in filters { filter.facet == facet and variant.choices.has(filter) }
}

pub spec fn passes(variant: Variant, filters: [Choice], facet: Facet) -> Bool {
  not has_filter_on(filters, facet) or has_one_of(variant, filters, facet)
}

// A variant has to have one of the selected choices in each facet that has any.
pub spec fn variant_matches(variant: Variant, filters: [Choice]) -> Bool {
  every facet: Facet { passes(variant, filters, facet) }
}

// One variant has to pass all of the filters by itself.
pub spec fn matches(product: Product, filters: [Choice]) -> Bool {
  any variant in product.variants { variant_matches(variant, filters) }
}

// A product counts once, however many of its variants match.
pub spec fn match_count(all: [Product], filters: [Choice]) -> Int {
  all.count(product => matches(product, filters))
}
