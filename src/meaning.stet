// What it means to match, which the claims in other modules refer to. None of this is built, and it
// knows nothing of bit sets.
import ./products { Choice, Facet, Hit, Product, Variant }

pub spec fn has_filter_on(filters: [Choice], facet: Facet) -> Bool {
  any filter in filters { filter.facet == facet }
}

pub spec fn has_one_of(variant: Variant, filters: [Choice], facet: Facet) -> Bool {
  any filter in filters { filter.facet == facet and variant.choices.has(filter) }
}

pub spec fn passes(variant: Variant, filters: [Choice], facet: Facet) -> Bool {
  not has_filter_on(filters, facet) or has_one_of(variant, filters, facet)
}

// A variant has to have one of the selected choices in each facet that has any.
pub spec fn variant_matches(variant: Variant, filters: [Choice]) -> Bool {
  every facet: Facet { passes(variant, filters, facet) }
}

// One variant has to pass all of the filters by itself.
pub spec fn matches(product: Product, filters: [Choice]) -> Bool {
  any variant in product.variants { variant_matches(variant, filters) }
}

// A product counts once, however many of its variants match.
pub spec fn match_count(all: [Product], filters: [Choice]) -> Int {
  all.count(product => matches(product, filters))
}

// The hit shows its product's cheapest matching variant, and will be sorted by that one's price.
pub spec fn is_cheapest_match(hit: Hit, filters: [Choice]) -> Bool {
  hit.product.variants.has(hit.variant)
    and variant_matches(hit.variant, filters)
    and hit.price == hit.variant.price
    and hit.rank == hit.product.rank
    and every other in hit.product.variants {
      if variant_matches(other, filters) { hit.price <= other.price }
    }
}

// ## What removing a filter does

pub spec fn count_without(all: [Product], filters: [Choice], removed: Choice) -> Int {
  match_count(all, filters.filter(filter => filter != removed))
}

pub proof fn removing_one_of_several_narrows(all: [Product], filters: [Choice], removed: Choice) {
  spec rest = filters.filter(filter => filter != removed)
  claim if has_filter_on(rest, removed.facet) {
    count_without(all, filters, removed) <= match_count(all, filters)
  }

  if has_filter_on(rest, removed.facet) {
    prove every variant: Variant, facet: Facet {
      if passes(variant, rest, facet) { passes(variant, filters, facet) }
    }

    prove every product in all {
      if matches(product, rest) { matches(product, filters) }
    }
  }
}

// ## What selecting a choice does

// A facet's first filter narrows the search, and a later one adds to what's been found. This is the
// number of products that a choice finds, apart from those that its facet's filters already do.
pub spec fn gain(all: [Product], filters: [Choice], choice: Choice) -> Int {
  match_count(all, filters + [choice])
    - if has_filter_on(filters, choice.facet) { match_count(all, filters) } else { 0 }
}

pub spec fn other_filters(filters: [Choice], choice: Choice) -> [Choice] {
  filters.filter(filter => filter.facet != choice.facet)
}

// One variant has the choice, and passes the other facets' filters.
pub spec fn offers(product: Product, filters: [Choice], choice: Choice) -> Bool {
  any variant in product.variants {
    variant.choices.has(choice) and variant_matches(variant, other_filters(filters, choice))
  }
}

pub spec fn is_gained(product: Product, filters: [Choice], choice: Choice) -> Bool {
  offers(product, filters, choice)
    and not (has_filter_on(filters, choice.facet) and matches(product, filters))
}

pub proof fn gain_counts_new_products(all: [Product], filters: [Choice], choice: Choice) {
  claim gain(all, filters, choice) == all.count(product => is_gained(product, filters, choice))

  if all.last() is some(last) {
    gain_counts_new_products(all[..all.size - 1], filters, choice)
    product_after_selecting(last, filters, choice)
  }
}

proof fn product_after_selecting(product: Product, filters: [Choice], choice: Choice) {
  claim matches(product, filters + [choice])
    == (offers(product, filters, choice)
      or (has_filter_on(filters, choice.facet) and matches(product, filters)))

  prove every variant in product.variants {
    variant_matches(variant, filters + [choice])
      == ((variant.choices.has(choice) and variant_matches(variant, other_filters(filters, choice)))
        or (has_filter_on(filters, choice.facet) and variant_matches(variant, filters)))
  } by {
    variant_after_selecting(variant, filters, choice)
  }
}

proof fn variant_after_selecting(variant: Variant, filters: [Choice], choice: Choice) {
  claim variant_matches(variant, filters + [choice])
    == ((variant.choices.has(choice) and variant_matches(variant, other_filters(filters, choice)))
      or (has_filter_on(filters, choice.facet) and variant_matches(variant, filters)))

  prove every facet: Facet {
    if facet != choice.facet {
      passes(variant, filters + [choice], facet) == passes(variant, filters, facet)
    }
  }

  prove every facet: Facet {
    if facet != choice.facet {
      passes(variant, other_filters(filters, choice), facet) == passes(variant, filters, facet)
    }
  }

  prove passes(variant, other_filters(filters, choice), choice.facet)
  prove passes(variant, filters + [choice], choice.facet)
    == (variant.choices.has(choice) or has_one_of(variant, filters, choice.facet))
  prove (has_filter_on(filters, choice.facet) and passes(variant, filters, choice.facet))
    == has_one_of(variant, filters, choice.facet)
}

pub proof fn repeating_a_filter_changes_nothing(all: [Product], filters: [Choice], choice: Choice) {
  claim if filters.has(choice) {
    match_count(all, filters + [choice]) == match_count(all, filters)
  }

  if filters.has(choice) {
    prove every variant: Variant, facet: Facet {
      passes(variant, filters + [choice], facet) == passes(variant, filters, facet)
    }

    prove every product in all {
      matches(product, filters + [choice]) == matches(product, filters)
    }
  }
}
