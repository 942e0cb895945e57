// Lemmas about what adding or removing a filter does to a search.
part of meaning

pub proof fn removing_one_of_several_narrows(all: [Product], filters: [Choice], removed: Choice) {
  spec rest = filters.filter(filter => filter != removed)
  claim if is_widened(rest, removed.facet) {
    count_without(all, filters, removed) <= match_count(all, filters)
  }

  if is_widened(rest, removed.facet) {
    prove every product in all {
      if matches(product, rest) { matches(product, filters) }
    }
  }
}

pub proof fn gain_counts_new_products(all: [Product], filters: [Choice], choice: Choice) {
  claim gain(all, filters, choice) == all.count(product => is_gained(product, filters, choice))

  if all.last() is some(last) {
    gain_counts_new_products(all[..all.size - 1], filters, choice)
    product_after_selecting(last, filters, choice)
  }
}

proof fn product_after_selecting(product: Product, filters: [Choice], choice: Choice) {
  claim matches(product, filters + [choice])
    == (offers(product, filters, choice)
      or (is_widened(filters, choice.facet) and matches(product, filters)))

  prove every variant in product.variants {
    variant_matches(variant, filters + [choice])
      == ((variant.choices.has(choice) and variant_matches(variant, other_filters(filters, choice)))
        or (is_widened(filters, choice.facet) and variant_matches(variant, filters)))
  }
}

pub proof fn repeating_a_filter_changes_nothing(all: [Product], filters: [Choice], choice: Choice) {
  claim if filters.has(choice) {
    match_count(all, filters + [choice]) == match_count(all, filters)
  }
}

// Rule 2 of NOTES.md, as a shopper meets it. Selecting waterproof and hooded in an `all` facet
// finds a product exactly when one of its variants has both, and passes the other filters.
pub proof fn one_variant_has_both(product: Product, others: [Choice], a: Choice, b: Choice) {
  require a.facet == b.facet, a.facet.match() is :all
  claim matches(product, others + [a, b]) == any variant in product.variants {
    variant.choices.has(a) and variant.choices.has(b) and variant_matches(variant, others)
  }
}
