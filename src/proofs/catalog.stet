// Lemmas that tie the loaded products to the file.
part of catalog

proof fn first_products_count_alike(
  catalog: Catalog,
  filters: [Choice],
  named: [NamedChoice],
  n: Int,
) {
  require catalog.names.calls_all(filters, named), 0 <= n <= catalog.in_file_order.size

  claim match_count(catalog.in_file_order[..n], filters)
    == catalog.file.products[..n].count(entry => catalog.file.has_wanted_variant(entry, named))

  if n > 0 {
    first_products_count_alike(catalog, filters, named, n - 1)
    spec product = catalog.in_file_order[n - 1]
    spec entry = catalog.file.products[n - 1]
    prove every at, variant in product.variants {
      meaning.variant_matches(variant, filters)
        == catalog.file.is_wanted(entry, entry.variants[at], named)
    } by {
      variants_match_alike(
        variant,
        entry,
        entry.variants[at],
        catalog.file,
        catalog.names,
        filters,
        named,
      )
    }
  }
}

proof fn variants_match_alike(
  variant: Variant,
  product: ProductEntry,
  entry: VariantEntry,
  file: CatalogFile,
  names: Names,
  filters: [Choice],
  named: [NamedChoice],
) {
  require is_loaded_variant(variant, product, entry, file.price_bands, names)
  require names.facets == file.all_facets(), names.calls_all(filters, named)
  claim meaning.variant_matches(variant, filters) == file.is_wanted(product, entry, named)
}

spec fn is_usual(facet: Text) -> Bool {
  facet == "category" or facet == "color" or facet == "size" or facet == "price"
}

// The choices are a variant's category, color, size and band.
spec fn are_usual(
  choices: [Choice],
  product: ProductEntry,
  entry: VariantEntry,
  bands: [Cents],
  names: Names,
) -> Bool {
  (every choice in choices {
    any facet: Text, value: Text {
      names.spells(choice, facet, value) and has_value(product, entry, bands, facet, value)
    }
  })
    and every facet: Text, value: Text {
      if is_usual(facet) and has_value(product, entry, bands, facet, value) {
        any choice in choices { names.spells(choice, facet, value) }
      }
    }
}

proof fn parts_make_a_variant(
  variant: Variant,
  usual: [Choice],
  common: [Choice],
  kept: [Choice],
  own: [Choice],
  product: ProductEntry,
  entry: VariantEntry,
  bands: [Cents],
  names: Names,
) {
  require variant.sku == entry.sku, variant.price == entry.price
  require variant.choices == usual + kept + own
  require are_own(product.attributes(), names.facets), are_own(entry.attributes(), names.facets)
  require are_usual(usual, product, entry, bands, names)
  require are_given(common, product.attributes(), names), are_given(own, entry.attributes(), names)
  require are_inherited(kept, common, entry.attributes(), names),
    every choice in kept { common.has(choice) }
  claim is_loaded_variant(variant, product, entry, bands, names)
}

proof fn ranks_follow_names(all: [Product], entries: [ProductEntry], ranks: [Int]) {
  require entries.all_distinct(entry => entry.id), are_name_ranks(ranks, entries)
  require all.size == entries.size and every at, product in all {
    product.id == entries[at].id and product.name == entries[at].name and product.rank == ranks[at]
  }

  claim is_ranked_by_name(all)
}
