// Lemmas that tie the loaded products to the file.
part of catalog

proof fn first_products_count_alike(
  catalog: Catalog,
  filters: [Choice],
  named: [NamedChoice],
  n: Int,
) {
  require catalog.names.calls_all(filters, named), 0 <= n <= catalog.in_file_order.size

  claim match_count(catalog.in_file_order[..n], filters)
    == catalog.file.products[..n].count(entry => catalog.file.has_wanted_variant(entry, named))

  if n > 0 {
    first_products_count_alike(catalog, filters, named, n - 1)
    spec product = catalog.in_file_order[n - 1]
    spec entry = catalog.file.products[n - 1]
    prove every at, variant in product.variants {
      meaning.variant_matches(variant, filters)
        == catalog.file.is_wanted(entry, entry.variants[at], named)
    } by {
      variants_match_alike(
        variant,
        entry,
        entry.variants[at],
        catalog.file,
        catalog.names,
        filters,
        named,
      )
    }
  }
}

proof fn variants_match_alike(
  variant: Variant,
  product: ProductEntry,
  entry: VariantEntry,
  file: CatalogFile,
  names: Names,
  filters: [Choice],
  named: [NamedChoice],
) {
  require is_loaded_variant(variant, product, entry, file.price_bands, names)
  require names.facets == file.all_facets(), names.calls_all(filters, named)
  claim meaning.variant_matches(variant, filters) == file.is_wanted(product, entry, named)
}

proof fn ranks_follow_names(all: [Product], entries: [ProductEntry], ranks: [Int]) {
  require entries.all_distinct(entry => entry.id), are_name_ranks(ranks, entries)
  require all.size == entries.size and every at, product in all {
    product.id == entries[at].id and product.name == entries[at].name and product.rank == ranks[at]
  }

  claim is_ranked_by_name(all)
}
