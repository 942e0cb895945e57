import ./index { Index }
import ./model { Pick }

test "the pages together list what the plain search finds, in order" (
  seed: u64,
  count: u8,
  picks: List<Pick>,
  order: Order,
  size: PageSize,
) {
  all = model.random_products(seed, count)
  filters = model.filters_of(picks)
  expected = all.filter_map(product => {
    by_price = model.matching_variants(product, filters).sorted_by(variant => variant.price)
    cheapest = try by_price.first()
    key = match order {
      :name => 0
      :price => cheapest.price
      :price_desc => -cheapest.price
    }

    (key, product.rank, copy cheapest.sku)
  })

  index = Index(all)
  var hits = index.hits(filters), listed = List<Text>()
  sort(edit hits, order)
  for number in 1..=page_count(hits, size) {
    page = page_of(hits, number, size)
    expect page.size == size or (page.size > 0 and number == page_count(hits, size))
    for hit in page { listed.push(hit.variant.sku) }
  }

  expect listed == expected.sorted().map(row => copy row.2)
}
