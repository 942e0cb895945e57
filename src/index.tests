import ./model { Pick }
import ./products { Variant }

const red = Choice { facet: products.color_facet, number: 0 }
const blue = Choice { facet: products.color_facet, number: 1 }
const small = Choice { facet: products.size_facet, number: 0 }
const large = Choice { facet: products.size_facet, number: 1 }

fn product_with(variants: [List<Choice>]) -> Product {
  Product {
    id: "p",
    name: "p",
    rank: 0,
    variants: variants.map(choices => Variant { sku: "v", price: 1, choices }),
  }
}

test "a product matches red and large only if one variant is both" {
  index = Index([product_with([[red, small], [blue, large]])])
  expect index.total([red]) == 1 and index.total([large]) == 1
  expect index.total([red, large]) == 0
  expect index.total([red, blue, large]) == 1
}

test "a product is counted once, however many of its variants match" {
  index = Index([product_with(List.filled(each(1, 2, 64, 65, 1000), [red, large]))])
  expect index.total([]) == 1 and index.total([red, large]) == 1
}

test "no product is lost at the edge of a block" {
  count = each(0, 1, 63, 64, 65, 128, 129)
  expect Index(List.filled(count, product_with([[red]]))).total([red]) == count
}

test "a product with no variants never matches" { expect Index([product_with([])]).total([]) == 0 }

test "totals agree with the plain search" (seed: u64, count: u8, picks: List<Pick>) {
  all = model.random_products(seed, count)
  filters = model.filters_of(picks)
  expect Index(all).total(filters) == model.total(all, filters)
}

test "counts agree with the plain search" (seed: u64, count: u8, picks: List<Pick>, asked: Pick) {
  facet = asked.choice().facet
  all = model.random_products(seed, count)
  filters = model.filters_of(picks)
  expect Index(all).counts(filters, facet, 4) == List.filled_by(
    4,
    number => model.total(all, filters + [Choice { facet, number: u32(number) }]),
  )
}

test "removals agree with trying every filter" (seed: u64, count: u8, picks: List<Pick>) {
  all = model.random_products(seed, count % 8)  // In a small catalog, many searches find nothing.
  filters = model.filters_of(picks)
  tried = filters.map(filter => {
    Removal { filter, total: model.total(all, filters.filter(other => other != filter)) }
  })

  expect Index(all).helpful_removals(filters)
    == if model.total(all, filters) == 0 { tried.filter(removal => removal.total > 0) } else { [] }
}
