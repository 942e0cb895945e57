// A slow, plain search, written from the spec's words, and random catalogs to compare it on.
import random
import ./products { Choice, Facet, Product, Variant }

// There are few facets and choices, so that random products and filters often share them.
const facets: List<Facet> = [
  products.category_facet,
  products.color_facet,
  products.size_facet,
  products.price_facet,
  Facet(4, :any),
  Facet(5, :all),
  Facet(35, :all),
]

pub type FacetPick = Int where 0 <= it < 7
pub type ChoiceNumber = u32 where it < 4
pub data Pick { facet: FacetPick, number: ChoiceNumber }

pub fn Pick.choice(self) -> Choice { Choice { facet: facets[@facet], number: @number } }

pub fn filters_of(picks: [Pick]) -> List<Choice> {
  Set.of(picks.first_items(6).map(pick => pick.choice())).keys()
}

// Up to 255 products, which is four blocks. Some have no variants, and a few have over 64.
pub fn random_products(seed: u64, count: u8) -> List<Product> {
  var rng = random.new(seed), all = List<Product>()
  var ranks = List.filled_by(Int(count), rank => rank)
  rng.shuffle(edit ranks)
  for number in 0..Int(count) {
    variant_count = if rng.below(50) == 0 { 60 + rng.below(10) } else { rng.below(5) }
    var variants = List<Variant>()
    for at in 0..variant_count { variants.push(random_variant(edit rng, "{number}-{at}")) }

    all.push(Product { id: "{number}", name: "name {number}", rank: ranks[number], variants })
  }

  all
}

fn random_variant(edit rng: random.Rng, sku: Str) -> Variant {
  var choices = List<Choice>()
  for facet in facets {
    if rng.below(8) == 0 { continue }

    // In one of the shop's own facets, a variant may have several values.
    for _ in 0..=rng.below(if facet.number() < 4 { 1 } else { 4 }) {
      choices.push(Choice { facet, number: u32(rng.below(3)) })
    }
  }

  Variant { sku, price: rng.below(20), choices }
}

pub fn matching_variants(product: Product, filters: [Choice]) -> List<Variant> {
  product.variants.filter(variant => facets.all(facet => {
    wanted = filters.filter(filter => filter.facet == facet)
    if facet.match() is :all { return wanted.all(filter => variant.choices.has(filter)) }
    wanted.is_empty() or wanted.any(filter => variant.choices.has(filter))
  }))
}

pub fn total(all: [Product], filters: [Choice]) -> Int {
  all.count(product => not matching_variants(product, filters).is_empty())
}
