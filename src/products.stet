// Products as the search sees them. A facet's values are numbered here, and catalog.stet has their
// names.
import json { Json }

pub type Facet = category | color | size | price
pub Facet is Json

// One value of one facet, such as the color red. A choice that's been selected is called a filter.
pub data Choice { facet: Facet, number: u32 }

pub type Cents = Int where it >= 0

// `choices` has all that describes the variant, including its product's category.
pub data Variant { sku: Text, price: Cents, choices: List<Choice> }

// `rank` is the product's position when the whole catalog is sorted by name.
pub data Product { id: Text, name: Text, rank: Int, variants: List<Variant> }

// A product that matches, with the cheapest of its variants that do. The rank and the price are
// repeated here so that a sort doesn't have to visit the products.
pub data Hit { product: read Product, variant: read Variant, rank: Int, price: Cents }

// A facet with no filter allows every variant, even one that has no value for it.
pub fn restricts(filters: [Choice], facet: Facet) -> Bool {
  filters.any(filter => filter.facet == facet)
}

pub fn without(filters: [Choice], removed: Choice) -> List<Choice> {
  filters.filter(filter => filter != removed)
}

// Returns the filters of the other facets.
pub fn outside(filters: [Choice], facet: Facet) -> List<Choice> {
  filters.filter(filter => filter.facet != facet)
}
