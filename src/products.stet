// Products as the search sees them. Facets and their values are numbered here, and names.stet has
// their names.

pub const max_own_facets = 32
pub const max_facets = 4 + max_own_facets

// `number` is the facet's position among those of its snapshot.
pub data Facet { number: FacetNumber }
pub type FacetNumber = u8 where it < max_facets

// Every snapshot begins with these, and the shop's own follow.
pub const category_facet = Facet { number: 0 }
pub const color_facet = Facet { number: 1 }
pub const size_facet = Facet { number: 2 }
pub const price_facet = Facet { number: 3 }

// One value of one facet, such as the color red. A choice that's been selected is called a filter.
pub data Choice { facet: Facet, number: u32 }

pub type Cents = Int where it >= 0

// `choices` has all that describes the variant, including what it has from its product.
pub data Variant { sku: Text, price: Cents, choices: List<Choice> }

// `rank` is the product's position when the whole catalog is sorted by name.
pub data Product { id: Text, name: Text, rank: Int, variants: List<Variant> }

// A product that matches, with the cheapest of its variants that do. The rank and the price are
// repeated here so that a sort doesn't have to visit the products.
pub data Hit { product: read Product, variant: read Variant, rank: Int, price: Cents }

// A facet with no filter allows every variant, even one that has no value for it.
pub fn restricts(filters: [Choice], facet: Facet) -> Bool {
  filters.any(filter => filter.facet == facet)
}

pub fn without(filters: [Choice], removed: Choice) -> List<Choice> {
  filters.filter(filter => filter != removed)
}

// Returns the filters of the other facets.
pub fn outside(filters: [Choice], facet: Facet) -> List<Choice> {
  filters.filter(filter => filter.facet != facet)
}
