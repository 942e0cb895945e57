// Products as the search sees them. Facets and their values are numbered here, and names.stet has
// their names.
import json { Json }

pub const usual_facet_count = 4  // category, color, size and price
pub const max_own_facets = 32
pub const max_facets = usual_facet_count + max_own_facets

// Whether a variant needs one of the values that are selected in a facet, or all of them.
pub type Match = any | all
pub Match is Json

// A facet's position among those of its snapshot.
pub type FacetNumber = Int where 0 <= it < max_facets

// A facet's number and its match, in one byte. Searches compare and hash facets so often that two
// fields would slow them by about 7%.
pub type Facet { code: FacetCode }
type FacetCode = u8 where it < 2 * max_facets

pub fn Facet.new(number: FacetNumber, rule: Match) -> Facet {
  claim result.number() == number and result.match() == rule

  Facet { code: u8(if rule is :all { max_facets + number } else { number }) }
}

pub fn Facet.number(self) -> FacetNumber {
  if @code < max_facets { @code } else { @code - max_facets }
}

pub fn Facet.match(self) -> Match {
  if @code < max_facets { :any } else { :all }
}

// Every snapshot begins with these, and the shop's own follow.
pub const category_facet = Facet(0, :any)
pub const color_facet = Facet(1, :any)
pub const size_facet = Facet(2, :any)
pub const price_facet = Facet(3, :any)

// One value of one facet, such as the color red. A choice that's been selected is called a filter.
pub data Choice { facet: Facet, number: u32 }

pub type Cents = Int where it >= 0

// `choices` has all that describes the variant, including what it has from its product.
pub data Variant { sku: Text, price: Cents, choices: List<Choice> }

// `rank` is the product's position when the whole catalog is sorted by name.
pub data Product { id: Text, name: Text, rank: Int, variants: List<Variant> }

// A product that matches, with the cheapest of its variants that do. The rank and the price are
// repeated here so that a sort doesn't have to visit the products.
pub data Hit { product: read Product, variant: read Variant, rank: Int, price: Cents }

// Whether another choice in this facet would add to what's been found. Otherwise it narrows that.
pub fn widens(filters: [Choice], facet: Facet) -> Bool {
  facet.match() is :any and filters.any(filter => filter.facet == facet)
}

pub fn without(filters: [Choice], removed: Choice) -> List<Choice> {
  filters.filter(filter => filter != removed)
}

// Returns the filters that a variant still has to pass if it has a new choice in this facet.
pub fn still_needed(filters: [Choice], facet: Facet) -> List<Choice> {
  filters.filter(filter => filter.facet != facet or facet.match() is :all)
}
