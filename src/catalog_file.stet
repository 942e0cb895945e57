// The catalog as the operator writes it. README.md has an example.
part proofs/catalog_file

import json { Json }
import ./names { NamedChoice, NamedFacet }
import ./products { Cents }

pub const max_label_size = 500

// A client has to be able to send a label back, as the end of a line.
pub type Label = Text
  where is_label(it),
    "must be 1 to 500 bytes, with no control characters and no space at either end"

pub data VariantEntry { sku: Text, price: Cents, color: Label? = none, size: Label? = none }
pub data ProductEntry { id: Text, name: Text, category: Label, variants: List<VariantEntry> }

// The prices at which one band ends and the next begins. The first band begins at 0.
pub type BandStarts = List<Cents> where is_rising(it), "must be above 0 and in rising order"

pub data CatalogFile { price_bands: BandStarts, products: List<ProductEntry> }
pub CatalogFile is Json

fn is_label(text: Str) -> Bool {
  1 <= text.size <= max_label_size
    and text.trim() == text
    and text.bytes.all(byte => byte >= ' ' and byte != 0x7f)
}

fn is_rising(starts: [Cents]) -> Bool {
  not starts.has(0) and every i in 1..starts.size { starts[i - 1] < starts[i] }
}

// ## Facets

// Returns the facets in the order that COUNTS lists them.
pub fn CatalogFile.all_facets(self) -> List<NamedFacet> {
  [
    NamedFacet { name: "category" },
    NamedFacet { name: "color" },
    NamedFacet { name: "size" },
    NamedFacet { name: "price" },
  ]
}

// ## Price bands

spec fn is_in_band(starts: [Cents], band: Int, price: Cents) -> Bool {
  0 <= band <= starts.size
    and (band == 0 or starts[band - 1] <= price)
    and (band == starts.size or price < starts[band])
}

// A band's name is its lowest and highest price, as in 2000-4999, and the last is like 5000+.
pub spec fn band_name(starts: [Cents], band: Int) -> [u8] {
  opaque
  signed_decimal(starts.get(band - 1) else 0)
    + if starts.get(band) is some(next) { "-" + signed_decimal(next - 1) } else { "+" }
}

// Returns the position of the band that a price is in.
pub fn band_of(starts: BandStarts, price: Cents) -> Size {
  claim is_in_band(starts, result, price)
  claim result == starts.count(start => start <= price)

  starts.partition_point(start => start <= price)
}

// Returns a name for each band, which gives its lowest and highest price.
pub fn band_names(starts: BandStarts) -> List<Text> {
  claim result.size == starts.size + 1
  claim every band, name in result { name == band_name(starts, band) }
  claim every band in 0..result.size {
    every lower in 0..band { result[lower] != result[band] }
  } by {
    band_names_differ(starts, lower, band)
  }

  List.filled_by(starts.size + 1, band => {
    lowest = if band == 0 { 0 } else { starts[band - 1] }
    if starts.get(band) is some(next) { "{lowest}-{next - 1}" } else { "{lowest}+" }
  })
}

// ## What the file says

// Whether the file gives this value to a variant of the product.
pub spec fn has_value(
  product: ProductEntry,
  variant: VariantEntry,
  starts: [Cents],
  facet: Text,
  value: Text,
) -> Bool {
  match facet {
    "category" => product.category == value
    "color" => variant.color == value
    "size" => variant.size == value
    "price" => band_name(starts, starts.count(start => start <= variant.price)) == value
    else => false
  }
}

// For each filter, the variant has that value or another that's selected in the same facet.
pub spec fn is_wanted(
  product: ProductEntry,
  variant: VariantEntry,
  starts: [Cents],
  filters: [NamedChoice],
) -> Bool {
  every filter in filters {
    any other in filters {
      other.facet == filter.facet and has_value(product, variant, starts, other.facet, other.value)
    }
  }
}

pub spec fn has_wanted_variant(
  product: ProductEntry,
  starts: [Cents],
  filters: [NamedChoice],
) -> Bool {
  any variant in product.variants { is_wanted(product, variant, starts, filters) }
}

// The number of products that someone who read the file would say match.
pub spec fn CatalogFile.match_count(self, filters: [NamedChoice]) -> Int {
  @products.count(product => has_wanted_variant(product, @price_bands, filters))
}
