// One snapshot of the catalog, which never changes once it's been read.
import codec
import json
import sha256
import unicode
import ./catalog_file { BandStarts, CatalogFile, ProductEntry }
import ./index { Index }
import ./names { Names }
import ./products { Choice, Facet, Product, Variant }

pub type Catalog {
  pub readonly version: Text,
  pub readonly names: Names,
  pub readonly index: Index,
}

// The version depends only on the file's contents, so it's the same after a restart.
pub fn version_of(source: [u8]) -> Text { codec.hex(sha256.sha256(source)[..8]) }

pub fn parse(source: [u8]) -> Catalog fails json.Error {
  file = json.decode_strict<CatalogFile>(source)
  check_ids(file.products)

  var names = Names(catalog_file.band_names(file.price_bands)), products = List<Product>()
  ranks = ranks_by_name(file.products)
  for at, entry in file.products {
    products.push(to_product(entry, ranks[at], file.price_bands, edit names))
  }

  Catalog { version: version_of(source), names, index: Index(products) }
}

// A product that was listed twice would be counted twice.
fn check_ids(entries: [ProductEntry]) {
  var seen = Set<Text>()
  for at, entry in entries {
    if not seen.add(entry.id) {
      fault = json.Error { path: "products[{at}].id", reason: "is the id of an earlier product" }
      fail fault.with_logged_path("products[{at}].id")
    }
  }
}

// Returns each product's position in order of name, ignoring case, and then of id.
fn ranks_by_name(entries: [ProductEntry]) -> List<Int> {
  var keys =
    List.filled_by(entries.size, at => (unicode.lower(entries[at].name), entries[at].id[..], at))
  keys.sort()

  var ranks = List.filled(entries.size, 0)
  for rank, (_, _, at) in keys { ranks[at] = rank }

  ranks
}

fn to_product(entry: ProductEntry, rank: Int, bands: BandStarts, edit names: Names) -> Product {
  category = names.add(:category, entry.category)
  var variants = List<Variant>()
  for variant in entry.variants {
    band = Choice { facet: :price, number: u32(catalog_file.band_of(bands, variant.price)) }
    var choices: List<Choice> = [category, band]
    if variant.color is some(color) { choices.push(names.add(:color, color)) }
    if variant.size is some(size) { choices.push(names.add(:size, size)) }
    variants.push(Variant { sku: variant.sku, price: variant.price, choices })
  }

  Product { id: entry.id, name: entry.name, rank, variants }
}
