// The catalog as the operator writes it, and every check on that. README.md has an example.
part proofs/catalog_file

import json { Json }
import ./names { NamedChoice, NamedFacet }
import ./products { Cents, max_own_facets, usual_facet_count }

pub const max_label_size = 500
const max_values = 50

// A client has to be able to send a label back, as the end of a line.
pub type Label = Text
  where is_label(it),
    "must be 1 to 500 bytes, with no control characters and no space at either end"

// A repeat counts once.
pub type Labels = List<Label>
  where it.size <= max_values or Set.of(it).size <= max_values, "must have at most 50 values"

pub type Values = one(Label) | many(Labels)
pub Values is Json { tag = :untagged }

// These two let a caller go through the labels without making a list of a single one.
pub fn Values.count(self) -> Size {
  match self {
    :one(_) => 1
    :many(labels) => labels.size
  }
}

pub fn Values.label_at(self, at: Int) -> read Label {
  proved require 0 <= at < @count()

  match self {
    :one(label) => label
    :many(labels) => labels[at]
  }
}

// The values in some of the shop's own facets, by the facet's name.
pub type Attributes = Map<Text, Values>

pub data VariantEntry {
  sku: Text,
  price: Cents,
  color: Label? = none,
  size: Label? = none,
  boxed_attributes: Box<Attributes>? = none,
}

pub data ProductEntry {
  id: Text,
  name: Text,
  category: Label,
  boxed_attributes: Box<Attributes>? = none,
  variants: List<VariantEntry>,
}

pub VariantEntry is Json { boxed_attributes as "attributes" }
pub ProductEntry is Json { boxed_attributes as "attributes" }

// Attributes are boxed because an empty Map in every entry would add a tenth to the memory that it
// takes to load a catalog without any.
const no_attributes: Attributes = Map()

pub fn VariantEntry.attributes(self) -> read Attributes {
  if @boxed_attributes is some(boxed) { boxed.value } else { no_attributes }
}

pub fn ProductEntry.attributes(self) -> read Attributes {
  if @boxed_attributes is some(boxed) { boxed.value } else { no_attributes }
}

pub type OwnFacets = List<NamedFacet> where it.size <= max_own_facets, "must have at most 32 facets"

// The prices at which one band ends and the next begins. The first band begins at 0.
pub type BandStarts = List<Cents> where is_rising(it), "must be above 0 and in rising order"

pub data CatalogFile {
  price_bands: BandStarts,
  facets: OwnFacets = [],
  choice_order: Map<Text, List<Label>> = Map(),  // the values to list first, by the facet's name
  products: List<ProductEntry>,
}

pub CatalogFile is Json

fn is_label(text: Str) -> Bool {
  1 <= text.size <= max_label_size
    and text.trim() == text
    and text.bytes.all(byte => byte >= ' ' and byte != 0x7f)
}

fn is_rising(starts: [Cents]) -> Bool {
  not starts.has(0) and every i in 1..starts.size { starts[i - 1] < starts[i] }
}

// ## Facets

// Returns the facets in the order that COUNTS lists them.
pub fn CatalogFile.all_facets(self) -> List<NamedFacet> {
  claim result.size >= 4 and result[4..] == @facets
  claim result[0].name == "category" and result[1].name == "color"
  claim result[2].name == "size" and result[3].name == "price"
  claim every facet in result[..4] { facet.match is :any }

  [
    NamedFacet { name: "category" },
    NamedFacet { name: "color" },
    NamedFacet { name: "size" },
    NamedFacet { name: "price" },
  ] + @facets
}

// Returns the values that the products give for any facet but price.
pub fn CatalogFile.values_in(self, facet: Str) -> Set<Text> {
  var values = Set<Text>()
  for product in @products {
    if facet == "category" { _ = values.add(product.category) }
    add_values(edit values, product.attributes(), facet)
    for variant in product.variants {
      if facet == "color" and variant.color is some(color) { _ = values.add(color) }
      if facet == "size" and variant.size is some(size) { _ = values.add(size) }
      add_values(edit values, variant.attributes(), facet)
    }
  }

  values
}

fn add_values(edit values: Set<Text>, attributes: Attributes, facet: Str) {
  given = attributes.get(facet) else return
  for at in 0..given.count() { _ = values.add(given.label_at(at)) }
}

// ## Rules between the file's parts

// Fails with the first fault that decoding can't see.
pub fn CatalogFile.check(self) fails json.Error {
  claim succeeds == (@has_sound_ids() and @has_sound_facets() and @has_sound_orders())

  @check_ids()
  @check_facets()
  @check_orders()
}

// A product that was listed twice would be counted twice.
pub spec fn CatalogFile.has_sound_ids(self) -> Bool { @products.all_distinct(entry => entry.id) }

fn CatalogFile.check_ids(self) fails json.Error {
  claim succeeds == @has_sound_ids()

  if first_repeat(@products, entry => entry.id) is some(at) {
    fail fault("products[{at}].id", "is the id of an earlier product")
  }
}

pub spec fn are_declared(attributes: Attributes, facets: [NamedFacet]) -> Bool {
  every name, _ in attributes {
    any facet in facets { facet.name == name }
  }
}

pub spec fn ProductEntry.uses_only(self, facets: [NamedFacet]) -> Bool {
  are_declared(@attributes(), facets)
    and every variant in @variants { are_declared(variant.attributes(), facets) }
}

// No two facets have the same name, and all attributes are for the shop's own facets.
pub spec fn CatalogFile.has_sound_facets(self) -> Bool {
  @all_facets().all_distinct(facet => facet.name)
    and every product in @products { product.uses_only(@facets) }
}

fn CatalogFile.check_facets(self) fails json.Error {
  claim succeeds == @has_sound_facets()

  if first_repeat(@all_facets(), facet => facet.name) is some(at) {
    fail fault("facets[{at - usual_facet_count}].name", "is the name of another facet")
  }

  for at, product in @products {
    if undeclared(product.attributes(), @facets) is some(name) {
      fail fault("products[{at}].attributes", "names {name}, which isn't in facets")
    }

    for n, variant in product.variants {
      if undeclared(variant.attributes(), @facets) is some(name) {
        fail fault("products[{at}].variants[{n}].attributes", "names {name}, which isn't in facets")
      }
    }
  }
}

// Returns the first name that isn't that of one of the facets.
fn undeclared(attributes: Attributes, facets: [NamedFacet]) -> Text? {
  claim (result is none) == are_declared(attributes, facets)

  for name, _ in attributes {
    if not facets.any(facet => facet.name == name) { return name }
  }

  none
}

// Each order is for a facet other than price, and repeats no value.
pub spec fn CatalogFile.has_sound_orders(self) -> Bool {
  every name, listed in @choice_order {
    name != "price"
      and (any facet in @all_facets() { facet.name == name })
      and listed.all_distinct(value => value)
  }
}

fn CatalogFile.check_orders(self) fails json.Error {
  claim succeeds == @has_sound_orders()

  all = @all_facets()
  for name, listed in @choice_order {
    if name == "price" {
      fail fault("choice_order", "names price, whose order is fixed")
    }

    if not all.any(facet => facet.name == name) {
      fail fault("choice_order", "names {name}, which isn't a facet")
    }

    if first_repeat(listed, value => value) is some(at) {
      fail fault("choice_order.{name}[{at}]", "repeats an earlier value")
    }
  }
}

// Returns the position of the first item that has the same key as an earlier one.
fn first_repeat<T>(items: [T], key: fn(T) -> Str) -> Size? {
  claim (result is none) == items.all_distinct(item => key(item))

  var seen = Set<Text>()
  for at, item in items {
    invariant every text: Text {
      seen.has(text) == any done in items[..at] { key(done) == text }
    }

    if not seen.add(key(item)) { return at }
  }

  none
}

fn fault(path: LogLine, reason: LogLine) -> json.Error {
  json.Error { path: path.unquoted(), reason }.with_logged_path(path)
}

// A log leaves out a name that's the key of a Map. Here that's a facet's, without which the
// operator couldn't tell where the fault is.
pub fn naming_the_facet(take error: json.Error) -> json.Error {
  path = error.logged_path()
  if not path.contains("attributes.*") and not path.starts_with("choice_order.*") { return error }
  error.with_logged_path("{error.path}")
}

// ## Price bands

spec fn is_in_band(starts: [Cents], band: Int, price: Cents) -> Bool {
  0 <= band <= starts.size
    and (band == 0 or starts[band - 1] <= price)
    and (band == starts.size or price < starts[band])
}

// A band's name is its lowest and highest price, as in 2000-4999, and the last is like 5000+.
pub spec fn band_name(starts: [Cents], band: Int) -> [u8] {
  opaque
  signed_decimal(starts.get(band - 1) else 0)
    + if starts.get(band) is some(next) { "-" + signed_decimal(next - 1) } else { "+" }
}

// Returns the position of the band that a price is in.
pub fn band_of(starts: BandStarts, price: Cents) -> Size {
  claim is_in_band(starts, result, price)
  claim result == starts.count(start => start <= price)

  starts.partition_point(start => start <= price)
}

// Returns a name for each band, which gives its lowest and highest price.
pub fn band_names(starts: BandStarts) -> List<Text> {
  claim result.size == starts.size + 1
  claim every band, name in result { name == band_name(starts, band) }
  claim every band in 0..result.size {
    every lower in 0..band { result[lower] != result[band] }
  } by {
    band_names_differ(starts, lower, band)
  }

  List.filled_by(starts.size + 1, band => {
    lowest = if band == 0 { 0 } else { starts[band - 1] }
    if starts.get(band) is some(next) { "{lowest}-{next - 1}" } else { "{lowest}+" }
  })
}

// ## What the file says

pub spec fn Values.has(self, value: Text) -> Bool {
  match self {
    :one(label) => label == value
    :many(labels) => any label in labels { label == value }
  }
}

pub spec fn gives(attributes: Attributes, facet: Text, value: Text) -> Bool {
  attributes.get(facet) is some(values) and values.has(value)
}

// Whether the file gives this value to a variant of the product.
pub spec fn has_value(
  product: ProductEntry,
  variant: VariantEntry,
  starts: [Cents],
  facet: Text,
  value: Text,
) -> Bool {
  match facet {
    "category" => product.category == value
    "color" => variant.color == value
    "size" => variant.size == value
    "price" => band_name(starts, starts.count(start => start <= variant.price)) == value
    _ if variant.attributes().has(facet) => gives(variant.attributes(), facet, value)
    else => gives(product.attributes(), facet, value)
  }
}

pub spec fn CatalogFile.needs_all(self, name: Text) -> Bool {
  any facet in @facets { facet.name == name and facet.match is :all }
}

// For each filter, the variant has that value. Unless the facet is an `all` facet, another that's
// selected in it will do.
pub spec fn CatalogFile.is_wanted(
  self,
  product: ProductEntry,
  variant: VariantEntry,
  filters: [NamedChoice],
) -> Bool {
  every filter in filters {
    if @needs_all(filter.facet) {
      has_value(product, variant, @price_bands, filter.facet, filter.value)
    } else {
      any other in filters {
        other.facet == filter.facet
          and has_value(product, variant, @price_bands, other.facet, other.value)
      }
    }
  }
}

pub spec fn CatalogFile.has_wanted_variant(
  self,
  product: ProductEntry,
  filters: [NamedChoice],
) -> Bool {
  any variant in product.variants { @is_wanted(product, variant, filters) }
}

// The number of products that someone who read the file would say match.
pub spec fn CatalogFile.match_count(self, filters: [NamedChoice]) -> Int {
  @products.count(product => @has_wanted_variant(product, filters))
}
