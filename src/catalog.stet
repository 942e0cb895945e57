// One snapshot of the catalog, which never changes once it's been read.
part proofs/catalog

import codec
import json
import sha256
import unicode
import ./catalog_file {
  Attributes, BandStarts, CatalogFile, gives, has_value, ProductEntry, Values, VariantEntry,
}
import ./index { Index }
import ./meaning { is_named_before, is_ranked_by_name, match_count }
import ./memory_needs { MemoryNeeds }
import ./names { NamedChoice, NamedFacet, Names }
import ./products { Cents, Choice, Facet, Product, Variant }

pub type Catalog {
  pub readonly version: Text,
  pub readonly names: Names,
  pub readonly index: Index,
  pub readonly memory_needs: MemoryNeeds,
  pub readonly file: ProofOnly<CatalogFile>,
  in_file_order: ProofOnly<List<Product>>,
}
  // **Loading.** The index has each of the file's products once, just as the file describes it.
  claim @names.facets == @file.all_facets()
  claim is_permutation(@index.products(), @in_file_order)
  claim @in_file_order.size == @file.products.size and every at, product in @in_file_order {
    is_loaded_product(product, @file.products[at], @file.price_bands, @names)
  }
  claim is_ranked_by_name(@index.products())

spec fn is_loaded_product(
  product: Product,
  entry: ProductEntry,
  bands: [Cents],
  names: Names,
) -> Bool {
  product.id == entry.id
    and product.name == entry.name
    and product.variants.size == entry.variants.size
    and every at, variant in product.variants {
      is_loaded_variant(variant, entry, entry.variants[at], bands, names)
    }
}

// A variant's choices are the values that the file gives it, with none added or left out.
spec fn is_loaded_variant(
  variant: Variant,
  product: ProductEntry,
  entry: VariantEntry,
  bands: [Cents],
  names: Names,
) -> Bool {
  variant.sku == entry.sku
    and variant.price == entry.price
    and (every choice in variant.choices {
      any facet: Text, value: Text {
        names.spells(choice, facet, value) and has_value(product, entry, bands, facet, value)
      }
    })
    and every facet: Text, value: Text {
      if has_value(product, entry, bands, facet, value) {
        any choice in variant.choices { names.spells(choice, facet, value) }
      }
    }
}

// Every choice in the index has a name.
pub proof fn Catalog.names_its_choices(self, facet: Facet) {
  claim meaning.are_numbered_below(@index.products(), facet, @names.count(facet))
}

// A search of the index counts what a search of the file would.
pub proof fn Catalog.counts_as_the_file_does(self, filters: [Choice], named: [NamedChoice]) {
  require @names.calls_all(filters, named)
  claim match_count(@index.products(), filters) == @file.match_count(named)

  first_products_count_alike(self, filters, named, @in_file_order.size)
}

// The version depends only on the file's contents, so it's the same after a restart.
pub fn version_of(source: [u8]) -> Text { codec.hex(sha256.sha256(source)[..8]) }

pub fn parse(source: [u8]) -> Catalog fails json.Error {
  claim if succeeds { json.decode_strict<CatalogFile>(source) == result.file }

  // A file that's well formed is refused only for repeating an id, or for a fault in its facets or
  // their orders.
  claim if json.decode_strict<CatalogFile>(source) returns read_file {
    succeeds
      == (read_file.has_sound_ids()
        and read_file.has_sound_facets()
        and read_file.has_sound_orders())
  }

  file = json.decode_strict<CatalogFile>(source) catch e { fail catalog_file.naming_the_facet(e) }
  file.check()

  var names = Names(file.all_facets(), catalog_file.band_names(file.price_bands))
  name_listed_choices(file, edit names)

  var products = List<Product>()
  ranks = ranks_by_name(file.products)
  for at, entry in file.products {
    // Names are only ever added, so the products that are already loaded keep their meaning.
    invariant every done, product in products {
      is_loaded_product(product, file.products[done], file.price_bands, names)
        and product.rank == ranks[done]
    }

    products.push(to_product(entry, ranks[at], file.price_bands, edit names))
  }

  spec in_file_order = products
  proof ranks_follow_names(products, file.products, ranks)
  needs = MemoryNeeds(products, names)
  index = Index(products)
  Catalog {
    version: version_of(source),
    names,
    index,
    memory_needs: needs,
    file: proof_only(file),
    in_file_order: proof_only(in_file_order),
  }
}

// Choices are numbered as they're named, so those in `choice_order` are named before any product is
// loaded. Being listed there doesn't make a value a choice.
fn name_listed_choices(file: CatalogFile, edit names: Names) {
  proved require file.has_sound_orders() and names.facets == file.all_facets()
  claim names.extends(old names)

  for name, listed in file.choice_order {
    facet = names.find_facet(name) else panic("the file's orders have been checked")
    mentioned = file.values_in(name)
    for value in listed {
      if mentioned.has(value) { _ = names.add(facet, value) }
    }
  }
}

spec fn are_name_ranks(ranks: [Int], entries: [ProductEntry]) -> Bool {
  ranks.size == entries.size and every i, a in entries {
    every j, b in entries {
      if is_named_before(a.name, a.id, b.name, b.id) { ranks[i] < ranks[j] }
    }
  }
}

// Returns each product's position in order of name, ignoring case, and then of id.
fn ranks_by_name(entries: [ProductEntry]) -> List<Int> {
  claim are_name_ranks(result, entries)

  var keys =
    List.filled_by(entries.size, at => (unicode.lower(entries[at].name), entries[at].id[..], at))
  spec unsorted = keys
  keys.sort()
  proof permutation_has_same_items(keys, unsorted)
  proof permutation_distinct(keys, unsorted, key => key.2)
  prove every key in keys {
    0 <= key.2 < entries.size
      and key.0 == unicode.lowered(entries[key.2].name)
      and key.1 == entries[key.2].id
  }

  prove keys.all_distinct(key => key.2)

  var ranks = List.filled(entries.size, 0)
  for rank, (_, _, at) in keys {
    invariant ranks.size == entries.size
    invariant every done in 0..rank { ranks[keys[done].2] == done }

    ranks[at] = rank
  }

  prove every at in 0..entries.size {
    any key in keys { key.2 == unsorted[at].2 }
  }

  prove every at in 0..entries.size { 0 <= ranks[at] < keys.size and keys[ranks[at]].2 == at }

  ranks
}

// A band's number is its position, since the bands are named before any product is loaded.
spec fn has_bands(names: Names, bands: [Cents]) -> Bool {
  bands.size < 1 << 32 and every choice: Choice {
    if choice.facet == products.price_facet and choice.number <= bands.size {
      any name: Text {
        names.calls(choice, name) and name == catalog_file.band_name(bands, choice.number)
      }
    }
  }
}

spec fn has_usual_facets(names: Names) -> Bool {
  names.calls_facet(products.category_facet, "category")
    and names.calls_facet(products.color_facet, "color")
    and names.calls_facet(products.size_facet, "size")
    and names.calls_facet(products.price_facet, "price")
}

// The attributes are only for the shop's own facets.
spec fn are_own(attributes: Attributes, facets: [NamedFacet]) -> Bool {
  catalog_file.are_declared(attributes, facets)
    and not attributes.has("category")
    and not attributes.has("color")
    and not attributes.has("size")
    and not attributes.has("price")
}

spec fn has_only_own(entry: ProductEntry, facets: [NamedFacet]) -> Bool {
  are_own(entry.attributes(), facets)
    and every variant in entry.variants { are_own(variant.attributes(), facets) }
}

fn to_product(entry: ProductEntry, rank: Int, bands: BandStarts, edit names: Names) -> Product {
  proved require has_bands(names, bands) and has_usual_facets(names)
  proved require has_only_own(entry, names.facets)
  claim is_loaded_product(result, entry, bands, names) and result.rank == rank
  claim names.extends(old names)

  category = names.add(products.category_facet, entry.category)
  common = to_choices(entry.attributes(), edit names)
  var variants = List<Variant>()
  for at, variant in entry.variants {
    invariant names.extends(old names) and names.calls(category, entry.category)
    invariant are_given(common, entry.attributes(), names)
    invariant variants.size == at and every done, loaded in variants {
      is_loaded_variant(loaded, entry, entry.variants[done], bands, names)
    }

    band = Choice {
      facet: products.price_facet,
      number: u32(catalog_file.band_of(bands, variant.price)),
    }

    var choices: List<Choice> = [category, band]
    if variant.color is some(color) { choices.push(names.add(products.color_facet, color)) }
    if variant.size is some(size) { choices.push(names.add(products.size_facet, size)) }
    own = to_choices(variant.attributes(), edit names)
    kept = inherited(common, variant.attributes(), names)
    spec usual = choices
    prove are_usual(usual, entry, variant, bands, names)
    choices.extend(kept)
    choices.extend(own)
    loaded = Variant { sku: variant.sku, price: variant.price, choices }
    proof parts_make_a_variant(loaded, usual, common, kept, own, entry, variant, bands, names)
    variants.push(loaded)
  }

  Product { id: entry.id, name: entry.name, rank, variants }
}

// The choices are the values that the attributes give, with none added or left out.
spec fn are_given(choices: [Choice], attributes: Attributes, names: Names) -> Bool {
  (every choice in choices {
    any facet: Text, value: Text {
      names.spells(choice, facet, value) and gives(attributes, facet, value)
    }
  })
    and every facet: Text, value: Text {
      if gives(attributes, facet, value) {
        any choice in choices { names.spells(choice, facet, value) }
      }
    }
}

fn to_choices(attributes: Attributes, edit names: Names) -> List<Choice> {
  proved require catalog_file.are_declared(attributes, names.facets)
  claim are_given(result, attributes, names) and names.extends(old names)

  var choices = List<Choice>()
  for name, values in attributes {
    invariant names.extends(old names)
    invariant every choice in choices {
      any facet: Text, value: Text {
        names.spells(choice, facet, value) and gives(attributes, facet, value)
      }
    }

    invariant every facet: Text, value: Text {
      if gives(attributes, facet, value) and not _rest.has(facet) {
        any choice in choices { names.spells(choice, facet, value) }
      }
    }

    found = names.find_facet(name) else panic("the file's facets have been checked")
    choices.append(choices_in(found, values, edit names))
  }

  choices
}

fn choices_in(facet: Facet, values: Values, edit names: Names) -> List<Choice> {
  claim names.extends(old names)
  claim every choice in result {
    choice.facet == facet and any value: Text { values.has(value) and names.calls(choice, value) }
  }

  claim every value: Text {
    if values.has(value) {
      any choice in result { names.calls(choice, value) }
    }
  }

  var choices = List<Choice>()
  choices.reserve(values.count())
  for at in 0..values.count() {
    invariant every done in 0..at {
      any choice in choices { names.calls(choice, values.label_at(done)) }
    }

    choices.push_unique(names.add(facet, values.label_at(at)))
  }

  choices
}

spec fn are_inherited(kept: [Choice], common: [Choice], own: Attributes, names: Names) -> Bool {
  every choice: Choice, facet: Text {
    if names.calls_facet(choice.facet, facet) {
      kept.has(choice) == (common.has(choice) and not own.has(facet))
    }
  }
}

// A variant has its product's choices, except in a facet that it names itself.
fn inherited(common: [Choice], own: Attributes, names: Names) -> List<Choice> {
  proved require names.knows_all(common)
  claim are_inherited(result, common, own, names) and every choice in result { common.has(choice) }

  common.filter(choice => not own.has(names.facet_name(choice.facet)))
}
