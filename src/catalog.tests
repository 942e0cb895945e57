import ./samples { outfitter, shop }

fn names_in(catalog: Catalog, facet: Facet) -> List<Text> {
  catalog.names.choices_of(facet).map(choice => copy catalog.names.name_of(choice))
}

// Returns what's wrong with the file, once `before` is replaced by `after`.
fn fault_after(source: Str, before: Str, after: Str) -> json.Error? {
  expect source.contains(before)
  _ = parse(source.replace(before, after)) catch e { return e }
  none
}

test "choices are in the file's order, and price bands rise" {
  catalog = parse(shop)
  expect names_in(catalog, products.category_facet) == ["tops", "shoes", "home"]
  expect names_in(catalog, products.color_facet) == ["red", "navy blue", "black"]
  expect names_in(catalog, products.size_facet) == ["S", "M", "L"]
  expect names_in(catalog, products.price_facet) == ["0-1999", "2000-4999", "5000+"]
}

test "a name is found only in its own facet, and only as it's spelled" {
  names = parse(shop).names
  expect names.find("color", "navy blue") == Choice { facet: products.color_facet, number: 1 }
  expect names.find("size", "red") is none
  expect names.find("color", "Red") is none
}

test "a band includes its lowest price, and not the next band's" {
  prices = [0, 1999, 2000, 4999, 5000, Int.max_value()]
  expect prices.map(price => catalog_file.band_of([2000, 5000], price)) == [0, 0, 1, 1, 2, 2]
}

test "a catalog may be empty" {
  expect names_in(parse(`{"price_bands": [], "products": []}`), products.price_facet) == ["0+"]
}

test "a bad file is refused, with the place of the fault" {
  expect fault_after(shop, `"id": "mug"`, `"id": "tee"`)?.path == "products[3].id"
  expect fault_after(shop, "800", "-1")?.path == "products[3].variants[0].price"
  expect fault_after(shop, "800", "8.5")?.path == "products[3].variants[0].price"
  expect fault_after(shop, `"color": "black"`, `"colour": "black"`)?.path
    == "products[2].variants[0].colour"
  expect fault_after(shop, "2000, 5000", each("5000, 2000", "2000, 2000", "0, 2000"))?.path
    == "price_bands"
}

test "a name that a client couldn't send is refused" {
  name = each("", " home", "home ", `ho\nme`, "x".repeat(501))
  expect fault_after(shop, "home", name)?.path == "products[3].category"
}

test "a name may hold any ASCII character but a control character" {
  code = each(0..128)
  is_refused = fault_after(shop, "home", `ho\u` + code.hex(4) + "me") is not none
  expect is_refused == (code < 32 or code == 127)
}

test "the version changes with the contents" {
  expect parse(shop).version == parse(shop).version
  expect parse(shop).version != parse(shop.replace("800", "801")).version
}

// ## The shop's own facets

// Returns the outfitter's fault as the log shows it.
fn complaint_after(before: Str, after: Str) -> Text? {
  fault_after(outfitter, before, after).map(fault => "{fault}")
}

fn with_more_facets(added: [Text]) -> Text? {
  complaint_after(
    `}],` + "\n",
    `},` + added.map(name => `{"name":"` + name + `"}`).join(",") + "],",
  )
}

test "a facet's name is short, plain and not another facet's" {
  expect with_more_facets([each("a", "0", "_", "x".repeat(32))]) is none
  expect with_more_facets([each("", "Brand", "a b", "a-b", "é", "x".repeat(33))])
    == `"facets[3].name": must be 1 to 32 lower-case ASCII letters, digits or underscores`
  expect with_more_facets([each("category", "color", "size", "price", "brand")])
    == `"facets[3].name": is the name of another facet`
}

test "a facet matches any or all" {
  expect complaint_after(`"match":"all"`, `"match":"` + each("none", "All", "") + `"`)
    == `"facets[2].match": must be any or all`
}

test "a shop may have 32 facets of its own" {
  expect with_more_facets(List.filled_by(29, n => "f{n}")) is none
  expect with_more_facets(List.filled_by(30, n => "f{n}"))
    == `"facets": must have at most 32 facets`
}

test "attributes are only for the shop's own facets" {
  name = each("fit", "color", "price", "Brand")
  attributes = `"attributes":{"` + name + `":` + each(`"slim"`, "[]") + "},"
  expect complaint_after(`"id":"mug",`, `"id":"mug",` + attributes)
    == `"products[3].attributes": names ` + name + ", which isn't in facets"
  expect complaint_after(`"sku":"mug",`, `"sku":"mug",` + attributes)
    == `"products[3].variants[0].attributes": names ` + name + ", which isn't in facets"
}

test "an attribute's value follows the rules for a color" {
  value = each(`""`, "7", "null", "\{}", `" Acme"`, `["Acme",""]`, "[7]", `[["Acme"]]`)
  complaint = complaint_after(`"brand":"Acme"`, `"brand":` + value) else panic("it was accepted")
  expect complaint.starts_with(`"products[0].attributes.brand`)
}

test "a list may have 50 values, and a repeat counts once" {
  values = List.filled_by(50, n => "m{n}")
  expect complaint_after(`["wool","nylon"]`, json.encode(each(values, values + values))) is none
  expect complaint_after(`["wool","nylon"]`, json.encode(values + ["wool"]))
    == `"products[1].attributes.material": must have at most 50 values`
}

test "an order is for any facet but price, and repeats no value" {
  sizes = `"size":["XS","S","M"]`
  expect complaint_after(sizes, each(`"category":[]`, `"color":["pink"]`, `"feature":["S"]`))
    is none
  expect complaint_after(sizes, `"price":[]`) == `"choice_order": names price, whose order is fixed`
  expect complaint_after(sizes, `"fit":[]`) == `"choice_order": names fit, which isn't a facet`
  expect complaint_after(sizes, `"size":["S","S"]`)
    == `"choice_order.size[1]": repeats an earlier value`
  expect complaint_after(sizes, `"size":["S",7]`) == `"choice_order.size[1]": must be a string`
}
