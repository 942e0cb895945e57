import ./samples { shop }

fn names_in(catalog: Catalog, facet: Facet) -> List<Text> {
  catalog.names.choices_of(facet).map(choice => copy catalog.names.name_of(choice))
}

// Returns the path of what's wrong with the shop's file, once `before` is replaced by `after`.
fn fault_after(before: Str, after: Str) -> Text? {
  _ = parse(shop.replace(before, after)) catch e { return e.path }
  none
}

test "choices are in the file's order, and price bands rise" {
  catalog = parse(shop)
  expect names_in(catalog, products.category_facet) == ["tops", "shoes", "home"]
  expect names_in(catalog, products.color_facet) == ["red", "navy blue", "black"]
  expect names_in(catalog, products.size_facet) == ["S", "M", "L"]
  expect names_in(catalog, products.price_facet) == ["0-1999", "2000-4999", "5000+"]
}

test "a name is found only in its own facet, and only as it's spelled" {
  names = parse(shop).names
  expect names.find("color", "navy blue") == Choice { facet: products.color_facet, number: 1 }
  expect names.find("size", "red") is none
  expect names.find("color", "Red") is none
}

test "a band includes its lowest price, and not the next band's" {
  prices = [0, 1999, 2000, 4999, 5000, Int.max_value()]
  expect prices.map(price => catalog_file.band_of([2000, 5000], price)) == [0, 0, 1, 1, 2, 2]
}

test "a catalog may be empty" {
  expect names_in(parse(`{"price_bands": [], "products": []}`), products.price_facet) == ["0+"]
}

test "a bad file is refused, with the place of the fault" {
  expect fault_after(`"id": "mug"`, `"id": "tee"`) == "products[3].id"
  expect fault_after("800", "-1") == "products[3].variants[0].price"
  expect fault_after("800", "8.5") == "products[3].variants[0].price"
  expect fault_after(`"color": "black"`, `"colour": "black"`) == "products[2].variants[0].colour"
  expect fault_after("2000, 5000", each("5000, 2000", "2000, 2000", "0, 2000")) == "price_bands"
}

test "a name that a client couldn't send is refused" {
  name = each("", " home", "home ", `ho\nme`, "x".repeat(501))
  expect fault_after("home", name) == "products[3].category"
}

test "a name may hold any ASCII character but a control character" {
  code = each(0..128)
  is_refused = fault_after("home", `ho\u` + code.hex(4) + "me") is not none
  expect is_refused == (code < 32 or code == 127)
}

test "the version changes with the contents" {
  expect parse(shop).version == parse(shop).version
  expect parse(shop).version != parse(shop.replace("800", "801")).version
}
