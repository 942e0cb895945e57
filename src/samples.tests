// The catalogs that the tests use.
import ./catalog { Catalog }

pub fn loaded(source: Str) -> Frozen<Catalog> { Frozen.of(catalog.parse(source)) }

// A small shop. Its tee comes in red and in large, but not in both at once.
pub const shop = """
  \{"price_bands": [2000, 5000], "products": [
    \{"id": "tee", "name": "Tee", "category": "tops", "variants": [
      \{"sku": "tee-r-s", "color": "red", "size": "S", "price": 1500},
      \{"sku": "tee-r-m", "color": "red", "size": "M", "price": 1500},
      \{"sku": "tee-b-l", "color": "navy blue", "size": "L", "price": 4500}]},
    \{"id": "hoodie", "name": "hoodie", "category": "tops", "variants": [
      \{"sku": "hoodie-r-l", "color": "red", "size": "L", "price": 5000},
      \{"sku": "hoodie-b-l", "color": "navy blue", "size": "L", "price": 4000}]},
    \{"id": "boot", "name": "Boot", "category": "shoes", "variants": [
      \{"sku": "boot-k-m", "color": "black", "size": "M", "price": 9000}]},
    \{"id": "mug", "name": "Mug", "category": "home", "variants": [\{"sku": "mug", "price": 800}]}]}
  """

// A shop with facets of its own. One shell is waterproof and the other hooded, but neither is both.
pub const outfitter = """
  \{"price_bands":[5000],
   "facets":[\{"name":"brand"},\{"name":"material","match":"any"},
             \{"name":"feature","match":"all"}],
   "choice_order":\{"size":["XS","S","M"],"brand":["North Peak"]},
   "products":[
    \{"id":"shell","name":"Shell","category":"jackets",
     "attributes":\{"brand":"Acme","material":"nylon","feature":["waterproof"]},
     "variants":[
      \{"sku":"shell-l","color":"red","size":"L","price":9000},
      \{"sku":"shell-m","color":"blue","size":"M","price":8000,
       "attributes":\{"feature":["hooded"]}}]},
    \{"id":"parka","name":"Parka","category":"jackets",
     "attributes":\{"brand":"North Peak","material":["wool","nylon"],
                   "feature":["hooded","waterproof"]},
     "variants":[
      \{"sku":"parka-l","color":"red","size":"L","price":20000},
      \{"sku":"parka-s","color":"red","size":"S","price":15000,"attributes":\{"feature":[]}}]},
    \{"id":"tee","name":"Tee","category":"tops",
     "attributes":\{"brand":"Acme","material":["cotton","wool","cotton"]},
     "variants":[\{"sku":"tee-m","color":"blue","size":"M","price":1500}]},
    \{"id":"mug","name":"Mug","category":"home","variants":[\{"sku":"mug","price":800}]}]}
  """

pub const example_shop: Str = embed "../examples/shop.json"

// The shop with a red boot, at a price that makes each edition of the file different.
pub fn red_boots(edition: Int) -> Text {
  shop.replace("black", "red").replace("9000", "{9000 + edition}")
}

// The outfitter with no materials, and with `any` as the match for features.
pub fn with_other_facets() -> Text {
  outfitter
    .replace(`{"name":"material","match":"any"},`, "")
    .replace(`"material":"nylon",`, "")
    .replace(`"material":["wool","nylon"],`, "")
    .replace(`,"material":["cotton","wool","cotton"]`, "")
    .replace(`"match":"all"`, `"match":"any"`)
}

pub fn mug_at(price: Int) -> Text { outfitter.replace(`"price":800}`, `"price":` + "{price}}") }

pub fn without_the_tee() -> Text {
  (before, tee_and_mug) = outfitter.cut_text(`{"id":"tee"`)
  (_, mug) = (tee_and_mug else panic("it has a tee")).cut_text(`1500}]},`)
  before + (mug else panic("it has a mug"))
}

// Each of its 300 products has its own color.
pub fn paint_shop() -> Text {
  products = List.filled_by(300, n => """
    \{"id": "p{n}", "name": "Paint", "category": "c",
     "variants": [\{"sku": "p{n}", "color": "c{n}", "price": 1}]}
    """)
  `{"price_bands": [], "products": [` + products.join(",") + "]}"
}

// A shop that has a product for each name and category, with that one variant.
pub fn shop_with(products: [(Str, Str, Str)]) -> Text {
  entries = products.map(((name, category, variant)) => """
    \{"id": "{name}", "name": "{name}", "category": "{category}",
     "variants": [\{"sku": "{name}", {variant}}]}
    """)
  `{"price_bands": [10], "products": [` + entries.join(",") + "]}"
}
