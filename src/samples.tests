// A small shop for the tests. Its tee comes in red and in large, but not in both at once.
pub const shop = """
  \{"price_bands": [2000, 5000], "products": [
    \{"id": "tee", "name": "Tee", "category": "tops", "variants": [
      \{"sku": "tee-r-s", "color": "red", "size": "S", "price": 1500},
      \{"sku": "tee-r-m", "color": "red", "size": "M", "price": 1500},
      \{"sku": "tee-b-l", "color": "navy blue", "size": "L", "price": 4500}]},
    \{"id": "hoodie", "name": "hoodie", "category": "tops", "variants": [
      \{"sku": "hoodie-r-l", "color": "red", "size": "L", "price": 5000},
      \{"sku": "hoodie-b-l", "color": "navy blue", "size": "L", "price": 4000}]},
    \{"id": "boot", "name": "Boot", "category": "shoes", "variants": [
      \{"sku": "boot-k-m", "color": "black", "size": "M", "price": 9000}]},
    \{"id": "mug", "name": "Mug", "category": "home", "variants": [\{"sku": "mug", "price": 800}]}]}
  """

// A shop with facets of its own. One shell is waterproof and the other hooded, but neither is both.
pub const outfitter = """
  \{"price_bands":[5000],
   "facets":[\{"name":"brand"},\{"name":"material","match":"any"},
             \{"name":"feature","match":"all"}],
   "choice_order":\{"size":["XS","S","M"],"brand":["North Peak"]},
   "products":[
    \{"id":"shell","name":"Shell","category":"jackets",
     "attributes":\{"brand":"Acme","material":"nylon","feature":["waterproof"]},
     "variants":[
      \{"sku":"shell-l","color":"red","size":"L","price":9000},
      \{"sku":"shell-m","color":"blue","size":"M","price":8000,
       "attributes":\{"feature":["hooded"]}}]},
    \{"id":"parka","name":"Parka","category":"jackets",
     "attributes":\{"brand":"North Peak","material":["wool","nylon"],
                   "feature":["hooded","waterproof"]},
     "variants":[
      \{"sku":"parka-l","color":"red","size":"L","price":20000},
      \{"sku":"parka-s","color":"red","size":"S","price":15000,"attributes":\{"feature":[]}}]},
    \{"id":"tee","name":"Tee","category":"tops",
     "attributes":\{"brand":"Acme","material":["cotton","wool","cotton"]},
     "variants":[\{"sku":"tee-m","color":"blue","size":"M","price":1500}]},
    \{"id":"mug","name":"Mug","category":"home","variants":[\{"sku":"mug","price":800}]}]}
  """
