{
  "price_bands": [2000, 5000],
  "products": [
    {"id": "tee", "name": "Tee", "category": "tops", "variants": [
      {"sku": "tee-r-s", "color": "red", "size": "S", "price": 1500},
      {"sku": "tee-r-m", "color": "red", "size": "M", "price": 1500},
      {"sku": "tee-b-l", "color": "navy blue", "size": "L", "price": 4500}
    ]},
    {"id": "hoodie", "name": "Hoodie", "category": "tops", "variants": [
      {"sku": "hoodie-r-l", "color": "red", "size": "L", "price": 5000},
      {"sku": "hoodie-b-l", "color": "navy blue", "size": "L", "price": 4000}
    ]},
    {"id": "boot", "name": "Boot", "category": "shoes", "variants": [
      {"sku": "boot-k-m", "color": "black", "size": "M", "price": 9000}
    ]},
    {"id": "mug", "name": "Mug", "category": "home", "variants": [
      {"sku": "mug", "price": 800}
    ]}
  ]
}
