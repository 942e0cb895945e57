// A slow, plain server, written from README.md and NOTES.md, and random shops and requests to
// compare the real one on. It works on the file's own words, and shares no code with the real one.
import json { Json }
import random { Rng }

type Values = one(Text) | many(List<Text>)
Values is Json { tag = :untagged }

data Variant { sku: Text, price: Int, color: Text?, size: Text?, attributes: Map<Text, Values>? }

data Product {
  id: Text,
  name: Text,
  category: Text,
  variants: List<Variant>,
  attributes: Map<Text, Values>? = none,
}

data Facet { name: Text, match: Text? }

pub data Shop {
  price_bands: List<Int>,
  facets: List<Facet>?,
  choice_order: Map<Text, List<Text>>?,
  products: List<Product>,
}

pub Shop is Json

pub data Filter { facet: Text, value: Text }

pub type Request =
  | blank(Text)
  | open
  | refresh
  | add(Filter)
  | remove(Filter)
  | clear
  | back
  | save(Text)
  | restore(Text)
  | forget(Text)
  | facets
  | counts(facet: Text?)
  | page(order: Text, number: Int, size: Int)

pub fn Request.line(self) -> Text {
  match self {
    :blank(line) => line
    :open => "OPEN"
    :refresh => "REFRESH"
    :add(filter) => "ADD {filter.facet} {filter.value}"
    :remove(filter) => "REMOVE {filter.facet} {filter.value}"
    :clear => "CLEAR"
    :back => "BACK"
    :save(name) => "SAVE {name}"
    :restore(name) => "RESTORE {name}"
    :forget(name) => "FORGET {name}"
    :facets => "FACETS"
    :counts(facet) => "COUNTS {facet else ""}"
    :page(order, number, size) => "PAGE {order} {number} {size}"
  }
}

// ## Random shops and requests

const usual_facets: List<Text> = ["category", "color", "size", "price"]
const own_facets: List<Text> = ["brand", "feature", "0_"]  // A shop may have any of these.
const bands: List<Text> = ["0-2", "3-5", "6+"]

// The facets share these, so a value that's looked up in the wrong one would be found.
const labels: List<Text> = ["red", "Red", "é \"x\""]

// The names in each row have the same lower case, and the rows are in order.
const name_rows: List<List<Text>> = [
  [""],
  ["_"],
  ["a", "A"],
  ["a b"],
  ["ab", "AB"],
  ["Z"],
  ["éa", "Éa"],
  ["éb", "Éb"],
  ["я", "Я"],
]

fn pick(edit rng: Rng, texts: [Text]) -> Text { texts[rng.below(texts.size)] }

fn label_or_none(edit rng: Rng) -> Text? {
  if rng.below(4) == 0 { none } else { pick(edit rng, labels) }
}

// Returns some of the texts, in any order.
fn some_of(edit rng: Rng, texts: [Text]) -> List<Text> {
  var shuffled = copy texts
  rng.shuffle(edit shuffled)
  shuffled.truncate(rng.below(texts.size + 1))
  shuffled
}

fn random_attributes(edit rng: Rng, facets: [Text]) -> Map<Text, Values>? {
  if rng.below(3) == 0 { return none }

  var attributes = Map<Text, Values>()
  for facet in some_of(edit rng, facets) {
    attributes[facet] = if rng.below(3) == 0 {
      :one(pick(edit rng, labels))
    } else {
      :many(some_of(edit rng, labels + labels))
    }
  }

  attributes
}

// In a small shop many searches find nothing, and a large one takes more than one block.
pub fn random_shop(edit rng: Rng) -> Shop {
  own = some_of(edit rng, own_facets)
  var products = List<Product>()
  for number in 0..rng.below(if rng.below(4) == 0 { 140 } else { 12 }) {
    var variants = List<Variant>()
    for at in 0..rng.below(4) {
      variants.push(Variant {
        sku: "{number}-{at}",
        price: rng.below(9),
        color: label_or_none(edit rng),
        size: label_or_none(edit rng),
        attributes: random_attributes(edit rng, own),
      })
    }

    row = name_rows[rng.below(name_rows.size)]
    products.push(Product {
      id: "{pick(edit rng, ["p", "P", "q"])}{number}",
      name: pick(edit rng, row),
      category: pick(edit rng, labels),
      variants,
      attributes: random_attributes(edit rng, own),
    })
  }

  rng.shuffle(edit products)
  var facets = List<Facet>()
  for name in own {
    rule = pick(edit rng, ["", "any", "all", "all"])
    facets.push(Facet { name, match: if rule == "" { none } else { rule } })
  }

  var orders = Map<Text, List<Text>>()
  for name in some_of(edit rng, own + ["category", "color", "size"]) {
    orders[name] = some_of(edit rng, labels + ["unused"])
  }

  Shop {
    price_bands: [3, 6],
    facets: if own.is_empty() { none } else { facets },
    choice_order: if orders.is_empty() { none } else { orders },
    products,
  }
}

// It may end in the CR of a CR LF.
fn random_blank_line(edit rng: Rng) -> Text {
  var line = ""
  for _ in 0..rng.below(4) { line.add(pick(edit rng, [" ", "\t"])) }

  line + pick(edit rng, ["", "\r"])
}

pub fn random_request(edit rng: Rng) -> Request {
  facet = pick(edit rng, usual_facets + own_facets + own_facets)
  filter = Filter { facet, value: pick(edit rng, if facet == "price" { bands } else { labels }) }
  name = pick(edit rng, ["mine", "Mine"])
  match rng.below(29) {
    0 => :open
    1..=7 => :add(filter)
    8..=10 => :remove(filter)
    11 => :clear
    12..=13 => :back
    14..=15 => :save(name)
    16..=17 => :restore(name)
    18 => :forget(name)
    19 => :counts(none)
    20 => :counts(facet)
    21..=22 => :blank(random_blank_line(edit rng))
    23 => :facets
    24..=25 => :refresh
    else =>
      :page(pick(edit rng, ["name", "price", "price_desc"]), 1 + rng.below(3), 1 << rng.below(7))
  }
}

// A small shop with 255 more categories, each of which has just a product with no variants. Returns
// the filters for those too.
pub fn shop_near_the_limit(edit rng: Rng) -> (Shop, List<Filter>) {
  var shop = random_shop(edit rng)
  shop.products.truncate(3)
  filters = List.filled_by(255, n => Filter { facet: "category", value: "c{n}" })
  for filter in filters {
    shop.products.push(Product { id: filter.value, name: "", category: filter.value, variants: [] })
  }

  (shop, filters)
}

// A shop with a product in each of these categories.
pub fn shop_of(categories: [Text]) -> Shop {
  Shop {
    price_bands: [3, 6],
    facets: none,
    choice_order: none,
    products: categories.map(category => Product {
      id: category,
      name: "",
      category,
      variants: [],
    }),
  }
}

// ## Searching

fn Shop.facet_names(self) -> List<Text> {
  usual_facets + (@facets else []).map(facet => copy facet.name)
}

fn Shop.match_of(self, name: Str) -> Text {
  for facet in @facets else [] {
    if facet.name == name and facet.match is some(rule) { return rule }
  }

  "any"
}

// Returns none if the attributes don't name the facet.
fn entry_for(attributes: Map<Text, Values>?, facet: Str) -> List<Text>? {
  match try (try attributes).get(facet) {
    :one(value) => [value]
    :many(values) => values
  }
}

fn values_of(product: Product, variant: Variant, facet: Str) -> List<Text> {
  match facet {
    "category" => [product.category]
    "color" => if variant.color is some(color) { [color] } else { [] }
    "size" => if variant.size is some(size) { [size] } else { [] }
    "price" => [bands[variant.price / 3]]
    else => entry_for(variant.attributes, facet) else entry_for(product.attributes, facet) else []
  }
}

fn Shop.values_of(self, facet: Str) -> List<Text> {
  if facet == "price" { return bands }

  var values = Set<Text>()
  for product in @products {
    if facet == "category" { _ = values.add(product.category) }
    values.extend(entry_for(product.attributes, facet) else [])
    for variant in product.variants { values.extend(values_of(product, variant, facet)) }
  }

  listed = (@choice_order else Map()).get(facet) else []
  values.keys().sorted_by(value => listed.find(value) else listed.size)
}

fn Shop.offers(self, filter: Filter) -> Bool {
  @facet_names().has(filter.facet) and @values_of(filter.facet).has(filter.value)
}

data Listing { id: Text, name: Text, sku: Text, price: Int }

fn Shop.search(self, filters: [Filter]) -> List<Listing> {
  @products.filter_map(product => {
    matching = product.variants.filter(variant => filters.all(filter => {
      values = values_of(product, variant, filter.facet)
      if @match_of(filter.facet) == "all" { return values.has(filter.value) }
      values.any(value => filters.has(Filter { facet: filter.facet, value }))
    }))

    cheapest = try matching.sorted_by(variant => variant.price).first()
    Listing { id: product.id, name: product.name, sku: cheapest.sku, price: cheapest.price }
  })
}

// ## Sessions

data Suggestion { facet: Text, value: Text, total: Int }

data Status is Json {
  snapshot: Text,
  total: Int,
  filters: List<Filter>,
  try_removing: List<Suggestion>,
  dropped: List<Filter>? = none,
}

data Facets is Json { facets: List<Facet> }
data Row { facet: Text, value: Text, count: Int?, selected: Bool }
Row is Json { writes_null = true }
data Counts is Json { total: Int, choices: List<Row> }
data Page is Json { total: Int, page: Int, pages: Int, products: List<Listing> }

// The limit on saved selections is left to selection.tests.
pub data Session {
  shop: Shop,
  snapshot: Text,
  filters: List<Filter> = [],
  earlier: List<List<Filter>> = [],
  saved: Map<Text, List<Filter>> = Map(),
}

pub fn refusal(code: Str) -> Text { `{"error":"` + code + `"}` }

// The caller makes a new Session for OPEN, and puts the newest shop in this one for REFRESH. If
// that's refused, it puts the old one back.
pub fn Session.reply(edit self, request: Request) -> Text {
  facets = @shop.facet_names()
  match request {
    :blank(_) => return refusal("blank_line")
    :open => {}
    :refresh if @lacked().size > 256 => return refusal("session_too_large")
    :refresh => {
      dropped = @filters.filter(filter => not @shop.offers(filter))
      @filters.retain(filter => not dropped.has(filter))
      return json.encode(Status { ..@status(), dropped })
    }
    :add(filter) | :remove(filter) if not facets.has(filter.facet) =>
      return refusal("bad_arguments")
    :counts(some(facet)) if not facets.has(facet) => return refusal("bad_arguments")
    :add(filter) | :remove(filter) if not @shop.values_of(filter.facet).has(filter.value) =>
      return refusal("no_such_choice")
    :add(filter) if @filters.size == 256 and not @filters.has(filter) =>
      return refusal("too_many_filters")
    :add(filter) => if not @filters.has(filter) { @select(@filters + [filter]) }
    :remove(filter) if not @filters.has(filter) => return refusal("not_selected")
    :remove(filter) => @select(@filters.filter(other => other != filter))
    :clear => @select([])
    :back if @lacks_one(@earlier.last() else []) => return refusal("no_such_choice")
    :restore(name) if @lacks_one(@saved.get(name) else []) => return refusal("no_such_choice")
    :back => @filters = @earlier.pop() else return refusal("no_earlier_step")
    :save(name) => @saved[name] = @filters
    :restore(name) => @select(@saved.get(name) else return refusal("not_saved"))
    :forget(name) => if @saved.swap_remove(name) is none { return refusal("not_saved") }
    :facets => return json.encode(Facets {
      facets: facets.map(name => Facet { name, match: @shop.match_of(name) }),
    })
    :counts(facet) => return json.encode(@counts(if facet is some(one) { [one] } else { facets }))
    :page(order, number, size) => return json.encode(@page(order, number, size))
  }

  json.encode(@status())
}

fn Session.lacks_one(self, filters: [Filter]) -> Bool {
  filters.any(filter => not @shop.offers(filter))
}

// The different choices in the steps and the saved selections that the shop doesn't have.
fn Session.lacked(self) -> Set<Filter> {
  Set.of((@earlier + @saved.values()).flat_map(filters => filters))
    .filter(filter => not @shop.offers(filter))
}

fn Session.select(edit self, take filters: List<Filter>) {
  if filters != @filters { @earlier.push(@filters) }
  @earlier = @earlier.last_items(100)
  @filters = filters
}

fn Session.status(self) -> Status {
  total = @shop.search(@filters).size
  tried = @filters.map(filter => Suggestion {
    facet: filter.facet,
    value: filter.value,
    total: @shop.search(@filters.filter(other => other != filter)).size,
  })

  try_removing = tried.filter(row => total == 0 and row.total > 0).sorted_by(row => -row.total)
  Status { snapshot: @snapshot, total, filters: @filters, try_removing }
}

fn Session.counts(self, asked: [Text]) -> Counts {
  choices = asked.flat_map(facet => @shop.values_of(facet).map(value => {
    filter = Filter { facet, value }
    selected = @filters.has(filter)
    if @filters.size == 256 and not selected { return Row { facet, value, count: none, selected } }
    Row { facet, value, count: @shop.search(@filters + [filter]).size, selected }
  }))

  Counts { total: @shop.search(@filters).size, choices }
}

fn Session.page(self, order: Str, number: Int, size: Int) -> Page {
  sign = match order {
    "name" => 0
    "price" => 1
    else => -1
  }

  found = @shop.search(@filters).sorted_by(listing => {
    row = name_rows.find_where(names => names.has(listing.name)) else panic("an unknown name")
    (sign * listing.price, row, listing.id[..])
  })

  var pages = List<List<Listing>>()
  for page in found.chunks(size) { pages.push(page) }

  Page {
    total: found.size,
    page: number,
    pages: pages.size,
    products: pages.get(number - 1) else [],
  }
}
