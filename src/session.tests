import random
import ./plain_server
import ./samples { loaded, outfitter, shop, shop_with }

fn open(source: Str) -> Session { Session(loaded(source)) }

fn Session.send(edit self, line: Str) -> Text {
  match protocol.parse(line) {
    :open | :refresh => panic("there's no newest snapshot here")
    :query(query) => @answer(:to_query(query))
    :change(change) => {
      @apply(change)
      @answer(:to_query(:status))
    }
  }
}

// Returns one field of the reply, as JSON.
fn Session.ask(edit self, line: Str, field: Str) -> Text {
  json.parse(@send(line)).at(field).json()
}

fn Session.panel(edit self, line: Str) -> List<Text> {
  json.decode<Counts>(@send(line)).choices.map(choice => {
    "{choice.value} {json.encode(choice.count)}{if choice.selected { " selected" } else { "" }}"
  })
}

fn Session.listed(edit self, line: Str) -> List<Text> {
  json.decode<Page>(@send(line)).products.map(listing => "{listing.sku} {listing.price}")
}

fn Session.filters_after(edit self, line: Str) -> List<Text> {
  json.decode<Status>(@send(line)).filters.map(filter => "{filter.facet} {filter.value}")
}

// Returns the filters that were dropped.
fn Session.move(edit self, source: Str) -> List<Text> {
  @move_to(loaded(source)).map(filter => "{filter.facet} {filter.value}")
}

// ## Filters and counts

test "another facet narrows the search, and another choice in a facet widens it" {
  var session = open(shop)
  expect session.ask("ADD color red", "total") == "2"
  expect session.ask("ADD size L", "total") == "1"
  expect session.ask("ADD color navy blue", "total") == "2"
  expect session.ask("REMOVE size L", "filters")
    == `[{"facet":"color","value":"red"},{"facet":"color","value":"navy blue"}]`
  expect session.ask("CLEAR", "total") == "4"
}

test "the price has to be that of the same variant too" {
  var session = open(shop)
  expect session.ask("ADD price 2000-4999", "total") == "2"
  expect session.ask("ADD color red", "total") == "0"
}

test "a repeated or refused filter changes nothing" {
  var session = open(shop)
  before = session.send("ADD color red")
  expect session.send("ADD color red") == before
  expect session.send("ADD color green") fails Refusal.no_such_choice
  expect session.send("REMOVE color black") fails Refusal.not_selected
  expect session.send(
    each("ADD weight 5", "REMOVE Color red", "COUNTS weight")
  ) fails Refusal.bad_arguments
  expect session.send("STATUS") == before
}

test "the panel counts products, and lists the choices that would find none" {
  var session = open(shop)
  expect session.panel("COUNTS color") == ["red 2", "navy blue 2", "black 1"]

  _ = session.send("ADD color red")
  expect session.panel("COUNTS size") == ["S 1", "M 1", "L 1"]
  expect session.panel("COUNTS price") == ["0-1999 1", "2000-4999 0", "5000+ 1"]
  expect session.panel("COUNTS category") == ["tops 2", "shoes 0", "home 0"]
}

test "a second color's count includes what the first has found, but nothing twice" {
  var session = open(shop)
  _ = session.send("ADD color red")
  expect session.panel("COUNTS color") == ["red 2 selected", "navy blue 2", "black 3"]
}

test "every count is the total that selecting its choice gives" (clicks: List<u8>) {
  var session = open(shop)
  for click in clicks.first_items(12) {
    choices = json.decode<Counts>(session.send("COUNTS")).choices
    expect choices.size == 12

    choice = choices[Int(click) % choices.size]
    expect session.ask("ADD {choice.facet} {choice.value}", "total") == json.encode(choice.count)
  }
}

test "when nothing matches, the removals that would help are named, best first" {
  var session = open(shop)
  expect session.ask("ADD color black", "try_removing") == "[]"
  expect session.ask("ADD size L", "try_removing")
    == `[{"facet":"color","value":"black","total":2},{"facet":"size","value":"L","total":1}]`

  // Now only the size is in the way of a match.
  expect session.ask("ADD category shoes", "try_removing")
    == `[{"facet":"size","value":"L","total":1}]`
}

test "a removal is named in all four facets, if each one helps" {
  var session = open(shop_with([
    ("hat", "hats", `"color": "red", "size": "L", "price": 1`),
    ("colorless", "tops", `"size": "L", "price": 1`),
    ("sizeless", "tops", `"color": "red", "price": 1`),
    ("dear", "tops", `"color": "red", "size": "L", "price": 10`),
  ]))
  for line in ["ADD size L", "ADD price 0-9", "ADD color red"] { _ = session.send(line) }

  named = json.decode<Status>(session.send("ADD category tops")).try_removing
  expect named.map(row => "{row.value} {row.total}") == ["L 1", "0-9 1", "red 1", "tops 1"]
}

test "a variant with only a size, or only a color, is found by the one that it has" {
  var session = open(shop_with([
    ("colorless", "tops", `"size": "L", "price": 1`),
    ("sizeless", "tops", `"color": "red", "price": 1`),
  ]))
  expect session.panel("COUNTS") == ["tops 2", "red 1", "L 1", "0-9 2", "10+ 0"]

  _ = session.send("ADD size L")
  expect session.listed("PAGE name 1") == ["colorless 1"]
  expect session.ask("ADD color red", "total") == "0"
}

test "nothing is named when no single removal would help" {
  var session = open(shop)
  for line in ["ADD color black", "ADD size S", "ADD category home"] { _ = session.send(line) }

  expect session.ask("STATUS", "total") == "0"
  expect session.ask("STATUS", "try_removing") == "[]"
}

// ## Pages

test "results are sorted by name whatever its case, or by price" {
  var session = open(shop)
  expect session.listed("PAGE name 1")
    == ["boot-k-m 9000", "hoodie-b-l 4000", "mug 800", "tee-r-s 1500"]
  expect session.listed("PAGE price 1 3") == ["mug 800", "tee-r-s 1500", "hoodie-b-l 4000"]
  expect session.listed("PAGE price_desc 2 3") == ["mug 800"]
  expect session.send("PAGE name {Int.max_value()} 3")
    == `{"total":4,"page":9223372036854775807,"pages":2,"products":[]}`
}

test "a product's price is that of its cheapest variant that matches" {
  var session = open(shop)
  _ = session.send("ADD size L")
  expect session.listed("PAGE price 1") == ["hoodie-b-l 4000", "tee-b-l 4500"]
  _ = session.send("ADD color red")
  expect session.listed("PAGE price 1") == ["hoodie-r-l 5000"]
}

test "case is ignored in every alphabet" {
  names = ["Яб", "Éb", "z", "éa", "яа"]
  var session = open(shop_with(names.map(name => (name, "tops", `"price": 1`))))
  expect session.listed("PAGE {each("name", "price", "price_desc")} 1")
    == ["z 1", "éa 1", "Éb 1", "яа 1", "Яб 1"]
}

test "products with the same name are in order of id" {
  var session = open(shop.replace("Tee", "MUG").replace("Boot", "mug"))
  expect session.listed("PAGE name 1")
    == ["hoodie-b-l 4000", "boot-k-m 9000", "mug 800", "tee-r-s 1500"]
}

// ## Going back

test "BACK undoes each change in turn, and skips the requests that changed nothing" {
  var session = open(shop), seen = List<Text>()
  for line in ["ADD color red", "ADD size L", "REMOVE color red", "CLEAR"] {
    seen.push(session.send("STATUS"))
    _ = session.send(line)
    _ = session.send(line) catch _ { "" }
  }

  for status in reverse seen { expect session.send("BACK") == status }
  expect session.send("BACK") fails Refusal.no_earlier_step
}

test "a saved selection is restored as it was, and that can be undone" {
  var session = open(shop)
  red = session.send("ADD color red")
  expect session.send("SAVE my reds") == red
  red_and_large = session.send("ADD size L")

  expect session.send("RESTORE my reds") == red
  expect session.send("BACK") == red_and_large

  expect session.send("FORGET my reds") == red_and_large
  expect session.send(each("RESTORE my reds", "FORGET my reds")) fails Refusal.not_saved
}

// ## The shop's own facets

test "the panel has the usual facets and then the shop's, with listed choices first" {
  var session = open(outfitter)
  rows = json.decode<Counts>(session.send("COUNTS")).choices
  panel = rows.chunks_by(row => copy row.facet).map(group => {
    "{group[0].facet}: " + group.map(row => "{row.value} {json.encode(row.count)}").join(", ")
  })

  expect panel == [
    "category: jackets 2, tops 1, home 1",
    "color: red 2, blue 2",
    "size: S 1, M 2, L 2",
    "price: 0-4999 2, 5000+ 2",
    "brand: North Peak 1, Acme 2",
    "material: nylon 2, wool 2, cotton 1",
    "feature: waterproof 2, hooded 2",
  ]
}

test "a second material widens the search, and a product that has both is found once" {
  var session = open(outfitter)
  expect session.ask("ADD material wool", "total") == "2"
  expect session.panel("COUNTS material") == ["nylon 3", "wool 2 selected", "cotton 2"]
  expect session.ask("ADD material nylon", "total") == "3"
  expect session.listed("PAGE name 1") == ["parka-s 15000", "shell-m 8000", "tee-m 1500"]
  expect session.ask("ADD brand Acme", "total") == "2"
  expect session.ask("ADD size L", "total") == "1"
  expect session.listed("PAGE price 1") == ["shell-l 9000"]
}

test "a second feature narrows the search, to products with one variant that has both" {
  var session = open(outfitter)
  expect session.ask("ADD feature waterproof", "total") == "2"
  expect session.listed("PAGE price 1") == ["shell-l 9000", "parka-l 20000"]
  expect session.panel("COUNTS feature") == ["waterproof 2 selected", "hooded 1"]
  expect session.ask("ADD feature hooded", "total") == "1"
  expect session.listed("PAGE price 1") == ["parka-l 20000"]
}

test "removing one of several features may help, and can be undone" {
  var session = open(outfitter)
  for line in ["ADD feature waterproof", "ADD feature hooded", "SAVE dry"] {
    _ = session.send(line)
  }

  status = json.decode<Status>(session.send("ADD brand Acme"))
  expect status.total == 0
  expect status.try_removing.map(row => "{row.facet} {row.value} {row.total}")
    == ["feature waterproof 1", "feature hooded 1", "brand Acme 1"]

  expect session.ask("REMOVE feature waterproof", "total") == "1"
  expect session.listed("PAGE price 1") == ["shell-m 8000"]
  expect session.ask("BACK", "total") == "0"
  expect session.ask("RESTORE dry", "total") == "1"
}

test "a variant's empty list leaves it with none of its product's values" {
  var session = open(outfitter)
  _ = session.send("ADD feature hooded")
  expect session.ask("ADD size S", "total") == "0"
  expect session.ask("STATUS", "try_removing")
    == `[{"facet":"size","value":"S","total":2},{"facet":"feature","value":"hooded","total":1}]`
}

test "a value is a choice even if no variant ends up with it, and a product's come first" {
  source = outfitter.replace(
    `"price":800}]`,
    """
      "price":800,"attributes":\{"brand":"Own"}}],"attributes":\{"brand":"Replaced"}
      """,
  )
  var session = open(source)
  expect session.panel("COUNTS brand").last_items(2) == ["Replaced 0", "Own 1"]
  expect session.ask("ADD brand Replaced", "total") == "0"
}

test "a facet with no choices is still listed, and has no counts" {
  source = outfitter.replace(`{"name":"brand"}`, `{"name":"fit"},{"name":"brand"}`)
  var session = open(source)
  expect session.send("FACETS").contains(`{"name":"fit","match":"any"},{"name":"brand",`)
  expect session.send("COUNTS fit") == `{"total":4,"choices":[]}`
  expect session.send("ADD fit slim") fails Refusal.no_such_choice
}

// ## Moving to another snapshot

test "filters move by name, however the new snapshot numbers its facets and choices" {
  var session = open(outfitter)
  for line in ["ADD brand Acme", "SAVE acme", "ADD size M", "ADD feature hooded"] {
    _ = session.send(line)
  }

  renumbered = outfitter
    .replace(`{"name":"brand"}`, `{"name":"fit"},{"name":"brand"}`)
    .replace(`["XS","S","M"],"brand":["North Peak"]`, `["M"],"feature":["hooded"]`)
  expect session.move(renumbered) == []
  expect session.filters_after("STATUS") == ["brand Acme", "size M", "feature hooded"]
  expect session.listed("PAGE price 1") == ["shell-m 8000"]
  expect session.filters_after("BACK") == ["brand Acme", "size M"]
  expect session.filters_after("RESTORE acme") == ["brand Acme"]
}

test "a filter is dropped unless the same facet has a choice that's spelled just the same" {
  var session = open(outfitter)
  for line in ["ADD size S", "ADD price 5000+", "ADD brand Acme", "ADD price 0-4999"] {
    _ = session.send(line)
  }

  // S is still in `choice_order`, and is now a material too.
  changed = outfitter
    .replace(`"size":"S"`, `"size":"XL"`)
    .replace("cotton", "S")
    .replace("Acme", "ACME")
    .replace("[5000]", "[1000,5000]")
  expect session.move(changed) == ["size S", "brand Acme", "price 0-4999"]
  expect session.filters_after("STATUS") == ["price 5000+"]

  expect session.move(outfitter) == []
  expect session.filters_after("STATUS") == ["price 5000+"]
}

test "going back is refused while a choice is missing, and is exact once that returns" {
  var session = open(outfitter)
  for line in ["ADD color blue", "SAVE blue", "ADD brand Acme", "SAVE mine", "CLEAR"] {
    _ = session.send(line)
  }

  without_acme = outfitter.replace(each("Acme", "brand"), "other")
  for source in [without_acme, without_acme.replace("blue", "navy"), without_acme] {
    expect session.move(source) == []
    expect session.send("BACK") fails Refusal.no_such_choice
    expect session.send("RESTORE mine") fails Refusal.no_such_choice
    expect session.filters_after("STATUS") == []
  }

  // Neither the other selections nor later steps are held up.
  expect session.filters_after("RESTORE blue") == ["color blue"]
  expect session.filters_after("BACK") == []

  expect session.move(outfitter) == []
  expect session.filters_after("BACK") == ["color blue", "brand Acme"]
  expect session.filters_after("BACK") == ["color blue"]
  expect session.filters_after("RESTORE mine") == ["color blue", "brand Acme"]
}

test "a selection that can't be restored can still be replaced or forgotten" {
  var session = open(outfitter)
  for line in ["ADD brand Acme", "SAVE one", "SAVE two", "ADD color blue"] {
    _ = session.send(line)
  }

  expect session.move(outfitter.replace("Acme", "Apex")) == ["brand Acme"]
  for line in ["SAVE one", "FORGET two", "CLEAR"] { _ = session.send(line) }

  expect session.filters_after("RESTORE one") == ["color blue"]
  expect session.send("RESTORE two") fails Refusal.not_saved
}

test "dropping a filter neither adds a step nor removes one" {
  var session = open(outfitter)
  for line in ["ADD color blue", "ADD brand Acme"] { _ = session.send(line) }

  expect session.move(outfitter.replace("Acme", "Apex")) == ["brand Acme"]
  expect session.filters_after("BACK") == ["color blue"]
  expect session.filters_after("BACK") == []
  expect session.send("BACK") fails Refusal.no_earlier_step
}

// Each move lacks about as many choices as a session may remember, sometimes with earlier losses.
test "a session that loses many choices gets the plain server's replies" (seed: u64) {
  set_time_limit(120s)
  var rng = random.new(seed), categories = List.filled_by(270, n => "c{n}")
  var plain = plain_server.Session { shop: plain_server.shop_of(categories), snapshot: "" }
  plain.snapshot = catalog.version_of(json.encode(plain.shop))
  var session = open(json.encode(plain.shop))
  for at, part in categories.chunks(54).list() {
    session.apply(:clear)
    for value in part {
      session.apply(:add(NamedChoice { facet: "category", value }))
    }

    session.apply(:save("s{at}"))
    filters = part.map(value => plain_server.Filter { facet: "category", value })
    steps = [plain.filters] + List.filled_by(filters.size, size => copy filters[..size])
    plain.earlier = (plain.earlier + steps).last_items(100)
    plain.saved["s{at}"] = filters
    plain.filters = filters
  }

  for _ in 0..4 {
    rng.shuffle(edit categories)
    lost = [rng.below(271), 255 + rng.below(4)][min(rng.below(4), 1)]
    var moved = plain_server.Session { ..plain, shop: plain_server.shop_of(categories[lost..]) }
    source = json.encode(moved.shop)
    moved.snapshot = catalog.version_of(source)
    expected = moved.reply(:refresh)
    if not expected.contains("error") { plain = moved }
    newest = loaded(source)
    reply = session.answer(:to_refresh(session.move_to(newest))) catch refusal {
      plain_server.refusal(refusal.name)
    }

    expect reply == expected

    name = "s{rng.below(5)}"
    other: plain_server.Request = if rng.below(4) == 0 { :forget(name) } else { :restore(name) }
    for request in [other, :back] {
      answer = session.send(request.line()) catch refusal { plain_server.refusal(refusal.name) }
      expect answer == plain.reply(request)
    }
  }
}
