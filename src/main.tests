// These tests run the real main on a simulated network, disk and clock.
import json
import random
import tasks
import server/scenarios {
  checkpoint, reload_config, remove_file, send_sigterm, set_disk_fault, start, start_command, wait,
  write_bytes, write_file,
}
import ./catalog
import ./names { NamedChoice }
import ./plain_server
import ./protocol { Page, Status }
import ./samples { outfitter, shop }

with scenarios

fn with_server(scenario: fn()) {
  scenarios.run(
    main,
    settings: ["--listen", "127.0.0.1:8090", "--catalog", "catalog.json", "--keep-snapshots", "3"],
    files: [("catalog.json", shop)],
    scenario,
  )
}

// Sends a request on the named connection, which stays open, and returns the reply.
fn send(connection: Str, request: Str) -> Text {
  write_bytes(connection, "{request}\n", 1s).bytes().utf8_lossy().trim_end()
}

fn total(connection: Str, request: Str) -> Int {
  json.parse(send(connection, request)).at("total").int()
}

const readme: Str = embed "../README.md"
const example_shop: Str = embed "../examples/shop.json"

test "README.md's example runs as it's shown" {
  lines = readme.lines()
  first = lines.find("    OPEN") else panic("the example begins with OPEN")
  example = lines[first..].split_where(line => line.is_empty()).list()[0].map(line => line.trim())
  expect example.size == 12
  with_server(() => {
    publish(example_shop)
    for pair in example.chunks(2) { expect send("a", pair[0]) == pair[1] }
  })
}

test "before OPEN, a malformed request gets bad_arguments, and any other gets not_open" {
  with_server(() => {
    publish(example_shop)
    for request in ["COUNTS color size", "PAGE name 0"] {
      expect send("a", request) == `{"error":"bad_arguments"}`
    }

    for request in ["COUNTS weight", "PAGE name 1"] {
      expect send("a", request) == `{"error":"not_open"}`
    }

    expect not is_closed("a")
    expect total("a", "OPEN") == 4
  })
}

test "a catalog may have nulls, a repeated SKU and a product with no variants" {
  with_server(() => {
    publish("""
      \{"price_bands": [1, 2], "products": [
        \{"id": "a", "name": "Cap", "category": "hats", "attributes": null,
         "variants": [\{"sku": "x", "price": 0, "color": null, "size": null, "attributes": null}]},
        \{"id": "b", "name": "Beret", "category": "hats",
         "variants": [\{"sku": "x", "price": 2, "color": "red"}]},
        \{"id": "c", "name": "Scarf", "category": "scarves", "variants": []}]}
      """)
    expect total("a", "OPEN") == 2
    expect panel("a", "COUNTS") == ["hats 2", "scarves 0", "red 1", "0-0 1", "1-1 0", "2+ 1"]
    expect send("a", "PAGE price 1").ends_with(
      `"products":[{"id":"a","name":"Cap","sku":"x","price":0},`
        + `{"id":"b","name":"Beret","sku":"x","price":2}]}`
    )
    expect send("a", "ADD category scarves").ends_with(
      `"total":0,"filters":[{"facet":"category","value":"scarves"}],`
        + `"try_removing":[{"facet":"category","value":"scarves","total":2}]}`
    )
    expect send("a", "PAGE name 1") == `{"total":0,"page":1,"pages":0,"products":[]}`
  })
}

test "a client opens the catalog before it searches, and opening it again starts over" {
  with_server(() => {
    expect send("a", "ADD color red") == `{"error":"not_open"}`
    opened = send("a", "OPEN")
    expect opened
      == `{"snapshot":"` + catalog.version_of(shop) + `","total":4,"filters":[],"try_removing":[]}`
    expect total("a", "ADD color red") == 2
    expect send("a", "OPEN") == opened
  })
}

test "only an open session can tell that a facet is unknown" {
  with_server(() => {
    requests = ["ADD weight 5", "REMOVE Weight! 5", "COUNTS weight"]
    for request in requests { expect send("a", request) == `{"error":"not_open"}` }

    _ = send("a", "OPEN")
    for request in requests { expect send("a", request) == `{"error":"bad_arguments"}` }

    for edition in 1..=3 { publish(red_boots(edition)) }
    for request in requests { expect send("a", request) == `{"error":"expired"}` }
  })
}

test "opening the same snapshot again drops the history and the saved selections" {
  with_server(() => {
    opened = send("a", "OPEN")
    for request in ["ADD color red", "SAVE reds", "ADD size L"] { _ = send("a", request) }

    expect send("a", "OPEN") == opened
    expect send("a", "BACK") == `{"error":"no_earlier_step"}`
    expect send("a", "RESTORE reds") == `{"error":"not_saved"}`
  })
}

test "a session can't reach another's history or saved selections" {
  with_server(() => {
    for request in ["OPEN", "ADD color red", "SAVE reds"] { _ = send("a", request) }

    _ = send("b", "OPEN")
    expect send("b", "BACK") == `{"error":"no_earlier_step"}`
    expect send("b", "RESTORE reds") == `{"error":"not_saved"}`
    expect total("b", "SAVE reds") == 4
    expect total("a", "RESTORE reds") == 2
  })
}

test "sessions that search at once don't affect each other" {
  with_server(() => {
    totals = simulate(only: [], () => tasks.map(["red", "black"], color => {
      _ = send(color, "OPEN")
      (total(color, "ADD color {color}"), total(color, "ADD size L"))
    }))

    expect totals == [(2, 1), (1, 0)]
  })
}

test "bad arguments leave the connection open, and a line that isn't a command closes it" {
  with_server(() => {
    reply = write_bytes("a", "OPEN sesame\nHELLO\nOPEN\n", 1s)
    expect reply.bytes().utf8_lossy().lines()
      == [`{"error":"bad_arguments"}`, `{"error":"unknown_command"}`]
    expect reply.is_closed()
  })
}

const blank_line = `{"error":"blank_line"}`

test "a blank line gets one reply, and the session goes on as it was" {
  with_server(() => {
    received = write_bytes("a", "OPEN\nADD color red\nSAVE mine\n\n   \n\t\r\n", 1s)
    replies = received.bytes().utf8_lossy().lines().map(reply => copy reply)
    expect replies.size == 6
    expect replies[3..] == [blank_line, blank_line, blank_line]

    expect total("a", "STATUS") == 2
    expect total("a", "BACK") == 4
    expect total("a", "RESTORE mine") == 2
  })
}

test "a blank line may come before OPEN, and doesn't excuse a later line that isn't a command" {
  with_server(() => {
    expect send("a", "") == blank_line
    expect send("a", "STATUS") == `{"error":"not_open"}`

    refused = write_bytes("a", "GET / HTTP/1.1\n", 1s)
    expect refused.bytes().utf8_lossy().lines() == [`{"error":"unknown_command"}`]
    expect refused.is_closed()
  })
}

test "an argument that isn't UTF-8 is refused, and the session goes on" {
  with_server(() => {
    _ = send("a", "OPEN")
    before = send("a", "ADD color red")
    reply = write_bytes("a", concat(["SAVE caf", [0xe9], "\n"]), 1s)
    expect reply.bytes().utf8_lossy().lines() == [`{"error":"bad_arguments"}`]
    expect send("a", "STATUS") == before
  })
}

// Each of its 300 products has its own color.
fn paint_shop() -> Text {
  products = List.filled_by(300, n => """
    \{"id": "p{n}", "name": "Paint", "category": "c",
     "variants": [\{"sku": "p{n}", "color": "c{n}", "price": 1}]}
    """)
  `{"price_bands": [], "products": [` + products.join(",") + "]}"
}

// Returns each row of the reply as its value and its count.
fn panel(connection: Str, request: Str) -> List<Text> {
  reply = json.parse(send(connection, request))
  var rows = List<Text>()
  for row in reply.at("choices").items() {
    rows.push("{row.at("value").text()} {row.at("count").json()}")
  }

  rows
}

test "with 256 filters, a choice that can't be added has no count" {
  with_server(() => {
    publish(paint_shop())
    _ = send("a", "OPEN")
    for n in 0..255 { _ = send("a", "ADD color c{n}") }
    expect panel("a", "COUNTS color")
      == List.filled_by(300, n => "c{n} {if n < 255 { 255 } else { 256 }}")

    _ = send("a", "ADD color c255")
    colors = List.filled_by(300, n => if n < 256 { "c{n} 256" } else { "c{n} null" })
    expect panel("a", "COUNTS") == ["c null"] + colors + ["0+ null"]
    full = send("a", "COUNTS")
    expect full.starts_with(`{"total":256,`)
    expect full.contains(`{"facet":"color","value":"c256","count":null,"selected":false}`)
    expect total("a", "ADD color c0") == 256
    expect send("a", "ADD category c") == `{"error":"too_many_filters"}`

    _ = send("a", "SAVE full")
    _ = send("a", "REMOVE color c0")
    with_room = List.filled_by(300, n => "c{n} {if 0 < n < 256 { 255 } else { 256 }}")
    expect panel("a", "COUNTS") == ["c 255"] + with_room + ["0+ 255"]

    _ = send("a", "BACK")
    expect send("a", "COUNTS") == full
    _ = send("a", "CLEAR")
    _ = send("a", "RESTORE full")
    expect send("a", "COUNTS") == full
  })
}

test "a line that's too long is refused" {
  with_server(() => {
    expect send("a", "x".repeat(2000)) == `{"error":"line_too_long"}`
  })
}

test "a line may have 1,024 bytes, and one more closes the connection" {
  with_server(() => {
    ending = each("\n", "\r\n")
    longest = write_bytes("a", "OPEN".pad_end(1024) + ending, 1s)
    expect json.parse(longest.bytes()).at("total").int() == 4
    expect not longest.is_closed()

    refused = write_bytes("a", "OPEN".pad_end(1025) + ending, 1s)
    expect refused.bytes().utf8_lossy().lines() == [`{"error":"line_too_long"}`]
    expect refused.is_closed()
  })
}

fn is_closed(connection: Str) -> Bool { write_bytes(connection, "", 1s).is_closed() }

test "a client may be silent for 30 minutes after its last request, and no longer" {
  with_server(() => {
    _ = send("a", "OPEN")
    wait(30m - 10s)
    expect total("a", "ADD color red") == 2

    wait(30m - 10s)
    expect not is_closed("a")
    wait(20s)
    expect is_closed("a")
  })
}

test "a request has 30 seconds to arrive, however it trickles in" {
  with_server(() => {
    _ = send("a", "OPEN")
    for letter in ["S", "T", "A"] { expect not write_bytes("a", letter, 9s).is_closed() }

    expect write_bytes("a", "T", 5s).is_closed()
  })
}

test "a shutdown doesn't wait for an idle client" {
  with_server(() => {
    _ = send("a", "OPEN")
    since = checkpoint()
    send_sigterm()
    expect since.exit_codes() == [0]
    expect checkpoint().at - since.at < 1000
  })
}

test "the server doesn't start with a bad catalog, and says what's wrong" {
  with_server(() => {
    send_sigterm()
    write_file("catalog.json", shop.replace(`"id": "mug"`, `"id": "tee"`))
    since = checkpoint()
    start([])
    expect since.exit_codes() == [2]
    expect since.was_logged("products[3].id")
  })
}

test "a server that can't start exits with the code for why, and leaves another one serving" {
  (arguments, code): (Str, Int) = each(
    ("--listen 127.0.0.1:8091 --catalog catalog.json --keep-snapshots 0", 2),
    ("--listen 127.0.0.1:8091 --catalog missing.json", 1),
    ("--listen 127.0.0.1:8090 --catalog catalog.json", 1),
  )
  with_server(() => {
    ended = scenarios.run_command(arguments)
    expect ended.exit_code == code and not ended.stdout.contains("listening on")
    expect total("a", "OPEN") == 4
  })
}

// ## Reloading

// The shop with a red boot, at a price that makes each edition of the file different.
fn red_boots(edition: Int) -> Text {
  shop.replace("black", "red").replace("9000", "{9000 + edition}")
}

fn publish(contents: Str) {
  reload_config([("catalog.json", contents)])
  wait(1s)
}

test "a session keeps its snapshot when the file changes, until it opens another" {
  with_server(() => {
    _ = send("a", "OPEN")
    _ = send("a", "ADD color red")
    requests = "STATUS\nCOUNTS\nPAGE price 1"
    before = send("a", requests)

    write_file("catalog.json", red_boots(1))
    wait(10s)
    expect send("a", requests) == before

    expect send("a", "OPEN").contains(catalog.version_of(red_boots(1)))
    expect total("a", "ADD color red") == 3
  })
}

test "clients that search during a reload each see one whole snapshot" {
  with_server(() => {
    (replies, _) = simulate(
      only: [],
      () => tasks.all(
        () => tasks.map_index(3, i => {
          version = json.parse(send("client-{i}", "OPEN")).at("snapshot").text()
          (copy version, total("client-{i}", "ADD color red"))
        }),
        () => publish(red_boots(1)),
      ),
    )

    allowed = [(catalog.version_of(shop), 2), (catalog.version_of(red_boots(1)), 3)]
    expect replies.all(reply => allowed.has(reply))
  })
}

test "a bad or missing file leaves the last good snapshot in use, until it's mended" {
  with_server(() => {
    opened = send("a", "OPEN")
    if each(true, false) { publish(shop[..100]) } else { remove_file("catalog.json") }
    wait(10s)
    expect send("a", "OPEN") == opened

    publish(red_boots(1))
    expect send("a", "OPEN").contains(catalog.version_of(red_boots(1)))
  })
}

test "a SIGHUP that comes while the first catalog is loading doesn't end the server" {
  with_server(() => {
    send_sigterm()
    set_disk_fault(:stalled("catalog.json"))
    server = start_command("--listen 127.0.0.1:8090 --catalog catalog.json")
    wait(1s)
    server.signal(:hup)
    set_disk_fault(:ok)
    wait(1s)
    expect server.exit_code() is none
    expect total("a", "OPEN") == 4
  })
}

test "a session expires once its snapshot isn't one of the newest, and can start again" {
  with_server(() => {
    _ = send("a", "OPEN")

    // Reloading the same contents makes no new snapshot.
    for edition in [1, 1, 1, 2, 2] { publish(red_boots(edition)) }
    expect total("a", "ADD color red") == 2

    // This comes halfway through a request, which mustn't be lost.
    expect write_bytes("a", "STA", 1s).bytes() == ""
    publish(red_boots(3))
    expect send("a", "TUS") == `{"error":"expired"}`
    expect total("a", "OPEN") == 4
    expect total("a", "ADD color red") == 3
  })
}

test "a session that expires while its replies are unread still gets every one, whole" {
  with_server(() => {
    _ = send("a", "OPEN")
    panel = send("a", "COUNTS")
    first = write_bytes("a", "COUNTS\n".repeat(300), 0s).bytes()
    for edition in 1..=3 { publish(red_boots(edition)) }

    received = (first + write_bytes("a", "", 1s).bytes()).utf8_lossy()
    var replies = received.lines()
    expect replies.size == 300
    replies.dedup()
    expect replies == [panel[..], `{"error":"expired"}`]
    expect total("a", "OPEN") == 4
  })
}

test "the newest 8 snapshots are kept, unless the operator says otherwise" {
  settings: [Str] = ["--listen", "127.0.0.1:8090", "--catalog", "catalog.json"]
  scenarios.run(main, settings: settings, files: [("catalog.json", shop)], () => {
    _ = send("a", "OPEN")
    for edition in 1..8 { publish(red_boots(edition)) }
    expect total("a", "ADD color red") == 2

    publish(red_boots(8))
    expect send("a", "STATUS") == `{"error":"expired"}`
  })
}

// ## The shop's own facets

fn facets(connection: Str) -> List<Text> {
  reply = json.parse(send(connection, "FACETS"))
  var rows = List<Text>()
  for row in reply.at("facets").items() {
    rows.push("{row.at("name").text()} {row.at("match").text()}")
  }

  rows
}

const usual_facets: List<Text> = ["category any", "color any", "size any", "price any"]

test "FACETS lists the snapshot's facets, for as long as a session is open" {
  with_server(() => {
    publish(outfitter)
    for request in ["FACETS", "ADD brand Acme", "COUNTS hue"] {
      expect send("a", request) == `{"error":"not_open"}`
    }

    expect total("a", "OPEN") == 4
    expect send("a", "FACETS").starts_with(`{"facets":[{"name":"category","match":"any"},{`)
    expect facets("a") == usual_facets + ["brand any", "material any", "feature all"]
    expect send("a", "FACETS x") == `{"error":"bad_arguments"}`
    expect send("a", "ADD hue red") == `{"error":"bad_arguments"}`
    expect send("a", "ADD brand acme") == `{"error":"no_such_choice"}`
    expect send("a", "ADD size XS") == `{"error":"no_such_choice"}`
    expect send("a", "BACK") == `{"error":"no_earlier_step"}`

    for edition in 1..=3 { publish(red_boots(edition)) }
    expect send("a", "FACETS") == `{"error":"expired"}`
    _ = send("a", "OPEN")
    expect facets("a") == usual_facets
  })
}

// The outfitter with no materials, and with `any` as the match for features.
fn with_other_facets() -> Text {
  outfitter
    .replace(`{"name":"material","match":"any"},`, "")
    .replace(`"material":"nylon",`, "")
    .replace(`"material":["wool","nylon"],`, "")
    .replace(`,"material":["cotton","wool","cotton"]`, "")
    .replace(`"match":"all"`, `"match":"any"`)
}

test "a reload may change the facets without touching an open session" {
  with_server(() => {
    publish(outfitter)
    for request in ["OPEN", "ADD feature waterproof"] { _ = send("a", request) }

    publish(with_other_facets())
    for request in ["OPEN", "ADD feature waterproof"] { _ = send("b", request) }

    expect total("a", "ADD feature hooded") == 1
    expect total("b", "ADD feature hooded") == 2
    expect total("a", "ADD material wool") == 1
    expect send("b", "ADD material wool") == `{"error":"bad_arguments"}`
    expect facets("a") == usual_facets + ["brand any", "material any", "feature all"]
    expect facets("b") == usual_facets + ["brand any", "feature any"]
  })
}

test "a fault in the facets stops a start, and leaves the last good catalog in place on a reload" {
  brand = `{"name":"brand"}`
  sizes = `"size":["XS","S","M"]`
  thirty_more = List.filled_by(30, n => `,{"name":"f` + "{n}" + `"}`).join("")
  (before, after, logged): (Text, Text, Text) = each(
    (brand, brand + `,{"name":"color"}`, "facets[1].name"),
    (brand, brand + `,{"name":"Brand"}`, "facets[1].name"),
    (brand, brand + "," + brand, "facets[1].name"),
    (`"all"`, `"none"`, "facets[2].match"),
    (brand, brand + thirty_more, "at most 32 facets"),
    (`"id":"mug"`, `"id":"mug","attributes":{"fit":"slim"}`, "names fit"),
    (`"id":"mug"`, `"id":"mug","attributes":{"color":"red"}`, "products[3].attributes"),
    (`"Acme"`, `""`, "products[0].attributes.brand"),
    (`"Acme"`, "7", "products[0].attributes.brand"),
    (
      `["wool","nylon"]`,
      json.encode(List.filled_by(51, n => "m{n}")),
      "products[1].attributes.material",
    ),
    (sizes, `"price":[]`, "names price"),
    (sizes, `"fit":[]`, "names fit"),
    (sizes, `"size":["S","S"]`, "choice_order.size[1]"),
  )
  with_server(() => {
    publish(outfitter)
    opened = send("a", "OPEN")
    reloaded = checkpoint()
    publish(outfitter.replace(before, after))
    expect reloaded.was_logged(logged)
    expect send("a", "OPEN") == opened

    send_sigterm()
    started = checkpoint()
    start([])
    expect started.exit_codes() == [2]
    expect started.was_logged(logged)
  })
}

// ## Moving to the newest snapshot

fn with_outfitter(scenario: fn()) {
  scenarios.run(
    main,
    settings: ["--listen", "127.0.0.1:8090", "--catalog", "catalog.json", "--keep-snapshots", "2"],
    files: [("catalog.json", outfitter)],
    scenario,
  )
}

// Opens a session, adds the filters and returns the total.
fn open_with(connection: Str, filters: [Text]) -> Int {
  _ = send(connection, "OPEN")
  for filter in filters { _ = send(connection, "ADD {filter}") }

  total(connection, "STATUS")
}

// Returns a reply's total, its filters, and its dropped filters if it has that field.
fn summary(connection: Str, request: Str) -> Text {
  status = json.decode_strict<Status>(send(connection, request))
  dropped = status.dropped.map(filters => ", dropped [{in_words(filters)}]") else ""
  "{status.total} [{in_words(status.filters)}]{dropped}"
}

fn in_words(filters: [NamedChoice]) -> Text {
  filters.map(filter => "{filter.facet} {filter.value}").join(", ")
}

fn snapshot(connection: Str, request: Str) -> Text {
  json.parse(send(connection, request)).at("snapshot").text()
}

fn listed(connection: Str, request: Str) -> List<Text> {
  json.decode<Page>(send(connection, request)).products.map(row => "{row.sku} {row.price}")
}

fn mug_at(price: Int) -> Text { outfitter.replace(`"price":800}`, `"price":` + "{price}}") }

fn without_the_tee() -> Text {
  (before, tee_and_mug) = outfitter.cut_text(`{"id":"tee"`)
  (_, mug) = (tee_and_mug else panic("it has a tee")).cut_text(`1500}]},`)
  before + (mug else panic("it has a mug"))
}

test "REFRESH needs a session and no arguments, and on the newest snapshot changes nothing" {
  with_outfitter(() => {
    expect send("a", "REFRESH") == `{"error":"not_open"}`
    expect total("a", "OPEN") == 4
    expect total("a", "ADD color red") == 2
    expect send("a", "REFRESH now") == `{"error":"bad_arguments"}`
    expect send("a", "refresh")
      == `{"snapshot":"`
        + catalog.version_of(outfitter)
        + `","total":2,`
        + `"filters":[{"facet":"color","value":"red"}],"try_removing":[],"dropped":[]}`
    expect summary("a", "BACK") == "4 []"
  })
}

test "REFRESH moves the session that sends it, and no other" {
  with_outfitter(() => {
    for client in ["a", "b"] { expect open_with(client, ["color blue"]) == 2 }

    publish(outfitter.replace(`"sku":"mug"`, `"sku":"mug","color":"blue"`))
    expect summary("a", "STATUS") == "2 [color blue]"
    refreshed = json.decode<Status>(send("a", "REFRESH"))
    expect refreshed.total == 3 and refreshed.dropped == []
    expect refreshed.snapshot == snapshot("c", "OPEN")
    expect total("a", "STATUS") == 3
    expect not send("a", "STATUS").contains("dropped")
    expect summary("b", "STATUS") == "2 [color blue]"
    expect snapshot("b", "STATUS") == catalog.version_of(outfitter)
  })
}

test "REFRESH shows new prices, and keeps the steps back and the saved selections" {
  with_outfitter(() => {
    expect open_with("a", ["brand Acme"]) == 2
    _ = send("a", "SAVE acme")
    expect total("a", "ADD price 0-4999") == 1

    publish(outfitter.replace("8000", "4000"))
    expect total("a", "REFRESH") == 2
    expect listed("a", "PAGE price 1") == ["tee-m 1500", "shell-m 4000"]
    expect summary("a", "BACK") == "2 [brand Acme]"
    expect total("a", "CLEAR") == 4
    expect total("a", "RESTORE acme") == 2
  })
}

test "REFRESH drops the filters whose choices are gone, and names them once, in order" {
  with_outfitter(() => {
    expect open_with("a", ["material cotton", "color blue", "category tops"]) == 1
    publish(without_the_tee())
    expect summary("a", "REFRESH") == "1 [color blue], dropped [material cotton, category tops]"
    expect listed("a", "PAGE price 1") == ["shell-m 8000"]
    expect summary("a", "REFRESH") == "1 [color blue], dropped []"
  })
}

test "REFRESH takes on the new snapshot's facets, their match and its price bands" {
  with_outfitter(() => {
    filters: List<Text> = ["material wool", "price 5000+", "feature waterproof", "feature hooded"]
    expect open_with("a", filters) == 1
    publish(with_other_facets().replace("[5000]", "[10000]"))
    expect summary("a", "REFRESH")
      == "2 [feature waterproof, feature hooded], dropped [material wool, price 5000+]"
    expect facets("a") == usual_facets + ["brand any", "feature any"]
  })
}

test "REFRESH keeps filters that now find nothing, and says which removals would help" {
  with_outfitter(() => {
    expect open_with("a", ["color red", "size S"]) == 1
    publish(outfitter.replace(`"parka-s","color":"red"`, `"parka-s","color":"blue"`))
    expect send("a", "REFRESH").ends_with(
      `"total":0,"filters":[{"facet":"color","value":"red"},{"facet":"size","value":"S"}],`
        + `"try_removing":[{"facet":"size","value":"S","total":2},`
        + `{"facet":"color","value":"red","total":1}],"dropped":[]}`
    )
  })
}

test "after REFRESH a session expires with its new snapshot, and then REFRESH can't revive it" {
  with_outfitter(() => {
    for client in ["a", "b"] { _ = send(client, "OPEN") }

    publish(mug_at(900))
    _ = send("a", "REFRESH")
    publish(mug_at(1000))
    expect send("b", "REFRESH") == `{"error":"expired"}`
    expect listed("a", "PAGE price 1 1") == ["mug 900"]

    publish(mug_at(1100))
    expect send("a", "REFRESH") == `{"error":"expired"}`
    expect send("a", "STATUS") == `{"error":"expired"}`
  })
}

test "REFRESH moves to a newer snapshot that has the session's own name" {
  with_server(() => {
    opened = snapshot("a", "OPEN")
    for source in [red_boots(1), shop] { publish(source) }

    expect snapshot("a", "REFRESH") == opened
    for edition in 2..=3 { publish(red_boots(edition)) }
    expect snapshot("a", "STATUS") == opened
  })
}

test "clients that refresh during a reload each see one whole snapshot, and are told what it drops" {
  with_outfitter(() => {
    clients: [Str] = ["a", "b", "c"]
    for client in clients { _ = open_with(client, ["category tops"]) }

    (during, _) = simulate(
      only: [],
      () => tasks.all(
        () => tasks.map(clients, client => summary(client, "REFRESH")),
        () => publish(without_the_tee()),
      ),
    )

    moved = "3 [], dropped [category tops]"
    allowed = [("1 [category tops], dropped []", moved), (moved, "3 [], dropped []")]
    for at, client in clients { expect allowed.has((during[at], summary(client, "REFRESH"))) }
  })
}

test "a REFRESH that would lack over 256 choices changes nothing, until some are forgotten" {
  with_server(() => {
    publish(paint_shop())
    opened = snapshot("a", "OPEN")
    _ = send("a", "ADD color c256")
    for request in ["SAVE one", "CLEAR"] { _ = send("a", request) }
    for n in 0..256 { _ = send("a", "ADD color c{n}") }

    before = send("a", "SAVE many")
    publish(shop)
    expect send("a", "REFRESH") == `{"error":"session_too_large"}`
    expect send("a", "STATUS") == before and before.contains(opened)

    if each(true, false) {
      _ = send("a", "FORGET one")
      expect total("a", "REFRESH") == 4
      expect send("a", "RESTORE many") == `{"error":"no_such_choice"}`
    } else {
      // It still expires with the snapshot that it stayed on.
      for edition in 1..=2 { publish(red_boots(edition)) }
      expect send("a", "STATUS") == `{"error":"expired"}`
    }
  })
}

test "if the steps alone would lack over 256 choices, BACK makes room for a REFRESH" {
  with_server(() => {
    publish(paint_shop())
    expect open_with("a", List.filled_by(200, n => "color c{n}")) == 200
    _ = send("a", "CLEAR")
    for n in 200..=257 { expect total("a", "ADD color c{n}") == n - 199 }

    publish(example_shop)
    expect send("a", "REFRESH") == `{"error":"session_too_large"}`
    expect total("a", "BACK") == 57
    dropped = List.filled_by(57, n => "color c{200 + n}").join(", ")
    expect summary("a", "REFRESH") == "4 [], dropped [{dropped}]"
    expect send("a", "BACK") == `{"error":"no_such_choice"}`

    publish(paint_shop())
    expect total("a", "REFRESH") == 300
    expect total("a", "BACK") == 56
  })
}

// ## Against a plain server

// A session of the plain server, and which of the files it's on.
data PlainClient { edition: Int, session: plain_server.Session }

test "two clients get the plain server's replies, while the file changes" (seed: u64) {
  var rng = random.new(seed)
  with_server(() => {
    var clients: List<PlainClient?> = [none, none], edition = 0, source: Text = shop
    for _ in 0..5 {
      newest = plain_server.random_shop(edit rng)
      if json.encode(newest) != source { edition += 1 }
      source = json.encode(newest)
      publish(source)

      for _ in 0..40 {
        who = rng.below(2)
        request = if clients[who] is none { :open } else { plain_server.random_request(edit rng) }
        if request is :open {
          session = plain_server.Session { shop: newest, snapshot: catalog.version_of(source) }
          clients[who] = PlainClient { edition, session }
        }

        edit client = clients[who] else panic("each client begins with OPEN")
        expected = if edition - client.edition >= 3 and request is not :blank(_) {
          plain_server.refusal("expired")
        } else {
          if request is :refresh {
            client.edition = edition
            client.session.shop = newest
            client.session.snapshot = catalog.version_of(source)
          }

          client.session.reply(request)
        }

        expect (request.line(), send("client-{who}", request.line())) == (request.line(), expected)
      }
    }
  })
}

// In the test above, few sessions last long enough to lose a choice and get it back.
test "a client that refreshes at every reload gets the plain server's replies" (seed: u64) {
  var rng = random.new(seed)
  shops = List.filled_by(3, _ => plain_server.random_shop(edit rng))
  with_server(() => {
    _ = send("a", "OPEN")
    var session = plain_server.Session { shop: shops[0], snapshot: "" }
    for _ in 0..8 {
      session.shop = shops[rng.below(shops.size)]
      source = json.encode(session.shop)
      session.snapshot = catalog.version_of(source)
      publish(source)

      // Going back comes first, before other steps bury the ones that were moved.
      first: List<plain_server.Request> = [:refresh, :back, :restore("mine"), :counts(none)]
      for request in first + List.filled_by(15, _ => plain_server.random_request(edit rng)) {
        if request is :open { continue }
        expect (request.line(), send("a", request.line()))
          == (request.line(), session.reply(request))
      }
    }
  })
}

test "a client at the limit on filters gets the plain server's replies" (seed: u64) {
  set_time_limit(120s)
  var rng = random.new(seed)
  (crowded, filters) = plain_server.shop_near_the_limit(edit rng)
  source = json.encode(crowded)
  var session = plain_server.Session {
    shop: crowded,
    snapshot: catalog.version_of(source),
    filters,
  }

  session.earlier = List.filled_by(filters.size, n => copy filters[..n])
  with_server(() => {
    publish(source)
    _ = send("a", "OPEN")
    for filter in filters { _ = send("a", "ADD {filter.facet} {filter.value}") }

    for step in 0..6 {
      request = if step == 0 {
        :add(plain_server.Filter { facet: "price", value: "0-2" })
      } else {
        plain_server.random_request(edit rng)
      }

      if request is :open { continue }  // That would leave the limit far behind.
      expect send("a", request.line()) == session.reply(request)
      expect send("a", "COUNTS") == session.reply(:counts(none))
    }
  })
}
