// Helpers for the tests that run the real main on a simulated network, disk and clock.
import json
import server/scenarios { reload_config, wait, write_bytes }
import ./main
import ./names { NamedChoice }
import ./protocol { Page, Status }
import ./samples { shop }

// ## The server

// Starts the server on this catalog. If `keep` is none, it isn't given `--keep-snapshots`.
pub fn with_server(source: Str = shop, keep: Int? = 3, scene: fn()) {
  keeping = keep.map(count => " --keep-snapshots {count}") else ""
  arguments = "--listen 127.0.0.1:8090 --catalog catalog.json{keeping}"
  scenarios.run(
    main.main,
    settings: arguments.words().list(),
    files: [("catalog.json", source)],
    scene,
  )
}

pub fn publish(contents: Str) {
  reload_config([("catalog.json", contents)])
  wait(1s)
}

// ## Requests

// Sends a request on the named connection, which stays open, and returns the reply.
pub fn send(connection: Str, request: Str) -> Text {
  write_bytes(connection, "{request}\n", 1s).bytes().utf8_lossy().trim_end()
}

pub fn is_closed(connection: Str) -> Bool { write_bytes(connection, "", 1s).is_closed() }

// Opens a session, adds the filters and returns the total.
pub fn open_with(connection: Str, filters: [Text]) -> Int {
  _ = send(connection, "OPEN")
  for filter in filters { _ = send(connection, "ADD {filter}") }

  total(connection, "STATUS")
}

// ## Parts of a reply

pub fn total(connection: Str, request: Str) -> Int {
  json.parse(send(connection, request)).at("total").int()
}

pub fn snapshot(connection: Str, request: Str) -> Text {
  json.parse(send(connection, request)).at("snapshot").text()
}

// Returns a reply's total, its filters, and its dropped filters if it has that field.
pub fn summary(connection: Str, request: Str) -> Text {
  status = json.decode_strict<Status>(send(connection, request))
  dropped = status.dropped.map(filters => ", dropped [{in_words(filters)}]") else ""
  "{status.total} [{in_words(status.filters)}]{dropped}"
}

fn in_words(filters: [NamedChoice]) -> Text {
  filters.map(filter => "{filter.facet} {filter.value}").join(", ")
}

// Returns each row of the reply as its value and its count.
pub fn panel(connection: Str, request: Str) -> List<Text> {
  reply = json.parse(send(connection, request))
  var rows = List<Text>()
  for row in reply.at("choices").items() {
    rows.push("{row.at("value").text()} {row.at("count").json()}")
  }

  rows
}

pub fn listed(connection: Str, request: Str) -> List<Text> {
  json.decode<Page>(send(connection, request)).products.map(row => "{row.sku} {row.price}")
}

pub fn facets(connection: Str) -> List<Text> {
  reply = json.parse(send(connection, "FACETS"))
  var rows = List<Text>()
  for row in reply.at("facets").items() {
    rows.push("{row.at("name").text()} {row.at("match").text()}")
  }

  rows
}

pub const usual_facets: List<Text> = ["category any", "color any", "size any", "price any"]
