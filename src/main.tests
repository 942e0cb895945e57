// These tests run the real main on a simulated network, disk and clock.
import json
import tasks
import server/scenarios { checkpoint, send_sigterm, start, write_bytes, write_file }
import ./samples { shop }

with scenarios

fn with_server(scenario: fn()) {
  scenarios.run(
    main,
    settings: ["--listen", "127.0.0.1:8090", "--catalog", "catalog.json"],
    files: [("catalog.json", shop)],
    scenario,
  )
}

// Sends a request on the named connection, which stays open, and returns the reply.
fn send(connection: Str, request: Str) -> Text {
  write_bytes(connection, "{request}\n", 1s).bytes().utf8_lossy().trim_end()
}

fn total(connection: Str, request: Str) -> Int {
  json.parse(send(connection, request)).at("total").int()
}

test "a client opens the catalog before it searches, and opening it again starts over" {
  with_server(() => {
    expect send("a", "ADD color red") == `{"error":"not_open"}`
    opened = send("a", "OPEN")
    expect opened
      == `{"snapshot":"` + catalog.version_of(shop) + `","total":4,"filters":[],"try_removing":[]}`
    expect total("a", "ADD color red") == 2
    expect send("a", "OPEN") == opened
  })
}

test "sessions that search at once don't affect each other" {
  with_server(() => {
    totals = simulate(only: [], () => tasks.map(["red", "black"], color => {
      _ = send(color, "OPEN")
      (total(color, "ADD color {color}"), total(color, "ADD size L"))
    }))

    expect totals == [(2, 1), (1, 0)]
  })
}

test "bad arguments leave the connection open, and a line that isn't a command closes it" {
  with_server(() => {
    reply = write_bytes("a", "OPEN sesame\nHELLO\nOPEN\n", 1s)
    expect reply.bytes().utf8_lossy().lines()
      == [`{"error":"bad_arguments"}`, `{"error":"unknown_command"}`]
    expect reply.is_closed()
  })
}

test "a line that's too long is refused" {
  with_server(() => {
    expect send("a", "x".repeat(2000)) == `{"error":"line_too_long"}`
  })
}

test "a shutdown doesn't wait for an idle client" {
  with_server(() => {
    _ = send("a", "OPEN")
    since = checkpoint()
    send_sigterm()
    expect since.exit_codes() == [0]
    expect checkpoint().at - since.at < 1000
  })
}

test "the server doesn't start with a bad catalog, and says what's wrong" {
  with_server(() => {
    send_sigterm()
    write_file("catalog.json", shop.replace(`"id": "mug"`, `"id": "tee"`))
    since = checkpoint()
    start([])
    expect since.exit_codes() == [2]
    expect since.was_logged("products[3].id")
  })
}
