// These tests run the real main on a simulated network, disk and clock.
import server/scenarios { checkpoint, send_sigterm, start, write_bytes, write_file }
import ./samples { shop }

with scenarios

fn with_server(scenario: fn()) {
  scenarios.run(
    main,
    settings: ["--listen", "127.0.0.1:8090", "--catalog", "catalog.json"],
    files: [("catalog.json", shop)],
    scenario,
  )
}

// Sends a request on the named connection, which stays open, and returns the reply.
fn send(connection: Str, request: Str) -> Text {
  write_bytes(connection, "{request}\n", 1s).bytes().utf8_lossy().trim_end()
}

test "a client opens the catalog" {
  with_server(() => {
    expect send("a", "OPEN") == `{"snapshot":"` + catalog.version_of(shop) + `","total":4}`
  })
}

test "bad arguments leave the connection open, and a line that isn't a command closes it" {
  with_server(() => {
    reply = write_bytes("a", "OPEN sesame\nHELLO\nOPEN\n", 1s)
    expect reply.bytes().utf8_lossy().lines()
      == [`{"error":"bad_arguments"}`, `{"error":"unknown_command"}`]
    expect reply.is_closed()
  })
}

test "a line that's too long is refused" {
  with_server(() => {
    expect send("a", "x".repeat(2000)) == `{"error":"line_too_long"}`
  })
}

test "a shutdown doesn't wait for an idle client" {
  with_server(() => {
    _ = send("a", "OPEN")
    since = checkpoint()
    send_sigterm()
    expect since.exit_codes() == [0]
    expect checkpoint().at - since.at < 1000
  })
}

test "the server doesn't start with a bad catalog, and says what's wrong" {
  with_server(() => {
    send_sigterm()
    write_file("catalog.json", shop.replace(`"id": "mug"`, `"id": "tee"`))
    since = checkpoint()
    start([])
    expect since.exit_codes() == [2]
    expect since.was_logged("products[3].id")
  })
}
