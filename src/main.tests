// Starting and stopping the server.
import server/scenarios {
  checkpoint, run_command, send_sigterm, set_disk_fault, start, start_command, wait, write_file,
}
import ./samples { example_shop, shop }
import ./scenes { send, total, with_server }

with scenarios

const readme: Str = embed "../README.md"

test "README.md's example runs as it's shown" {
  lines = readme.lines()
  first = lines.find("    OPEN") else panic("the example begins with OPEN")
  example = lines[first..].split_where(line => line.is_empty()).list()[0].map(line => line.trim())
  expect example.size == 12
  with_server(example_shop, () => {
    for pair in example.chunks(2) { expect send("a", pair[0]) == pair[1] }
  })
}

test "the server doesn't start with a bad catalog, and says what's wrong" {
  with_server(() => {
    send_sigterm()
    write_file("catalog.json", shop.replace(`"id": "mug"`, `"id": "tee"`))
    since = checkpoint()
    start([])
    expect since.exit_codes() == [2]
    expect since.was_logged("products[3].id")
  })
}

test "a server that can't start exits with the code for why, and leaves another one serving" {
  (arguments, code): (Str, Int) = each(
    ("--listen 127.0.0.1:8091 --catalog catalog.json --keep-snapshots 0", 2),
    ("--listen 127.0.0.1:8091 --catalog missing.json", 1),
    ("--listen 127.0.0.1:8090 --catalog catalog.json", 1),
  )
  with_server(() => {
    ended = run_command(arguments)
    expect ended.exit_code == code and not ended.stdout.contains("listening on")
    expect total("a", "OPEN") == 4
  })
}

test "a SIGHUP that comes while the first catalog is loading doesn't end the server" {
  with_server(() => {
    send_sigterm()
    set_disk_fault(:stalled("catalog.json"))
    server = start_command("--listen 127.0.0.1:8090 --catalog catalog.json")
    wait(1s)
    server.signal(:hup)
    set_disk_fault(:ok)
    wait(1s)
    expect server.exit_code() is none
    expect total("a", "OPEN") == 4
  })
}

test "a shutdown doesn't wait for an idle client" {
  with_server(() => {
    _ = send("a", "OPEN")
    since = checkpoint()
    send_sigterm()
    expect since.exit_codes() == [0]
    expect checkpoint().at - since.at < 1000
  })
}
