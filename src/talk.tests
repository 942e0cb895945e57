// Lines and connections, on the whole server.
import json
import server/scenarios { wait, write_bytes }
import ./scenes { is_closed, send, total, with_server }

with scenarios

const blank_line = `{"error":"blank_line"}`

test "bad arguments leave the connection open, and a line that isn't a command closes it" {
  with_server(() => {
    reply = write_bytes("a", "OPEN sesame\nHELLO\nOPEN\n", 1s)
    expect reply.bytes().utf8_lossy().lines()
      == [`{"error":"bad_arguments"}`, `{"error":"unknown_command"}`]
    expect reply.is_closed()
  })
}

test "a blank line gets one reply, and the session goes on as it was" {
  with_server(() => {
    received = write_bytes("a", "OPEN\nADD color red\nSAVE mine\n\n   \n\t\r\n", 1s)
    replies = received.bytes().utf8_lossy().lines().map(reply => copy reply)
    expect replies.size == 6
    expect replies[3..] == [blank_line, blank_line, blank_line]

    expect total("a", "STATUS") == 2
    expect total("a", "BACK") == 4
    expect total("a", "RESTORE mine") == 2
  })
}

test "a blank line may come before OPEN, and doesn't excuse a later line that isn't a command" {
  with_server(() => {
    expect send("a", "") == blank_line
    expect send("a", "STATUS") == `{"error":"not_open"}`

    refused = write_bytes("a", "GET / HTTP/1.1\n", 1s)
    expect refused.bytes().utf8_lossy().lines() == [`{"error":"unknown_command"}`]
    expect refused.is_closed()
  })
}

test "an argument that isn't UTF-8 is refused, and the session goes on" {
  with_server(() => {
    _ = send("a", "OPEN")
    before = send("a", "ADD color red")
    reply = write_bytes("a", concat(["SAVE caf", [0xe9], "\n"]), 1s)
    expect reply.bytes().utf8_lossy().lines() == [`{"error":"bad_arguments"}`]
    expect send("a", "STATUS") == before
  })
}

test "a line that's too long is refused" {
  with_server(() => {
    expect send("a", "x".repeat(2000)) == `{"error":"line_too_long"}`
  })
}

test "a line may have 1,024 bytes, and one more closes the connection" {
  with_server(() => {
    ending = each("\n", "\r\n")
    longest = write_bytes("a", "OPEN".pad_end(1024) + ending, 1s)
    expect json.parse(longest.bytes()).at("total").int() == 4
    expect not longest.is_closed()

    refused = write_bytes("a", "OPEN".pad_end(1025) + ending, 1s)
    expect refused.bytes().utf8_lossy().lines() == [`{"error":"line_too_long"}`]
    expect refused.is_closed()
  })
}

test "a client may be silent for 30 minutes after its last request, and no longer" {
  with_server(() => {
    _ = send("a", "OPEN")
    wait(30m - 10s)
    expect total("a", "ADD color red") == 2

    wait(30m - 10s)
    expect not is_closed("a")
    wait(20s)
    expect is_closed("a")
  })
}

test "a request has 30 seconds to arrive, however it trickles in" {
  with_server(() => {
    _ = send("a", "OPEN")
    for letter in ["S", "T", "A"] { expect not write_bytes("a", letter, 9s).is_closed() }

    expect write_bytes("a", "T", 5s).is_closed()
  })
}
