// A session's life, on the whole server.
import json
import tasks
import server/scenarios { write_bytes }
import ./catalog
import ./protocol { Status }
import ./samples {
  example_shop, mug_at, outfitter, paint_shop, red_boots, shop, with_other_facets, without_the_tee,
}
import ./scenes {
  facets, is_closed, listed, open_with, publish, send, snapshot, summary, total, usual_facets,
  with_server,
}

with scenarios

// ## Opening

test "a client opens the catalog before it searches, and opening it again starts over" {
  with_server(() => {
    expect send("a", "ADD color red") == `{"error":"not_open"}`
    opened = send("a", "OPEN")
    expect opened
      == `{"snapshot":"` + catalog.version_of(shop) + `","total":4,"filters":[],"try_removing":[]}`
    expect total("a", "ADD color red") == 2
    expect send("a", "OPEN") == opened
  })
}

test "before OPEN, a malformed request gets bad_arguments, and any other gets not_open" {
  with_server(example_shop, () => {
    for request in ["COUNTS color size", "PAGE name 0"] {
      expect send("a", request) == `{"error":"bad_arguments"}`
    }

    for request in ["COUNTS weight", "PAGE name 1"] {
      expect send("a", request) == `{"error":"not_open"}`
    }

    expect not is_closed("a")
    expect total("a", "OPEN") == 4
  })
}

test "only an open session can tell that a facet is unknown" {
  with_server(() => {
    requests = ["ADD weight 5", "REMOVE Weight! 5", "COUNTS weight"]
    for request in requests { expect send("a", request) == `{"error":"not_open"}` }

    _ = send("a", "OPEN")
    for request in requests { expect send("a", request) == `{"error":"bad_arguments"}` }

    for edition in 1..=3 { publish(red_boots(edition)) }
    for request in requests { expect send("a", request) == `{"error":"expired"}` }
  })
}

test "opening the same snapshot again drops the history and the saved selections" {
  with_server(() => {
    opened = send("a", "OPEN")
    for request in ["ADD color red", "SAVE reds", "ADD size L"] { _ = send("a", request) }

    expect send("a", "OPEN") == opened
    expect send("a", "BACK") == `{"error":"no_earlier_step"}`
    expect send("a", "RESTORE reds") == `{"error":"not_saved"}`
  })
}

// ## Expiring

test "a session expires once its snapshot isn't one of the newest, and can start again" {
  with_server(() => {
    _ = send("a", "OPEN")

    // Reloading the same contents makes no new snapshot.
    for edition in [1, 1, 1, 2, 2] { publish(red_boots(edition)) }
    expect total("a", "ADD color red") == 2

    // This comes halfway through a request, which mustn't be lost.
    expect write_bytes("a", "STA", 1s).bytes() == ""
    publish(red_boots(3))
    expect send("a", "TUS") == `{"error":"expired"}`
    expect total("a", "OPEN") == 4
    expect total("a", "ADD color red") == 3
  })
}

test "a session that expires while its replies are unread still gets every one, whole" {
  with_server(() => {
    _ = send("a", "OPEN")
    panel = send("a", "COUNTS")
    first = write_bytes("a", "COUNTS\n".repeat(300), 0s).bytes()
    for edition in 1..=3 { publish(red_boots(edition)) }

    received = (first + write_bytes("a", "", 1s).bytes()).utf8_lossy()
    var replies = received.lines()
    expect replies.size == 300
    replies.dedup()
    expect replies == [panel[..], `{"error":"expired"}`]
    expect total("a", "OPEN") == 4
  })
}

test "the newest 8 snapshots are kept, unless the operator says otherwise" {
  with_server(keep: none, () => {
    _ = send("a", "OPEN")
    for edition in 1..8 { publish(red_boots(edition)) }
    expect total("a", "ADD color red") == 2

    publish(red_boots(8))
    expect send("a", "STATUS") == `{"error":"expired"}`
  })
}

// ## Moving to the newest snapshot

test "REFRESH needs a session and no arguments, and on the newest snapshot changes nothing" {
  with_server(outfitter, keep: 2, () => {
    expect send("a", "REFRESH") == `{"error":"not_open"}`
    expect total("a", "OPEN") == 4
    expect total("a", "ADD color red") == 2
    expect send("a", "REFRESH now") == `{"error":"bad_arguments"}`
    expect send("a", "refresh")
      == `{"snapshot":"`
        + catalog.version_of(outfitter)
        + `","total":2,`
        + `"filters":[{"facet":"color","value":"red"}],"try_removing":[],"dropped":[]}`
    expect summary("a", "BACK") == "4 []"
  })
}

test "REFRESH moves the session that sends it, and no other" {
  with_server(outfitter, keep: 2, () => {
    for client in ["a", "b"] { expect open_with(client, ["color blue"]) == 2 }

    publish(outfitter.replace(`"sku":"mug"`, `"sku":"mug","color":"blue"`))
    expect summary("a", "STATUS") == "2 [color blue]"
    refreshed = json.decode<Status>(send("a", "REFRESH"))
    expect refreshed.total == 3 and refreshed.dropped == []
    expect refreshed.snapshot == snapshot("c", "OPEN")
    expect total("a", "STATUS") == 3
    expect not send("a", "STATUS").contains("dropped")
    expect summary("b", "STATUS") == "2 [color blue]"
    expect snapshot("b", "STATUS") == catalog.version_of(outfitter)
  })
}

test "REFRESH shows new prices, and keeps the steps back and the saved selections" {
  with_server(outfitter, keep: 2, () => {
    expect open_with("a", ["brand Acme"]) == 2
    _ = send("a", "SAVE acme")
    expect total("a", "ADD price 0-4999") == 1

    publish(outfitter.replace("8000", "4000"))
    expect total("a", "REFRESH") == 2
    expect listed("a", "PAGE price 1") == ["tee-m 1500", "shell-m 4000"]
    expect summary("a", "BACK") == "2 [brand Acme]"
    expect total("a", "CLEAR") == 4
    expect total("a", "RESTORE acme") == 2
  })
}

test "REFRESH drops the filters whose choices are gone, and names them once, in order" {
  with_server(outfitter, keep: 2, () => {
    expect open_with("a", ["material cotton", "color blue", "category tops"]) == 1
    publish(without_the_tee())
    expect summary("a", "REFRESH") == "1 [color blue], dropped [material cotton, category tops]"
    expect listed("a", "PAGE price 1") == ["shell-m 8000"]
    expect summary("a", "REFRESH") == "1 [color blue], dropped []"
  })
}

test "REFRESH takes on the new snapshot's facets, their match and its price bands" {
  with_server(outfitter, keep: 2, () => {
    filters: List<Text> = ["material wool", "price 5000+", "feature waterproof", "feature hooded"]
    expect open_with("a", filters) == 1
    publish(with_other_facets().replace("[5000]", "[10000]"))
    expect summary("a", "REFRESH")
      == "2 [feature waterproof, feature hooded], dropped [material wool, price 5000+]"
    expect facets("a") == usual_facets + ["brand any", "feature any"]
  })
}

test "REFRESH keeps filters that now find nothing, and says which removals would help" {
  with_server(outfitter, keep: 2, () => {
    expect open_with("a", ["color red", "size S"]) == 1
    publish(outfitter.replace(`"parka-s","color":"red"`, `"parka-s","color":"blue"`))
    expect send("a", "REFRESH").ends_with(
      `"total":0,"filters":[{"facet":"color","value":"red"},{"facet":"size","value":"S"}],`
        + `"try_removing":[{"facet":"size","value":"S","total":2},`
        + `{"facet":"color","value":"red","total":1}],"dropped":[]}`
    )
  })
}

test "after REFRESH a session expires with its new snapshot, and then REFRESH can't revive it" {
  with_server(outfitter, keep: 2, () => {
    for client in ["a", "b"] { _ = send(client, "OPEN") }

    publish(mug_at(900))
    _ = send("a", "REFRESH")
    publish(mug_at(1000))
    expect send("b", "REFRESH") == `{"error":"expired"}`
    expect listed("a", "PAGE price 1 1") == ["mug 900"]

    publish(mug_at(1100))
    expect send("a", "REFRESH") == `{"error":"expired"}`
    expect send("a", "STATUS") == `{"error":"expired"}`
  })
}

test "REFRESH moves to a newer snapshot that has the session's own name" {
  with_server(() => {
    opened = snapshot("a", "OPEN")
    for source in [red_boots(1), shop] { publish(source) }

    expect snapshot("a", "REFRESH") == opened
    for edition in 2..=3 { publish(red_boots(edition)) }
    expect snapshot("a", "STATUS") == opened
  })
}

test "clients that refresh during a reload each see one whole snapshot, and are told what it drops" {
  with_server(outfitter, keep: 2, () => {
    clients: [Str] = ["a", "b", "c"]
    for client in clients { _ = open_with(client, ["category tops"]) }

    (during, _) = simulate(
      only: [],
      () => tasks.all(
        () => tasks.map(clients, client => summary(client, "REFRESH")),
        () => publish(without_the_tee()),
      ),
    )

    moved = "3 [], dropped [category tops]"
    allowed = [("1 [category tops], dropped []", moved), (moved, "3 [], dropped []")]
    for at, client in clients { expect allowed.has((during[at], summary(client, "REFRESH"))) }
  })
}

test "a REFRESH that would lack over 256 choices changes nothing, until some are forgotten" {
  with_server(() => {
    publish(paint_shop())
    opened = snapshot("a", "OPEN")
    _ = send("a", "ADD color c256")
    for request in ["SAVE one", "CLEAR"] { _ = send("a", request) }
    for n in 0..256 { _ = send("a", "ADD color c{n}") }

    before = send("a", "SAVE many")
    publish(shop)
    expect send("a", "REFRESH") == `{"error":"session_too_large"}`
    expect send("a", "STATUS") == before and before.contains(opened)

    if each(true, false) {
      _ = send("a", "FORGET one")
      expect total("a", "REFRESH") == 4
      expect send("a", "RESTORE many") == `{"error":"no_such_choice"}`
    } else {
      // It still expires with the snapshot that it stayed on.
      for edition in 1..=2 { publish(red_boots(edition)) }
      expect send("a", "STATUS") == `{"error":"expired"}`
    }
  })
}

test "if the steps alone would lack over 256 choices, BACK makes room for a REFRESH" {
  with_server(paint_shop(), () => {
    expect open_with("a", List.filled_by(200, n => "color c{n}")) == 200
    _ = send("a", "CLEAR")
    for n in 200..=257 { expect total("a", "ADD color c{n}") == n - 199 }

    publish(example_shop)
    expect send("a", "REFRESH") == `{"error":"session_too_large"}`
    expect total("a", "BACK") == 57
    dropped = List.filled_by(57, n => "color c{200 + n}").join(", ")
    expect summary("a", "REFRESH") == "4 [], dropped [{dropped}]"
    expect send("a", "BACK") == `{"error":"no_such_choice"}`

    publish(paint_shop())
    expect total("a", "REFRESH") == 300
    expect total("a", "BACK") == 56
  })
}
