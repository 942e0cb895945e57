// Reloading, on the whole server.
import json
import server/scenarios { checkpoint, remove_file, send_sigterm, start, wait, write_file }
import ./samples { outfitter, red_boots, shop, with_other_facets }
import ./scenes { facets, publish, send, total, usual_facets, with_server }

with scenarios

test "a session keeps its snapshot when the file changes, until it opens another" {
  with_server(() => {
    _ = send("a", "OPEN")
    _ = send("a", "ADD color red")
    requests = "STATUS\nCOUNTS\nPAGE price 1"
    before = send("a", requests)

    write_file("catalog.json", red_boots(1))
    wait(10s)
    expect send("a", requests) == before

    expect send("a", "OPEN").contains(catalog.version_of(red_boots(1)))
    expect total("a", "ADD color red") == 3
  })
}

test "clients that search during a reload each see one whole snapshot" {
  with_server(() => {
    (replies, _) = simulate(
      only: [],
      () => tasks.all(
        () => tasks.map_index(3, i => {
          version = json.parse(send("client-{i}", "OPEN")).at("snapshot").text()
          (copy version, total("client-{i}", "ADD color red"))
        }),
        () => publish(red_boots(1)),
      ),
    )

    allowed = [(catalog.version_of(shop), 2), (catalog.version_of(red_boots(1)), 3)]
    expect replies.all(reply => allowed.has(reply))
  })
}

test "a reload may change the facets without touching an open session" {
  with_server(() => {
    publish(outfitter)
    for request in ["OPEN", "ADD feature waterproof"] { _ = send("a", request) }

    publish(with_other_facets())
    for request in ["OPEN", "ADD feature waterproof"] { _ = send("b", request) }

    expect total("a", "ADD feature hooded") == 1
    expect total("b", "ADD feature hooded") == 2
    expect total("a", "ADD material wool") == 1
    expect send("b", "ADD material wool") == `{"error":"bad_arguments"}`
    expect facets("a") == usual_facets + ["brand any", "material any", "feature all"]
    expect facets("b") == usual_facets + ["brand any", "feature any"]
  })
}

test "a bad or missing file leaves the last good snapshot in use, until it's mended" {
  with_server(() => {
    opened = send("a", "OPEN")
    if each(true, false) { publish(shop[..100]) } else { remove_file("catalog.json") }
    wait(10s)
    expect send("a", "OPEN") == opened

    publish(red_boots(1))
    expect send("a", "OPEN").contains(catalog.version_of(red_boots(1)))
  })
}

test "a fault in the facets stops a start, and leaves the last good catalog in place on a reload" {
  brand = `{"name":"brand"}`
  sizes = `"size":["XS","S","M"]`
  thirty_more = List.filled_by(30, n => `,{"name":"f` + "{n}" + `"}`).join("")
  (before, after, logged): (Text, Text, Text) = each(
    (brand, brand + `,{"name":"color"}`, "facets[1].name"),
    (brand, brand + `,{"name":"Brand"}`, "facets[1].name"),
    (brand, brand + "," + brand, "facets[1].name"),
    (`"all"`, `"none"`, "facets[2].match"),
    (brand, brand + thirty_more, "at most 32 facets"),
    (`"id":"mug"`, `"id":"mug","attributes":{"fit":"slim"}`, "names fit"),
    (`"id":"mug"`, `"id":"mug","attributes":{"color":"red"}`, "products[3].attributes"),
    (`"Acme"`, `""`, "products[0].attributes.brand"),
    (`"Acme"`, "7", "products[0].attributes.brand"),
    (
      `["wool","nylon"]`,
      json.encode(List.filled_by(51, n => "m{n}")),
      "products[1].attributes.material",
    ),
    (sizes, `"price":[]`, "names price"),
    (sizes, `"fit":[]`, "names fit"),
    (sizes, `"size":["S","S"]`, "choice_order.size[1]"),
  )
  with_server(() => {
    publish(outfitter)
    opened = send("a", "OPEN")
    reloaded = checkpoint()
    publish(outfitter.replace(before, after))
    expect reloaded.was_logged(logged)
    expect send("a", "OPEN") == opened

    send_sigterm()
    started = checkpoint()
    start([])
    expect started.exit_codes() == [2]
    expect started.was_logged(logged)
  })
}
