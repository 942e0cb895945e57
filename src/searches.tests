// Searches on the whole server. session.tests has more, on a session by itself.
import tasks
import server/scenarios
import ./samples { outfitter, paint_shop, red_boots }
import ./scenes { facets, panel, publish, send, total, usual_facets, with_server }

with scenarios

test "a catalog may have nulls, a repeated SKU and a product with no variants" {
  source = """
    \{"price_bands": [1, 2], "products": [
      \{"id": "a", "name": "Cap", "category": "hats", "attributes": null,
       "variants": [\{"sku": "x", "price": 0, "color": null, "size": null, "attributes": null}]},
      \{"id": "b", "name": "Beret", "category": "hats",
       "variants": [\{"sku": "x", "price": 2, "color": "red"}]},
      \{"id": "c", "name": "Scarf", "category": "scarves", "variants": []}]}
    """
  with_server(source, () => {
    expect total("a", "OPEN") == 2
    expect panel("a", "COUNTS") == ["hats 2", "scarves 0", "red 1", "0-0 1", "1-1 0", "2+ 1"]
    expect send("a", "PAGE price 1").ends_with(
      `"products":[{"id":"a","name":"Cap","sku":"x","price":0},`
        + `{"id":"b","name":"Beret","sku":"x","price":2}]}`
    )
    expect send("a", "ADD category scarves").ends_with(
      `"total":0,"filters":[{"facet":"category","value":"scarves"}],`
        + `"try_removing":[{"facet":"category","value":"scarves","total":2}]}`
    )
    expect send("a", "PAGE name 1") == `{"total":0,"page":1,"pages":0,"products":[]}`
  })
}

test "with 256 filters, a choice that can't be added has no count" {
  with_server(() => {
    publish(paint_shop())
    _ = send("a", "OPEN")
    for n in 0..255 { _ = send("a", "ADD color c{n}") }
    expect panel("a", "COUNTS color")
      == List.filled_by(300, n => "c{n} {if n < 255 { 255 } else { 256 }}")

    _ = send("a", "ADD color c255")
    colors = List.filled_by(300, n => if n < 256 { "c{n} 256" } else { "c{n} null" })
    expect panel("a", "COUNTS") == ["c null"] + colors + ["0+ null"]
    full = send("a", "COUNTS")
    expect full.starts_with(`{"total":256,`)
    expect full.contains(`{"facet":"color","value":"c256","count":null,"selected":false}`)
    expect total("a", "ADD color c0") == 256
    expect send("a", "ADD category c") == `{"error":"too_many_filters"}`

    _ = send("a", "SAVE full")
    _ = send("a", "REMOVE color c0")
    with_room = List.filled_by(300, n => "c{n} {if 0 < n < 256 { 255 } else { 256 }}")
    expect panel("a", "COUNTS") == ["c 255"] + with_room + ["0+ 255"]

    _ = send("a", "BACK")
    expect send("a", "COUNTS") == full
    _ = send("a", "CLEAR")
    _ = send("a", "RESTORE full")
    expect send("a", "COUNTS") == full
  })
}

test "FACETS lists the snapshot's facets, for as long as a session is open" {
  with_server(() => {
    publish(outfitter)
    for request in ["FACETS", "ADD brand Acme", "COUNTS hue"] {
      expect send("a", request) == `{"error":"not_open"}`
    }

    expect total("a", "OPEN") == 4
    expect send("a", "FACETS").starts_with(`{"facets":[{"name":"category","match":"any"},{`)
    expect facets("a") == usual_facets + ["brand any", "material any", "feature all"]
    expect send("a", "FACETS x") == `{"error":"bad_arguments"}`
    expect send("a", "ADD hue red") == `{"error":"bad_arguments"}`
    expect send("a", "ADD brand acme") == `{"error":"no_such_choice"}`
    expect send("a", "ADD size XS") == `{"error":"no_such_choice"}`
    expect send("a", "BACK") == `{"error":"no_earlier_step"}`

    for edition in 1..=3 { publish(red_boots(edition)) }
    expect send("a", "FACETS") == `{"error":"expired"}`
    _ = send("a", "OPEN")
    expect facets("a") == usual_facets
  })
}

test "a session can't reach another's history or saved selections" {
  with_server(() => {
    for request in ["OPEN", "ADD color red", "SAVE reds"] { _ = send("a", request) }

    _ = send("b", "OPEN")
    expect send("b", "BACK") == `{"error":"no_earlier_step"}`
    expect send("b", "RESTORE reds") == `{"error":"not_saved"}`
    expect total("b", "SAVE reds") == 4
    expect total("a", "RESTORE reds") == 2
  })
}

test "sessions that search at once don't affect each other" {
  with_server(() => {
    totals = simulate(only: [], () => tasks.map(["red", "black"], color => {
      _ = send(color, "OPEN")
      (total(color, "ADD color {color}"), total(color, "ADD size L"))
    }))

    expect totals == [(2, 1), (1, 0)]
  })
}
