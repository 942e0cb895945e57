import ./samples { shop }

fn open_shop() -> Session { Session(Frozen.of(catalog.parse(shop))) }

fn Session.send(edit self, line: Str) -> Text {
  :command(command) = protocol.parse(line) else panic("the session is already open")
  @run(command)
}

// Returns one field of the reply, as JSON.
fn Session.ask(edit self, line: Str, field: Str) -> Text {
  json.parse(@send(line)).at(field).json()
}

test "another facet narrows the search, and another choice in a facet widens it" {
  var session = open_shop()
  expect session.ask("ADD color red", "total") == "2"
  expect session.ask("ADD size L", "total") == "1"
  expect session.ask("ADD color navy blue", "total") == "2"
  expect session.ask("REMOVE size L", "filters")
    == `[{"facet":"color","value":"red"},{"facet":"color","value":"navy blue"}]`
  expect session.ask("CLEAR", "total") == "4"
}

test "the price has to be that of the same variant too" {
  var session = open_shop()
  expect session.ask("ADD price 2000-4999", "total") == "2"
  expect session.ask("ADD color red", "total") == "0"
}

test "a repeated or refused filter changes nothing" {
  var session = open_shop()
  before = session.send("ADD color red")
  expect session.send("ADD color red") == before
  expect session.send("ADD color green") fails Refusal.no_such_choice
  expect session.send("REMOVE color black") fails Refusal.not_selected
  expect session.send("STATUS") == before
}
