import ./catalog_file { Label }
import ./protocol { Reply }
import ./samples { loaded, outfitter, shop_with }
import ./session { Session }

fn session_with(source: Str, filters: [Text]) -> Session {
  var session = Session(loaded(source))
  for filter in filters {
    :change(change) = protocol.parse("ADD {filter}") else panic("ADD is a change")
    session.apply(change)
  }

  session
}

fn reply_to(line: Str) -> Reply {
  :query(query) = protocol.parse(line) else panic("the line should be a query")
  :to_query(query)
}

// Building a reply takes up to three copies of its JSON.
fn expect_enough(session: Session, reply: Reply) {
  expect session.memory_to_answer(reply) >= 3 * session.answer(reply).size
}

test "enough is reserved for each reply, with long names and the largest price" (sizes: [u8; 3]) {
  name = "n".repeat(40 * Int(sizes[0]))
  category = "c".repeat(Int(sizes[1]) + 245)
  color = "r".repeat(Int(sizes[2]) + 1)
  variant = `"price": 9223372036854775807, "color": "` + color + `"`
  source = shop_with([("hat", "hats", `"price": 1`), (name, category, variant)])
  var filters: List<Text> = ["category {category}", "color {color}"]
  if each(false, true) { filters.push("price 0-9") }  // Then nothing matches.

  line = each("STATUS", "FACETS", "COUNTS", "COUNTS color", "PAGE name 1 1", "PAGE name 1 1000")
  expect_enough(session_with(source, filters), reply_to(line))
}

test "enough is reserved for a page with a name that JSON has to escape" {
  source = shop_with([(`\u0001`.repeat(2000), "hats", `"price": 1`)])
  expect_enough(session_with(source, []), reply_to("PAGE name 1 1000"))
}

test "enough is reserved for the longest name of a facet" {
  facet = "f".repeat(32)
  session = session_with(outfitter.replace("feature", facet), ["{facet} hooded", "size S"])
  expect_enough(session, reply_to(each("STATUS", "FACETS", "COUNTS", "COUNTS {facet}")))
}

test "enough is reserved for the filters that REFRESH dropped" {
  brand = "b".repeat(500)
  var filters: List<Text> = ["brand {brand}"]
  if each(false, true) { filters.push("color red") }

  var session = session_with(outfitter.replace("Acme", brand), filters)
  reply = Reply.to_refresh(session.move_to(loaded(outfitter)))
  expect session.answer(reply).contains(brand)
  expect_enough(session, reply)
}

type Repeats = Int where 1 <= it <= 120

// Any of the texts may be the long one, and may be made of any character that the file allows.
test "enough is reserved, whatever characters the texts have" (drawn: Char, repeats: [Repeats; 4]) {
  letter = each("{drawn}", "\"", "\\", "\n", "{Char(1)}")
  (id, name, sku) =
    (letter.repeat(repeats[0] * 4), letter.repeat(repeats[1] * 4), letter.repeat(repeats[2] * 4))
  color = (Label.of(letter) else "\"").repeat(repeats[3])
  source = """
    \{"price_bands": [9], "products": [\{
      "id": {json.quote(id)}, "name": {json.quote(name)}, "category": "hats", "variants": [
        \{"sku": {json.quote(sku)}, "price": 1, "color": {json.quote(color)}},
        \{"sku": "{"s".repeat(sku.size + 1)}", "price": 2}]}]}
    """
  var filters: List<Text> = ["color {color}"]
  if each(false, true) { filters.push("price 9+") }  // Then nothing matches.

  session = session_with(source, filters)
  expect_enough(session, :to_refresh([NamedChoice { facet: "size", value: color }]))
  for line in ["STATUS", "COUNTS color", "PAGE name 1 1"] { expect_enough(session, reply_to(line)) }
}
