// Compares every reply of the whole server with that of plain_server.tests, on random shops.
import json
import random
import server/scenarios
import ./catalog
import ./plain_server
import ./samples { shop }
import ./scenes { publish, send, with_server }

with scenarios

// A session of the plain server, and which of the files it's on.
data PlainClient { edition: Int, session: plain_server.Session }

test "two clients get the plain server's replies, while the file changes" (seed: u64) {
  var rng = random.new(seed)
  with_server(() => {
    var clients: List<PlainClient?> = [none, none], edition = 0, source: Text = shop
    for _ in 0..5 {
      newest = plain_server.random_shop(edit rng)
      if json.encode(newest) != source { edition += 1 }
      source = json.encode(newest)
      publish(source)

      for _ in 0..40 {
        who = rng.below(2)
        request = if clients[who] is none { :open } else { plain_server.random_request(edit rng) }
        if request is :open {
          session = plain_server.Session { shop: newest, snapshot: catalog.version_of(source) }
          clients[who] = PlainClient { edition, session }
        }

        edit client = clients[who] else panic("each client begins with OPEN")
        expected = if edition - client.edition >= 3 and request is not :blank(_) {
          plain_server.refusal("expired")
        } else {
          if request is :refresh {
            client.edition = edition
            client.session.shop = newest
            client.session.snapshot = catalog.version_of(source)
          }

          client.session.reply(request)
        }

        expect (request.line(), send("client-{who}", request.line())) == (request.line(), expected)
      }
    }
  })
}

// In the test above, few sessions last long enough to lose a choice and get it back.
test "a client that refreshes at every reload gets the plain server's replies" (seed: u64) {
  var rng = random.new(seed)
  shops = List.filled_by(3, _ => plain_server.random_shop(edit rng))
  with_server(() => {
    _ = send("a", "OPEN")
    var session = plain_server.Session { shop: shops[0], snapshot: "" }
    for _ in 0..8 {
      session.shop = shops[rng.below(shops.size)]
      source = json.encode(session.shop)
      session.snapshot = catalog.version_of(source)
      publish(source)

      // Going back comes first, before other steps bury the ones that were moved.
      first: List<plain_server.Request> = [:refresh, :back, :restore("mine"), :counts(none)]
      for request in first + List.filled_by(15, _ => plain_server.random_request(edit rng)) {
        if request is :open { continue }
        expect (request.line(), send("a", request.line()))
          == (request.line(), session.reply(request))
      }
    }
  })
}

test "a client at the limit on filters gets the plain server's replies" (seed: u64) {
  set_time_limit(120s)
  var rng = random.new(seed)
  (crowded, filters) = plain_server.shop_near_the_limit(edit rng)
  source = json.encode(crowded)
  var session = plain_server.Session {
    shop: crowded,
    snapshot: catalog.version_of(source),
    filters,
  }

  session.earlier = List.filled_by(filters.size, n => copy filters[..n])
  with_server(() => {
    publish(source)
    _ = send("a", "OPEN")
    for filter in filters { _ = send("a", "ADD {filter.facet} {filter.value}") }

    for step in 0..6 {
      request = if step == 0 {
        :add(plain_server.Filter { facet: "price", value: "0-2" })
      } else {
        plain_server.random_request(edit rng)
      }

      if request is :open { continue }  // That would leave the limit far behind.
      expect send("a", request.line()) == session.reply(request)
      expect send("a", "COUNTS") == session.reply(:counts(none))
    }
  })
}
