import server/scenarios { Reply, TestClient, send_sigterm, start }
import ./scene {
  content, finish, keep_of_piece, open_session, owner, piece_with, send_part, send_slice,
  store_file, with_server,
}

with scenarios

// Olga's session, whose parts 1 and 2 are "hello, " and "world". `world` is the second's piece.
data Greeting { olga: TestClient, id: Text, listing: List<(Int, Text)>, world: Text }

fn send_greeting() -> Greeting {
  olga = owner()
  id = open_session(olga)
  listing = [(1, send_part(olga, id, 1, "hello, ")), (2, send_part(olga, id, 2, "world"))]
  Greeting { olga, id, listing, world: piece_with("world") }
}

fn expect_lost(reply: Reply, number: Int) {
  expect reply.status() == 409 and reply.text_at("error") == "part_missing"
  expect reply.text_at("message").starts_with("part {number} ")
}

test "a part whose piece is removed while the server runs can only be left out" {
  with_server(() => {
    Greeting { olga, id, listing, world } = send_greeting()
    keep_of_piece(world, "world", none)
    expect_lost(finish(olga, id, listing), 2)
    expect olga.get("/sessions/{id}/parts").int_at("items.size") == 2
    expect finish(olga, id, listing[..1]).status() == 201 and content(olga, id) == "hello, "
  })
}

test "a part whose piece is cut short is refused until it's sent again, even after a restart" {
  with_server(() => {
    Greeting { olga, id, listing, world } = send_greeting()
    keep_of_piece(world, "world", 2)
    expect_lost(finish(olga, id, listing), 2)
    send_sigterm()
    start([])
    expect_lost(finish(olga, id, listing), 2)

    again = (2, send_part(olga, id, 2, "world"))
    expect finish(olga, id, listing).text_at("error") == "part_replaced"
    expect finish(olga, id, [listing[0], again]).status() == 201
    expect content(olga, id) == "hello, world"
  })
}

test "a piece that was missing at the start counts as soon as it's put back" {
  with_server(() => {
    Greeting { olga, id, listing, world } = send_greeting()
    send_sigterm()
    keep_of_piece(world, "world", none)
    start([])
    expect_lost(finish(olga, id, listing), 2)
    keep_of_piece(world, "world", 5)
    expect finish(olga, id, listing).status() == 201 and content(olga, id) == "hello, world"
  })
}

test "a slice needs only the bytes that it borrowed" {
  with_server(() => {
    olga = owner()
    source = store_file(olga, ["hello, ", "world"])
    (shorter, longer) = (open_session(olga), open_session(olga))
    nine = send_slice(olga, shorter, 1, source, 0, 9).text_at("attempt")
    ten = send_slice(olga, longer, 1, source, 0, 10).text_at("attempt")
    keep_of_piece(piece_with("world"), "world", 2)
    expect finish(olga, shorter, [(1, nine)]).status() == 201
    expect content(olga, shorter) == "hello, wo"
    expect_lost(finish(olga, longer, [(1, ten)]), 1)
  })
}

test "a repeated completion gets its first reply, though a piece has been lost since" {
  with_server(() => {
    Greeting { olga, id, listing, world } = send_greeting()
    keyed = olga.with_header("idempotency-key", "k")
    first = finish(keyed, id, listing)
    keep_of_piece(world, "world", none)
    repeat = finish(keyed, id, listing)
    expect first.status() == 201 and repeat.status() == 201 and repeat.body == first.body

    unkeyed = finish(olga, id, listing)
    expect unkeyed.status() == 409 and unkeyed.text_at("error") == "already_completed"
  })
}
