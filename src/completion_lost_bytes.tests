// Completions whose listed bytes the disk has lost, or won't say that it has.
import server/scenarios { send_sigterm, set_disk_fault, start, stored_rows }
import ./backups { copy_store, replace_store }
import ./scene {
  Greeting, content, deny_piece, expect_lost, expect_refused, finish, keep_of_piece, open_session,
  owner, piece_with, remove_piece, send_greeting, send_part, send_slice, stall_piece, store_file,
  uploader, with_server, write_piece,
}

with scenarios

test "a part whose piece is removed while the server runs can only be left out" {
  with_server(() => {
    Greeting { olga, id, listing, world } = send_greeting()
    keep_of_piece(world, "world", none)
    expect_lost(finish(olga, id, listing), 2)
    expect olga.get("/sessions/{id}/parts").int_at("items.size") == 2
    expect finish(olga, id, listing[..1]).status() == 201 and content(olga, id) == "hello, "
  })
}

test "a part whose piece is cut short is refused until it's sent again, even after a restart" {
  with_server(() => {
    Greeting { olga, id, listing, world } = send_greeting()
    keep_of_piece(world, "world", 2)
    expect_lost(finish(olga, id, listing), 2)
    send_sigterm()
    start([])
    expect_lost(finish(olga, id, listing), 2)

    again = (2, send_part(olga, id, 2, "world"))
    expect_refused(finish(olga, id, listing), 409, "part_replaced")
    expect finish(olga, id, [listing[0], again]).status() == 201
    expect content(olga, id) == "hello, world"
  })
}

test "a piece that was missing at the start counts as soon as it's put back" {
  with_server(() => {
    Greeting { olga, id, listing, world } = send_greeting()
    send_sigterm()
    keep_of_piece(world, "world", none)
    start([])
    expect_lost(finish(olga, id, listing), 2)
    keep_of_piece(world, "world", 5)
    expect finish(olga, id, listing).status() == 201 and content(olga, id) == "hello, world"
  })
}

test "a slice needs only the bytes that it borrowed" {
  with_server(() => {
    olga = owner()
    source = store_file(olga, ["hello, ", "world"])
    (shorter, longer) = (open_session(olga), open_session(olga))
    nine = send_slice(olga, shorter, 1, source, 0, 9).text_at("attempt")
    ten = send_slice(olga, longer, 1, source, 0, 10).text_at("attempt")
    keep_of_piece(piece_with("world"), "world", 2)
    expect finish(olga, shorter, [(1, nine)]).status() == 201
    expect content(olga, shorter) == "hello, wo"
    expect_lost(finish(olga, longer, [(1, ten)]), 1)
  })
}

test "a repeated completion gets its first reply, though a piece has been lost since" {
  with_server(() => {
    Greeting { olga, id, listing, world } = send_greeting()
    keyed = olga.with_header("idempotency-key", "k")
    first = finish(keyed, id, listing)
    keep_of_piece(world, "world", none)
    repeat = finish(keyed, id, listing)
    expect first.status() == 201 and repeat.status() == 201 and repeat.body == first.body

    unkeyed = finish(olga, id, listing)
    expect_refused(unkeyed, 409, "already_completed")
  })
}

// The file's letters are all different, so a slice has lost a byte just if it has a lost letter.
test "however much of a piece is left, each slice is completed just if its own bytes are" {
  with_server(() => {
    olga = owner()
    (whole, source) = ("abcdef", store_file(olga, ["ab", "cde", "f"]))
    body = each("ab", "cde", "f")
    piece = piece_with(body)
    for kept in [none] + List.filled_by(body.size + 1, size => some(size)) {
      keep_of_piece(piece, body, kept)
      for from in 0..whole.size {
        for upto in from..=whole.size {
          id = open_session(olga)
          attempt = send_slice(olga, id, 7, source, from, upto - from).text_at("attempt")
          reply = finish(olga, id, [(7, attempt), (7, attempt)])
          if whole[from..upto].bytes.any(letter => body[(kept else 0)..].has(letter)) {
            expect_lost(reply, 7)
          } else {
            expect reply.status() == 201 and content(olga, id) == whole[from..upto].repeat(2)
          }
        }
      }
    }
  })
}

test "a folder in a piece's place holds none of its bytes" {
  with_server(() => {
    Greeting { olga, id, listing, world } = send_greeting()
    keep_of_piece(world, "world", none)
    write_piece("{world}/world", "world")
    expect_lost(finish(olga, id, listing), 2)
  })
}

test "if the disk won't say what it has of a listed piece, nothing is completed or called lost" {
  with_server(() => {
    bo = uploader("bo")
    Greeting { olga, id, listing, world } = send_greeting()
    if each(true, false) { deny_piece(world) } else { stall_piece(world) }

    before = stored_rows()
    keyed = olga.with_header("idempotency-key", "k")
    expect finish(keyed, id, listing).status() >= 500 and stored_rows() == before

    // It doesn't matter to anyone else's request, or to a list that doesn't need that piece.
    expect finish(bo, id, listing).status() == 404
    expect_refused(finish(olga, id, [(2, "stale")]), 409, "part_replaced")
    first = finish(keyed, id, listing[..1])
    expect first.status() == 201 and content(olga, id) == "hello, "
    set_disk_fault(:ok, optional: true)
  })
}

test "a repeated completion gets its first reply, though the disk won't say what it has" {
  with_server(() => {
    Greeting { olga, id, listing, world } = send_greeting()
    keyed = olga.with_header("idempotency-key", "k")
    first = finish(keyed, id, listing)
    deny_piece(world)
    expect first.status() == 201 and finish(keyed, id, listing).body == first.body
  })
}

test "completion is refused for a part whose bytes an older backup's store has outlived" {
  with_server(() => {
    olga = owner()
    id = open_session(olga)
    listing = [(1, send_part(olga, id, 1, "abc"))]
    backup = copy_store()
    expect olga.delete("/sessions/{id}").status() == 204
    send_sigterm()
    replace_store(backup)
    start([])
    expect_lost(finish(olga, id, listing), 1)
  })
}

test "whichever piece a start lacks, a session is completed just if it can be downloaded" {
  with_server(() => {
    olga = owner()
    (source, id) = (store_file(olga, ["a", "b", "c"]), open_session(olga))
    sliced = (1, send_slice(olga, id, 1, source, 0, 2).text_at("attempt"))
    var listing: List<(Int, Text)> = [sliced, (2, send_part(olga, id, 2, "d"))]
    _ = send_part(olga, id, 3, "e")
    send_sigterm()

    // A piece's bytes, and the listed part that needs them, or 0.
    (gone, number) = each(("a", 1), ("b", 1), ("c", 0), ("d", 2), ("e", 0))
    remove_piece(piece_with(gone))
    start([])
    if number > 0 {
      expect_lost(finish(olga, id, listing), number)
      listing[number - 1] = (number, send_part(olga, id, number, ["ab", "d"][number - 1]))
    }

    expect finish(olga, id, listing).status() == 201 and content(olga, id) == "abd"
  })
}
