// `simulate` runs each of these many times, with a crash, a power loss, a full disk or a failed
// sync at each write in turn.
import tasks
import server/scenarios { power_loss, start, wait }
import ./scene {
  Farewell, Greeting, column, content, each_hash, finish, goodbye_world, hash_of, open_session,
  owner, pieces_on_disk, send_farewell, send_greeting, send_part, store_file, store_slice,
  with_server,
}

with scenarios

// The pieces' folder has just these, though a start may have set aside the one that's `unneeded`.
fn expect_pieces(needed: [Text], unneeded: Str) {
  var in_place = List<Text>(), set_aside = List<Text>()
  for name, bytes in pieces_on_disk() {
    if name.starts_with("strays/") { set_aside.push(bytes) } else { in_place.push(bytes) }
  }

  expect in_place.sorted() == needed
  expect set_aside.is_empty() or set_aside == [unneeded]
}

test "whatever fails, a part is its old attempt or all of its new one" {
  set_time_limit(5m)
  with_server(() => {
    olga = owner()
    id = open_session(olga)
    earlier = send_part(olga, id, 1, "the earlier attempt")
    reply = simulate(() => {
      sent = olga.put("/sessions/{id}/parts/1", "the later attempt", :text)
      wait(1s)
      sent
    })

    latest = olga.get("/sessions/{id}/parts").text_at("items.0.attempt")
    if reply.end is :status(200) { expect latest == reply.text_at("attempt") }
    expect finish(olga, id, [(1, latest)]).status() == 201
    power_loss()
    start([])
    (kept, unneeded) = if latest == earlier { ("earlier", "later") } else { ("later", "earlier") }
    expect content(olga, id) == "the {kept} attempt"
    expect_pieces(["the {kept} attempt"], "the {unneeded} attempt")
  })
}

test "whatever fails, a completion that's tried again makes one whole file" {
  set_time_limit(5m)
  with_server(() => {
    olga = owner()
    id = open_session(olga)
    listing = [(1, send_part(olga, id, 1, "abc")), (2, send_part(olga, id, 2, "def"))]
    _ = send_part(olga, id, 3, "not listed")
    keyed = olga.with_header("idempotency-key", "k")
    reply = simulate(() => finish(keyed, id, listing))

    if reply.end is :status(201) { expect content(olga, id) == "abcdef" }
    expect finish(keyed, id, listing).status() == 201
    expect content(olga, id) == "abcdef" and olga.get("/files").int_at("items.size") == 1
    expect olga.get("/admin/pieces").int_at("items.size") == 2
  })
}

test "whatever fails, a file has a hash only if that's right, and a retry makes it" {
  set_time_limit(5m)
  with_server(() => {
    Greeting { olga, id, listing, .. } = send_greeting()
    (keyed, hash) = (olga.with_header("idempotency-key", "k"), hash_of("hello, world"))
    (wrong, right) = simulate(() => {
      (finish(olga, id, listing.reversed(), hash), finish(keyed, id, listing, hash))
    })

    expect wrong.end is not :status(200..=299)
    if right.end is :status(201) { expect olga.get("/files/{id}").text_at("sha256") == hash }
    expect finish(keyed, id, listing, hash).text_at("sha256") == hash
    expect content(olga, id) == "hello, world"
  })
}

test "whatever fails, there's just the old file or just the one that replaces it" {
  set_time_limit(5m)
  with_server(() => {
    Farewell { ann, source, id, listing } = send_farewell()
    (keyed, hash) = (ann.with_header("idempotency-key", "k"), each_hash(goodbye_world))
    reply = simulate(() => {
      sent = finish(keyed, id, listing, hash, replaces: source)
      wait(1s)
      sent
    })

    power_loss()
    start([])
    files = column(ann.get("/files"), "id")
    if reply.end is :status(201) { expect files == [id] }
    if files != [id] {
      expect files == [source] and content(ann, source) == "hello, world"
    }

    expect finish(keyed, id, listing, hash, replaces: source).status() == 201
    expect column(ann.get("/files"), "id") == [id] and content(ann, id) == "goodbye, world"
    wait(1s)
    expect_pieces(["goodbye, ", "world"], "hello, ")
  })
}

test "whatever fails as a file is deleted, its borrower stays whole" {
  set_time_limit(5m)
  with_server(() => {
    olga = owner()
    source = store_file(olga, ["abc", "def", "ghi"])
    borrower = store_slice(olga, source, 1, 4)
    (deleted, read) = simulate(() => {
      replies =
        tasks.all(() => olga.delete("/files/{source}"), () => olga.get("/files/{borrower}/content"))
      wait(1s)
      replies
    })

    if read.end is :status(200) { expect read.body == "bcde" }
    power_loss()
    start([])
    expect content(olga, borrower) == "bcde"
    if olga.get("/files/{source}").status() == 200 {
      expect deleted.end is not :status(204) and content(olga, source) == "abcdefghi"
    } else {
      expect_pieces(["abc", "def"], "ghi")
    }
  })
}
