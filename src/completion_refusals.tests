// Which refusal a completion gets, when there are several reasons for one.
import runtime
import server/scenarios { TestClient, stored_rows, wait }
import ./scene {
  Farewell, Greeting, deny_piece, each_hash, expect_lost, expect_refused, finish, goodbye_world,
  hash_of, hello_world, keep_of_piece, member, open_session, piece_with, send_farewell,
  send_greeting, send_part, send_slice, set_free_bytes, store_file, uploader, with_server,
  wrong_hash,
}

with scenarios

test "the session comes before a full memory, that before not_yours, and that before the list" {
  with_server(() => {
    (ann, bo) = (uploader("ann"), uploader("bo"))
    (id, bos_file) = (open_session(ann), store_file(bo, ["bo's"]))
    listing = [(1, send_part(ann, id, 1, "hello"))]
    stale: List<(Int, Text)> = [(1, "stale")]
    hash = each_hash(wrong_hash)
    last_used_at = ann.get("/sessions/{id}").text_at("last_used_at")
    wait(1m)

    expect_refused(finish(ann, id, stale, hash, replaces: bos_file), 403, "not_yours")
    expect_refused(finish(ann, id, stale, hash, replaces: "nothing"), 409, "part_replaced")

    runtime.simulate_memory_shortage(true)
    expect_refused(finish(ann, id, stale, hash, replaces: bos_file), 507, "memory")
    expect_refused(finish(ann, id, stale, hash, replaces: "nothing"), 507, "memory")
    expect finish(bo, id, listing, hash).status() == 404
    expect_refused(finish(ann, id, listing, hash_of("hello")), 507, "memory")
    expect ann.get("/sessions/{id}").text_at("last_used_at") == last_used_at
  })
}

test "a repeat gets its first reply, though the memory has filled" {
  with_server(() => {
    ann = uploader("ann")
    id = open_session(ann)
    (listing, hash) = ([(1, send_part(ann, id, 1, "hello"))], each_hash(hash_of("hello")))
    keyed = ann.with_header("idempotency-key", "k")
    first = finish(keyed, id, listing, hash)

    runtime.simulate_memory_shortage(true)
    repeat = finish(keyed, id, listing, hash)
    expect first.status() == 201 and repeat.status() == 201 and repeat.body == first.body
    expect_refused(finish(ann, id, listing, hash), 409, "already_completed")
  })
}

test "if the disk won't say what it has, only a completion with a hash is refused for anything else" {
  with_server(() => {
    bo = uploader("bo")
    Farewell { ann, id, listing, .. } = send_farewell()
    (bos_file, hash) = (store_file(bo, ["bo's"]), goodbye_world)
    stale: List<(Int, Text)> = [listing[0], (2, "stale")]
    deny_piece(piece_with("goodbye, "))
    expect finish(ann, id, stale).status() == 500
    expect finish(ann, id, listing, replaces: "nothing").status() == 500

    expect_refused(finish(ann, id, stale, hash), 409, "part_replaced")
    expect_refused(finish(ann, id, listing, hash, "nothing"), 409, "nothing_to_replace")
    expect finish(ann, id, listing, hash, bos_file).status() == 500

    runtime.simulate_memory_shortage(true)
    expect finish(ann, id, listing).status() == 500
    expect_refused(finish(ann, id, stale, hash), 507, "memory")
  })
}

// Reading would count as use, and so would change the session's row.
test "the other refusals come first, just as they are without a hash, and change nothing" {
  with_server(() => {
    bo = uploader("bo")
    Greeting { olga, id, listing, world } = send_greeting()
    keyed = olga.with_header("idempotency-key", "k")
    _ = open_session(keyed)
    three = store_file(olga, ["a", "b", "c"])
    wide = (3, send_slice(olga, id, 3, three, 0, 3).text_at("attempt"))
    keep_of_piece(world, "world", 2)
    wait(1m)

    before = stored_rows("sessions")
    cases: List<(TestClient, List<(Int, Text)>, Int)> = [
      (bo, [listing[0]], 404),
      (keyed, [listing[0]], 409),
      (olga, [listing[0], (9, "never sent")], 409),
      (olga, [(1, "stale")], 409),
      (olga, [(1, "stale"), listing[1]], 409),
      (olga, List.filled(6_667, wide), 422),
    ]
    for (client, listed, status) in cases {
      reply = finish(client, id, listed, hello_world)
      expect reply.status() == status and reply.body == finish(client, id, listed).body
    }

    set_free_bytes(0)
    expect finish(olga, id, listing[..1], hello_world).status() == 507
    expect stored_rows("sessions") == before
  })
}

test "the refusals of the caller, the session and the list come before nothing_to_replace" {
  with_server(() => {
    Farewell { ann, source, id, listing } = send_farewell()
    hash = each_hash(wrong_hash)
    expect finish(member("rita", "reader"), id, listing, hash, "nothing").status() == 403
    expect finish(uploader("bo"), id, listing, hash, "nothing").status() == 404
    expect_refused(finish(ann, source, listing, hash, "nothing"), 409, "already_completed")
    expect_refused(finish(ann, id, [(3, "never sent")], hash, "nothing"), 409, "part_missing")
    expect_refused(finish(ann, id, [(1, "stale")], hash, "nothing"), 409, "part_replaced")
    keep_of_piece(piece_with("world"), "world", none)
    expect_lost(finish(ann, id, listing, hash, "nothing"), 2)
  })
}
