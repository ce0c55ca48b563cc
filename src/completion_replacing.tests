// Completions that replace a file.
import tasks
import server/scenarios { TestClient, becomes_true, kill, start, stored_rows, wait }
import ./scene {
  Farewell, column, content, each_hash, expect_refused, finish, goodbye_world, hash_of, member,
  open_session, owner, pieces_on_disk, send_farewell, send_part, send_slice, store_file,
  store_slice, uploader, with_server, wrong_hash,
}

with scenarios

test "the new file takes the old one's place, and the pieces that only that needed are freed" {
  with_server(() => {
    Farewell { ann, source, id, listing } = send_farewell()
    file = finish(ann, id, listing, each_hash(goodbye_world), replaces: source)
    expect file.status() == 201 and file.text_at("id") == id and file.text_at("name") == "a.bin"
    expect becomes_true(1m, () => pieces_on_disk().values().sorted() == ["goodbye, ", "world"])

    for _ in 0..2 {
      expect ann.get("/files").json_at("items") == "[{file.body}]"
      expect content(ann, id) == "goodbye, world"
      expect ann.get("/files/{source}").status() == 404
      expect ann.get("/files/{source}/content").status() == 404
      expect column(owner().get("/admin/pieces"), "size").sorted() == ["5", "9"]
      kill()
      start([])
    }
  })
}

test "a completion that's refused for its hash or its list deletes nothing" {
  with_server(() => {
    Farewell { ann, source, id, listing } = send_farewell()
    latest = [(1, send_part(ann, id, 1, "goodbye, ")), listing[1]]
    expect_refused(finish(ann, id, latest, wrong_hash, replaces: source), 422, "digest_mismatch")
    expect content(ann, source) == "hello, world"
    expect_refused(finish(ann, id, listing, replaces: source), 409, "part_replaced")
    expect content(ann, source) == "hello, world"

    file = finish(ann, id, latest, goodbye_world, replaces: source)
    expect file.status() == 201 and ann.get("/files/{id}").text_at("sha256") == goodbye_world
    expect ann.get("/files/{source}").status() == 404
  })
}

// Reading would count as use, and so would change the session's row.
test "only a finished file can be replaced, and that's found before any reading" {
  with_server(() => {
    Farewell { ann, id, listing, .. } = send_farewell()
    (other, deleted) = (open_session(ann), store_file(ann, ["deleted"]))
    _ = send_part(ann, other, 1, "other")
    expect ann.delete("/files/{deleted}").status() == 204
    wait(1m)

    before = stored_rows()
    hash = each_hash(wrong_hash)
    names: List<Text> = ["nothing", "", id, other, deleted, "x".repeat(100_000)]
    for replaces in names {
      expect_refused(finish(ann, id, listing, hash, replaces), 409, "nothing_to_replace")
    }

    expect stored_rows() == before
  })
}

test "a `replaces` that isn't text gets 400" {
  with_server(() => {
    Farewell { ann, source, id, listing } = send_farewell()
    parts = "[\{\"number\":1,\"attempt\":\"{listing[0].1}\"}]"
    for value in ["null", "7", "true", "[\"{source}\"]"] {
      body = "\{\"parts\":{parts},\"replaces\":{value}}"
      expect ann.post("/sessions/{id}/complete", body).status() == 400
    }
  })
}

test "only its owner or an administrator replaces a file" {
  with_server(() => {
    Farewell { ann, source, .. } = send_farewell()
    (bo, ada, hash) = (uploader("bo"), member("ada", "admin"), each_hash(hash_of("new")))
    (bos, adas) = (open_session(bo), open_session(ada))
    (bos_part, adas_part) = (send_part(bo, bos, 1, "new"), send_part(ada, adas, 1, "new"))
    wait(1m)

    before = stored_rows()
    expect_refused(finish(bo, bos, [(1, bos_part)], hash, replaces: source), 403, "not_yours")
    expect stored_rows() == before

    adas_id = ada.get("/sessions/{adas}").text_at("owner")
    expect finish(ada, adas, [(1, adas_part)], hash, replaces: source).text_at("owner") == adas_id
    expect column(ann.get("/files"), "id") == [adas]
  })
}

test "a session that borrowed from a replaced file stays whole, and can replace its successor" {
  with_server(() => {
    Farewell { ann, source, id, listing } = send_farewell()
    second = open_session(ann)
    hello = [(1, send_slice(ann, second, 1, source, 0, 5).text_at("attempt"))]
    expect finish(ann, id, listing, replaces: source).status() == 201
    expect_refused(finish(ann, second, hello, replaces: source), 409, "nothing_to_replace")

    expect finish(ann, second, hello, replaces: id).status() == 201
    expect content(ann, second) == "hello" and column(ann.get("/files"), "id") == [second]
    expect column(owner().get("/admin/pieces"), "size") == ["7"]
  })
}

test "a repeat under the same key gets the first reply, though the old file has gone" {
  with_server(() => {
    Farewell { ann, source, id, listing } = send_farewell()
    (keyed, hash) = (ann.with_header("idempotency-key", "k"), each_hash(goodbye_world))
    first = finish(keyed, id, listing, hash, replaces: source)
    repeat = finish(keyed, id, listing, hash, replaces: source)
    expect first.status() == 201 and repeat.status() == 201 and repeat.body == first.body
    expect_refused(finish(ann, id, listing, hash, replaces: source), 409, "already_completed")
  })
}

test "of two sessions that replace a file at once, just one does, and a reader sees one file" {
  with_server(() => {
    Farewell { ann, source, id, listing } = send_farewell()
    rival = open_session(ann)
    hello = [(1, send_slice(ann, rival, 1, source, 0, 5).text_at("attempt"))]
    (hash, delay) = (each_hash(goodbye_world), each(0ms, 10ms, 30ms))
    (first, second, seen) = simulate(only: [], () => {
      tasks.all(
        () => finish(ann, id, listing, hash, replaces: source),
        () => {
          wait(delay)
          finish(ann, rival, hello, replaces: source)
        },
        () => tasks.map_index(4, at => {
          wait(5ms * at)
          column(ann.get("/files"), "id")
        }),
      )
    })

    (winner, loser, refusal) = if first.status() == 201 {
      (id, rival, second)
    } else {
      (rival, id, first)
    }

    expect_refused(refusal, 409, "nothing_to_replace")
    expect column(ann.get("/files"), "id") == [winner]
      and column(ann.get("/sessions"), "id") == [loser]
    expect seen.all(files => files == [source] or files == [winner])
  })
}

test "twins under one key both get the same 201, though one finds the old file gone" {
  with_server(() => {
    Farewell { ann, source, id, listing } = send_farewell()
    keyed = ann.with_header("idempotency-key", "k")
    (hash, delay) = (each_hash(goodbye_world), each(0ms, 10ms))
    replies = simulate(only: [], () => tasks.map_index(2, at => {
      wait(delay * at)
      finish(keyed, id, listing, hash, replaces: source)
    }))

    expect replies.all(reply => reply.status() == 201 and reply.body == replies[0].body)
  })
}

// Makes a file of 20,000 extents, from one of 10,000 bytes that has as many.
fn store_widest(client: TestClient, source: Str) -> Text {
  id = open_session(client)
  listed = (1, send_slice(client, id, 1, source, 0, 10_000).text_at("attempt"))
  expect finish(client, id, [listed, listed]).status() == 201
  id
}

test "an uploader who has a million extents can complete a session by replacing a large file" {
  set_time_limit(5m)
  with_server(() => {
    Farewell { ann, id, listing, .. } = send_farewell()
    source = open_session(ann)
    byte = (1, send_part(ann, source, 1, "x"))
    expect finish(ann, source, List.filled(10_000, byte)).status() == 201
    widest = List.filled_by(49, _ => store_widest(ann, source))
    _ = store_slice(ann, source, 0, 9_996)  // She began with four.
    expect send_slice(ann, id, 3, source, 0, 1).status() == 409

    (long, hash) = (List.filled(10_000, listing[0]), each_hash(hash_of("goodbye, ".repeat(10_000))))
    refused = finish(ann, id, long, hash)
    expect refused.status() == 409 and refused.contains("too many extents")
    expect_refused(finish(ann, id, long, hash, "nothing"), 409, "nothing_to_replace")
    expect finish(ann, id, long, hash, replaces: widest[0]).status() == 201
  })
}
