import tasks
import server/scenarios {
  TestClient, becomes_true, power_loss, set_disk_fault, start, stored_rows, wait,
}
import ./scene {
  Farewell, Greeting, content, deny_piece, expect_lost, expect_mismatch, expect_refused, finish,
  goodbye_world, hash_of, hello_world, keep_of_piece, member, open_session, owner, piece_with,
  pieces_on_disk, remove_piece, send_farewell, send_greeting, send_part, send_slice, stall_piece,
  store_file, uploader, with_server, write_piece,
}

with scenarios

test "a file is made just if the listed bytes have the given hash, and then it shows that" {
  with_server(() => {
    Greeting { olga, id, listing, .. } = send_greeting()
    swapped = "f1072dd11a2ffcc1907ab7e8b226128a7e5e3dff7c9168cff2b1ae07a065711a"
    expect_mismatch(finish(olga, id, listing.reversed(), hello_world), swapped, 12)
    expect olga.get("/files").int_at("items.size") == 0

    file = finish(olga, id, listing, hello_world.upper_ascii())
    expect file.status() == 201 and file.text_at("sha256") == hello_world
    for _ in 0..2 {
      expect olga.get("/files/{id}").body == file.body
      expect olga.get("/files").json_at("items") == "[{file.body}]"
      power_loss()
      start([])
    }

    expect not olga.get("/files/{store_file(olga, ["unchecked"])}").contains("sha256")
  })
}

test "a hash that isn't 64 hex digits gets 400" {
  with_server(() => {
    Greeting { olga, id, listing, .. } = send_greeting()
    for hash in [
      "",
      hello_world[..63],
      hello_world[..62],
      "{hello_world}00",
      "{hello_world[..63]}g",
    ] {
      expect finish(olga, id, listing, hash).status() == 400
    }

    parts = "[\{\"number\":1,\"attempt\":\"{listing[0].1}\"}]"
    expect olga.post("/sessions/{id}/complete", "\{\"parts\":{parts},\"sha256\":null}").status()
      == 400
  })
}

test "a slice from the wrong offset is caught, and the right one outlives its source" {
  with_server(() => {
    olga = owner()
    (source, id) = (store_file(olga, ["hello, ", "world"]), open_session(olga))
    first = (1, send_part(olga, id, 1, "goodbye, "))
    wrong = (2, send_slice(olga, id, 2, source, 6, 5).text_at("attempt"))
    expect_mismatch(finish(olga, id, [first, wrong], goodbye_world), hash_of("goodbye,  worl"), 14)

    right = (2, send_slice(olga, id, 2, source, 7, 5).text_at("attempt"))
    expect olga.delete("/files/{source}").status() == 204
    stale = finish(olga, id, [first, wrong], goodbye_world)
    expect_refused(stale, 409, "part_replaced")
    expect finish(olga, id, [first, right], goodbye_world).status() == 201
    expect content(olga, id) == "goodbye, world"
  })
}

test "an empty file has the hash of no bytes, and no pieces to check" {
  with_server(() => {
    olga = owner()
    id = open_session(olga)
    empty = "e3b0c44298fc1c149afbf4c8996fb92427ae41e4649b934ca495991b7852b855"
    expect finish(olga, id, [(1, send_part(olga, id, 1, ""))], empty).text_at("sha256") == empty
    expect olga.get("/admin/files/{id}/check").body == `{"pieces":0,"damaged":[]}`
  })
}

test "a slice of large pieces is hashed from its first byte to its last" {
  with_server(() => {
    olga = owner()
    whole = List.filled_by(120_000, n => n.zero_pad(6)).join("")
    source = store_file(olga, [whole[..400_000], whole[400_000..]])
    for (from, upto) in [
      (0, 1 << 17),
      (1, (1 << 17) + 2),
      (5, whole.size - 1),
      (399_999, 400_001),
    ] {
      id = open_session(olga)
      listed = (1, send_slice(olga, id, 1, source, from, upto - from).text_at("attempt"))
      expect finish(olga, id, [listed, listed], hash_of(whole[from..upto].repeat(2))).status()
        == 201
    }
  })
}

test "it goes by the bytes on the disk, except for a repeat" {
  with_server(() => {
    Greeting { olga, id, listing, world } = send_greeting()
    keyed = olga.with_header("idempotency-key", "k")
    write_piece(world, "wOrld")
    altered = "ef48564ec071629ed79736646bc613dfe4f5f2bcb08a633c169fc26ce5202a5e"
    expect_mismatch(finish(keyed, id, listing, hello_world), altered, 12)
    remove_piece(world)
    expect_lost(finish(keyed, id, listing, hello_world), 2)

    keep_of_piece(world, "world", 5)
    first = finish(keyed, id, listing, hello_world)
    remove_piece(world)
    repeat = finish(keyed, id, listing, hello_world)
    expect first.status() == 201 and repeat.status() == 201 and repeat.body == first.body
    expect_refused(finish(olga, id, listing, hello_world), 409, "already_completed")
  })
}

test "a mismatch changes nothing but the session's last use" {
  with_server(() => {
    Greeting { olga, id, listing, .. } = send_greeting()
    before = (stored_rows("parts"), stored_rows("pieces"))
    wait(1m)
    expect olga.get("/admin/sessions?idle_seconds=30").int_at("items.size") == 1
    expect finish(olga, id, listing[..1], hello_world).status() == 422
    expect olga.get("/admin/sessions?idle_seconds=30").int_at("items.size") == 0
    expect (stored_rows("parts"), stored_rows("pieces")) == before
  })
}

test "a piece that can't be read gets a 5xx, and isn't called lost" {
  with_server(() => {
    Greeting { olga, id, listing, world } = send_greeting()
    deny_piece(world)
    expect finish(olga, id, listing, hello_world).status() == 500
    expect olga.get("/sessions/{id}").int_at("parts") == 2
  })
}

// Asks to complete a session whose second part is "world", and calls `meanwhile` once the first has
// been read and the disk has stalled on that one. The disk answers again when `meanwhile` returns.
fn finish_stalled(
  client: TestClient,
  id: Str,
  listing: [(Int, Text)],
  hash: Str = hello_world,
  replaces: Str? = none,
  meanwhile: concurrent fn(),
) -> scenarios.Reply {
  world = piece_with("world")

  // A slow sync of the session's use leaves time to stall the piece after it's been measured.
  set_disk_fault(:slow(2s))
  (reply, _) = tasks.all(
    () => finish(client, id, listing, hash, replaces),
    () => {
      wait(1s)
      stall_piece(world)
      wait(3s)
      meanwhile()
      set_disk_fault(:ok)
    },
  )

  reply
}

test "a session isn't abandoned while it's being read, and a part can still be replaced" {
  with_server(() => {
    Greeting { olga, id, listing, .. } = send_greeting()
    (number, body) = each((1, "hello, "), (2, "world"))
    reply = finish_stalled(olga.with_timeout(1h), id, listing, () => {
      wait(1m)
      expect olga.post("/admin/sessions/clear", `{"idle_seconds":30}`).int_at("cleared") == 0
      expect olga.with_timeout(1s).put("/sessions/{id}/parts/{number}", body, :text).status() == 200
    })

    expect_refused(reply, 409, "part_replaced")
    expect olga.get("/files").int_at("items.size") == 0
  })
}

test "a session that's dropped while it's being read gets 404, and its pieces are freed" {
  with_server(() => {
    Greeting { olga, id, listing, .. } = send_greeting()
    reply = finish_stalled(olga.with_timeout(1h), id, listing, () => {
      wait(1m)
      expect olga.delete("/sessions/{id}").status() == 204
    })

    expect reply.status() == 404 and becomes_true(1m, () => pieces_on_disk().is_empty())
  })
}

test "a reading stops within ten seconds once it's of no use, though the disk hasn't answered" {
  with_server(() => {
    Greeting { olga, id, listing, .. } = send_greeting()
    (status, code) = each((409, "part_replaced"), (409, "already_completed"), (401, "bad_key"))
    reply = finish_stalled(olga.with_timeout(20s), id, listing, () => {
      match code {
        "part_replaced" => _ = send_part(olga, id, 1, "hello, ")
        "already_completed" => { expect finish(olga, id, listing[..1]).status() == 201 }
        else => { expect olga.post("/logout", "").status() < 300 }
      }

      wait(1m)
    })

    expect_refused(reply, status, code)
  })
}

test "a file that goes during the reading leaves nothing to replace, whatever the hash" {
  with_server(() => {
    Farewell { ann, source, id, listing } = send_farewell()
    parts = ann.get("/sessions/{id}/parts").body
    reply = finish_stalled(ann, id, listing, each(goodbye_world, hello_world), source, () => {
      expect ann.with_header("range", "bytes=0-4").get("/files/{source}/content").body == "hello"
      expect ann.delete("/files/{source}").status() == 204
    })

    expect_refused(reply, 409, "nothing_to_replace")
    expect ann.get("/files").int_at("items.size") == 0
    expect ann.get("/sessions/{id}/parts").body == parts
  })
}

test "a reading stops within ten seconds once it has nothing to replace" {
  with_server(() => {
    Greeting { olga, id, listing, .. } = send_greeting()
    source = store_file(olga, ["yesterday"])
    reply = finish_stalled(olga.with_timeout(20s), id, listing, replaces: source, () => {
      expect content(olga, source) == "yesterday"
      expect olga.delete("/files/{source}").status() == 204
      wait(1m)
    })

    expect_refused(reply, 409, "nothing_to_replace")
  })
}

test "an administrator who is demoted during the reading can't replace someone else's file" {
  with_server(() => {
    (ann, ada) = (uploader("ann"), member("ada", "admin"))
    (source, id) = (store_file(ann, ["yesterday"]), open_session(ada))
    listing = [(1, send_part(ada, id, 1, "hello, ")), (2, send_part(ada, id, 2, "world"))]
    (olga, adas_id) = (owner(), ada.get("/sessions/{id}").text_at("owner"))
    reply = finish_stalled(ada, id, listing, replaces: source, () => {
      expect olga.put("/admin/members/{adas_id}/role", `{"role":"uploader"}`).status() == 204
    })

    expect reply.status() == 403 and content(ann, source) == "yesterday"
  })
}

test "a part that isn't listed can be sent while the others are being read" {
  with_server(() => {
    Greeting { olga, id, listing, .. } = send_greeting()
    reply = finish_stalled(olga, id, listing, () => {
      _ = send_part(olga, id, 3, "not listed")
      wait(30s)
    })

    expect reply.text_at("sha256") == hello_world and content(olga, id) == "hello, world"
  })
}

test "bytes that go during the reading get part_missing, even if they've been read" {
  with_server(() => {
    Greeting { olga, id, listing, .. } = send_greeting()
    (number, body) = each((1, "hello, "), (2, "world"))
    (piece, kept) = (piece_with(body), each(none, some(2)))
    reply = finish_stalled(olga, id, listing, () => keep_of_piece(piece, body, kept))
    expect_lost(reply, number)
  })
}

test "a disk that fails during the reading gets a 5xx" {
  with_server(() => {
    Greeting { olga, id, listing, world } = send_greeting()
    reply = finish_stalled(olga, id, listing, () => deny_piece(world))

    expect reply.status() == 500 and olga.get("/files").int_at("items.size") == 0
  })
}

test "a reading may take up to six hours" {
  set_time_limit(5m)
  with_server(() => {
    Greeting { olga, id, listing, .. } = send_greeting()
    (stall, files) = each((6h - 1m, 1), (6h + 1m, 0))
    reply = finish_stalled(olga.with_timeout(7h), id, listing, () => wait(stall))
    expect if files == 1 { reply.status() == 201 } else { reply.status() >= 500 }
    expect olga.get("/files").int_at("items.size") == files
  })
}

test "a reading stops when its client disconnects" {
  with_server(() => {
    Greeting { olga, id, listing, .. } = send_greeting()
    reply = finish_stalled(olga.with_timeout(15s), id, listing, () => {
      wait(1m)
      expect olga.get("/admin/sessions?idle_seconds=45").int_at("items.size") == 1
    })

    wait(1m)
    expect reply.end is :gave_up and olga.get("/files").int_at("items.size") == 0
  })
}

test "twins under one key both get the same 201" {
  with_server(() => {
    Greeting { olga, id, listing, .. } = send_greeting()
    keyed = olga.with_header("idempotency-key", "k")
    delay = each(0ms, 5ms, 20ms)
    replies = simulate(only: [], () => tasks.map_index(3, at => {
      wait(delay * at)
      finish(keyed, id, listing, hello_world)
    }))

    expect replies.all(reply => reply.status() == 201 and reply.body == replies[0].body)
  })
}

test "of a hashed completion and a new attempt at the same time, just one succeeds" {
  with_server(() => {
    Greeting { olga, id, listing, .. } = send_greeting()
    delay = each(0ms, 10ms, 30ms)
    (completed, replaced) = simulate(only: [], () => {
      tasks.all(
        () => {
          wait(delay)
          finish(olga, id, listing, hello_world)
        },
        () => olga.put("/sessions/{id}/parts/2", "wOrld", :text),
      )
    })

    if completed.status() == 201 {
      expect replaced.status() == 409 and content(olga, id) == "hello, world"
    } else {
      expect_refused(completed, 409, "part_replaced")
      expect replaced.status() == 200
    }
  })
}
