import tasks
import server/scenarios {
  Reply, TestClient, becomes_true, checkpoint, send_sigterm, set_disk_fault, stored_rows, wait,
}
import ./scene {
  content, deny_piece, finish, member, open_session, owner, piece_with, pieces_on_disk,
  remove_piece, send_part, stall_piece, store_file, store_slice, uploader, with_server, write_piece,
}

with scenarios

fn check(client: TestClient, file: Str) -> Reply { client.get("/admin/files/{file}/check") }

fn report(pieces: Int, damaged: [(Text, Str)]) -> Text {
  items = damaged.map(((piece, condition)) => {
    json.object().put("piece", piece).put("condition", condition).finish()
  })

  "\{\"pieces\":{pieces},\"damaged\":[{items.join(",")}]}"
}

test "a check lists each damaged piece once, in the order that the file first uses them" {
  with_server(() => {
    (ann, admin) = (uploader("ann"), member("ada", "admin"))
    id = open_session(ann)
    first = (1, send_part(ann, id, 1, "hello, "))
    second = (2, send_part(ann, id, 2, "world"))
    expect check(admin, id).status() == 404
    expect finish(ann, id, [second, first, second]).status() == 201
    borrower = store_slice(ann, id, 0, 1)
    expect check(admin, id).body == `{"pieces":2,"damaged":[]}` and check(ann, id).status() == 403

    (hello, world) = (piece_with("hello, "), piece_with("world"))
    remove_piece(hello)
    for altered in ["wOrld", "wo", "world!", ""] {
      write_piece(world, altered)
      before = (stored_rows(), pieces_on_disk())
      expect check(admin, id).body == report(2, [(world, "altered"), (hello, "missing")])
      expect check(admin, borrower).body == report(1, [(world, "altered")])
      expect (stored_rows(), pieces_on_disk()) == before
    }

    write_piece(world, "world")
    write_piece("{hello}/hello", "hello, ")
    expect check(admin, id).body == report(2, [(hello, "missing")])
    expect check(admin, store_file(ann, [""])).body == `{"pieces":0,"damaged":[]}`
  })
}

test "a check finds one changed byte anywhere in a large piece" {
  with_server(() => {
    olga = owner()
    body = "a".repeat(each(1 << 18, 600_000))
    (file, piece) = (store_file(olga, [body]), piece_with(body))
    expect check(olga, file).body == report(1, [])
    for at in [0, (1 << 17) - 1, 1 << 17, body.size - 1] {
      write_piece(piece, "{body[..at]}b{body[at + 1..]}")
      expect check(olga, file).body == report(1, [(piece, "altered")])
    }
  })
}

test "a piece that can't be read gets a 5xx, and isn't called damaged" {
  with_server(() => {
    olga = owner()
    file = store_file(olga, ["hello, ", "world"])
    world = piece_with("world")
    deny_piece(world)
    expect check(olga, file).status() == 500
  })
}

test "a file that's deleted during its check gets 404, and others are served meanwhile" {
  with_server(() => {
    olga = owner()
    (file, other) = (store_file(olga, ["hello, ", "world"]), store_file(olga, ["other"]))
    (hello, world) = (piece_with("hello, "), piece_with("world"))

    // A borrower keeps the stalled piece, since removing that would stall too.
    _ = store_slice(olga, file, 0, 1)
    stall_piece(hello)
    (checked, _) = tasks.all(
      () => check(olga, file),
      () => {
        wait(10s)
        expect content(olga, other) == "other" and olga.delete("/files/{file}").status() == 204
        expect becomes_true(10s, () => not pieces_on_disk().has(world))
        if each(true, false) { deny_piece(hello) }

        set_disk_fault(:ok)
      },
    )

    expect checked.status() == 404
  })
}

test "however a check and a deletion overlap, no freed piece is reported" {
  with_server(() => {
    olga = owner()
    file = store_file(olga, ["a", "b", "c", "d"])
    delay = each(0ms, 2ms, 10ms)
    (checked, _) = simulate(only: [], () => {
      tasks.all(
        () => {
          wait(delay)
          check(olga, file)
        },
        () => olga.delete("/files/{file}"),
      )
    })

    expect checked.status() == 404 or checked.body == report(4, [])
  })
}

test "a check may take up to six hours" {
  set_time_limit(5m)
  with_server(() => {
    olga = owner()
    file = store_file(olga, ["world"])
    (stall, status) = each((6h - 1m, 200), (6h + 1m, 504))
    stall_piece(piece_with("world"))
    (checked, _) = tasks.all(
      () => check(olga.with_timeout(7h), file),
      () => {
        wait(1s)
        wait(stall)
        set_disk_fault(:ok)
      },
    )

    expect checked.status() == status
  })
}

// A shutdown waits eight seconds for a request that's still running.
test "a check stops when its client disconnects" {
  with_server(() => {
    olga = owner()
    file = store_file(olga, ["world"])
    stall_piece(piece_with("world"))
    expect check(olga.with_timeout(15s), file).end is :gave_up
    wait(1s)
    asked_at = checkpoint().at
    send_sigterm()
    expect checkpoint().at - asked_at < 2_000
  })
}
