import tasks
import server/scenarios { becomes_true, count_files_containing, set_disk_fault, wait }
import ./scene {
  Greeting, expect_refused, finish, member, open_session, send_greeting, send_part, stall_piece,
  uploader, with_server,
}

with scenarios

test "completion turns a session into a file that the whole team sees" {
  with_server(() => {
    ann = uploader("ann")
    id = open_session(ann, "report.pdf")
    listing = [(1, send_part(ann, id, 1, "abc")), (5, send_part(ann, id, 5, "de"))]
    _ = send_part(ann, id, 2, "never listed")
    expect finish(uploader("bo"), id, listing).status() == 404

    file = finish(ann, id, listing)
    expect file.status() == 201 and file.text_at("id") == id
    expect file.text_at("name") == "report.pdf" and file.int_at("size") == 5

    rita = member("rita", "reader")
    expect rita.get("/files/{id}").body == file.body
    expect rita.get("/files").json_at("items") == "[{file.body}]"
    expect ann.get("/sessions").int_at("items.size") == 0
    expect becomes_true(1m, () => count_files_containing("never listed") == 0)
  })
}

test "completion is refused for a missing or a replaced part, and can be tried again" {
  with_server(() => {
    ann = uploader("ann")
    (id, other) = (open_session(ann), open_session(ann))
    earlier = send_part(ann, id, 1, "same bytes")
    latest = send_part(ann, id, 1, "same bytes")
    foreign = send_part(ann, other, 1, "same bytes")
    session = ann.get("/sessions/{id}").body

    for (listed, code) in [
      ((2, latest), "part_missing"),
      ((1, earlier), "part_replaced"),
      ((1, foreign), "part_replaced"),
    ] {
      refused = finish(ann, id, [(1, latest), listed])
      expect_refused(refused, 409, code)
    }

    expect finish(ann, id, []).status() == 400
    expect ann.get("/files").int_at("items.size") == 0 and ann.get("/sessions/{id}").body == session
    expect finish(ann, id, [(1, latest)]).status() == 201
  })
}

test "a client that missed the reply to its completion learns that the file exists" {
  with_server(() => {
    ann = uploader("ann")
    id = open_session(ann)
    listing = [(1, send_part(ann, id, 1, "abc"))]
    keyed = ann.with_header("idempotency-key", "k")
    for _ in 0..2 { expect finish(keyed, id, listing).status() == 201 }
    expect_refused(finish(ann, id, listing), 409, "already_completed")
    expect_refused(ann.put("/sessions/{id}/parts/1", "late", :text), 409, "already_completed")
  })
}

test "of a completion and a new attempt at the same time, just one succeeds" {
  with_server(() => {
    ann = uploader("ann")
    id = open_session(ann)
    listing = [(1, send_part(ann, id, 1, "abc"))]

    // An upload takes longer, so without a head start it would hardly ever win.
    head_start = each(0ms, 5ms, 1s)
    (completed, replaced) = simulate(only: [], () => {
      tasks.all(
        () => {
          wait(head_start)
          finish(ann, id, listing)
        },
        () => ann.put("/sessions/{id}/parts/1", "x", :text),
      )
    })

    if completed.status() == 201 {
      expect replaced.status() == 409 and ann.get("/files/{id}").int_at("size") == 3
    } else {
      expect_refused(completed, 409, "part_replaced")
      expect replaced.status() == 200
    }
  })
}

test "a completion without a hash goes on when its client disconnects" {
  with_server(() => {
    Greeting { olga, id, listing, world } = send_greeting()
    stall_piece(world)
    expect finish(olga.with_timeout(5s), id, listing).end is :gave_up
    wait(10s)
    set_disk_fault(:ok)
    expect becomes_true(5s, () => olga.get("/files/{id}").status() == 200)
  })
}
