import server/scenarios {
  anonymous, becomes_true, count_files_containing, power_loss, start, stored_rows,
}
import ./scene { open_session, send_part, uploader, with_server }

with scenarios

test "a session is opened once for each idempotency key, and survives a power failure" {
  with_server(() => {
    ann = uploader("ann").with_header("idempotency-key", "k")
    for _ in 0..2 {
      expect ann.post("/sessions", `{"name":"a.bin"}`).status() == 201
    }

    power_loss()
    start([])
    expect stored_rows("sessions").size == 1
  })
}

test "a session needs a member and a name" {
  with_server(() => {
    expect anonymous().post("/sessions", `{"name":"a.bin"}`).status() == 401
    expect uploader("ann").post("/sessions", `{"name":""}`).status() == 400
  })
}

test "an uploader finds their own sessions, and how far each has got" {
  with_server(() => {
    (ann, bo) = (uploader("ann"), uploader("bo"))
    id = open_session(ann)
    for (number, body) in [(1, "replaced"), (1, "abc"), (7, "de")] {
      _ = send_part(ann, id, number, body)
    }

    shown = ann.get("/sessions/{id}")
    expect shown.int_at("parts") == 2 and shown.int_at("size") == 5
    expect ann.get("/sessions").json_at("items") == "[{shown.body}]"
    expect bo.get("/sessions").int_at("items.size") == 0
    expect bo.get("/sessions/{id}").status() == 404
  })
}

test "dropping a session frees its parts, and no other session's" {
  with_server(() => {
    ann = uploader("ann")
    (dropped, kept) = (open_session(ann), open_session(ann))
    _ = send_part(ann, dropped, 1, "dropped bytes")
    _ = send_part(ann, kept, 1, "kept bytes")
    expect uploader("bo").delete("/sessions/{dropped}").status() == 404
    expect ann.delete("/sessions/{dropped}").status() == 204

    expect ann.put("/sessions/{dropped}/parts/2", "late", :text).status() == 404
    expect becomes_true(1m, () => count_files_containing("dropped bytes") == 0)
    expect count_files_containing("kept bytes") == 1
  })
}
