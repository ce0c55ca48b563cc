import runtime
import server/scenarios { write }
import ./scene {
  content, expect_refused, finish, open_session, owner, part_head, send_part, send_slice,
  store_file, with_server,
}

with scenarios

// An administrator's changes are small enough that the store itself would still take them.
test "once the memory is full, no session, part or file is saved until there's room again" {
  with_server(() => {
    olga = owner()
    (source, id) = (store_file(olga, ["abc"]), open_session(olga))
    listing = [(1, send_part(olga, id, 1, "listed"))]
    runtime.simulate_memory_shortage(true)
    for reply in [
      olga.post("/sessions", `{"name":"a.bin"}`),
      olga.put("/sessions/{id}/parts/1", "x", :text),
      send_slice(olga, id, 1, source, 0, 1),
      finish(olga, id, listing, replaces: source),
    ] {
      expect_refused(reply, 507, "memory")
    }

    expect olga.delete("/files/{source}").status() == 204
    runtime.simulate_memory_shortage(false)
    expect finish(olga, id, listing).status() == 201 and content(olga, id) == "listed"
  })
}

test "a part that's arriving keeps its session in use, though the memory has filled" {
  with_server(() => {
    olga = owner()
    _ = write("olga", part_head(olga, open_session(olga), 100), 1s)
    runtime.simulate_memory_shortage(true)
    for _ in 0..12 { _ = write("olga", "x", 5s) }

    expect olga.post("/admin/sessions/clear", `{"idle_seconds":30}`).int_at("cleared") == 0
  })
}
