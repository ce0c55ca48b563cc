import tasks
import server/scenarios {
  Reply, TestClient, becomes_true, count_files_containing, day, move_clock, wait, write,
}
import ./scene {
  content, finish, member, open_session, owner, part_head, send_part, send_slice, set_free_bytes,
  store_file, uploader, with_server,
}

with scenarios

fn clear_after_a_day(admin: TestClient) -> Reply {
  admin.post("/admin/sessions/clear", `{"idle_seconds":86400}`)
}

test "clearing drops the idle sessions, and neither a recently used one nor a file" {
  with_server(() => {
    (ann, admin) = (uploader("ann"), member("ada", "admin"))
    file = store_file(ann, ["a finished file"])
    (idle, sent_to, sliced_to) = (open_session(ann), open_session(ann), open_session(ann))
    _ = send_part(ann, idle, 1, "abandoned bytes")
    expect send_slice(ann, idle, 2, file, 0, 5).status() == 200
    _ = open_session(ann)

    move_clock(day - 1m)
    expect clear_after_a_day(admin).int_at("cleared") == 0
    _ = send_part(ann, sent_to, 1, "new")
    expect send_slice(ann, sliced_to, 1, file, 0, 5).status() == 200

    move_clock(2m)
    expect admin.get("/admin/sessions").int_at("items.size") == 4
    listed = admin.get("/admin/sessions?idle_seconds=86400")
    expect listed.int_at("items.size") == 2 and listed.contains(idle)
    expect clear_after_a_day(ann).status() == 403
    expect admin.post("/admin/sessions/clear", `{}`).status() == 400
    expect clear_after_a_day(admin).int_at("cleared") == 2

    left = ann.get("/sessions")
    expect left.int_at("items.size") == 2 and left.contains(sent_to) and left.contains(sliced_to)
    expect becomes_true(1m, () => count_files_containing("abandoned bytes") == 0)
    expect content(ann, file) == "a finished file"
  })
}

test "an old session is spared once a part has begun to arrive" {
  with_server(() => {
    (ann, admin) = (uploader("ann"), member("ada", "admin"))
    id = open_session(ann)
    move_clock(day * 2)
    (_, cleared) = tasks.all(
      () => send_part(ann.with_slow_body(20s), id, 1, "a slow part"),
      () => {
        wait(10s)
        clear_after_a_day(admin)
      },
    )

    expect cleared.int_at("cleared") == 0
  })
}

test "an administrator drops one session, even while a part is arriving" {
  with_server(() => {
    (ann, admin) = (uploader("ann"), member("ada", "admin"))
    id = open_session(ann)
    (sent, dropped) = tasks.all(
      () => ann.with_slow_body(20s).put("/sessions/{id}/parts/1", "a slow part", :text),
      () => {
        wait(10s)
        admin.delete("/admin/sessions/{id}")
      },
    )

    expect dropped.status() == 204 and sent.status() == 404
    expect admin.delete("/admin/sessions/{id}").status() == 404
    expect becomes_true(1m, () => count_files_containing("a slow part") == 0)
  })
}

test "a session that's completed as it's cleared ends up whole or gone" {
  with_server(() => {
    (ann, admin) = (uploader("ann"), member("ada", "admin"))
    id = open_session(ann)
    listing = [(1, send_part(ann, id, 1, "abc"))]
    move_clock(day * 2)
    (completed, cleared) = simulate(only: [], () => {
      tasks.all(() => finish(ann, id, listing), () => clear_after_a_day(admin))
    })

    if completed.status() == 201 {
      expect cleared.int_at("cleared") == 0 and content(ann, id) == "abc"
    } else {
      expect cleared.int_at("cleared") == 1 and completed.status() == 404
    }
  })
}

test "a session isn't abandoned while a long part is still arriving" {
  with_server(() => {
    (ann, admin) = (uploader("ann"), member("ada", "admin"))
    id = open_session(ann)
    _ = write("ann", part_head(ann, id, 21), 1s)
    for _ in 0..20 { _ = write("ann", "x", 30s) }

    expect admin.post("/admin/sessions/clear", `{"idle_seconds":300}`).int_at("cleared") == 0
    expect write("ann", "x", 30s)[0].int_at("size") == 21
  })
}

// A longer silence would end the request.
type Pause = Int where 1 <= it <= 55

test "a session never looks over ten seconds more idle than it is" (pauses: [Pause; 12]) {
  set_time_limit(5m)
  with_server(() => {
    olga = owner()
    _ = write("olga", part_head(olga, open_session(olga), pauses.size + 1), 1s)
    for pause in pauses {
      _ = write("olga", "x", 1s * pause)
      expect olga.get("/admin/sessions?idle_seconds={pause + 11}").int_at("items.size") == 0
      expect olga.get("/admin/sessions?idle_seconds={pause - 1}").int_at("items.size") == 1
    }
  })
}

test "a long part outlasts a disk that's full for a while, but not its session" {
  with_server(() => {
    olga = owner()
    id = open_session(olga)
    _ = write("olga", part_head(olga, id, 99), 20s)
    set_free_bytes(0)
    expect write("olga", "x", 20s)[0].end is :gave_up
    expect olga.delete("/sessions/{id}").status() == 204
    expect write("olga", "x", 20s)[0].status() == 404
  })
}
