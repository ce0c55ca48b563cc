import server/scenarios {
  TestClient, anonymous, becomes_true, day, move_clock, start, write, write_bytes,
}
import ./scene {
  add_member, column, content, expect_refused, logged_in, member, open_session, owner, part_head,
  piece_with, pieces_on_disk, send_part, store_file, uploader, with_server,
}

with scenarios

const new_session = `{"name":"a.bin"}`

test "only an administrator adds members, and not above their own role" {
  with_server(() => {
    expect add_member(anonymous(), "eve", "reader").status() == 401
    expect add_member(member("ann", "uploader"), "eve", "reader").status() == 403

    admin = member("ada", "admin")
    expect add_member(admin, "eve", "owner").status() == 403
    expect add_member(admin, "eve", "reader").status() == 201
    expect admin.get("/admin/members").int_at("items.size") == 4
  })
}

test "a reader can't upload until they're made an uploader, nor once they're removed" {
  with_server(() => {
    id = add_member(owner(), "rita", "reader").text_at("id")
    rita = logged_in("rita")
    expect rita.post("/sessions", new_session).status() == 403

    expect owner().put("/admin/members/{id}/role", `{"role":"uploader"}`).status() == 204
    expect rita.post("/sessions", new_session).status() == 201

    expect owner().delete("/admin/members/{id}").status() == 204
    expect rita.post("/sessions", new_session).status() == 401
  })
}

test "a member replaces the password that they were given" {
  with_server(() => {
    ann = member("ann", "uploader")
    change = `{"password":"ann password","new_password":"known only to her"}`
    expect ann.post("/password", change).status() == 200
    expect anonymous().post("/login", `{"name":"ann","password":"ann password"}`).status() == 401
    expect anonymous().post("/login", `{"name":"ann","password":"known only to her"}`).status()
      == 200
  })
}

test "logging in again ends neither an upload nor a download that's under way" {
  set_time_limit(5m)
  with_server(() => {
    ann = member("ann", "uploader")
    body = "x".repeat(1_000_000) + "the end"
    (file, id) = (store_file(ann, [body]), open_session(ann))

    // The server's sends wait while this isn't read.
    login = ann.headers.map(((name, value)) => "{name}: {value}\r\n").join("")
    _ = write(
      "download",
      "GET /files/{file}/content HTTP/1.1\r\nhost: localhost\r\n{login}\r\n",
      0s,
    )
    _ = write("upload", part_head(ann, id, 10), 1s)
    for _ in 0..100 { _ = logged_in("ann") }
    for _ in 0..9 { expect write("upload", "x", 5s)[0].end is :gave_up }

    expect write("upload", "x", 1s)[0].status() == 200 and ann.get("/sessions").status() == 200
    expect write_bytes("download", "", 10s).body.ends_with(body)
  })
}

fn count_ended(tokens: [TestClient]) -> Int {
  statuses = tokens.map(token => token.get("/files").status())
  expect statuses.all(status => status is 200 | 401)
  statuses.count(status => status == 401)
}

test "a member holds 1,000 tokens, which end only as README.md says" {
  set_time_limit(5m)
  with_server(() => {
    olga = owner()
    id = add_member(olga, "ann", "uploader").text_at("id")
    tokens = List.filled_by(1_000, _ => logged_in("ann"))
    start([])
    expect count_ended(tokens) == 0

    newest = logged_in("ann")
    expect count_ended([newest, olga]) == 0 and count_ended(tokens) == 1
    expect tokens[500].post("/logout", "").status() == 204 and count_ended(tokens) == 2
    if each(true, false) {
      change = `{"password":"ann password","new_password":"known only to her"}`
      expect newest.post("/password", change).status() == 200
    } else {
      expect olga.delete("/admin/members/{id}").status() == 204
    }

    expect count_ended(tokens) == 1_000
  })
}

test "a token lasts 30 days, whether or not it's used" {
  with_server(() => {
    tokens = [owner(), owner()]
    move_clock(day * 30 - 1h)
    expect count_ended(tokens[..1]) == 0
    move_clock(2h)
    expect count_ended(tokens) == 2
  })
}

test "an administrator adds another, whom only the owner can demote or remove" {
  with_server(() => {
    ada = member("ada", "admin")
    abe = add_member(ada, "abe", "admin")
    expect abe.status() == 201
    (path, reader) = ("/admin/members/{abe.text_at("id")}", `{"role":"reader"}`)
    expect_refused(ada.put("{path}/role", reader), 403, "outranked")
    expect_refused(ada.delete(path), 403, "outranked")
    expect owner().put("{path}/role", reader).status() == 204
    expect owner().delete(path).status() == 204
  })
}

test "a removed member's file and session stay, and don't pass to a new member of her name" {
  with_server(() => {
    (olga, ann) = (owner(), uploader("ann"))
    (file, id) = (store_file(ann, ["hello"]), open_session(ann))
    _ = send_part(ann, id, 1, "world")
    anns_id = ann.get("/sessions/{id}").text_at("owner")
    expect olga.delete("/admin/members/{anns_id}").status() == 204
    expect content(olga, file) == "hello" and column(olga.get("/admin/sessions"), "id") == [id]

    namesake = uploader("ann")
    expect namesake.get("/sessions/{id}").status() == 404
    expect_refused(namesake.delete("/files/{file}"), 403, "not_yours")

    expect olga.post("/admin/sessions/clear", `{"idle_seconds":0}`).int_at("cleared") == 1
    expect column(olga.get("/admin/pieces"), "id") == [piece_with("hello")]
    expect becomes_true(1m, () => pieces_on_disk().values() == ["hello"])
  })
}
