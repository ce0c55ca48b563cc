import server/scenarios { anonymous, power_loss, start }
import ./scene { finish, member, open_session, send_part, store_file, uploader, with_server }

with scenarios

test "a file is the listed attempts, in the order of the list" {
  with_server(() => {
    ann = uploader("ann")
    id = open_session(ann, "every byte.bin")
    every_byte = List.filled_by(70_000, at => u8(at % 256))
    third = (3, send_part(ann, id, 3, every_byte))
    _ = send_part(ann, id, 1, "replaced")
    first = (1, send_part(ann, id, 1, "one"))
    empty = (2, send_part(ann, id, 2, ""))
    _ = send_part(ann, id, 4, "not listed")
    expect ann.get("/files/{id}/content").status() == 404
    expect finish(ann, id, [first, third, empty, first]).status() == 201
    power_loss()
    start([])

    content = member("rita", "reader").get("/files/{id}/content")
    expect content.bytes() == concat(["one", every_byte, "one"])
    expect content.header("content-length") == "70006"
    expect content.header("content-disposition").contains("every byte.bin")
    expect anonymous().get("/files/{id}/content").status() == 401
  })
}

test "a file may be empty" {
  with_server(() => {
    ann = uploader("ann")
    content = ann.get("/files/{store_file(ann, [""])}/content")
    expect content.status() == 200 and content.body == ""
  })
}

test "a download resumes from any byte" {
  with_server(() => {
    ann = uploader("ann")
    path = "/files/{store_file(ann, ["abc", "de", "fgh"])}/content"
    for (range, body) in [
      ("0-0", "a"),
      ("2-5", "cdef"),
      ("3-", "defgh"),
      ("-2", "gh"),
      ("6-99", "gh"),
    ] {
      reply = ann.with_header("range", "bytes={range}").get(path)
      expect reply.status() == 206 and reply.body == body
    }

    expect ann.with_header("range", "bytes=2-5").get(path).header("content-range") == "bytes 2-5/8"
    expect ann.with_header("range", "bytes=8-").get(path).status() == 416

    head = ann.call("HEAD", path, "")
    expect head.header("content-length") == "8"
    expect ann.with_header("if-none-match", head.header("etag")).get(path).status() == 304
    resuming = ann.with_header("range", "bytes=6-")
    expect resuming.with_header("if-range", head.header("etag")).get(path).body == "gh"
    expect resuming.with_header("if-range", `"another"`).get(path).body == "abcdefgh"
  })
}

test "a file downloads whatever its name is" {
  with_server(() => {
    ann = uploader("ann")
    for name in ["../../journal", "a\r\nx-added: 1", "\"", " ", "..", "é".repeat(127)] {
      reply = ann.get("/files/{store_file(ann, ["abc"], name)}/content")
      expect reply.body == "abc" and not reply.header_text.contains("\nx-added")
    }
  })
}
