import server/scenarios { Reply, anonymous, power_loss, start }
import ./scene {
  Greeting, hash_of, send_greeting, finish, keep_of_piece, member, open_session, piece_with,
  send_part, store_file, store_slice, uploader, with_server,
}

with scenarios

test "a file is the listed attempts, in the order of the list" {
  with_server(() => {
    ann = uploader("ann")
    id = open_session(ann, "every byte.bin")
    every_byte = List.filled_by(70_000, at => u8(at % 256))
    third = (3, send_part(ann, id, 3, every_byte))
    _ = send_part(ann, id, 1, "replaced")
    first = (1, send_part(ann, id, 1, "one"))
    empty = (2, send_part(ann, id, 2, ""))
    _ = send_part(ann, id, 4, "not listed")
    expect ann.get("/files/{id}/content").status() == 404
    expect finish(ann, id, [first, third, empty, first]).status() == 201
    power_loss()
    start([])

    content = member("rita", "reader").get("/files/{id}/content")
    expect content.bytes() == concat(["one", every_byte, "one"])
    expect content.header("content-length") == "70006"
    expect content.header("content-disposition").contains("every byte.bin")
    expect anonymous().get("/files/{id}/content").status() == 401
  })
}

test "a file may be empty" {
  with_server(() => {
    ann = uploader("ann")
    content = ann.get("/files/{store_file(ann, [""])}/content")
    expect content.status() == 200 and content.body == ""
  })
}

test "a download resumes from any byte" {
  with_server(() => {
    ann = uploader("ann")
    path = "/files/{store_file(ann, ["abc", "de", "fgh"])}/content"
    for (range, body) in [
      ("0-0", "a"),
      ("2-5", "cdef"),
      ("3-", "defgh"),
      ("-2", "gh"),
      ("6-99", "gh"),
    ] {
      reply = ann.with_header("range", "bytes={range}").get(path)
      expect reply.status() == 206 and reply.body == body
    }

    expect ann.with_header("range", "bytes=2-5").get(path).header("content-range") == "bytes 2-5/8"
    expect ann.with_header("range", "bytes=8-").get(path).status() == 416

    head = ann.call("HEAD", path, "")
    expect head.header("content-length") == "8"
    expect ann.with_header("if-none-match", head.header("etag")).get(path).status() == 304
    resuming = ann.with_header("range", "bytes=6-")
    expect resuming.with_header("if-range", head.header("etag")).get(path).body == "gh"
    expect resuming.with_header("if-range", `"another"`).get(path).body == "abcdefgh"
  })
}

test "a download has the whole file's digest just if its completion had a hash" {
  with_server(() => {
    Greeting { olga, id, listing, .. } = send_greeting()
    expect finish(olga, id, listing, hash_of("hello, world")).status() == 201
    path = "/files/{id}/content"
    ranged = olga.with_header("range", "bytes=7-").get(path)
    expect ranged.status() == 206 and ranged.body == "world"
    for reply in [olga.get(path), ranged, olga.call("HEAD", path, "")] {
      expect reply.header("repr-digest") == "sha-256=:Ccp+TqpuiunH0mEWcSkYSINkTQffuny/vEyKLgg2DVs=:"
    }

    // Even a borrower of every byte has none, since nobody has read those for it.
    borrower = olga.get("/files/{store_slice(olga, id, 0, 12)}/content")
    expect borrower.body == "hello, world" and not borrower.contains("repr-digest")
  })
}

test "a file downloads whatever its name is" {
  with_server(() => {
    ann = uploader("ann")
    for name in ["../../journal", "a\r\nx-added: 1", "\"", " ", "..", "é".repeat(127)] {
      reply = ann.get("/files/{store_file(ann, ["abc"], name)}/content")
      expect reply.body == "abc" and not reply.header_text.contains("\nx-added")
    }
  })
}

// It got a 5xx, or else it broke off having sent nothing but the start of `there`.
fn expect_stopped_within(reply: Reply, there: Str) {
  if reply.end is :status(status) {
    expect status >= 500
  } else {
    expect reply.end is :truncated and there.starts_with(reply.body)
  }
}

test "the next piece's bytes never stand in for the end of one that was cut short" {
  with_server(() => {
    ann = uploader("ann")
    first = "a".repeat(3_000_000)
    file = store_file(ann, [first, "b".repeat(2_000_000)])
    borrower = store_slice(ann, file, 2_000_000, 3_000_000)
    keep_of_piece(piece_with(first), first, 2_500_000)

    ranged = ann.with_header("range", "bytes=2000000-").get("/files/{file}/content")
    expect_stopped_within(ranged, "a".repeat(500_000))
    expect_stopped_within(ann.get("/files/{borrower}/content"), "a".repeat(500_000))
  })
}

// A response is held back until it has 64 KB, so with smaller pieces no wrong byte would get out.
const piece_size = 70_000

// No five bytes of this are the same as any other five at a multiple of five.
fn counting(size: Int) -> Text { List.filled_by(size / 5, n => n.zero_pad(5)).join("") }

test "whatever is left of a piece, a range or a slice is whole, or stops before its first lost byte" {
  set_time_limit(5m)
  with_server(() => {
    ann = uploader("ann")
    whole = counting(3 * piece_size)
    bodies = List.filled_by(3, at => whole[at * piece_size..(at + 1) * piece_size])
    file = store_file(ann, bodies)
    damaged = each(0..3)
    (piece, piece_start) = (piece_with(bodies[damaged]), damaged * piece_size)
    from = each(0, 1, 60_000, 130_000)
    for upto in [130_001, 139_999, 209_999, 210_000] {
      keep_of_piece(piece, bodies[damaged], piece_size)
      borrower = store_slice(ann, file, from, upto - from)
      for kept in [none, some(0), 60_000, 60_001, piece_size - 1] {
        keep_of_piece(piece, bodies[damaged], kept)
        first_lost = max(from, piece_start + (kept else 0))
        for reply in [
          ann.with_header("range", "bytes={from}-{upto - 1}").get("/files/{file}/content"),
          ann.get("/files/{borrower}/content"),
        ] {
          if first_lost >= min(upto, piece_start + piece_size) {
            expect reply.end is :status(200 | 206) and reply.body == whole[from..upto]
          } else if piece_start <= from {
            // The loss is known before anything is sent, so the reader is told of it.
            expect reply.end is :status(500..=599)
          } else {
            expect_stopped_within(reply, whole[from..first_lost])
          }
        }
      }
    }
  })
}
