import codec
import sha256
import server/scenarios {
  Reply, TestClient, anonymous, close, start, stored_rows, wait, write, write_bytes,
}
import ./scene {
  content, expect_mismatch, expect_refused, finish, hash_of, member, open_session, owner, part_head,
  pieces_on_disk, send_part, store_file, uploader, with_server,
}

with scenarios

test "a part can't be resumed from its middle" {
  with_server(() => {
    ann = uploader("ann")
    id = open_session(ann)
    first = send_part(ann, id, 1, "abcdef")
    for (client, range, body) in [
      (ann, "3-5", "def"),
      (ann, "0-5", "abcdef"),
      (ann, "*", ""),
      (ann.with_header("content-encoding", "gzip"), "3-5", "def"),
    ] {
      resuming = client.with_header("content-range", "bytes {range}/6")
      refused = resuming.put("/sessions/{id}/parts/1", body, :text)
      expect_refused(refused, 400, "partial_part")
      expect refused.contains("send the whole part without Content-Range")
    }

    expect pieces_on_disk().size == 1
    expect finish(ann, id, [(1, first)]).status() == 201 and content(ann, id) == "abcdef"
  })
}

test "a part can't be sent in an encoding, though it may be a compressed file" {
  with_server(() => {
    ann = uploader("ann")
    id = open_session(ann)
    gzipped = codec.from_hex("1f8b08000000000000034b4c4a0600c241243503000000") else panic("hex")
    for (encoding, status) in [("gzip", 415), ("identity, gzip", 415), ("Identity", 200)] {
      encoder = ann.with_header("content-encoding", encoding)
      reply = encoder.call_with_bytes("PUT", "/sessions/{id}/parts/1", gzipped)
      expect reply.status() == status
      if status == 415 { expect_refused(reply, 415, "encoded_part") }
    }

    expect finish(ann, id, [(1, send_part(ann, id, 1, gzipped))]).status() == 201
    expect ann.get("/files/{id}/content").bytes() == gzipped
  })
}

// Sends the start of an upload with these lines among its headers, and returns what comes back
// before any of its body is sent. In a line, "?" stands for a byte that isn't UTF-8.
fn reply_to_head(client: TestClient, id: Str, lines: [Str]) -> Text {
  added = lines.map(line => "{line}\r\n").join("")
  head = part_head(client, id, 3).trim_suffix("\r\n") + added + "\r\n"
  reply = write_bytes("head", head.bytes.map(byte => if byte == '?' { 0xff } else { byte }), 1s)
  close("head")
  reply.body
}

fn is_refusal(reply: Str, status: Int, code: Str) -> Bool {
  reply.starts_with("HTTP/1.1 {status}") and reply.contains("\"error\":\"{code}\"")
}

test "a body is asked for just if it's the part's own bytes, however the headers are written" {
  ranges: List<List<Str>> = [
    [],
    ["Content-Range: bytes 0-2/3"],
    ["content-range:"],
    ["content-range: ?"],
    ["content-range: bytes 3-5/6", "content-range: bytes 3-5/6"],
  ]

  // Each has the values of its Content-Encoding lines.
  plain: List<List<Str>> = [
    [],
    [""],
    ["IDENTITY"],
    ["identity ,\t, Identity"],
    ["identity", "identity"],
  ]
  encoded: List<List<Str>> = [
    ["GZip"],
    ["identity2"],
    ["?"],
    ["br,identity"],
    ["identity", "gzip"],
    ["gzip", "identity"],
    ["identity", "?"],
  ]

  with_server(() => {
    ann = uploader("ann")
    id = open_session(ann)
    _ = send_part(ann, id, 1, "abcdef")
    for range in ranges {
      for values in plain + encoded {
        before = (stored_rows(), pieces_on_disk())
        encoding = values.map(value => "Content-Encoding: {value}")
        reply =
          reply_to_head(ann, id, range + encoding.map(line => line[..]) + ["expect: 100-continue"])
        if range.is_empty() and plain.has(values) {
          expect reply.starts_with("HTTP/1.1 100")
          wait(1s)
          continue
        }

        (status, code) = if range.is_empty() {
          (415, "encoded_part")
        } else {
          (400, "partial_part")
        }

        expect is_refusal(reply, status, code)
        expect (stored_rows(), pieces_on_disk()) == before
      }
    }
  })
}

const world_digest = "sha-256=:SG6kYiTRu0+2gPNPfJrZao8k7Ii+c+qOWmxlJg6cuKc=:"

test "a body that doesn't match its digest replaces nothing, and leaves no piece" {
  with_server(() => {
    ann = uploader("ann")
    id = open_session(ann)
    careful = ann.with_header("content-digest", "md5=:AAAA:, {world_digest}")
    first = send_part(careful, id, 1, "world")
    for body in ["wOrld", "", "world".repeat(100_000)] {
      for number in [1, 2] {
        refused = careful.put("/sessions/{id}/parts/{number}", body, :text)
        expect_mismatch(refused, hash_of(body), body.size)
      }
    }

    expect pieces_on_disk().values() == ["world"] and ann.get("/sessions/{id}").int_at("parts") == 1
    expect finish(ann, id, [(1, first)]).status() == 201 and content(ann, id) == "world"
  })
}

test "a body is taken just if it has the digest that came with it" (
  body: List<u8>,
  other: List<u8>,
) {
  with_server(() => {
    olga = owner()
    path = "/sessions/{open_session(olga)}/parts/1"
    careful = olga.with_header("content-digest", "sha-256=:{codec.base64(sha256.sha256(body))}:")
    expect careful.call_with_bytes("PUT", path, body).int_at("size") == body.size
    expect careful.call_with_bytes("PUT", path, other).status()
      == if other == body { 200 } else { 422 }
  })
}

test "a body is asked for just if its digest has one well-formed SHA-256" {
  hex = "486ea46224d1bb4fb680f34f7c9ad96a8f24ec88be73ea8e5a6c65260e9cb8a7"

  // Each has the values of its Content-Digest lines.
  good: List<List<Text>> = [
    [world_digest],
    [",\t{world_digest} ,sha-512=?, x-sha-256=:AAAA:"],
    ["md5=:AAAA:", world_digest],
    [world_digest, "md5=:AAAA:"],
    [world_digest.replace("sha", "SHA")],
    [world_digest.replace("Kc=", "Kc")],
  ]
  bad: List<List<Text>> = [
    [""],
    ["?"],
    ["md5=:AAAA:"],
    ["sha-256=:AAAA:"],
    ["sha-256=:"],
    ["sha-256={hex}"],
    ["sha-256=:{hex}:"],
    ["{world_digest}, {world_digest}"],
    ["{world_digest}, sha-256"],
    [world_digest, world_digest],
    [world_digest.replace(":", "")],
    [world_digest.replace("+", "-")],
    ["{world_digest};x"],
  ]

  with_server(() => {
    ann = uploader("ann")
    id = open_session(ann)
    for values in good + bad {
      before = stored_rows()
      lines = values.map(value => "Content-Digest: {value}")
      reply = reply_to_head(ann, id, lines.map(line => line[..]) + ["expect: 100-continue"])
      if good.has(values) {
        expect reply.starts_with("HTTP/1.1 100")
        wait(1s)
      } else {
        expect is_refusal(reply, 400, "bad_digest") and stored_rows() == before
      }
    }

    for line in ["content-digest: md5=:AAAA:", "trailer: content-digest"] {
      expect is_refusal(
        reply_to_head(ann, id, [line, "content-encoding: gzip"]),
        415,
        "encoded_part",
      )
    }
  })
}

test "an upload that announces its digest as a trailer is refused, even if that's right" {
  with_server(() => {
    ann = uploader("ann")
    id = open_session(ann)
    hello = send_part(ann, id, 1, "hello")
    careful = ann.with_header("content-digest", world_digest)
    for client in [ann, careful] {
      for names in ["Content-Digest", "X-Note, content-digest"] {
        for body in ["w0rld", "world"] {
          refused = send_with_trailer(client.with_header("Trailer", names), id, body)
          expect_refused(refused, 400, "bad_digest")
          expect refused.text_at("message").contains("only as a header")
          expect ann.get("/sessions/{id}/parts").text_at("items.0.attempt") == hello
        }
      }
    }

    noting = careful.with_header("Trailer", "X-Note")
    expect_refused(send_with_trailer(noting, id, "w0rld"), 422, "digest_mismatch")
    expect send_with_trailer(noting, id, "world").status() == 200

    // A trailer that wasn't announced isn't looked at.
    expect send_with_trailer(ann, id, "w0rld").status() == 200
  })
}

// Sends the first part in a chunk, and then the digest of "world".
fn send_with_trailer(client: TestClient, id: Str, body: Str) -> Reply {
  chunks = "{body.size.hex(1)}\r\n{body}\r\n0\r\nContent-Digest: {world_digest}\r\n\r\n"
  replies = write("chunked", part_head(client, id, none) + chunks, 1s)
  close("chunked")
  replies[0]
}

table TrailerName | text: Str          | is_the_digest: Bool {
  usual           | "Content-Digest"   | true
  lower           | "content-digest"   | true
  upper           | "CONTENT-DIGEST"   | true
  longer          | "Content-Digest-2" | false
  prefixed        | "X-Content-Digest" | false
  other           | "X-Note"           | false
  not_utf8        | "?"                | false
  blank           | ""                 | false
}

table Separator | text: Str {
  comma         | ","
  spaced        | " \t, "
  new_line      | "\r\ntrailer: "
}

test "a body is asked for just if no trailer is announced as its digest" (
  list: List<(TrailerName, Separator)>,
  has_header: Bool,
) {
  with_server(() => {
    olga = owner()
    id = open_session(olga)
    before = stored_rows()
    names = list.first_items(20)
    trailer = "Trailer: " + names.map(((name, separator)) => name.text + separator.text).join("")
    client = if has_header { olga.with_header("content-digest", world_digest) } else { olga }
    reply = reply_to_head(client, id, [trailer, "expect: 100-continue"])
    is_unreadable = trailer.contains("\r\n") and trailer.contains("?")
    if is_unreadable or names.any(((name, _)) => name.is_the_digest) {
      expect is_refusal(reply, 400, "bad_digest") and stored_rows() == before
    } else {
      expect reply.starts_with("HTTP/1.1 100")
    }
  })
}

test "those refusals come after sign-in and role, and are the same for any session" {
  with_server(() => {
    start(["QUOTA_MIB=1"])
    (ann, bo) = (uploader("ann"), uploader("bo"))
    (name, value, status) = each(
      ("content-range", "bytes 3-5/6", 400),
      ("content-encoding", "gzip", 415),
      ("content-digest", "md5=:AAAA:", 400),
      ("trailer", "content-digest", 400),
    )
    path = "/sessions/{open_session(ann)}/parts/1"
    expect anonymous().with_header(name, value).put(path, "def", :text).status() == 401
    expect member("rita", "reader").with_header(name, value).put(path, "def", :text).status() == 403

    own = ann.with_header(name, value).put(path, "def", :text)
    for id in [open_session(ann), "unknown", store_file(bo, ["abc"])] {
      reply = bo.with_header(name, value).put("/sessions/{id}/parts/1", "def", :text)
      expect reply.status() == status and reply.body == own.body
    }

    over_quota = part_head(bo.with_header(name, value), open_session(bo), 2 << 20)
    expect write("bo", over_quota, 1s)[0].body == own.body
  })
}
