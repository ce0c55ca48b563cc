// Steps that the scenes share. A scene runs the real server on a simulated network, disk and clock.
import codec
import json
import sha256
import server/scenarios {
  Reply, TestClient, anonymous, as_user, main_host, remove_file, set_disk_fault, write_file,
}
import ./main

pub const owner_settings = ["OWNER_NAME=olga", "OWNER_PASSWORD=olga password"]

pub fn with_server(scene: fn()) { scenarios.run(main.main, settings: owner_settings, scene) }

pub fn logged_in(name: Str) -> TestClient {
  form = json.object().put("name", name).put("password", "{name} password").finish()
  as_user(name).with_login(anonymous().post("/login", form))
}

pub fn owner() -> TestClient { logged_in("olga") }

pub fn add_member(admin: TestClient, name: Str, role: Str) -> Reply {
  form = json.object().put("name", name).put("password", "{name} password").put("role", role)
  admin.post("/admin/members", form.finish())
}

pub fn member(name: Str, role: Str) -> TestClient {
  expect add_member(owner(), name, role).status() == 201
  logged_in(name)
}

pub fn uploader(name: Str) -> TestClient { member(name, "uploader") }

// Returns the new session's id.
pub fn open_session(client: TestClient, name: Str = "a.bin") -> Text {
  client.post("/sessions", json.object().put("name", name).finish()).text_at("id")
}

// Returns the attempt's id.
pub fn send_part(client: TestClient, session_id: Str, number: Int, body: [u8]) -> Text {
  client.call_with_bytes("PUT", "/sessions/{session_id}/parts/{number}", body).text_at("attempt")
}

// The start of a request for the first part, which promises `size` bytes or else comes in chunks.
pub fn part_head(client: TestClient, id: Str, size: Int?) -> Text {
  length = if size is some(bytes) {
    "content-length: {bytes}"
  } else {
    "transfer-encoding: chunked"
  }

  login = client.headers.map(((name, value)) => "{name}: {value}\r\n").join("")
  "PUT /sessions/{id}/parts/1 HTTP/1.1\r\nhost: localhost\r\n{login}{length}\r\n\r\n"
}

pub fn send_slice(
  client: TestClient,
  session_id: Str,
  number: Int,
  file: Str,
  offset: Int,
  length: Int,
) -> Reply {
  slice = json.object().put("file", file).put("offset", offset).put("length", length)
  client.put("/sessions/{session_id}/parts/{number}/slice", slice.finish())
}

pub fn hash_of(bytes: [u8]) -> Text { codec.hex(sha256.sha256(bytes)) }

pub const wrong_hash = "0".repeat(64)

// Runs the test once without a hash, and once with this one.
pub fn each_hash(hash: Str) -> Str? {
  if each(false, true) { hash } else { none }
}

// Asks to complete a session with these numbers and attempts, and maybe `sha256` and `replaces`.
pub fn finish(
  client: TestClient,
  session_id: Str,
  listing: [(Int, Text)],
  hash: Str? = none,
  replaces: Str? = none,
) -> Reply {
  entries = listing.map(((number, attempt)) => {
    json.object().put("number", number).put("attempt", attempt).finish()
  })

  var rest = ""
  if hash is some(hex) { rest.add(",\"sha256\":{json.quote(hex)}") }
  if replaces is some(file) { rest.add(",\"replaces\":{json.quote(file)}") }
  client.post("/sessions/{session_id}/complete", "\{\"parts\":[{entries.join(",")}]{rest}}")
}

// Uploads a file in these parts, and returns its id.
pub fn store_file(client: TestClient, bodies: [Str], name: Str = "a.bin") -> Text {
  id = open_session(client, name)
  var listing = List<(Int, Text)>()
  for index, body in bodies {
    listing.push((index + 1, send_part(client, id, index + 1, body)))
  }

  expect finish(client, id, listing).status() == 201
  id
}

// Makes a file of one slice of another, and returns its id.
pub fn store_slice(client: TestClient, file: Str, offset: Int, length: Int) -> Text {
  id = open_session(client)
  attempt = send_slice(client, id, 1, file, offset, length).text_at("attempt")
  expect finish(client, id, [(1, attempt)]).status() == 201
  id
}

pub fn content(client: TestClient, file: Str) -> Text {
  reply = client.get("/files/{file}/content")
  expect reply.status() == 200
  reply.body
}

pub fn set_free_bytes(size: Size) {
  main_host().edit_disk(disk => { disk.free_bytes = size })
}

pub const pieces_folder = "data/pieces/"

// Here and below, `name` is a piece's id, or any other path inside that folder.
pub fn piece_path(name: Str) -> Text { "{pieces_folder}{name}" }

pub fn write_piece(name: Str, bytes: Str) { write_file(piece_path(name), bytes) }

pub fn remove_piece(name: Str) { remove_file(piece_path(name)) }

// The server may not open, move or remove this file, until `allow_all_pieces`.
pub fn deny_piece(name: Str) {
  main_host().edit_disk(disk => disk.denied.push(piece_path(name)))
}

pub fn allow_all_pieces() { main_host().edit_disk(disk => disk.denied.clear()) }

// The disk doesn't answer for this file, until `set_disk_fault(:ok)`.
pub fn stall_piece(name: Str) { set_disk_fault(:stalled(piece_path(name))) }

// The name and the contents of each file in the pieces' folder.
pub fn pieces_on_disk() -> Map<Text, Text> {
  main_host().edit_disk(disk => {
    var found = Map<Text, Text>()
    for path, bytes in disk.files {
      if path.strip_prefix(pieces_folder) is some(name) { found[name] = bytes.utf8_lossy() }
    }

    found
  })
}

// The id of the one piece whose file holds these bytes.
pub fn piece_with(body: Str) -> Text {
  found = pieces_on_disk().filter_map((id, bytes) => if bytes == body { copy id } else { none })
  expect found.size == 1
  found[0]
}

// Leaves just the first `kept` bytes of a piece's body on the disk, or with none, no file at all.
pub fn keep_of_piece(id: Str, body: Str, kept: Int?) {
  if kept is some(size) { write_piece(id, body[..size]) } else { remove_piece(id) }
}

// Olga's session, whose parts 1 and 2 are "hello, " and "world". `world` is the second's piece.
pub data Greeting { olga: TestClient, id: Text, listing: List<(Int, Text)>, world: Text }

pub const hello_world = "09ca7e4eaa6e8ae9c7d261167129184883644d07dfba7cbfbc4c8a2e08360d5b"

pub fn send_greeting() -> Greeting {
  olga = owner()
  id = open_session(olga)
  listing = [(1, send_part(olga, id, 1, "hello, ")), (2, send_part(olga, id, 2, "world"))]
  Greeting { olga, id, listing, world: piece_with("world") }
}

// Ann's file `source` has the parts "hello, " and "world". In her session, part 1 is "goodbye, "
// and part 2 borrows that "world".
pub data Farewell { ann: TestClient, source: Text, id: Text, listing: List<(Int, Text)> }

pub const goodbye_world = "41d8dfe07cfa2111d75a6b318c4e35e2f6bab9daf0d5b0748acb162bb909fa04"

pub fn send_farewell() -> Farewell {
  ann = uploader("ann")
  (source, id) = (store_file(ann, ["hello, ", "world"], "yesterday.img"), open_session(ann))
  listing = [
    (1, send_part(ann, id, 1, "goodbye, ")),
    (2, send_slice(ann, id, 2, source, 7, 5).text_at("attempt")),
  ]

  Farewell { ann, source, id, listing }
}

// This field of each item of a list.
pub fn column(list: Reply, field: Str) -> List<Text> {
  List.filled_by(list.int_at("items.size"), at => list.text_at("items.{at}.{field}"))
}

pub fn expect_refused(reply: Reply, status: Int, code: Str) {
  expect reply.status() == status and reply.text_at("error") == code
}

pub fn expect_lost(reply: Reply, number: Int) {
  expect_refused(reply, 409, "part_missing")
  expect reply.text_at("message").starts_with("part {number} ")
}

pub fn expect_mismatch(reply: Reply, found: Str, size: Int) {
  expect_refused(reply, 422, "digest_mismatch")
  expect reply.text_at("message") == "found {size} bytes whose SHA-256 is {found}"
}
