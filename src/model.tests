// Compares the server with a plain model of the spec, which copies every byte and shares nothing.
// Each byte remembers the body that it was uploaded in, and that alone says what has to be stored.
import codec
import sha256
import tasks
import server/scenarios { Reply, TestClient, move_clock, power_loss, start, wait }
import ./scene {
  content, expect_mismatch, expect_refused, finish, hash_of, keep_of_piece, open_session, owner,
  pieces_on_disk, send_part, send_slice, uploader, with_server, write_piece,
}

with scenarios

// With so few, random steps often meet the same session, part or file.
type Few = Int where 0 <= it <= 2
type Length = Int where 0 <= it <= 6

// Olga is an administrator.
type Caller = ann | bo | olga

type Encoding = identity | gzip | br

// What's done to the file of the piece that holds one of a session's bytes. It keeps that many of
// its own bytes at most, or with none, it's removed.
data Damage { byte: Length, kept: Few? }

// What a request says that its bytes' hash is.
type Hash = absent | right | wrong

// What a completion's `replaces` names.
type Target = file(Few) | session(Few) | deleted

type Step =
  | send(upload: Few, part: Few, length: Length)
  | send_labeled(upload: Few, part: Few, by: Caller, from: Length?, encodings: List<Encoding>)
  | send_with_digest(upload: Few, part: Few, length: Length, is_right: Bool)
  | send_twice_at_once(upload: Few, part: Few)
  | borrow(upload: Few, part: Few, file: Few, offset: Length, length: Length)
  | borrow_while_deleting(part: Few, file: Few, delay_ms: Length)
  | complete(upload: Few, parts: List<Few>, hash: Hash)
  | complete_replacing(upload: Few, left_out: Few?, hash: Hash, target: Target)
  | complete_stale(upload: Few, part: Few)
  | complete_all(upload: Few)
  | complete_damaged(upload: Few, left_out: Few?, damage: [Damage; 2], restarts: Bool, hash: Hash)
  | complete_altered(upload: Few, byte: Length)
  | check_damaged(file: Few, damage: Damage, altered: Length?)
  | drop(upload: Few, by: Caller)
  | intrude(upload: Few, by: Caller)
  | delete(file: Few, by: Caller)
  | read_range(file: Few, by: Caller, first: Length, more: Length)
  | clear(idle_hours: Few, by: Caller)
  | pass_hours(Few)
  | lose_power

data Byte { value: u8, piece: Text, at: Int }
data Attempt { id: Text, bytes: List<Byte> }

data Upload {
  id: Text,
  owner: Caller,
  idle_hours: Int = 0,
  attempts: Map<Int, List<Attempt>> = Map(),
}

data Stored { id: Text, owner: Caller, bytes: List<Byte>, is_hashed: Bool }

type Model {
  clients: List<TestClient>,
  uploads: List<Upload> = [],
  files: List<Stored> = [],
  last_deleted: Text = "",
  bodies: Map<Text, Text> = Map(),  // every body that was ever uploaded, by its piece's id
  damaged: Map<Text, Int> = Map(),  // how many bytes are left of each piece that's lost some
  bytes_sent: Int = 0,
}

fn text_of(bytes: [Byte]) -> Text { bytes.map(byte => byte.value).utf8_lossy() }

fn Model.client(self, caller: Caller) -> TestClient { @clients[Int(caller)] }

fn Model.new_upload(self, caller: Caller) -> Upload {
  Upload { id: open_session(@client(caller)), owner: caller }
}

// Opens a session in place of one that has ended.
fn Model.reopen(edit self, upload: Int) { @uploads[upload] = @new_upload(@uploads[upload].owner) }

// Each byte differs from the 89 before it, so that a slice that's out of place shows.
fn Model.fresh_body(edit self, length: Int) -> Text {
  var body = ""
  for _ in 0..length {
    body.push_char(Char(u8(33 + @bytes_sent % 90)))
    @bytes_sent += 1
  }

  body
}

// Returns the bytes of a body that has just been uploaded. Only the disk says what its id is.
fn Model.find_uploaded(edit self, body: Str) -> List<Byte> {
  if body.is_empty() { return [] }
  found = pieces_on_disk().filter_map((id, text) => {
    if text == body and not @bodies.has(id) { copy id } else { none }
  })

  expect found.size == 1
  @bodies[found[0]] = body
  List.filled_by(body.size, at => Byte { value: body[at], piece: found[0], at })
}

fn Model.record(edit self, upload: Int, number: Int, attempt: Attempt) {
  earlier = @uploads[upload].attempts.get_or_insert(number, [])
  expect earlier.all(it => it.id != attempt.id)
  @uploads[upload].attempts.get_or_insert(number, []).push(attempt)
  @uploads[upload].idle_hours = 0
}

// Sends a body of each length as the same part, all at once.
fn Model.send(edit self, upload: Few, number: Int, lengths: [Int]) {
  (id, client) = (copy @uploads[upload].id, @client(@uploads[upload].owner))
  bodies = lengths.map(length => @fresh_body(length))
  sent = tasks.map(bodies, body => (send_part(client, id, number, body), copy body))

  // Attempts sort in the order that they were saved, and only the last one's bytes are kept.
  for index, (attempt, body) in sent.sorted() {
    bytes = if index == sent.size - 1 { @find_uploaded(body) } else { [] }
    @record(upload, number, Attempt { id: attempt, bytes })
  }
}

// Sends a body whose headers may say that it's only the end of the part, or that it's encoded.
fn Model.send_labeled(
  edit self,
  upload: Few,
  number: Int,
  caller: Caller,
  from: Length?,
  encodings: [Encoding],
) {
  var client = @client(caller)
  if from is some(first) {
    client = client.with_header("content-range", "bytes {first}-{first + 1}/{first + 2}")
  }

  client = client.with_header("content-encoding", encodings.map(it => it.name).join(", "))
  body = @fresh_body(2)
  reply = client.put("/sessions/{@uploads[upload].id}/parts/{number}", body, :text)
  if from is not none {
    expect_refused(reply, 400, "partial_part")
  } else if encodings.any(it => it is not :identity) {
    expect_refused(reply, 415, "encoded_part")
  } else if caller != @uploads[upload].owner {
    expect reply.status() == 404
  } else {
    bytes = @find_uploaded(body)
    @record(upload, number, Attempt { id: reply.text_at("attempt"), bytes })
  }
}

fn digest_of(body: Str) -> Text { "sha-256=:{codec.base64(sha256.sha256(body))}:" }

fn Model.send_with_digest(edit self, upload: Few, number: Int, length: Int, is_right: Bool) {
  body = @fresh_body(length)
  digest = digest_of(if is_right { copy body } else { "{body} " })
  client = @client(@uploads[upload].owner).with_header("content-digest", digest)
  reply = client.put("/sessions/{@uploads[upload].id}/parts/{number}", body, :text)
  if is_right {
    bytes = @find_uploaded(body)
    @record(upload, number, Attempt { id: reply.text_at("attempt"), bytes })
  } else {
    expect_refused(reply, 422, "digest_mismatch")
    @uploads[upload].idle_hours = 0
  }
}

fn Model.borrow(edit self, upload: Few, number: Int, source: Stored, offset: Int, length: Int) {
  session = @uploads[upload]
  reply = send_slice(@client(session.owner), session.id, number, source.id, offset, length)
  if offset + length > source.bytes.size {
    expect_refused(reply, 422, "slice_outside_source")
    return
  }

  bytes = source.bytes[offset..offset + length]
  @record(upload, number, Attempt { id: reply.text_at("attempt"), bytes })
}

// Every session borrows all of a file just as it's deleted. Each gets all of it or is refused.
fn Model.borrow_while_deleting(edit self, number: Int, file: Few, delay: Duration) {
  source = @files.remove(file)
  (borrowers, deleter) =
    (@uploads.map(it => (@client(it.owner), copy it.id)), @client(source.owner))
  (replies, deleted) = tasks.all(
    () => tasks.map_index(borrowers.size, at => {
      (client, id) = borrowers[at]
      wait(2ms * at)
      send_slice(client, id, number, source.id, 0, source.bytes.size)
    }),
    () => {
      wait(delay)
      deleter.delete("/files/{source.id}")
    },
  )

  expect deleted.status() == 204
  for upload, reply in replies {
    if reply.status() == 200 {
      @record(upload, number, Attempt { id: reply.text_at("attempt"), bytes: source.bytes })
    } else {
      expect_refused(reply, 409, "source_missing")
    }
  }
}

fn Model.is_on_disk(self, byte: Byte) -> Bool {
  byte.at < (@damaged.get(byte.piece) else @bodies[byte.piece].size)
}

fn Model.complete(
  edit self,
  upload: Few,
  numbers: [Int],
  hash: Hash = :absent,
  replaces: Str? = none,
) {
  if numbers.is_empty() { return }
  session = @uploads[upload]
  var listing = List<(Int, Text)>(), bytes = List<Byte>(), missing = List<Int>()
  for number in numbers {
    if session.attempts.get(number) is some([.., latest]) {
      listing.push((number, latest.id))
      bytes.extend(latest.bytes)
      if not latest.bytes.all(byte => @is_on_disk(byte)) { missing.push(number) }
    } else {
      listing.push((number, "never sent"))
      missing.push(number)
    }
  }

  found = hash_of(text_of(bytes))
  wrong = hash_of("{text_of(bytes)} ")
  given: Str? = match hash {
    :absent => none
    :right => found[..]
    :wrong => wrong[..]
  }

  reply = finish(@client(session.owner), session.id, listing, given, replaces)
  replaced = @files.find_where(file => replaces == file.id)
  if replaced is some(file) and @files[file].owner != session.owner {
    return expect_refused(reply, 403, "not_yours")
  }

  if not missing.is_empty() {
    expect_refused(reply, 409, "part_missing")
    expect missing.any(number => reply.text_at("message").starts_with("part {number} "))
    return
  }

  if replaces is not none and replaced is none {
    return expect_refused(reply, 409, "nothing_to_replace")
  }

  if hash is :wrong {
    expect_mismatch(reply, found, bytes.size)
    @uploads[upload].idle_hours = 0
    return
  }

  expect reply.int_at("size") == bytes.size
  expect content(@client(session.owner), session.id) == text_of(bytes)
  if replaced is some(file) { @last_deleted = @files.remove(file).id }
  @files.insert(0, Stored {
    id: session.id,
    owner: session.owner,
    bytes,
    is_hashed: hash is :right,
  })

  @reopen(upload)
}

fn Model.complete_replacing(edit self, upload: Few, left_out: Int?, hash: Hash, target: Target) {
  replaces: Text = match target {
    :file(file) => @files.get(file)?.id else "nothing"
    :session(other) => @uploads[other].id
    :deleted => @last_deleted
  }

  numbers = @uploads[upload].attempts.keys().filter(number => number != left_out)
  @complete(upload, if numbers.is_empty() { [1] } else { numbers }, hash, replaces)
}

// Damages some of a session's pieces, asks to complete it, and puts back those that are still
// needed.
fn Model.complete_damaged(
  edit self,
  upload: Few,
  left_out: Int?,
  damage: [Damage],
  restarts: Bool,
  hash: Hash,
) {
  held = @uploads[upload].attempts.values().flat_map(attempts => attempts[attempts.size - 1].bytes)
  if held.is_empty() { return }
  for each_damage in damage {
    piece = held[each_damage.byte % held.size].piece
    kept = each_damage.kept.map(size => min(size, @bodies[piece].size))
    keep_of_piece(piece, @bodies[piece], kept)
    @damaged[piece] = kept else 0
  }

  if restarts {
    power_loss()
    start([])
  }

  @complete(upload, @uploads[upload].attempts.keys().filter(number => number != left_out), hash)
  for piece in @needed_pieces() {
    if @damaged.has(piece.id) { keep_of_piece(piece.id, piece.body, piece.body.size) }
  }

  @damaged.clear()
}

// No body has a space, so this changes the byte.
fn Model.alter(self, byte: Byte) {
  body = @bodies[byte.piece]
  write_piece(byte.piece, "{body[..byte.at]} {body[byte.at + 1..]}")
}

fn Model.restore(self, piece: Str) { write_piece(piece, @bodies[piece]) }

// Asks to complete a session with the hash of what was sent, while one of its bytes is altered.
fn Model.complete_altered(edit self, upload: Few, position: Int) {
  session = @uploads[upload]
  listing = session.attempts.map((number, all) => (number, copy all[all.size - 1].id))
  held = session.attempts.values().flat_map(all => all[all.size - 1].bytes)
  if held.is_empty() { return }
  altered = held[position % held.size]
  @alter(altered)
  reply = finish(@client(session.owner), session.id, listing, hash_of(text_of(held)))
  on_disk = held.map(byte => if byte == altered { u8(' ') } else { byte.value })
  expect_mismatch(reply, hash_of(on_disk), on_disk.size)
  @restore(altered.piece)
  @uploads[upload].idle_hours = 0
}

// A piece is damaged just if its file isn't the body that was uploaded.
fn Model.check_file(self, file: Stored) {
  var pieces = List<Text>()
  for byte in file.bytes { pieces.push_unique(byte.piece) }
  on_disk = pieces_on_disk()
  damaged = pieces.filter(piece => on_disk.get(piece) != @bodies[piece]).map(piece => {
    condition = if on_disk.has(piece) { "altered" } else { "missing" }
    "\{\"piece\":\"{piece}\",\"condition\":\"{condition}\"}"
  })

  expect @client(:olga).get("/admin/files/{file.id}/check").body
    == "\{\"pieces\":{pieces.size},\"damaged\":[{damaged.join(",")}]}"
}

// Damages one file's pieces, checks every file, and puts the pieces back.
fn Model.check_damaged(self, file: Stored, damage: Damage, altered: Int?) {
  if file.bytes.is_empty() { return }
  piece = file.bytes[damage.byte % file.bytes.size].piece
  keep_of_piece(piece, @bodies[piece], damage.kept.map(size => min(size, @bodies[piece].size)))
  if altered is some(position) { @alter(file.bytes[position % file.bytes.size]) }
  for other in @files { @check_file(other) }
  for id in Set.of(file.bytes.map(byte => copy byte.piece)) { @restore(id) }
}

// Lists each of a part's replaced attempts in turn.
fn Model.complete_stale(self, session: Upload, number: Int) {
  attempts = session.attempts.get(number) else return
  for stale in attempts[..attempts.size - 1] {
    reply = finish(@client(session.owner), session.id, [(number, stale.id)])
    expect_refused(reply, 409, "part_replaced")
  }
}

fn Model.drop(edit self, upload: Few, caller: Caller) {
  session = @uploads[upload]
  route = if caller is :olga { "/admin/sessions" } else { "/sessions" }
  is_allowed = caller is :olga or caller == session.owner
  expect @client(caller).delete("{route}/{session.id}").status()
    == if is_allowed { 204 } else { 404 }
  if is_allowed { @reopen(upload) }
}

// Not even an administrator can add to or finish someone else's session.
fn Model.intrude(self, session: Upload, caller: Caller) {
  if caller == session.owner { return }
  client = @client(caller)
  expect client.put("/sessions/{session.id}/parts/1", "intruder", :text).status() == 404
  if @files.first() is some(file) {
    expect send_slice(client, session.id, 1, file.id, 0, 0).status() == 404
  }

  for number, attempts in session.attempts {
    expect finish(client, session.id, [(number, attempts[attempts.size - 1].id)]).status() == 404
  }
}

fn Model.delete(edit self, file: Few, caller: Caller) {
  stored = @files.get(file) else return
  is_allowed = caller is :olga or caller == stored.owner
  expect @client(caller).delete("/files/{stored.id}").status() == if is_allowed { 204 } else { 403 }
  if is_allowed { @last_deleted = @files.remove(file).id }
}

fn Model.read_range(self, file: Stored, caller: Caller, first: Int, last: Int) {
  reply =
    @client(caller).with_header("range", "bytes={first}-{last}").get("/files/{file.id}/content")
  size = file.bytes.size

  // HTTP lets a server ignore a range of an empty file (RFC 9110, 14.2), as ours does from byte 0.
  if size == 0 and first == 0 {
    expect reply.status() == 200 and reply.body == ""
    return
  }

  if first >= size {
    expect reply.status() == 416
    return
  }

  upto = min(last + 1, size)
  expect reply.status() == 206 and reply.body == text_of(file.bytes[first..upto])
  expect reply.header("content-range") == "bytes {first}-{upto - 1}/{size}"
}

// The extra half hour is far more than the time that all of a test's requests take.
fn Model.clear(edit self, idle_hours: Few, caller: Caller) {
  body = "\{\"idle_seconds\":{idle_hours * 3_600 + 1_800}}"
  reply = @client(caller).post("/admin/sessions/clear", body)
  if caller is not :olga {
    expect reply.status() == 403
    return
  }

  expect reply.int_at("cleared") == @uploads.count(it => it.idle_hours > idle_hours)
  for upload in 0..@uploads.size {
    if @uploads[upload].idle_hours > idle_hours { @reopen(upload) }
  }
}

fn Model.take_step(edit self, step: Step) {
  match step {
    :send(upload, part, length) => @send(upload, part + 1, [length])
    :send_labeled(upload, part, caller, from, encodings) =>
      @send_labeled(upload, part + 1, caller, from, encodings)
    :send_with_digest(upload, part, length, is_right) =>
      @send_with_digest(upload, part + 1, length, is_right)
    :send_twice_at_once(upload, part) => @send(upload, part + 1, [2, 3])
    :borrow(upload, part, file, offset, length) =>
      @borrow(upload, part + 1, @files.get(file) else return, offset, length)
    :borrow_while_deleting(part, file, delay_ms) => if file < @files.size {
      @borrow_while_deleting(part + 1, file, 1ms * delay_ms)
    }
    :complete(upload, parts, hash) => @complete(upload, parts.map(part => part + 1), hash)
    :complete_replacing(upload, left_out, hash, target) =>
      @complete_replacing(upload, left_out.map(part => part + 1), hash, target)
    :complete_stale(upload, part) => @complete_stale(@uploads[upload], part + 1)
    :complete_all(upload) => @complete(upload, @uploads[upload].attempts.keys())
    :complete_damaged(upload, left_out, damage, restarts, hash) =>
      @complete_damaged(upload, left_out.map(part => part + 1), damage, restarts, hash)
    :complete_altered(upload, byte) => @complete_altered(upload, byte)
    :check_damaged(file, damage, altered) =>
      @check_damaged(@files.get(file) else return, damage, altered)
    :drop(upload, caller) => @drop(upload, caller)
    :intrude(upload, caller) => @intrude(@uploads[upload], caller)
    :delete(file, caller) => @delete(file, caller)
    :read_range(file, caller, first, more) =>
      @read_range(@files.get(file) else return, caller, first, first + more)
    :clear(idle_hours, caller) => @clear(idle_hours, caller)
    :pass_hours(hours) => {
      move_clock(1h * hours)
      for edit upload in @uploads { upload.idle_hours += hours }
    }
    :lose_power => {
      power_loss()
      start([])
    }
  }
}

// Returns a line for each item of a list, with these of its fields, in sorted order.
fn lines_of(reply: Reply, fields: [Str]) -> List<Text> {
  List
    .filled_by(reply.int_at("items.size"), at => {
      fields.map(field => reply.text_at("items.{at}.{field}")).join(" ")
    })
    .sorted()
}

// A file, or a part's latest attempt, by the name that the administrators' lists give it.
data Holder { name: Text, bytes: List<Byte> }

fn Holder.positions_in(self, piece: Str) -> List<Int> {
  @bytes.filter(byte => byte.piece == piece).map(byte => byte.at)
}

fn Holder.line(self, piece: Str) -> Text { "{@name} {Set.of(@positions_in(piece)).size}" }

// A body of which some byte is still in use.
data Needed { id: Text, body: Text, files: List<Holder>, parts: List<Holder> }

fn Model.needed_pieces(self) -> List<Needed> {
  all_files = @files.map(file => Holder { name: file.id, bytes: file.bytes })
  all_parts = @uploads.flat_map(upload => upload.attempts.map((number, attempts) => {
    Holder { name: "{upload.id} {number}", bytes: attempts[attempts.size - 1].bytes }
  }))

  @bodies.filter_map((id, body) => {
    files = all_files.filter(it => not it.positions_in(id).is_empty())
    parts = all_parts.filter(it => not it.positions_in(id).is_empty())
    if files.is_empty() and parts.is_empty() { none } else { Needed { id, body, files, parts } }
  })
}

fn Model.check_pieces(self) {
  needed = @needed_pieces()
  expect lines_of(@client(:olga).get("/admin/pieces"), ["id", "size", "files", "parts"])
    == needed.map(it => "{it.id} {it.body.size} {it.files.size} {it.parts.size}").sorted()

  wait(100ms)  // Whatever was freed leaves the disk.
  expect pieces_on_disk() == Map.of(needed, it => (copy it.id, copy it.body))
}

fn Model.check_everything(self) {
  @check_pieces()
  admin = @client(:olga)
  for piece in @needed_pieces() {
    path = "/admin/pieces/{piece.id}"
    used = (piece.files + piece.parts).flat_map(it => it.positions_in(piece.id))
    expect admin.get(path).int_at("needed_bytes") == Set.of(used).size
    expect lines_of(admin.get("{path}/files"), ["id", "needed_bytes"])
      == piece.files.map(it => it.line(piece.id)).sorted()
    expect lines_of(admin.get("{path}/parts"), ["session", "number", "needed_bytes"])
      == piece.parts.map(it => it.line(piece.id)).sorted()
  }

  expect lines_of(admin.get("/admin/sessions"), ["id", "parts"])
    == @uploads.map(it => "{it.id} {it.attempts.size}").sorted()
  expect lines_of(admin.get("/files"), ["id", "size"])
    == @files.map(it => "{it.id} {it.bytes.size}").sorted()
  for file in @files {
    (body, download) = (text_of(file.bytes), admin.get("/files/{file.id}/content"))
    expect download.status() == 200 and download.body == body
    expect download.contains(digest_of(body)) == file.is_hashed
    expect admin.get("/files/{file.id}").contains(hash_of(body)) == file.is_hashed
  }
}

fn compare_with_model(steps: [Step]) {
  with_server(() => {
    var model = Model { clients: [uploader("ann"), uploader("bo"), owner()] }
    for caller in [Caller.ann, :ann, :bo] { model.uploads.push(model.new_upload(caller)) }

    // There are three files to begin with, which overlap.
    for part, length in [3, 2, 7] { model.send(0, part + 1, [length]) }
    model.take_step(:complete_all(0))
    for upload in 1..3 { model.take_step(:borrow(upload, 0, 0, upload * 2, 6)) }
    for upload in 1..3 { model.take_step(:complete_all(upload)) }

    for index, step in steps {
      model.take_step(step)
      if index % 8 == 7 or step is :complete_replacing(..) | :delete(..) | :drop(..) | :clear(..) {
        model.check_everything()
      } else {
        model.check_pieces()
      }
    }

    for upload in 0..3 { model.take_step(:complete_all(upload)) }
    model.take_step(:lose_power)
    model.check_everything()

    for _ in 0..model.files.size { model.take_step(:delete(0, :olga)) }
    model.check_everything()
    expect pieces_on_disk().is_empty()
  })
}

test "the server agrees with a model that copies every byte" (steps: [Step; 40]) {
  set_time_limit(10m)
  compare_with_model(steps)
}

test "it agrees as sessions are cleared one by one, and the last borrower frees a piece" {
  compare_with_model([
    :borrow(0, 0, 2, 0, 6),
    :pass_hours(1),
    :borrow(2, 1, 2, 1, 3),
    :borrow(0, 1, 0, 6, 6),  // A refused slice doesn't count as a use.
    :delete(2, :bo),
    :delete(2, :ann),
    :pass_hours(1),
    :send(1, 0, 4),
    :clear(2, :olga),
    :clear(1, :olga),
    :clear(0, :olga),
    :read_range(0, :bo, 0, 3),
  ])
}

test "it agrees as uploads are refused, and a borrowed piece is lost and put back" {
  removed = Damage { byte: 0, kept: none }
  compare_with_model([
    :borrow(0, 0, 2, 0, 6),
    :send(0, 1, 4),
    :pass_hours(1),
    :send_labeled(0, 0, :ann, 0, []),
    :send_labeled(0, 1, :bo, none, [:identity, :gzip]),
    :complete_damaged(0, none, [removed, Damage { byte: 6, kept: 2 }], false, :absent),
    :complete_damaged(0, 0, [removed, removed], true, :absent),
  ])
}

test "it agrees as hashes are wrong, bytes are altered, and files that share pieces are checked" {
  removed = Damage { byte: 0, kept: none }
  compare_with_model([
    :borrow(0, 0, 2, 1, 6),
    :send_with_digest(0, 1, 4, true),
    :send_with_digest(0, 1, 4, false),
    :pass_hours(1),
    :complete(0, [1, 0, 1], :wrong),
    :clear(0, :olga),
    :complete_altered(0, 3),
    :complete_damaged(0, none, [removed, removed], false, :right),
    :complete(0, [1, 0, 1], :right),
    :check_damaged(0, removed, 6),
  ])
}

// The files begin as Bo's and two of Ann's, and each new one goes to the front.
test "it agrees as files are replaced, and others that borrowed from them stay" {
  compare_with_model([
    :complete_replacing(0, none, :absent, :deleted),
    :borrow(0, 0, 2, 0, 2),
    :send(0, 1, 4),
    :borrow(1, 0, 2, 6, 6),
    :complete_replacing(0, none, :right, :file(0)),
    :complete_replacing(0, none, :wrong, :file(2)),
    :complete_replacing(0, none, :wrong, :session(0)),
    :complete_replacing(0, 0, :right, :file(2)),
    :complete_replacing(1, none, :absent, :deleted),
    :complete_replacing(1, none, :absent, :file(2)),
  ])
}
