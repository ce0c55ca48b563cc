// Removing things is the only way out of a full disk, so it has to work on one. These scenes use up
// the disk's free bytes, since `set_disk_fault(:full)` would also refuse the store's own reserve.
import unix { FileInfo }
import server/rules
import server/saved_state { Tx }
import server/scenarios {
  TestClient, becomes_true, power_loss, run_command, send_sigterm, start, stored_rows,
}
import ./main
import ./piece_files { Saved }
import ./state { database, Listed, Slice, State }
import ./scene {
  content, each_hash, expect_refused, finish, hash_of, logged_in, open_session, owner,
  owner_settings, pieces_on_disk, send_part, send_slice, set_free_bytes, store_file, store_slice,
  uploader, with_server, write_piece,
}

with scenarios

const large = "x".repeat(2 << 20)

// Leaves no room for a part, or for another row in the store's journal.
fn fill_disk(client: TestClient, session_id: Str) {
  new_session = "\{\"name\":\"{"n".repeat(255)}\"}"
  var status = 201
  while status == 201 {
    // The store may have freed some by compacting.
    set_free_bytes(0)

    // The route mustn't see that, or it would refuse before the journal had filled.
    FileInfo.disk_space.answer_next(:failed(:unsupported))
    status = client.post("/sessions", new_session).status()
  }

  expect status == 507
  expect client.put("/sessions/{session_id}/parts/9", "no room", :text).status() == 507
}

fn expect_room_again(client: TestClient) {
  expect becomes_true(1m, () => pieces_on_disk().is_empty())
  file = store_file(client, ["room again"])
  power_loss()
  start([])
  expect content(client, file) == "room again" and client.get("/files").int_at("items.size") == 1
}

test "deleting a file makes room on a full disk" {
  with_server(() => {
    ann = uploader("ann")
    file = store_file(ann, [large])
    fill_disk(ann, open_session(ann))
    deleter = match each("as she is", "with a key", "after a restart") {
      "as she is" => ann
      "with a key" => ann.with_header("idempotency-key", "k")
      else => {
        power_loss()
        start([])
        logged_in("ann")
      }
    }

    expect deleter.delete("/files/{file}").status() == 204
    expect_room_again(ann)
  })
}

test "dropping or clearing a session makes room on a full disk" {
  with_server(() => {
    (ann, olga) = (uploader("ann"), owner())
    id = open_session(ann)
    _ = send_part(ann, id, 1, large)
    fill_disk(ann, id)
    match each("drop", "admin's drop", "clear") {
      "drop" => expect ann.delete("/sessions/{id}").status() == 204
      "admin's drop" => expect olga.delete("/admin/sessions/{id}").status() == 204
      else => expect olga.post("/admin/sessions/clear", `{"idle_seconds":0}`).status() == 200
    }

    expect_room_again(ann)
    expect ann.get("/sessions/{id}").status() == 404
  })
}

test "a full disk lets each borrower go, though only the last frees anything" {
  with_server(() => {
    ann = uploader("ann")
    source = store_file(ann, [large])
    (borrower, id) = (store_slice(ann, source, 0, 3), open_session(ann))
    expect send_slice(ann, id, 1, source, 0, 1).status() == 200
    fill_disk(ann, id)

    expect ann.with_header("idempotency-key", each("", "k")).delete("/files/{source}").status()
      == 204
    expect ann.delete("/sessions/{id}").status() == 204
    expect content(ann, borrower) == "xxx"
    expect ann.delete("/files/{borrower}").status() == 204
    expect_room_again(ann)
  })
}

test "a file is deleted on a full disk after administrators have used their share of the reserve" {
  with_server(() => {
    olga = owner()
    file = store_file(olga, [large])
    fill_disk(olga, open_session(olga))
    expect olga.delete("/files/{file}").status() == 204
    expect_room_again(olga)
  })
}

// Saves a session of 20,000 pieces, and prints their ids. Uploading them would take minutes here.
fn seed_largest_session() {
  with saved_state.Store = database.open() {
    id = database.change(rules.no_caller(), (state, tx) => state.open_session(edit tx, "largest"))
    database.change(rules.no_caller(), (state, tx) => add_most_pieces(edit state, edit tx, id))
    Console.print(database.state().pieces.all().keys().join(" "))
  }
}

fn seed(_program: Str) -> u8 {
  seed_largest_session() catch _ { return 1 }
  0
}

fn add_most_pieces(edit state: State, edit tx: Tx, session_id: Str) {
  for part in 1..=10_000 {
    source = state.open_session(edit tx, "source")
    var listing = List<Listed>(), on_disk = Map<Text, Size>()
    for number in 1..=2 {
      saved = Saved { piece: tx.new_id(), size: 1, sha256: "" }
      on_disk[saved.piece] = saved.size
      listing.push(Listed {
        number,
        attempt: state.add_upload(edit tx, source, number, saved).attempt,
      })
    }

    _ = state.complete(source, listing, none, on_disk, none, tx.now)
    _ = state.add_slice(edit tx, session_id, part, Slice { file: source, offset: 0, length: 2 })
    state.delete_file(source)
  }
}

test "the largest session is dropped on a full disk" {
  set_time_limit(5m)
  scenarios.run(main.main, settings: owner_settings, other_programs: seed, () => {
    send_sigterm()
    pieces = run_command("", program: "seed").stdout.words().map(id => copy id)
    expect pieces.size == 20_000
    for id in [pieces[0], pieces[19_999]] { write_piece(id, large) }
    start([])

    (ann, olga) = (uploader("ann"), owner())
    largest = olga.get("/admin/sessions")
    expect largest.int_at("items.0.parts") == 10_000
    fill_disk(ann, open_session(ann))
    expect olga.delete("/admin/sessions/{largest.text_at("items.0.id")}").status() == 204
    expect_room_again(ann)
  })
}

test "replacing parts with slices can't use up the room that's kept for removals" {
  set_time_limit(5m)
  with_server(() => {
    (ann, bo) = (uploader("ann"), uploader("bo"))
    file = store_file(ann, [large])
    source = store_file(bo, List.filled(32, "x"))
    sessions = List.filled_by(4, _ => open_session(bo))
    for id in sessions {
      for number in 1..=500 { _ = send_part(bo, id, number, "x") }
    }

    fill_disk(bo, sessions[0])

    // Each of these would free a piece. They get shorter as they're refused, to fill any gap.
    var length = 32
    for id in sessions {
      for number in 1..=500 {
        if send_slice(bo, id, number, source, 0, length).status() == 507 { length /= 2 }
      }
    }

    expect ann.delete("/files/{file}").status() == 204
  })
}

test "once the disk is full, no session, part or file is saved, whoever asks" {
  set_time_limit(5m)
  with_server(() => {
    client = if each(true, false) { owner() } else { uploader("ann") }
    (source, id) = (store_file(client, ["a", "b"]), open_session(client))
    listed = (1, send_part(client, id, 1, "listed"))
    match each("no part", "an upload", "a slice") {
      "an upload" => _ = send_part(client, id, 2, "replaced")
      "a slice" => expect send_slice(client, id, 2, source, 0, 1).status() == 200
      else => {}
    }

    set_free_bytes(0)
    before = stored_rows()
    reply = match each("slice", "complete", "upload", "open") {
      "slice" => send_slice(client, id, 2, source, 0, each(0, 2))
      "complete" => finish(client, id, [listed])
      "upload" => client.put("/sessions/{id}/parts/2", each("", "x"), :text)
      else => client.post("/sessions", `{"name":"a.bin"}`)
    }

    expect reply.status() == 507 and stored_rows() == before
  })
}

test "a completion is refused on a full disk, though the file that it replaces would make room" {
  with_server(() => {
    ann = uploader("ann")
    (source, id) = (store_file(ann, [large]), open_session(ann))
    (listing, hash) = ([(1, send_part(ann, id, 1, "abc"))], each_hash(hash_of("abc")))
    set_free_bytes(0)
    before = stored_rows()
    expect finish(ann, id, listing, hash, replaces: source).status() == 507
    expect stored_rows() == before
  })
}

test "a client that missed the reply to its completion learns of its file on a full disk" {
  with_server(() => {
    ann = uploader("ann")
    (id, keyed) = (open_session(ann), ann.with_header("idempotency-key", "k"))
    listing = [(1, send_part(ann, id, 1, "abc"))]
    expect finish(keyed, id, listing).status() == 201
    fill_disk(ann, open_session(ann))
    expect finish(keyed, id, listing).status() == 201
    expect_refused(finish(ann, id, listing), 409, "already_completed")
  })
}

test "a removal works when it's the first write to meet the full disk" {
  with_server(() => {
    ann = uploader("ann")
    file = store_file(ann, [large])
    set_free_bytes(0)
    expect ann.delete("/files/{file}").status() == 204
    expect_room_again(ann)
  })
}

test "a part that would leave the disk full is refused, and isn't kept" {
  with_server(() => {
    ann = uploader("ann")
    id = open_session(ann)
    set_free_bytes(large.size + 500_000)
    expect ann.put("/sessions/{id}/parts/1", large, :text).status() == 507
    expect_room_again(ann)
  })
}
