import server/scenarios {
  TestClient, becomes_true, checkpoint, day, kill, move_clock, read_file, run_command, send_sigterm,
  start, start_command, wait, write, write_file,
}
import ./backups { StoreFiles, copy_store, replace_store, stop_and_copy_store }
import ./scene {
  content, deny_piece, finish, open_session, owner, part_head, piece_path, piece_with,
  pieces_on_disk, remove_piece, send_part, send_slice, store_file, with_server, write_piece,
}

with scenarios

// The second start finds whatever store the first one left.
fn expect_starts_refused(unknown: Int) {
  before = pieces_on_disk()
  for _ in 0..2 {
    refused = run_command("")
    expect refused.exit_code == 1 and refused.stderr.contains("doesn't know {unknown} of the files")
    expect pieces_on_disk() == before
  }
}

test "pieces without their store stop every start, and are whole once it's back" {
  with_server(() => {
    olga = owner()
    file = store_file(olga, ["abc", "def"])
    _ = send_part(olga, open_session(olga), 1, "ghi")
    moved_aside = stop_and_copy_store()
    replace_store([])
    expect_starts_refused(3)

    for (path, bytes) in moved_aside { write_file(path, bytes) }
    start([])
    expect content(olga, file) == "abcdef" and pieces_on_disk().size == 3
  })
}

test "a store from an older backup doesn't start until the newer pieces are moved away" {
  with_server(() => {
    olga = owner()
    older = store_file(olga, ["older"])
    backup = stop_and_copy_store()
    start([])
    _ = store_file(olga, ["newer"])
    send_sigterm()
    replace_store(backup)
    expect_starts_refused(1)

    remove_piece(piece_with("newer"))
    start([])
    expect content(olga, older) == "older"
  })
}

test "a store that has been used doesn't take an earlier store's pieces for its own strays" {
  with_server(() => {
    _ = store_file(owner(), ["restored"])
    send_sigterm()
    restored = pieces_on_disk()
    replace_store([])
    for name, _ in restored { remove_piece(name) }

    move_clock(day)
    start([])
    _ = store_file(owner(), ["new"])
    send_sigterm()
    for name, bytes in restored { write_piece(name, bytes) }
    expect_starts_refused(1)
  })
}

// Olga stores a file of these parts and deletes it, and the server stops. Its pieces are then put
// back, as if a crash had left them. Returns their contents by their ids.
fn leave_strays(olga: TestClient, bodies: [Str], stop: fn()) -> Map<Text, Text> {
  file = store_file(olga, bodies)
  freed = pieces_on_disk()
  expect olga.delete("/files/{file}").status() == 204
  stop()
  for name, bytes in freed { write_piece(name, bytes) }
  freed
}

test "a start sets aside this store's own strays, even if it has no pieces" {
  with_server(() => {
    freed = leave_strays(owner(), ["abc"], () => {
      expect becomes_true(1m, () => pieces_on_disk().is_empty())
      wait(5s)
      kill()
    })

    start([])
    expect pieces_on_disk().keys() == freed.keys().map(name => "strays/{name}")
  })
}

test "a stray that can't be set aside keeps no other in pieces/" {
  with_server(() => {
    freed = leave_strays(owner(), ["a", "b", "c"], () => send_sigterm())
    stuck = each("a", "b", "c")
    deny_piece(piece_with(stuck))

    start([])
    expect strays_on_disk() == freed.values().sorted().filter(bytes => bytes != stuck)
  })
}

test "a start on a backup from the middle of a part doesn't destroy that part" {
  with_server(() => {
    olga = owner()
    id = open_session(olga)
    _ = write("olga", part_head(olga, id, 6) + "abc", 1s)
    backup = copy_store()
    attempt = write("olga", "def", 1s)[0].text_at("attempt")
    expect finish(olga, id, [(1, attempt)]).status() == 201
    latest = stop_and_copy_store()

    replace_store(backup)
    start([])
    send_sigterm()
    replace_store(latest)
    start([])
    expect content(olga, id) == "abcdef"
  })
}

test "a start leaves alone what an operator has put among the pieces" {
  with_server(() => {
    send_sigterm()
    path = piece_path(each("backup.tar", "lost+found/#12"))
    write_file(path, "the operator's")
    start([])
    expect read_file(path) == "the operator's" and owner().get("/files").status() == 200
  })
}

// Two stores take turns to upload a file, each with a folder of its own. Then their folders are
// merged, and each store is started on that, whether or not it agrees to serve.
test "no start destroys another store's piece, however their uploads were interleaved" {
  set_time_limit(5m)
  with_server(() => {
    olga = owner()
    var stores = List.filled(2, stop_and_copy_store()), all_pieces = Map<Text, Text>()
    for turn, which in [0, each(0, 1), each(0, 1), each(0, 1)] {
      replace_store(stores[which])
      start([])
      _ = store_file(olga, ["the bytes of turn {turn}"])
      move_clock(1m)
      stores[which] = stop_and_copy_store()
      for name, bytes in pieces_on_disk() {
        all_pieces[name] = bytes
        remove_piece(name)
      }
    }

    for name, bytes in all_pieces { write_piece(name, bytes) }
    for files in stores {
      replace_store(files)
      server = start_command("")
      if server.wait_for_exit(5s) is none { server.signal(:term) }
      expect server.wait_for_exit(1m) is some(0 | 1)
      expect pieces_on_disk().values().sorted() == all_pieces.values().sorted()
    }
  })
}

test "a start serves even if it can't set a stray aside" {
  with_server(() => {
    olga = owner()
    freed = leave_strays(olga, ["abc"], () => send_sigterm())
    deny_piece(piece_with("abc"))

    start([])
    expect olga.get("/files").status() == 200 and pieces_on_disk() == freed
  })
}

// Olga's file has one part, whose piece is `piece`. One store is from before she deleted that file,
// and the other from after. The server is stopped, with the later store and no copy of the piece.
data Deleted { olga: TestClient, file: Text, piece: Text, backup: StoreFiles, latest: StoreFiles }

fn back_up_and_delete(body: Str) -> Deleted {
  olga = owner()
  file = store_file(olga, [body])
  piece = piece_with(body)
  backup = stop_and_copy_store()
  start([])
  expect olga.delete("/files/{file}").status() == 204
  latest = stop_and_copy_store()
  expect pieces_on_disk().is_empty()
  Deleted { olga, file, piece, backup, latest }
}

fn set_aside_by_a_start(piece: Str, bytes: Str) {
  write_piece(piece, bytes)
  start([])
  send_sigterm()
  expect read_file(piece_path(piece)) is none
}

// The contents of the files in pieces/strays/, sorted.
fn strays_on_disk() -> List<Text> {
  pieces_on_disk()
    .filter_map((name, bytes) => if name.starts_with("strays/") { copy bytes } else { none })
    .sorted()
}

test "a restore ends with the whole copy served and the bad one kept, wherever each was" {
  set_time_limit(5m)
  with_server(() => {
    whole = "0123456789".repeat(100_000)
    bad = if each(true, false) { copy whole[..4_096] } else { "x" + whole[1..] }
    Deleted { olga, file, piece, backup, .. } = back_up_and_delete(whole)
    (first, second) = if each(true, false) { (bad, whole) } else { (whole, bad) }
    set_aside_by_a_start(piece, first)
    if each(true, false) { write_piece(piece, second) } else { set_aside_by_a_start(piece, second) }

    replace_store(backup)
    for _ in 0..2 {
      since = checkpoint()
      start([])
      expect content(olga, file) == whole and strays_on_disk() == [bad]
      expect olga.get("/admin/files/{file}/check").int_at("damaged.size") == 0
      expect since.was_logged("kept under pieces/strays/")
      send_sigterm()
    }
  })
}

type PieceCopy = whole | short | altered | long

// What an operator does before a start. A copy goes into pieces/ only if there's none there.
data Restore { adds: PieceCopy?, store_needs_it: Bool }
type Restores = List<Restore> where it.size <= 6

test "whatever was restored before it, a start keeps every copy and serves a whole one if it can" (
  restores: Restores,
) {
  set_time_limit(5m)
  with_server(() => {
    whole = "abcdefgh"
    Deleted { piece, backup, latest, .. } = back_up_and_delete(whole)
    path = piece_path(piece)
    for at, restore in restores {
      if read_file(path) is none and restore.adds is some(kind) {
        write_file(path, match kind {
          :whole => copy whole
          :short => copy whole[..at]
          :altered => "{at}{whole[1..]}"
          :long => "{whole}{at}"
        })
      }

      (copies, was_in_place) = (pieces_on_disk().values().sorted(), read_file(path))
      replace_store(if restore.store_needs_it { backup } else { latest })
      start([])
      send_sigterm()

      served: Text? = if not restore.store_needs_it {
        none
      } else if copies.has(whole) {
        whole
      } else if copies is [only] {
        only
      } else {
        was_in_place
      }

      expect pieces_on_disk().values().sorted() == copies and read_file(path) == served
    }
  })
}

test "a start that's cut off as it exchanges two copies loses neither" {
  set_time_limit(5m)
  with_server(() => {
    Deleted { olga, file, piece, backup, .. } = back_up_and_delete("whole")
    set_aside_by_a_start(piece, "whole")
    write_piece(piece, "wh")
    replace_store(backup)
    may_lose_power = each(true, false)
    simulate(except: if may_lose_power { [] } else { [:power_loss] }, () => start([]))

    start([])
    expect content(olga, file) == "whole"

    // A move syncs one folder and then the other. If the power fails between, both have the file.
    expect match strays_on_disk() {
      ["wh"] => true
      ["wh", "wh" | "whole"] => may_lose_power
      else => false
    }
  })
}

test "a start serves even if it can't bring a piece back" {
  with_server(() => {
    Deleted { olga, file, piece, backup, .. } = back_up_and_delete("whole")
    set_aside_by_a_start(piece, "whole")
    deny_piece("strays/{piece}")
    replace_store(backup)
    since = checkpoint()
    start([])
    expect since.was_logged("couldn't be brought back") and strays_on_disk() == ["whole"]
    expect olga.delete("/files/{file}").status() == 204
  })
}

test "a start warns of a piece that the folder lacks, whatever needs it" {
  with_server(() => {
    olga = owner()
    (source, id) = (store_file(olga, ["a", "b", "c"]), open_session(olga))
    expect send_slice(olga, id, 1, source, 0, 2).status() == 200
    for (number, body) in [(2, "d"), (3, "e")] { _ = send_part(olga, id, number, body) }
    send_sigterm()
    gone = piece_with(each("a", "b", "c", "d", "e"))
    remove_piece(gone)

    since = checkpoint()
    start([])
    expect since.was_logged("pieces/ lacks 1 of") and since.was_logged(gone)
  })
}

test "a start stops if it can't remove a half-written file" {
  with_server(() => {
    olga = owner()
    half = "only half".repeat(30_000)
    _ = write("olga", part_head(olga, open_session(olga), half.size * 2) + half, 2s)
    kill()
    deny_piece(pieces_on_disk().keys()[0])
    refused = run_command("")
    expect refused.exit_code == 1 and refused.stderr.contains("(1 stuck in all)")
  })
}
