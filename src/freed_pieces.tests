import server/scenarios { becomes_true, checkpoint, main_host, send_sigterm, set_disk_fault, wait }
import ./scene {
  allow_all_pieces, deny_piece, owner, piece_path, pieces_on_disk, remove_piece, store_file,
  with_server, write_piece,
}

with scenarios

test "a freed piece's file that can't be removed is tried again, and holds up no other" {
  with_server(() => {
    olga = owner()
    file = store_file(olga, ["a", "b", "c"])
    stuck = pieces_on_disk().keys().sorted()[each(0..3)]
    deny_piece(stuck)
    expect olga.delete("/files/{file}").status() == 204
    wait(10s)
    expect pieces_on_disk().keys() == [stuck]

    allow_all_pieces()
    expect becomes_true(10s, () => pieces_on_disk().is_empty())
  })
}

test "folders in three of 600 freed pieces' places keep no other piece on the disk" {
  set_time_limit(5m)
  with_server(() => {
    olga = owner()
    large = store_file(olga, List.filled(600, "x"))
    pieces = pieces_on_disk().keys().sorted()
    small = store_file(olga, ["y"])
    stuck = [pieces[0], pieces[450], pieces[599]]
    for piece in stuck {
      remove_piece(piece)
      write_piece("{piece}/inside", "the operator's")
    }

    expect olga.delete("/files/{large}").status() == 204
    wait(1s)
    expect olga.delete("/files/{small}").status() == 204
    wait(10s)
    expect pieces_on_disk().keys().sorted() == stuck.map(piece => "{piece}/inside")

    for piece in stuck {
      remove_piece("{piece}/inside")
      main_host().edit_disk(disk => _ = disk.folders.swap_remove(piece_path(piece)))
      write_piece(piece, "an ordinary file")
    }

    expect becomes_true(1m, () => pieces_on_disk().is_empty())
  })
}

// Every `step`th of the pieces from `from` up to `upto` is stuck.
test "wherever the stuck pieces fall, each is logged and tried again, and the rest go at once" {
  set_time_limit(5m)
  with_server(() => {
    olga = owner()
    count = batch_size + 20
    (from, upto, step) = each(
      (0, count, 1),
      (0, batch_size, 1),
      (1, count, 2),
      (batch_size - 1, batch_size + 1, 1),
      (count - 1, count, 1),
    )
    earlier = store_file(olga, ["earlier"])
    large = store_file(olga, List.filled(count, "x"))
    pieces = pieces_on_disk().keys().sorted()[1..].map(piece => copy piece)
    later = store_file(olga, ["later"])
    var stuck = List<Text>()
    for at in from..upto by step { stuck.push(pieces[at]) }
    for piece in stuck { deny_piece(piece) }

    since = checkpoint()
    for file in [large, earlier, later] {
      expect olga.delete("/files/{file}").status() == 204
      wait(1s)
    }

    expect pieces_on_disk().keys().sorted() == stuck
    log = since.log_lines().join("\n")
    expect stuck.all(piece => log.contains(piece))

    wait(1m)
    allow_all_pieces()
    expect becomes_true(10s, () => pieces_on_disk().is_empty())
  })
}

test "a shutdown waits for the freed pieces' files to go" {
  set_time_limit(5m)
  with_server(() => {
    olga = owner()
    file = store_file(olga, List.filled(batch_size + 1, "x"))
    set_disk_fault(:slow(500ms))
    expect olga.delete("/files/{file}").status() == 204
    expect not pieces_on_disk().is_empty()
    send_sigterm()
    expect pieces_on_disk().is_empty()
    set_disk_fault(:ok)
  })
}
