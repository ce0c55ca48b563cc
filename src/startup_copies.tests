// Which copy of a piece a start serves, on a fake disk with no server.
import settings
import system { Disk, FakeDisk, Fs }
import unix { FileControl, FileInfo }
import ./scene { hash_of, piece_path }
import ./startup { choose_copy }
import ./state { Piece }
import ./storage { Storage }

with Fs, Disk, FileInfo, FileControl = FakeDisk.new(),
  settings.Given = settings.give(Storage { data_folder: "data", quota_bytes: 0 })

fn put(files: [(Str, Str)]) {
  for (name, bytes) in files { Fs.files[piece_path(name)] = copy bytes.bytes }
}

fn holds(name: Str, bytes: Str) -> Bool { Fs.files.get(piece_path(name)) == bytes.bytes }

fn whole() -> Piece {
  Piece { size: 5, sha256: hash_of("whole"), uploader: "ann", stored_at: Moment.epoch() }
}

test "a sole copy comes back unread" {
  name = each("p", "p.2")
  put([("strays/{name}", "bad")])
  choose_copy("p", whole(), false, [name])
  expect holds("p", "bad") and Disk.read_at never called
}

test "a copy that can't be read doesn't keep an intact one from being served" {
  put([("strays/p", "bad"), ("strays/p.2", "whole")])
  Fs.denied.push(piece_path("strays/p"))
  choose_copy("p", whole(), false, ["p", "p.2"])
  expect holds("p", "whole") and holds("strays/p", "bad")
}

test "a folder in a piece's place gives way to an intact copy, and is kept" {
  put([("p/inside", "the operator's"), ("strays/p", "whole")])
  choose_copy("p", whole(), true, ["p"])
  expect holds("p", "whole") and holds("strays/p.2/inside", "the operator's")
}
