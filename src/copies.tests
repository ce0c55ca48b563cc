import codec
import settings
import sha256
import system { Disk, FakeDisk, Fs }
import unix { FileControl, FileInfo }
import ./scene { piece_path }
import ./storage { Storage }

with Fs, Disk, FileInfo, FileControl = FakeDisk.new(),
  settings.Given = settings.give(Storage { data_folder: "data", quota_bytes: 0 })

fn put(files: [(Str, Str)]) {
  for (name, bytes) in files { Fs.files[piece_path(name)] = copy bytes.bytes }
}

fn holds(name: Str, bytes: Str) -> Bool { Fs.files.get(piece_path(name)) == bytes.bytes }

fn whole() -> Piece {
  sha256 = codec.hex(sha256.sha256("whole"))
  Piece { size: 5, sha256, uploader: "ann", stored_at: Moment.epoch() }
}

test "a sole copy comes back unread" {
  name = each("p", "p.2")
  put([("strays/{name}", "bad")])
  choose("p", whole(), false, [name])
  expect holds("p", "bad") and Disk.read_at never called
}

test "a copy that can't be read doesn't keep an intact one from being served" {
  put([("strays/p", "bad"), ("strays/p.2", "whole")])
  Fs.denied.push(piece_path("strays/p"))
  choose("p", whole(), false, ["p", "p.2"])
  expect holds("p", "whole") and holds("strays/p", "bad")
}

test "a folder in a piece's place gives way to an intact copy, and is kept" {
  put([("p/inside", "the operator's"), ("strays/p", "whole")])
  choose("p", whole(), true, ["p"])
  expect holds("p", "whole") and holds("strays/p.2/inside", "the operator's")
}

test "only a number after its id makes a stray a copy of that piece" {
  put([("strays/p", ""), ("strays/p.10", ""), ("strays/p.txt", "")])
  expect piece_files.names_set_aside().get("p") == ["p", "p.10"]
}
