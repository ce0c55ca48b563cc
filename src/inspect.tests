import settings
import system { Disk, FakeDisk, Fs }
import unix { FileControl, FileInfo }
import ./scene { piece_path }
import ./storage { Storage }

with Fs, Disk, FileInfo, FileControl = FakeDisk.new(),
  settings.Given = settings.give(Storage { data_folder: "data", quota_bytes: 0 })

test "a read that fails is the disk's fault, and one that comes up short is the piece's" {
  Fs.files[piece_path("p")] = copy "abcd".bytes
  (whole, hex) = (Extent { piece: "p", from: 0, upto: 4 }, codec.hex(sha256.sha256("abcd")))
  expect hash_of([whole]).sha256 == hex and check(:in_place("p"), 4, hex) is none

  Disk.read_at.answer_next(:failed(:other))
  expect hash_of([whole]) fails error.Error { status: 500, .. }
  Disk.read_at.answer_next(:failed(:other))
  expect check(:in_place("p"), 4, hex) fails error.Error { status: 500, .. }

  Disk.read_at.answer_next(:ok(2))
  expect hash_of([whole]) fails Lost { extent: whole }
  Disk.read_at.answer_next(:ok(2))
  expect check(:in_place("p"), 4, hex) == :altered
}
