import settings
import system { Disk, FakeDisk, Fs }
import unix { FileControl, FileInfo }
import ./scene { piece_path }

with Fs, Disk, FileInfo, FileControl = FakeDisk.new(),
  settings.Given = settings.give(Storage { data_folder: "data", quota_bytes: 0 })

test "a read fails if its piece is cut short just after its size was checked" {
  Fs.files[piece_path("p")] = copy "abcd".bytes
  Disk.size.answer_next(:ok(6))
  expect read(Extent { piece: "p", from: 2, upto: 6 }, _ => {}) fails _
}

// A piece is cut once its size has been asked for so many times, or once a chunk has been read.
type Cut = after_sizes(Int) | after_first_chunk

test "whenever its piece is cut, a read passes on just the extent's bytes, and all of them or fails" {
  whole = List.filled_by(1_000_000, at => u8(at % 251))
  (from, upto) = (each(0, 300_000), each(900_000, 1_000_000))
  kept = each(0, from, from + 1, upto - 1, upto)
  cut = each(Cut.after_sizes(0), :after_sizes(1), :after_sizes(2), :after_first_chunk)
  Fs.files[piece_path("p")] = copy whole
  if cut is :after_sizes(count) {
    Fs.files[piece_path("p")].truncate(kept)
    for _ in 0..count { Disk.size.answer_next(:ok(whole.size)) }
  }

  var passed = List<u8>(), has_failed = false
  read(Extent { piece: "p", from, upto }, chunk => {
    passed.extend(chunk)
    Fs.files[piece_path("p")].truncate(kept)
  }) catch _ {
    has_failed = true
  }

  expect whole[from..upto].starts_with(passed)
  expect if has_failed { kept < upto } else { passed.size == upto - from }
}
