import system { Disk, FakeDisk, Fs }
import unix { FileControl, FileInfo }

with Fs, Disk, FileInfo, FileControl = FakeDisk.new(),
  settings.Given = settings.give(Storage { data_folder: "data", quota_bytes: 0 })

test "a read fails if its piece is cut short just after its size was checked" {
  Fs.files["data/pieces/p"] = copy "abcd".bytes
  Disk.size.answer_next(:ok(6))
  expect read(Extent { piece: "p", from: 2, upto: 6 }, _ => {}) fails _
}
