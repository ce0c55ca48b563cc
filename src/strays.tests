import settings
import system { Disk, FakeDisk, Fs }
import unix { FileControl, FileInfo }
import ./scene { piece_path }
import ./storage { Storage }

with Fs, Disk, FileInfo, FileControl = FakeDisk.new(),
  settings.Given = settings.give(Storage { data_folder: "data", quota_bytes: 0 })

test "only a number after its id makes a stray a copy of that piece" {
  for name in ["p", "p.10", "p.txt"] { Fs.files[piece_path("strays/{name}")] = [] }
  expect names().get("p") == ["p", "p.10"]
}
