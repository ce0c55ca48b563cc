// The folder pieces/strays/, where a start keeps the copies of pieces that it doesn't serve. No
// move into it or out of it replaces a file.
import io
import ./piece_files

fn folder() -> Path { "{piece_files.folder()}/strays" }

pub fn path_of(name: Str) -> Path { "{folder()}/{name}" }

pub fn set_aside(pieces: [Text]) {
  claim before io.rename_new(path, _, _) {
    any piece in pieces { piece_files.path_of(piece) returned path }
  }

  io.make_folders(folder())
  var failures = Map<Text, io.Error>()
  for piece in pieces {
    move_in(piece) catch failure { failures[piece] = failure }
  }

  io.sync(folder())
  io.sync(piece_files.folder())
  piece_files.fail_if_stuck(failures)
}

// A stray is named by its piece's id, or if that's taken, by ID.2, ID.3 and so on.
fn move_in(piece: Str) {
  var name = copy piece, number = 1
  loop {
    io.rename_new(
      piece_files.path_of(piece),
      path_of(name),
      durable: false,
    ) catch io.Error { reason: :exists, .. } {
      number += 1
      name = "{piece}.{number}"
      continue
    }

    return
  }
}

// The names in the strays' folder, by the piece that each is a copy of.
pub fn names() -> Map<Text, List<Text>> {
  found = io.list_names(folder()) catch io.Error { reason: :missing, .. } { [] }
  found.group_by(name => {
    (piece, number) = name.cut('.')
    if number?.to_u64() is none { copy name } else { copy piece }
  })
}

// This fails if anything is in the piece's place.
pub fn bring_back(name: Str, piece: Str) {
  io.rename_new(path_of(name), piece_files.path_of(piece))
}
