// Brings the pieces' folder into step with the store at the start, by sorting out what a crash
// left.
//
// That the store has no row for a file doesn't make it a stray, since the store may be missing, or
// older than the folder, as it is halfway through a restore. So the store remembers the span of ids
// that it has given to files, and a piece from outside that span stops the start. One from inside
// it is only likely to be a stray, so it's set aside, and comes back if a later store has a row for
// it.
import file_trees
import io
import ./copies
import ./inspect
import ./piece_files
import ./state { State }

// The folder has pieces that can't have come from this store.
pub data UnknownPieces { count: Int, first: Text, last: Text }

pub UnknownPieces is Shown {
  fn text(self) -> LogLine {
    "the store doesn't know {@count} of the files in pieces/, from {@first} to {@last}. Restore the store that goes with them, or move them out of that folder"
  }
}

// It would take a part that's still arriving for a leftover, so call it only before the server
// starts.
pub fn tidy_at_start(state: State) {
  // Whatever the store says, a start destroys no file that was ever whole.
  claim before piece_files.remove(removed) {
    every name in removed { file_trees.is_unfinished(name) }
  }

  // Nor does it write to a file, or move one over another.
  claim never uses files except [
    files.read,
    io.make_folders,
    io.rename_new,
    io.sync,
    piece_files.remove,
  ]

  // A piece that the store records leaves its place only for a copy that was found to be intact.
  claim before piece_files.set_aside(moved) {
    every name in moved {
      if state.pieces.row(name) is some(piece) {
        last inspect.check_stray(_, piece.size, piece.sha256) returned none
      } else {
        not is_unknown(state, name)
      }
    }
  }

  // It changes nothing if it finds a piece that the store doesn't know.
  claim before piece_files.remove(_) {
    last piece_files.names() returned names and every name in names { not is_unknown(state, name) }
  }

  claim before piece_files.set_aside(_) { piece_files.remove called }
  claim before piece_files.bring_back(_, _) { piece_files.remove called }

  names = piece_files.names()
  found = strays(state, names)
  half_written = names.filter(name => file_trees.is_unfinished(name))
  piece_files.fail_if_stuck(piece_files.remove(half_written))
  copies.bring_back_needed(state, Set.of(names))
  if found.is_empty() { return }

  // This may fail on a full disk, and the server has to start if anyone is to make room.
  piece_files.set_aside(found) catch failure {
    return Log.line("some stray files stay in pieces/ until the next start: {failure}")
  }

  Log.line(
    "moved {found.size} stray files to pieces/strays/. If this is the right store, empty that folder"
  )
}

fn strays(state: State, names: [Text]) -> List<Text> {
  claim fails == any name in names { is_unknown(state, name) }
  claim if succeeds {
    every name: Text {
      result.has(name) == (names.has(name) and is_id(name) and state.pieces.row(name) is none)
    }
  }

  // A store that was made just now, or by a start that was refused, takes no piece for a stray.
  claim if state.is_new() and names.any(name => is_id(name)) { fails }

  unknown = names.filter(name => is_unknown(state, name))
  if unknown.first() is some(first) and unknown.last() is some(last) {
    fail UnknownPieces { count: unknown.size, first, last }
  }

  names.filter(name => is_id(name) and not state.pieces.has(name))
}

fn is_unknown(state: State, name: Str) -> Bool {
  is_id(name) and not state.pieces.has(name) and not state.piece_ids.has(name)
}

// A file with any other kind of name is no store's piece.
fn is_id(name: Str) -> Bool {
  name.size == 32 and name.bytes.all(byte => byte is '0'..='9' | 'a'..='f')
}
