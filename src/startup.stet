// What a start does to the pieces' folder, to bring it into step with the store after a crash or a
// restore.
//
// That the store has no row for a file doesn't make it a stray, since the store may be missing, or
// older than the folder, as it is halfway through a restore. So the store remembers the span of ids
// that it has given to files, and a piece from outside that span stops the start. One from inside
// it is only likely to be a stray, so it's set aside, and comes back if a later store has a row for
// it.
import file_trees
import io
import ./inspect { Location }
import ./piece_files
import ./state { Piece, State }
import ./strays

// The folder has pieces that can't have come from this store.
pub data UnknownPieces { count: Int, first: Text, last: Text }

pub UnknownPieces is Shown {
  fn text(self) -> LogLine {
    "the store doesn't know {@count} of the files in pieces/, from {@first} to {@last}. Restore the store that goes with them, or move them out of that folder"
  }
}

// It would take a part that's still arriving for a leftover, so call it only before the server
// starts.
pub fn tidy_pieces(state: State) {
  // Whatever the store says, a start destroys no file that was ever whole.
  claim before piece_files.remove(removed) {
    every name in removed { file_trees.is_unfinished(name) }
  }

  // Nor does it write to a file, or move one over another.
  claim never uses files except [
    files.read,
    io.make_folders,
    io.rename_new,
    io.sync,
    piece_files.remove,
  ]

  // A piece that the store records leaves its place only for a copy that was found to be intact.
  claim before strays.set_aside(moved) {
    every name in moved {
      if state.pieces.row(name) is some(piece) {
        last inspect.check(location, piece.size, piece.sha256) returned none
          and location is :stray(_)
      } else {
        not is_unknown(state, name)
      }
    }
  }

  // It changes nothing if it finds a piece that the store doesn't know.
  claim before piece_files.remove(_) {
    last piece_files.names() returned names and every name in names { not is_unknown(state, name) }
  }

  claim before strays.set_aside(_) { piece_files.remove called }
  claim before strays.bring_back(_, _) { piece_files.remove called }

  names = piece_files.names()
  found = find_strays(state, names)
  half_written = names.filter(name => file_trees.is_unfinished(name))
  piece_files.fail_if_stuck(piece_files.remove(half_written))
  bring_back_needed(state, Set.of(names))
  if found.is_empty() { return }

  // This may fail on a full disk, and the server has to start if anyone is to make room.
  strays.set_aside(found) catch failure {
    return Log.line("some stray files stay in pieces/ until the next start: {failure}")
  }

  Log.line(
    "moved {found.size} stray files to pieces/strays/. If this is the right store, empty that folder"
  )
}

fn find_strays(state: State, names: [Text]) -> List<Text> {
  claim fails == any name in names { is_unknown(state, name) }
  claim if succeeds {
    every name: Text {
      result.has(name) == (names.has(name) and is_id(name) and state.pieces.row(name) is none)
    }
  }

  // A store that was made just now, or by a start that was refused, takes no piece for a stray.
  claim if state.is_new() and names.any(name => is_id(name)) { fails }

  unknown = names.filter(name => is_unknown(state, name))
  if unknown.first() is some(first) and unknown.last() is some(last) {
    fail UnknownPieces { count: unknown.size, first, last }
  }

  names.filter(name => is_id(name) and not state.pieces.has(name))
}

fn is_unknown(state: State, name: Str) -> Bool {
  is_id(name) and not state.pieces.has(name) and not state.piece_ids.has(name)
}

// A file with any other kind of name is no store's piece.
fn is_id(name: Str) -> Bool {
  name.size == 32 and name.bytes.all(byte => byte is '0'..='9' | 'a'..='f')
}

// `in_place` has the names in the pieces' folder.
fn bring_back_needed(state: State, in_place: Set<Text>) {
  for id, names in strays.names() {
    piece = state.pieces.get(id) else continue

    // A move may fail on a full disk, and the server has to start if anyone is to make room.
    choose_copy(id, piece, in_place.has(id), names) catch failure {
      Log.line("WARNING: the piece {id} couldn't be brought back from pieces/strays/: {failure}")
    }
  }
}

// Decides which copy to serve of a piece that has strays with these `names`. After a restore there
// may be several, and any of them may be damaged.
pub fn choose_copy(id: Str, piece: Piece, is_in_place: Bool, names: [Text]) {
  if not is_in_place and names is [sole_copy] {
    // There's nothing to choose between, so it isn't read.
    strays.bring_back(sole_copy, id)
  } else if is_in_place and is_intact(:in_place(id), piece) {
    log_serving(id)
  } else if names.first_where(name => is_intact(:stray(name), piece)) is some(intact) {
    if is_in_place { strays.set_aside([id]) }
    strays.bring_back(intact, id)
    log_serving(id)
  } else {
    Log.line(
      "WARNING: no copy of the piece {id} is intact. Any in pieces/ stays there, and the others are kept under pieces/strays/"
    )
  }
}

fn log_serving(id: Str) {
  Log.line("serving an intact copy of the piece {id}. The others are kept under pieces/strays/")
}

// A copy that can't be read doesn't count as intact.
fn is_intact(location: Location, piece: Piece) -> Bool {
  (inspect.check(location, piece.size, piece.sha256) is none) catch failure {
    Log.line("{failure}")
    false
  }
}

// Tells the operator of pieces that have a row but no file, as they may after a restore.
pub fn warn_of_lost_pieces(state: State) {
  names = Set.of(piece_files.names())
  ids = state.pieces.all().keys().filter(id => not names.has(id))
  if ids.first() is some(first) {
    Log.line("WARNING: pieces/ lacks {ids.size} of the store's pieces, such as {first}")
  }
}
