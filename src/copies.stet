// Decides which copy of a piece to serve, when a start finds that its store needs one that was set
// aside. After a restore there may be several, and any of them may be damaged.
import ./inspect
import ./piece_files
import ./state { Piece, State }

// `in_place` has the names in the pieces' folder.
pub fn bring_back_needed(state: State, in_place: Set<Text>) {
  for id, strays in piece_files.names_set_aside() {
    piece = state.pieces.get(id) else continue

    // A move may fail on a full disk, and the server has to start if anyone is to make room.
    choose(id, piece, in_place.has(id), strays) catch failure {
      Log.line("WARNING: the piece {id} couldn't be brought back from pieces/strays/: {failure}")
    }
  }
}

fn choose(id: Str, piece: Piece, is_in_place: Bool, strays: [Text]) {
  if not is_in_place and strays is [only] { return piece_files.bring_back(only, id) }

  if not (is_in_place and is_intact(id, piece)) {
    intact = strays.first_where(name => is_intact_stray(name, piece)) else return Log.line(
      "WARNING: no copy of the piece {id} is intact. Any in pieces/ stays there, and the others are kept under pieces/strays/"
    )

    if is_in_place { piece_files.set_aside([id]) }
    piece_files.bring_back(intact, id)
  }

  Log.line("serving an intact copy of the piece {id}. The others are kept under pieces/strays/")
}

fn is_intact(id: Str, piece: Piece) -> Bool {
  (inspect.check(id, piece.size, piece.sha256) is none) catch failure {
    Log.line("{failure}")
    false
  }
}

fn is_intact_stray(name: Str, piece: Piece) -> Bool {
  (inspect.check_stray(name, piece.size, piece.sha256) is none) catch failure {
    Log.line("{failure}")
    false
  }
}
