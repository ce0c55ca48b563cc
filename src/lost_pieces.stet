// Tells the operator of pieces that have a row but no file, as they may after a restore.
import ./piece_files
import ./state { State }

pub fn warn(state: State) {
  names = Set.of(piece_files.names())
  ids = state.pieces.all().keys().filter(id => not names.has(id))
  if ids.first() is some(first) {
    Log.line("WARNING: pieces/ lacks {ids.size} of the store's pieces, such as {first}")
  }
}
