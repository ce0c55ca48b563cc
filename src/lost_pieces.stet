// The pieces that had a row but no file when the server started, as they may after a restore.
import settings
import ./piece_files
import ./state { Listed, State }

// main provides this.
pub type LostPieces { ids: Set<Text> }

pub fn at_start() -> Frozen<LostPieces> { settings.Given<LostPieces>.get() }

pub fn find(state: State) -> LostPieces {
  names = Set.of(piece_files.names())
  ids = state.pieces.all().keys().filter(id => not names.has(id))
  if ids.first() is some(first) {
    Log.line("WARNING: pieces/ lacks {ids.size} of the store's pieces, such as {first}")
  }

  LostPieces { ids: Set.of(ids) }
}

// Returns the number of a listed part that needs one of these.
pub fn LostPieces.spoiled_part(self, state: State, session_id: Str, listing: [Listed]) -> Int? {
  if @ids.is_empty() { return none }
  for number in Set.of(listing.map(listed => Int(listed.number))) {
    part = state.parts.get((session_id, number)) else continue
    if part.extents.any(extent => @ids.has(extent.piece)) { return number }
  }

  none
}
