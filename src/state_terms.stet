// The terms that the claims in state.stet use. None of this is built, and the code calls none of
// it.
part of state

// Every listed part is there, and hasn't been replaced since the listed attempt.
spec fn State.is_up_to_date(self, session_id: Str, listing: [Listed]) -> Bool {
  every listed in listing {
    @parts.row((session_id, listed.number)) is some(part) and part.attempt == listed.attempt
  }
}

spec fn State.part_extents(self, session_id: Str, number: Int) -> [Extent] {
  if @parts.row((session_id, number)) is some(part) { part.extents } else { [] }
}

// The bytes of the listed parts, one part after another.
spec fn State.listed_places(self, session_id: Str, listing: [Listed]) -> [(Text, Int)] {
  last = listing.last() else return []
  @listed_places(session_id, listing[..listing.size - 1])
    + extents.places(@part_extents(session_id, last.number))
}

spec fn State.listed_extents(self, session_id: Str, listing: [Listed]) -> Int {
  listing.sum(listed => @part_extents(session_id, listed.number).size)
}

spec fn points_into(held: [Extent], piece: Str) -> Bool {
  any extent in held { extent.piece == piece }
}

// Some file, or some part of an open session, has bytes in this piece.
spec fn State.needs(self, piece: Str) -> Bool {
  (any id: Text {
    @files.row(id) is some(file) and points_into(file.extents, piece)
  })
    or (any key: (Text, Int) {
      @parts.row(key) is some(part) and points_into(part.extents, piece)
    })
}

// Every piece that's needed now is just as it was in `earlier`.
spec fn State.keeps_needed_pieces(self, earlier: State) -> Bool {
  every piece: Text {
    if @needs(piece) { identical(@pieces.row(piece), earlier.pieces.row(piece)) }
  }
}

// No change has been made to it.
pub spec fn State.is_new(self) -> Bool { identical(self, State {}) }
