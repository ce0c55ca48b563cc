// The terms that the claims in state.stet use. None of this is built, and the code calls none of
// it.
part of state

// Every listed part is there, and hasn't been replaced since the listed attempt.
spec fn State.is_up_to_date(self, session_id: Str, listing: [Listed]) -> Bool {
  every listed in listing {
    @parts.row((session_id, listed.number)) is some(part) and part.attempt == listed.attempt
  }
}

spec fn State.part_extents(self, session_id: Str, number: Int) -> [Extent] {
  if @parts.row((session_id, number)) is some(part) { part.extents } else { [] }
}

// The bytes of the listed parts, one part after another.
spec fn State.listed_places(self, session_id: Str, listing: [Listed]) -> [(Text, Int)] {
  last = listing.last() else return []
  @listed_places(session_id, listing[..listing.size - 1])
    + extents.places(@part_extents(session_id, last.number))
}

spec fn State.listed_extents(self, session_id: Str, listing: [Listed]) -> Int {
  listing.sum(listed => @part_extents(session_id, listed.number).size)
}

spec fn are_on_disk(held: [Extent], on_disk: Sizes) -> Bool {
  every extent in held {
    on_disk.get(extent.piece) is some(size) and extent.upto <= size
  }
}

spec fn State.is_all_on_disk(self, session_id: Str, listing: [Listed], on_disk: Sizes) -> Bool {
  every listed in listing {
    are_on_disk(@part_extents(session_id, listed.number), on_disk)
  }
}

spec fn points_into(held: [Extent], piece: Str) -> Bool {
  any extent in held { extent.piece == piece }
}

// Some file, or some part of an open session, has bytes in this piece.
spec fn State.needs(self, piece: Str) -> Bool {
  (any id: Text {
    @files.row(id) is some(file) and points_into(file.extents, piece)
  })
    or (any key: (Text, Int) {
      @parts.row(key) is some(part) and points_into(part.extents, piece)
    })
}

// Every piece that's needed now is just as it was in `earlier`.
spec fn State.keeps_needed_pieces(self, earlier: State) -> Bool {
  every piece: Text {
    if @needs(piece) { identical(@pieces.row(piece), earlier.pieces.row(piece)) }
  }
}

// The piece is just as it was in `earlier`, or else it's gone and nothing needs it.
spec fn State.keeps_or_frees(self, earlier: State, piece: Str) -> Bool {
  identical(@pieces.row(piece), earlier.pieces.row(piece))
    or (@pieces.row(piece) is none and not @needs(piece))
}

// The session would be within its limit if this part had `count` extents.
spec fn State.has_room(self, session_id: Str, number: Int, count: Int) -> Bool {
  own = if @parts.row((session_id, number)) is some(part) { max(part.extents.size, 1) } else { 0 }
  @parts.sum_by(it => it.session_extents, session_id) - own + max(count, 1) <= limits.max_extents
}

// This part is a new attempt, and every other part and every file is as it was in `earlier`.
spec fn State.sets_just_one_part(
  self,
  earlier: State,
  session_id: Str,
  number: Int,
  part: Part,
) -> Bool {
  identical(@parts.row((session_id, number)), some(part))
    and (if earlier.parts.row((session_id, number)) is some(replaced) {
      part.attempt > replaced.attempt
    })
    and @parts.differs_only_at(earlier.parts, (session_id, number))
    and identical(@files, earlier.files)
}

// The sessions are as they were in `earlier`, except that this one was last used `now`.
spec fn State.records_use(self, earlier: State, id: Str, now: Moment) -> Bool {
  @sessions.differs_only_at(earlier.sessions, id)
    and if earlier.sessions.row(id) is some(session) {
      identical(@sessions.row(id), some(Session { ..session, last_used_at: now }))
    } else {
      @sessions.row(id) is none
    }
}

// This session and its parts are gone, and the others are as they were in `earlier`.
spec fn State.drops_just(self, earlier: State, id: Str) -> Bool {
  @sessions.row(id) is none
    and @sessions.differs_only_at(earlier.sessions, id)
    and every key: (Text, Int) {
      if key.0 == id {
        @parts.row(key) is none
      } else {
        identical(@parts.row(key), earlier.parts.row(key))
      }
    }
}

// No change has been made to it.
pub spec fn State.is_new(self) -> Bool { identical(self, State {}) }

spec fn State.has_bytes_of(self, held: [Extent]) -> Bool {
  every extent in held {
    @pieces.row(extent.piece) is some(piece) and extent.upto <= piece.size
  }
}

// Every byte of every file and part is in a stored piece.
spec fn State.is_whole(self) -> Bool {
  (every id: Text {
    if @files.row(id) is some(file) { @has_bytes_of(file.extents) }
  })
    and (every key: (Text, Int) {
      if @parts.row(key) is some(part) { @has_bytes_of(part.extents) }
    })
}

spec fn State.needs_every_piece(self) -> Bool {
  every piece: Text {
    if @pieces.row(piece) is not none { @needs(piece) }
  }
}

pub proof fn new_state_is_valid() { claim State {}.is_whole() and State {}.needs_every_piece() }
