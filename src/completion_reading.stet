// Reads and hashes the listed bytes, for a completion that has a `sha256`. That may take hours, and
// counts as use of the session all the while.
part of completion

// It also returns the pieces' sizes afterward, since one that was read early may have been lost
// since.
fn Completion.read_listed_bytes(self) -> (Hashed, Sizes) {
  tasks.cancel_when(
    () => {
      hashed = @hash(@begin_reading())
      (hashed, @listed_sizes())
    },
    () => @keep_in_use(),
  )
}

// Returns the extents to read, unless the completion would be refused whatever their hash.
fn Completion.begin_reading(self) -> List<Extent> {
  on_disk = @listed_sizes()
  room = headroom.room_left()
  database.change(rules.caller(@uploader.caller), (state, tx) => {
    wanted = @check_list(state, tx, room, on_disk)
    state.mark_used(@id, tx.now)
    wanted
  })
}

fn Completion.hash(self, wanted: [Extent]) -> Hashed {
  inspect.hash_of(wanted) catch inspect.Lost(lost) {
    number = database.read(@request, state => state.find_part_with(@id, @listing, lost.extent))
      else fail error.other("the piece {lost.extent.piece} was freed before it was read")
    fail Refusal.part_lost(number).error()
  }
}

// Records the session's use, by the clock so that a slow disk can't make it look abandoned. It
// returns, which cancels the reading, once that's of no use.
fn Completion.keep_in_use(self) {
  while tasks.sleep(sessions.mark_interval) is :woke {
    @check_still_wanted(database.state()) catch _ { return }
    sessions.mark_used(@uploader, @id) catch _ { return }
  }
}
