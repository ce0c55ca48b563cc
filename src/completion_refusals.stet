// The order of a completion's refusals, once the router and the store have looked at its caller,
// its body and its idempotency key. Each of the first four functions begins with the one above it,
// so the order reads from the top down. A completion goes as far as what it knows by then allows.
part of completion

// These need nothing from the pieces' files.
fn Completion.check_session_and_room(self, state: State, tx: Tx, room: Room) {
  _ = access.own_session(state, tx.user_id, @id)  // 1. not_found, or already_completed
  room.refuse_if_full(state)                      // 2. full, and then memory
}

fn Completion.check_right_to_replace(self, state: State, tx: Tx, room: Room) {
  @check_session_and_room(state, tx, room)
  access.permit_replace(state, tx, @replaces)  // 3. not_yours
}

// Returns the extents that the file would have.
fn Completion.check_list(self, state: State, tx: Tx, room: Room, on_disk: Sizes) -> List<Extent> {
  @check_right_to_replace(state, tx, room)

  // 4. part_missing for lost bytes, then the list's first other fault, and then nothing_to_replace
  joined = state.join_on_disk(@id, @listing, @replaces, on_disk) catch refusal {
    fail refusal.error()
  }

  state.refuse_if_over_extents(tx.user_id, @id, @replaces, joined)  // 5. the uploader's limit
  joined
}

fn Completion.check_before_saving(
  self,
  state: State,
  tx: Tx,
  room: Room,
  on_disk: Sizes,
  hashed: Hashed?,
) {
  // `State.complete` makes check 4 itself, and the store's rules make 5. So with no hash that they
  // have to come before, the list needn't be joined twice.
  found = hashed else return @check_right_to_replace(state, tx, room)
  joined = @check_list(state, tx, room, on_disk)

  // 6. digest_mismatch
  if found.sha256 != @sha256 {
    fail Refusal.digest_mismatch(found.sha256, extents.total_size(joined)).error()
  }
}

// Fails if another request has overtaken this one, so that its reading is of no use. This is check
// 4 without the disk.
fn Completion.check_still_wanted(self, state: State) {
  _ = state.join(@id, @listing) catch refusal { fail refusal.error() }
  state.refuse_if_gone(@replaces) catch refusal { fail refusal.error() }
}

// Fails with the refusal that lies behind a reading's failure, if there is one.
fn Completion.explain_failed_reading(self, state: State, tx: Tx, failure: error.Error) {
  _ = access.own_session(state, tx.user_id, @id)

  // A 4xx is already one of the refusals above. A 5xx may only mean that the reading was overtaken,
  // and so was canceled or had a piece freed under it.
  if failure.status >= 500 { @check_still_wanted(state) }
}
