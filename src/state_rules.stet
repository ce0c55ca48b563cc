// The rules that every change has to pass, whichever route makes it. One that breaks a rule saves
// nothing. Those with a `proved require` are also proved of every route.
part of state

const over_extents: Literal = "Your sessions and files have too many extents."

pub State is saved_state.Stored {
  keeps_members = true
  keeps_jobs = true  // An earlier release's data may have some.

  // However a piece is freed, the same change queues the removal of its file.
  fn add_to_change(before: State, edit after: State, edit tx: Tx) {
    var freed = List<Text>()
    _ = after.pieces.all_changes(before.pieces, (id, _, new_row) => {
      if new_row is none { freed.push(id) }
      true
    })

    // A piece that was saved before the store had `piece_ids` isn't in that span yet.
    for id in freed {
      after.piece_ids.widen_to(id)
      after.freed.put(id, ())
    }

    // Freeing pieces is the way out of a full disk, so those rows mustn't prevent it.
    if not freed.is_empty() { tx.allow_when_full() }
  }

  fn rules(before: State, after: State, edit tx: Tx) {
    // A new table won't compile until it's listed here.
    State { sessions, parts, files, pieces, piece_ids, freed: _ } = after

    is_admin = tx.role >= Role.admin.level
    own_sessions = sessions.all_changes(before.sessions, (_, old_row, new_row) => {
      [old_row?.owner, new_row?.owner].all(owner => owner is none or owner == tx.user_id)
        or (is_admin and new_row is none)
    })

    kept_own_sessions =
      tx.keeps_rule("only its owner changes a session, though an admin may drop it", own_sessions)
    proved require kept_own_sessions

    own_parts = parts.all_changes(before.parts, ((session_id, _), _, _) => {
      before.sessions.get(session_id)?.owner == tx.user_id
        or (is_admin and not sessions.has(session_id))
    })

    kept_own_parts = tx.keeps_rule("only its owner changes an open session's parts", own_parts)
    proved require kept_own_parts

    parts_have_sessions = parts.all_changes(before.parts, ((session_id, _), _, new_row) => {
      new_row is none or sessions.has(session_id)
    })

    sessions_take_parts = sessions.all_changes(before.sessions, (id, _, new_row) => {
      new_row is not none or parts.count_under(id) == 0
    })

    kept_parts_in_sessions = tx.keeps_rule(
      "a part belongs to an open session",
      parts_have_sessions and sessions_take_parts,
    )
    proved require kept_parts_in_sessions

    // If a part could be removed from an open session, its attempts could start again.
    attempts_rise = parts.all_changes(before.parts, ((session_id, _), old_row, new_row) => {
      match (old_row, new_row) {
        (some(earlier), some(later)) => later.attempt > earlier.attempt
        (some(_), none) => not sessions.has(session_id)
        (none, _) => true
      }
    })

    kept_attempts_rise = tx.keeps_rule("a part gives way only to a later attempt", attempts_rise)
    proved require kept_attempts_rise

    own_files = files.all_changes(before.files, (id, old_row, new_row) => match (old_row, new_row) {
      (some(file), _) => file.owner == tx.user_id or is_admin
      (none, some(file)) =>
        file.owner == tx.user_id and before.sessions.get(id)?.owner == tx.user_id
      (none, none) => true
    })

    kept_own_files =
      tx.keeps_rule("only its owner makes a file, and only they or an admin delete it", own_files)
    proved require kept_own_files

    files_are_fixed = files.all_changes(before.files, (_, old_row, new_row) => {
      old_row is none or new_row is none
    })

    kept_files_are_fixed = tx.keeps_rule("a finished file never changes", files_are_fixed)
    proved require kept_files_are_fixed

    pieces_are_fixed = pieces.all_changes(before.pieces, (_, old_row, new_row) => {
      old_row is none or new_row is none
    })

    kept_pieces_are_fixed = tx.keeps_rule("a piece never changes", pieces_are_fixed)
    proved require kept_pieces_are_fixed

    parts_are_stored = parts.all_changes(before.parts, (_, _, new_row) => {
      if new_row is some(part) { after.stores_all(part.extents) } else { true }
    })

    files_are_stored = files.all_changes(before.files, (_, _, new_row) => {
      if new_row is some(file) { after.stores_all(file.extents) } else { true }
    })

    tx.guard_rule("new extents point at stored bytes", parts_are_stored and files_are_stored)

    needed_are_kept = pieces.all_changes(before.pieces, (id, _, new_row) => {
      new_row is not none or not after.is_needed(id)
    })

    kept_needed_are_kept = tx.keeps_rule("a piece that's needed is kept", needed_are_kept)
    proved require kept_needed_are_kept

    unneeded_are_freed = pieces.all_changes(before.pieces, (id, _, _) => not after.wastes(id))
      and parts.all_old_rows(before.parts, part => not after.wastes_any(part.extents))
      and files.all_old_rows(before.files, file => not after.wastes_any(file.extents))
    tx.guard_rule("a piece that isn't needed is freed", unneeded_are_freed)

    // Otherwise a start after a crash could take the store's own stray for an unknown piece.
    span_only_grows = match before.piece_ids {
      :empty => true
      :between(first, last) => first > last or (piece_ids.has(first) and piece_ids.has(last))
    }

    kept_span_only_grows = tx.keeps_rule("no piece's id is forgotten", span_only_grows)
    proved require kept_span_only_grows

    // A request may break these three, so they have messages, which it gets with a 409.
    open_sessions = sessions.count_by(it => it.owner, tx.user_id)
    tx.guard_rule(
      "an uploader's sessions are limited",
      open_sessions <= limits.max_sessions_per_uploader,
      message: "You have too many open sessions.",
    )

    tx.guard_rule(
      "an uploader's extents are limited",
      after.extents_held_by(tx.user_id) <= limits.max_extents_per_uploader,
      message: over_extents,
    )

    tx.guard_rule(
      "an uploader's pieces are limited",
      pieces.count_by(it => it.uploader_bytes, tx.user_id) <= limits.max_pieces_per_uploader,
      message: "Too many of the stored pieces are yours.",
    )

    // These need a fact about the rows that the change didn't touch, which every change keeps true.
    if not tx.skips_proof {
      proved require if before.is_whole() { after.is_whole() }
      proved require if before.needs_every_piece() { after.needs_every_piece() }
    }
  }
}

fn State.stores_all(self, extents: [Extent]) -> Bool {
  extents.all(extent => {
    @pieces.get(extent.piece) is some(piece) and extent.upto <= piece.size
  })
}

fn State.wastes(self, piece: Str) -> Bool { @pieces.has(piece) and not @is_needed(piece) }

fn State.wastes_any(self, extents: [Extent]) -> Bool {
  extents.any(extent => @wastes(extent.piece))
}

fn State.extents_held_by(self, owner: Str) -> Int {
  open_ids = @sessions.all_with_key(it => it.owner, owner).keys()
  @files.sum_by(it => it.owner_extents, owner)
    + open_ids.sum(id => @parts.sum_by(it => it.session_extents, id))
}

// Fails as the rule on an uploader's extents would, if this session became a file of `joined` and
// the file that it `replaces` went.
pub fn State.refuse_if_over_extents(
  self,
  owner: Str,
  session_id: Str,
  replaces: Str?,
  joined: [Extent],
) {
  var others = @extents_held_by(owner) - @parts.sum_by(it => it.session_extents, session_id)
  if replaces is some(id) and @files.get(id) is some(file) and file.owner == owner {
    others -= counted(file.extents)
  }

  if others + counted(joined) > limits.max_extents_per_uploader {
    fail error.conflict("{over_extents}")
  }
}
