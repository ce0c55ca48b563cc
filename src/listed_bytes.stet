// Asks the disk about the bytes of the parts that a completion lists. A change can't do that, so
// this comes first. An attempt's extents never change, so the change that makes the file either
// finds these same ones or refuses the list.
import error
import tasks
import server/http { Request }
import server/rules
import server/saved_state { Tx }
import ./access
import ./headroom { Room }
import ./extents { Extent }
import ./piece_files { Hashed, Sizes }
import ./refusal { Refusal }
import ./roles { Uploader }
import ./sessions
import ./state { database, Listed, State }

pub fn measure(uploader: Uploader, request: Request, id: Str, listing: [Listed]) -> Sizes {
  needed = database.read(request, state => {
    // It's for the change to refuse the caller, since a repeat has to get its first reply.
    is_own = state.sessions.get(id)?.owner == uploader.caller.id
    if is_own { state.listed_pieces(id, listing) } else { [] }
  })

  piece_files.measure(needed)
}

// Returns the extents that the file would have, or fails as a completion without `sha256` would.
pub fn extents_if_ready(
  state: State,
  tx: Tx,
  room: Room,
  id: Str,
  listing: [Listed],
  replaces: Str?,
  on_disk: Sizes,
) -> List<Extent> {
  _ = access.own_session(state, tx.user_id, id)
  room.refuse_if_full(state)
  access.permit_replace(state, tx, replaces)
  joined = state.join_on_disk(id, listing, replaces, on_disk) catch refusal { fail refusal.error() }
  state.refuse_if_over_extents(tx.user_id, id, replaces, joined)
  joined
}

// Hashes the listed bytes, unless the completion would be refused anyway. It also returns the
// pieces' sizes afterward, since one that was read early may have been lost since.
pub fn hash(
  uploader: Uploader,
  request: Request,
  id: Str,
  listing: [Listed],
  replaces: Str?,
) -> (Hashed, Sizes) {
  tasks.cancel_when(
    () => hash_and_measure(uploader, request, id, listing, replaces),
    () => keep_in_use(uploader, id, listing, replaces),
  )
}

// Records the session's use, by the clock so that a slow disk can't make it look abandoned. It
// returns once the list can no longer be completed, or the file that it replaces has gone.
fn keep_in_use(uploader: Uploader, id: Str, listing: [Listed], replaces: Str?) {
  while tasks.sleep(sessions.mark_interval) is :woke {
    _ = database.state().join(id, listing) catch _ { return }
    database.state().refuse_if_gone(replaces) catch _ { return }
    sessions.mark_used(uploader, id) catch _ { return }
  }
}

fn hash_and_measure(
  uploader: Uploader,
  request: Request,
  id: Str,
  listing: [Listed],
  replaces: Str?,
) -> (Hashed, Sizes) {
  wanted = begin_reading(uploader, id, listing, replaces, measure(uploader, request, id, listing))
  hashed = piece_files.hash_of(wanted) catch piece_files.Lost(lost) {
    number = database.read(request, state => state.find_part_with(id, listing, lost.extent))
      else fail error.other("the piece {lost.extent.piece} was freed before it was read")
    fail Refusal.part_lost(number).error()
  }

  (hashed, measure(uploader, request, id, listing))
}

fn begin_reading(
  uploader: Uploader,
  id: Str,
  listing: [Listed],
  replaces: Str?,
  on_disk: Sizes,
) -> List<Extent> {
  room = headroom.measure()
  database.change(rules.caller(uploader.caller), (state, tx) => {
    wanted = extents_if_ready(state, tx, room, id, listing, replaces, on_disk)
    state.mark_used(id, tx.now)
    wanted
  })
}
