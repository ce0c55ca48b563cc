// The routes that send a session's parts, and list them.
import error
import json { Json }
import unix { FileInfo }
import server/http { Request, Response }
import server/rules
import server/saved_state
import server/verbs { Verbs }
import ./access
import ./arrivals { Arrival }
import ./body_headers
import ./headroom
import ./extents
import ./limits
import ./paging { Page, Wanted }
import ./piece_files { Saved }
import ./roles { Uploader }
import ./sessions
import ./state { database, Part, PartNumber, Slice }
import ./storage { Storage }

// The time limit lets the largest part through at about 2 Mbit/s.
const large_body = http.Options {
  max_body: limits.max_part_bytes,
  stream_body: true,
  time_limit: 6h,
}

pub fn add_routes(edit router: http.Router<Text>) {
  router.read("GET /sessions/:id/parts", list)
  router.write("PUT /sessions/:id/parts/:number/slice", borrow)
  router.with(large_body, group => group.write_stream("PUT /sessions/:id/parts/:number", upload))
}

data PartView is Json { number: Int, attempt: Text, size: Int, sha256: Text? }

fn view(number: Int, part: Part) -> PartView {
  size = extents.total_size(part.extents)
  PartView { number, attempt: part.attempt, size, sha256: part.sha256 }
}

fn list(uploader: Uploader, request: Request, id: Str, wanted: Wanted) -> Page<PartView> {
  database.read(request, state => {
    _ = access.own_session(state, uploader.caller.id, id)
    rows = state.parts.all().under(id)
    page = rows.page(wanted.from, wanted.limit, ((_, number), part) => view(number, part))
    Page { items: page.items, next: page.next }
  })
}

fn upload(
  uploader: Uploader,
  edit out: http.Stream,
  request: Request,
  id: Str,
  number: PartNumber,
) {
  // It removes only the file that it saved, and only if that's empty or surely wasn't recorded.
  claim before piece_files.remove(removed) {
    last piece_files.save(_, _, _) returned saved
      and removed == [saved.piece]
      and (saved.size == 0
        or any record(_, _, _, _, _, _) failed failure { failure.had_no_effect() })
  }

  claim before record(_, _, _, _, recorded, _) {
    piece_files.save returned recorded and not record called
  }

  // A body that doesn't match its digest is never recorded.
  claim before record(_, _, _, _, recorded, _) {
    last body_headers.expected_sha256(_) returned given
      and (given is none or given == recorded.sha256)
  }

  body_headers.refuse_unless_plain(request)
  expected = body_headers.expected_sha256(request)
  quota = Storage.given().quota_bytes
  if request.header("content-length")?.to_int() is some(size) and size > quota { fail over_quota() }

  room = headroom.room_left()
  piece = database.change(rules.caller(uploader.caller), (state, tx) => {
    _ = access.own_session(state, tx.user_id, id)
    room.refuse_if_full(state)
    state.begin_upload(edit tx, id)
  })

  arrival = Arrival(uploader.caller.id, piece)
  var marked_at = Clock.monotonic()
  stored = piece_files.save(piece, expected, () => {
    chunk = try out.next_chunk(request)
    if not arrival.grow(chunk.size, quota) { fail over_quota() }
    if Clock.monotonic() - marked_at >= sessions.mark_interval {
      marked_at = Clock.monotonic()
      sessions.mark_used(uploader, id)
    }

    chunk
  })

  response = record(uploader, request, id, number, stored, quota) catch failure {
    // If the change may have been saved, the file has to stay. The next start sorts that out.
    if failure.had_no_effect() { discard(piece) }
    fail failure
  }

  if stored.size == 0 { discard(piece) }
  _ = take arrival  // The client may send its next part as soon as it has the reply.
  out.send(response)
}

fn record(
  uploader: Uploader,
  request: Request,
  id: Str,
  number: PartNumber,
  stored: Saved,
  quota: Size,
) -> Response {
  room = headroom.room_left()

  // A streamed body can't be compared with an earlier one, so each upload is a new attempt.
  database.write(request, rules.caller(uploader.caller).ignore_idempotency_key(), (state, tx) => {
    // The session may have been completed or dropped while the part arrived.
    _ = access.own_session(state, tx.user_id, id)
    room.refuse_if_full(state)
    part = state.add_upload(edit tx, id, number, stored) catch refusal { fail refusal.error() }

    // This comes last, since the attempt that was replaced may have freed some of the quota.
    if state.pieces.sum_by(it => it.uploader_bytes, tx.user_id) > quota { fail over_quota() }
    http.json_of(200, view(number, part))
  })
}

fn over_quota() -> error.Error {
  error.forbidden("you have no room for this part", code: "over_quota")
}

// Removes a file that didn't become a piece. The client's answer doesn't depend on that.
fn discard(piece: Str) {
  as_cleanup(() => piece_files.fail_if_stuck(piece_files.remove([piece]))) catch failure {
    Log.line("a stray file stays until the next start: {failure}")
  }
}

fn borrow(
  uploader: Uploader,
  request: Request,
  id: Str,
  number: PartNumber,
  slice: Slice,
) -> Response {
  // It reads and writes no bytes but the store's own.
  claim never uses files except [saved_state.Store, FileInfo.disk_space]

  room = headroom.room_left()
  database.write(request, uploader.caller, (state, tx) => {
    _ = access.own_session(state, tx.user_id, id)
    room.refuse_if_full(state)
    part = state.add_slice(edit tx, id, number, slice) catch refusal { fail refusal.error() }
    http.json_of(200, view(number, part))
  })
}
