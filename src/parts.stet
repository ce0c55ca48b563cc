// The routes that send a session's parts, and list them.
import json { Json }
import server/attachments
import server/http { Request, Response }
import server/rules
import server/verbs { Verbs }
import ./access
import ./extents
import ./limits
import ./paging { Page, Wanted }
import ./roles { Uploader }
import ./state { database, Part, PartNumber, Slice }

// The time limit lets the largest part through at about 2 Mbit/s.
const large_body = http.Options {
  max_body: limits.max_part_bytes,
  stream_body: true,
  time_limit: 6h,
}

pub fn add_routes(edit router: http.Router<Text>) {
  router.read("GET /sessions/:id/parts", list)
  router.write("PUT /sessions/:id/parts/:number/slice", borrow)
  router.with(large_body, group => group.write_stream("PUT /sessions/:id/parts/:number", upload))
}

data PartView is Json { number: Int, attempt: Text, size: Int, sha256: Text? }

fn view(number: Int, part: Part) -> PartView {
  size = extents.total_size(part.extents)
  PartView { number, attempt: part.attempt, size, sha256: part.sha256 }
}

fn list(uploader: Uploader, request: Request, id: Str, wanted: Wanted) -> Page<PartView> {
  database.read(request, state => {
    _ = access.own_session(state, uploader.caller.id, id)
    rows = state.parts.all().under(id)
    page = rows.page(wanted.from, wanted.limit, ((_, number), part) => view(number, part))
    Page { items: page.items, next: page.next }
  })
}

fn upload(
  uploader: Uploader,
  edit out: http.Stream,
  request: Request,
  id: Str,
  number: PartNumber,
) {
  mark_used(uploader, id)
  attachments.receive(
    request,
    rules.caller(uploader.caller),
    database.upload_folder(),
    limits.max_part_bytes,
    edit out,
    database,
    // This runs before the body is read, and again in the change that saves it.
    (state, tx) => access.own_session(state, tx.user_id, id).owner,
    (state, tx, stored) => {
      part = state.add_upload(edit tx, id, number, stored) catch refusal { fail refusal.error() }
      http.json_of(200, view(number, part))
    },
  )
}

// A part may take hours to arrive, and a session that was idle before it mustn't look abandoned
// all that time. This leaves any refusal to the upload, which may be a repeat that gets none.
fn mark_used(uploader: Uploader, id: Str) {
  database.change(rules.caller(uploader.caller), (state, tx) => {
    if access.owns_session(state, tx.user_id, id) { state.mark_used(id, tx.now) }
  })
}

fn borrow(
  uploader: Uploader,
  request: Request,
  id: Str,
  number: PartNumber,
  slice: Slice,
) -> Response {
  database.write(request, uploader.caller, (state, tx) => {
    _ = access.own_session(state, tx.user_id, id)
    part = state.add_slice(edit tx, id, number, slice) catch refusal { fail refusal.error() }
    http.json_of(200, view(number, part))
  })
}
