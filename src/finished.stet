// The routes that finish a session, and those for the finished files.
import codec
import error
import json { Json }
import tasks
import server/http { Created, Reply, Request, Response, SignedIn }
import server/saved_state
import server/verbs { Verbs }
import ./access
import ./headroom
import ./extents
import ./limits
import ./listed_bytes
import ./paging { Page, Wanted }
import ./piece_files
import ./refusal { Refusal }
import ./roles { Uploader }
import ./state { database, File, Listed, State }

// There's room for a list of every part, at 200 bytes each.
const long_completion = http.Options {
  max_body: limits.max_parts * 200,
  time_limit: limits.max_reading_time,
  cancel_on_disconnect: true,
}

pub fn add_routes(edit router: http.Router<Text>) {
  // Any `cpu` limit also stops a request at 40 times that in all, which is far short of six hours.
  // The reading lets other requests run after each chunk.
  router.any_cpu(unlimited => {
    unlimited.with(long_completion, group => group.write("POST /sessions/:id/complete", complete))
  })

  router.read("GET /files", list)
  router.read("GET /files/:id", show)
  router.write("DELETE /files/:id", delete)
}

data FileView is Json {
  id: Text,
  name: Text,
  owner: Text,
  size: Int,
  finished_at: Moment,
  sha256: Text?,
}

fn view(id: Str, file: File) -> FileView {
  size = extents.total_size(file.extents)
  FileView {
    id,
    name: file.name,
    owner: file.owner,
    size,
    finished_at: file.finished_at,
    sha256: file.sha256,
  }
}

// An empty list is far likelier to be a client's bug than a wish to throw away every part.
type Listing = List<Listed> where 1 <= it.size <= limits.max_parts

type HexSha256 = Text
  where it.size == 64 and codec.from_hex(it) is not none, "must be 64 hex digits"

// A client that sends a null by mistake mustn't get a 201 for bytes that nobody has checked, or
// with the old file still there.
data Completion { parts: Listing, sha256: HexSha256?, replaces: Text? }
Completion is Json { null_is_none = false }

fn complete(uploader: Uploader, request: Request, id: Str, completion: Completion) -> Response {
  // It goes by the sizes that the disk gave during this request.
  claim never uses files except [
    saved_state.Store,
    headroom.measure,
    piece_files.measure,
    piece_files.hash_of,
  ]
  claim before State.complete(_, _, _, _, sizes, _, _) {
    any piece_files.measure(_) returned measured { identical(measured, sizes) }
  }

  // A file gets a hash just if the request gave one, and that's the one that this request found.
  claim if completion.sha256 is none { piece_files.hash_of never called }
  claim before State.complete(_, _, _, _, _, hashed, _) {
    if completion.sha256 is some(given) {
      hashed is some(found)
        and piece_files.hash_of returned found
        and found.sha256 == given.lower_ascii()
    } else {
      hashed is none
    }
  }

  // It deletes a file only in the step that makes the new one, and only the one that was named.
  claim never uses State.delete_file except [State.complete]
  claim before State.complete(_, _, _, replaced, _, _, _) { replaced == completion.replaces }

  Completion { parts, sha256, replaces } = completion
  if sha256 is some(expected) {
    complete_hashed(uploader, request, id, parts, replaces, expected.lower_ascii())
  } else {
    // With nothing to read, it has an ordinary write's time, and outlasts its client as that does.
    tasks.uncanceled(30s, () => complete_unread(uploader, request, id, parts, replaces))
  }
}

fn complete_unread(
  uploader: Uploader,
  request: Request,
  id: Str,
  listing: [Listed],
  replaces: Str?,
) -> Response {
  // It reads no piece's bytes.
  claim never uses files except [saved_state.Store, headroom.measure, piece_files.measure]

  on_disk = listed_bytes.measure(uploader, request, id, listing)
  room = headroom.measure()
  database.write(request, uploader.caller, (state, tx) => {
    _ = access.own_session(state, tx.user_id, id)
    room.refuse_if_full(state)
    access.permit_replace(state, tx, replaces)
    file = state.complete(id, listing, replaces, on_disk, none, tx.now) catch refusal {
      fail refusal.error()
    }

    Created(view(id, file)).respond()
  })
}

fn complete_hashed(
  uploader: Uploader,
  request: Request,
  id: Str,
  listing: [Listed],
  replaces: Str?,
  expected: Str,
) -> Response {
  if first_reply(uploader, request, id) is some(response) { return response }
  (hashed, on_disk) = listed_bytes.hash(uploader, request, id, listing, replaces) catch failure {
    return refuse(uploader, request, id, listing, replaces, failure)
  }

  room = headroom.measure()
  database.write(request, uploader.caller, (state, tx) => {
    joined = listed_bytes.extents_if_ready(state, tx, room, id, listing, replaces, on_disk)
    if hashed.sha256 != expected {
      fail Refusal.digest_mismatch(hashed.sha256, extents.total_size(joined)).error()
    }

    file = state.complete(id, listing, replaces, on_disk, hashed, tx.now) catch refusal {
      fail refusal.error()
    }

    Created(view(id, file)).respond()
  })
}

// Returns the stored reply if this request is a repeat. Only a write looks at the idempotency key,
// so this makes one and takes it back, which leaves the key unused.
fn first_reply(uploader: Uploader, request: Request, id: Str) -> Response? {
  room = headroom.measure()
  response = database.write(request, uploader.caller, (state, tx) => {
    _ = access.own_session(state, tx.user_id, id)
    room.refuse_if_full(state)
    tx.rollback()
    http.empty(409)
  })

  if response.is_repeat { response } else { none }
}

// Answers a request whose reading has failed. If that's because the session, a part or the file to
// replace has gone, it gets the usual refusal. If its twin under the same key has made the file, it
// gets that reply.
fn refuse(
  uploader: Uploader,
  request: Request,
  id: Str,
  listing: [Listed],
  replaces: Str?,
  failure: error.Error,
) -> Response {
  database.write(request, uploader.caller, (state, tx) => {
    _ = access.own_session(state, tx.user_id, id)
    if failure.status >= 500 {
      _ = state.join(id, listing) catch refusal { fail refusal.error() }
      state.refuse_if_gone(replaces) catch refusal { fail refusal.error() }
    }

    fail failure
  })
}

fn list(_: SignedIn<Text>, request: Request, wanted: Wanted) -> Page<FileView> {
  database.read(request, state => {
    page = state.files.all().page(wanted.from, wanted.limit, (id, file) => view(id, file))
    Page { items: page.items, next: page.next }
  })
}

fn show(_: SignedIn<Text>, request: Request, id: Str) -> FileView {
  database.read(request, state => view(id, error.found(state.files.get(id))))
}

fn delete(uploader: Uploader, request: Request, id: Str) -> Response {
  database.write(request, uploader.caller, (state, tx) => {
    access.permit_delete(state, tx, id)
    state.delete_file(id)
    http.empty(204)
  })
}
