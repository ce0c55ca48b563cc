// The route that turns a session into a file.
//
// A change to the store can't ask the disk, so the listed bytes are measured, and for a `sha256`
// read, before the change that makes the file. An attempt's extents never change, so that change
// either finds the same ones or refuses the list.
part completion_reading, completion_refusals

import codec
import error
import json { Json }
import tasks
import server/http { Created, Reply, Request, Response }
import server/rules
import server/saved_state { Tx }
import server/verbs { Verbs }
import ./access
import ./extents { Extent }
import ./finished
import ./headroom { Room }
import ./inspect { Hashed, Sizes }
import ./limits
import ./refusal { Refusal }
import ./roles { Uploader }
import ./sessions
import ./state { database, Listed, State }

// There's room for a list of every part, at 200 bytes each.
const long_completion = http.Options {
  max_body: limits.max_parts * 200,
  time_limit: limits.max_reading_time,
  cancel_on_disconnect: true,
}

pub fn add_routes(edit router: http.Router<Text>) {
  // Any `cpu` limit also stops a request at 40 times that in all, which is far short of six hours.
  // The reading lets other requests run after each chunk.
  router.any_cpu(unlimited => {
    unlimited.with(long_completion, group => group.write("POST /sessions/:id/complete", complete))
  })
}

// An empty list is far likelier to be a client's bug than a wish to throw away every part.
type Listing = List<Listed> where 1 <= it.size <= limits.max_parts

type HexSha256 = Text
  where it.size == 64 and codec.from_hex(it) is not none, "must be 64 hex digits"

// A client that sends a null by mistake mustn't get a 201 for bytes that nobody has checked, or
// with the old file still there.
data Body { parts: Listing, sha256: HexSha256?, replaces: Text? }
Body is Json { null_is_none = false }

// One request to complete the session `id`. Its `sha256` is in lower case.
data Completion {
  uploader: read Uploader,
  request: read Request,
  id: Str,
  listing: [Listed],
  sha256: Text?,
  replaces: Str?,
}

fn complete(uploader: Uploader, request: Request, id: Str, body: Body) -> Response {
  // It goes by the sizes that the disk gave during this request.
  claim never uses files except [
    saved_state.Store,
    headroom.room_left,
    inspect.sizes_of,
    inspect.hash_of,
  ]
  claim before State.complete(_, _, _, _, sizes, _, _) {
    any inspect.sizes_of(_) returned measured { identical(measured, sizes) }
  }

  // A file gets a hash just if the request gave one, and that's the one that this request found.
  claim if body.sha256 is none { inspect.hash_of never called }
  claim before State.complete(_, _, _, _, _, hashed, _) {
    if body.sha256 is some(given) {
      hashed is some(found)
        and inspect.hash_of returned found
        and found.sha256 == given.lower_ascii()
    } else {
      hashed is none
    }
  }

  // It deletes a file only in the step that makes the new one, and only the one that was named.
  claim never uses State.delete_file except [State.complete]
  claim before State.complete(_, _, _, replaced, _, _, _) { replaced == body.replaces }

  completion = Completion {
    uploader,
    request,
    id,
    listing: body.parts,
    sha256: body.sha256.map(hex => hex.lower_ascii()),
    replaces: body.replaces,
  }

  if completion.sha256 is none {
    // With nothing to read, it has an ordinary write's time, and outlasts its client as that does.
    tasks.uncanceled(30s, () => completion.finish_unread())
  } else {
    completion.finish_hashed()
  }
}

fn Completion.finish_unread(self) -> Response {
  // It reads no piece's bytes.
  claim never uses files except [saved_state.Store, headroom.room_left, inspect.sizes_of]

  @make_file(@listed_sizes(), none)
}

fn Completion.finish_hashed(self) -> Response {
  if @reply_if_repeat() is some(response) { return response }
  (hashed, on_disk) = @read_listed_bytes() catch failure {
    // This is a write so that it gets the stored reply, if a twin under its key has made the file.
    return database.write(@request, @uploader.caller, (state, tx) => {
      @explain_failed_reading(state, tx, failure)
      fail failure
    })
  }

  @make_file(on_disk, hashed)
}

// Finds a repeat before it can spend hours reading. Only a write looks at the idempotency key, so
// this makes one that saves nothing.
fn Completion.reply_if_repeat(self) -> Response? {
  room = headroom.room_left()
  response = database.write(@request, @uploader.caller, (state, tx) => {
    @check_session_and_room(state, tx, room)

    // The store leaves the key unused, and allows the request another write, only if this one is
    // rolled back and ends in a 4xx. Any would do, since it's never sent.
    tx.rollback()
    http.empty(409)
  })

  if response.is_repeat { response } else { none }
}

// Asks the disk how much it has of each piece that the listed parts need.
fn Completion.listed_sizes(self) -> Sizes {
  needed = database.read(@request, state => {
    // It's for the change to refuse the caller, since a repeat has to get its first reply.
    is_own = state.sessions.get(@id)?.owner == @uploader.caller.id
    if is_own { state.listed_pieces(@id, @listing) } else { [] }
  })

  inspect.sizes_of(needed)
}

fn Completion.make_file(self, on_disk: Sizes, hashed: Hashed?) -> Response {
  room = headroom.room_left()
  database.write(@request, @uploader.caller, (state, tx) => {
    @check_before_saving(state, tx, room, on_disk, hashed)
    file = state.complete(@id, @listing, @replaces, on_disk, hashed, tx.now) catch refusal {
      fail refusal.error()
    }

    Created(finished.view(@id, file)).respond()
  })
}
