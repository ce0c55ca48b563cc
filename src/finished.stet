// The routes that finish a session, and those for the finished files.
import error
import json { Json }
import server/http { Created, Reply, Request, Response, SignedIn }
import server/verbs { Verbs }
import ./access
import ./disk_room
import ./extents
import ./limits
import ./lost_pieces
import ./paging { Page, Wanted }
import ./refusal { Refusal }
import ./roles { Uploader }
import ./state { database, File, Listed }

// There's room for a list of every part, at 200 bytes each.
const long_list = http.Options { max_body: limits.max_parts * 200 }

pub fn add_routes(edit router: http.Router<Text>) {
  router.with(long_list, group => group.write("POST /sessions/:id/complete", complete))
  router.read("GET /files", list)
  router.read("GET /files/:id", show)
  router.write("DELETE /files/:id", delete)
}

data FileView is Json { id: Text, name: Text, owner: Text, size: Int, finished_at: Moment }

fn view(id: Str, file: File) -> FileView {
  size = extents.total_size(file.extents)
  FileView { id, name: file.name, owner: file.owner, size, finished_at: file.finished_at }
}

// An empty list is far likelier to be a client's bug than a wish to throw away every part.
type Listing = List<Listed> where 1 <= it.size <= limits.max_parts

data Completion is Json { parts: Listing }

fn complete(uploader: Uploader, request: Request, id: Str, completion: Completion) -> Response {
  (room, lost) = (disk_room.measure(), lost_pieces.at_start())
  database.write(request, uploader.caller, (state, tx) => {
    _ = access.own_session(state, tx.user_id, id)
    room.refuse_if_full()
    if lost.spoiled_part(state, id, completion.parts) is some(number) {
      fail Refusal.part_lost(number).error()
    }

    file = state.complete(id, completion.parts, tx.now) catch refusal { fail refusal.error() }
    Created(view(id, file)).respond()
  })
}

fn list(_: SignedIn<Text>, request: Request, wanted: Wanted) -> Page<FileView> {
  database.read(request, state => {
    page = state.files.all().page(wanted.from, wanted.limit, (id, file) => view(id, file))
    Page { items: page.items, next: page.next }
  })
}

fn show(_: SignedIn<Text>, request: Request, id: Str) -> FileView {
  database.read(request, state => view(id, error.found(state.files.get(id))))
}

fn delete(uploader: Uploader, request: Request, id: Str) -> Response {
  database.write(request, uploader.caller, (state, tx) => {
    access.permit_delete(state, tx, id)
    state.delete_file(id)
    http.empty(204)
  })
}
