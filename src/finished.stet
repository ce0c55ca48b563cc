// The routes that finish a session, and those for the finished files.
import error
import json { Json }
import server/http { Created, Reply, Request, Response, SignedIn }
import server/saved_state
import server/verbs { Verbs }
import ./access
import ./disk_room
import ./extents
import ./limits
import ./paging { Page, Wanted }
import ./piece_files
import ./roles { Uploader }
import ./state { database, File, Listed, State }

// There's room for a list of every part, at 200 bytes each.
const long_list = http.Options { max_body: limits.max_parts * 200 }

pub fn add_routes(edit router: http.Router<Text>) {
  router.with(long_list, group => group.write("POST /sessions/:id/complete", complete))
  router.read("GET /files", list)
  router.read("GET /files/:id", show)
  router.write("DELETE /files/:id", delete)
}

data FileView is Json { id: Text, name: Text, owner: Text, size: Int, finished_at: Moment }

fn view(id: Str, file: File) -> FileView {
  size = extents.total_size(file.extents)
  FileView { id, name: file.name, owner: file.owner, size, finished_at: file.finished_at }
}

// An empty list is far likelier to be a client's bug than a wish to throw away every part.
type Listing = List<Listed> where 1 <= it.size <= limits.max_parts

data Completion is Json { parts: Listing }

fn complete(uploader: Uploader, request: Request, id: Str, completion: Completion) -> Response {
  // It reads no piece's bytes, and goes by the sizes that the disk gave during this request.
  claim never uses files except [saved_state.Store, disk_room.measure, piece_files.measure]
  claim before State.complete(_, _, _, sizes, _) {
    any piece_files.measure(_) returned measured { identical(measured, sizes) }
  }

  // A change can't ask the disk, so that comes first. An attempt's pieces never change, so the
  // change either finds these same ones or refuses the list.
  needed = database.read(request, state => {
    // It's for the change to refuse the caller, since a repeat has to get its first reply.
    is_own = state.sessions.get(id)?.owner == uploader.caller.id
    if is_own { state.listed_pieces(id, completion.parts) } else { [] }
  })

  on_disk = piece_files.measure(needed)
  room = disk_room.measure()
  database.write(request, uploader.caller, (state, tx) => {
    _ = access.own_session(state, tx.user_id, id)
    room.refuse_if_full()
    file = state.complete(id, completion.parts, on_disk, tx.now) catch refusal {
      fail refusal.error()
    }

    Created(view(id, file)).respond()
  })
}

fn list(_: SignedIn<Text>, request: Request, wanted: Wanted) -> Page<FileView> {
  database.read(request, state => {
    page = state.files.all().page(wanted.from, wanted.limit, (id, file) => view(id, file))
    Page { items: page.items, next: page.next }
  })
}

fn show(_: SignedIn<Text>, request: Request, id: Str) -> FileView {
  database.read(request, state => view(id, error.found(state.files.get(id))))
}

fn delete(uploader: Uploader, request: Request, id: Str) -> Response {
  database.write(request, uploader.caller, (state, tx) => {
    access.permit_delete(state, tx, id)
    state.delete_file(id)
    http.empty(204)
  })
}
