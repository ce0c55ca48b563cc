// The routes that list, show and delete finished files.
import error
import json { Json }
import server/http { Request, Response, SignedIn }
import server/verbs { Verbs }
import ./access
import ./extents
import ./paging { Page, Wanted }
import ./roles { Uploader }
import ./state { database, File }

pub fn add_routes(edit router: http.Router<Text>) {
  router.read("GET /files", list)
  router.read("GET /files/:id", show)
  router.write("DELETE /files/:id", delete)
}

pub data FileView is Json {
  id: Text,
  name: Text,
  owner: Text,
  size: Int,
  finished_at: Moment,
  sha256: Text?,
}

pub fn view(id: Str, file: File) -> FileView {
  size = extents.total_size(file.extents)
  FileView {
    id,
    name: file.name,
    owner: file.owner,
    size,
    finished_at: file.finished_at,
    sha256: file.sha256,
  }
}

fn list(_: SignedIn<Text>, request: Request, wanted: Wanted) -> Page<FileView> {
  database.read(request, state => {
    page = state.files.all().page(wanted.from, wanted.limit, (id, file) => view(id, file))
    Page { items: page.items, next: page.next }
  })
}

fn show(_: SignedIn<Text>, request: Request, id: Str) -> FileView {
  database.read(request, state => view(id, error.found(state.files.get(id))))
}

fn delete(uploader: Uploader, request: Request, id: Str) -> Response {
  database.write(request, uploader.caller, (state, tx) => {
    access.permit_delete(state, tx, id)
    state.delete_file(id)
    http.empty(204)
  })
}
