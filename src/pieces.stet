// The administrators' routes for seeing which stored pieces are still needed, and by what.
import error
import json { Json }
import server/http { Request, Staff }
import server/verbs { Verbs }
import ./extents { Coverage }
import ./paging { Page, Wanted }
import ./state { database, Piece, State }

pub fn add_routes(edit router: http.Router<Text>) {
  router.read("GET /admin/pieces", list)
  router.read("GET /admin/pieces/:id", show)
  router.read("GET /admin/pieces/:id/files", list_files)
  router.read("GET /admin/pieces/:id/parts", list_parts)
}

// `files` and `parts` count the finished files, and the open sessions' parts, that need the piece.
// `needed_bytes` takes a pass over all of those, so a list leaves it out.
data PieceView is Json {
  id: Text,
  size: Int,
  sha256: Text,
  uploader: Text,
  stored_at: Moment,
  files: Int,
  parts: Int,
  needed_bytes: Int? = none,
}

fn view(state: State, id: Str, piece: Piece) -> PieceView {
  PieceView {
    id,
    size: piece.size,
    sha256: piece.sha256,
    uploader: piece.uploader,
    stored_at: piece.stored_at,
    files: state.files.count_by(it => it.piece, id),
    parts: state.parts.count_by(it => it.piece, id),
  }
}

fn list(_: Staff<Text>, request: Request, wanted: Wanted) -> Page<PieceView> {
  database.read(request, state => {
    page = state.pieces.all().page(wanted.from, wanted.limit, (id, piece) => view(state, id, piece))
    Page { items: page.items, next: page.next }
  })
}

fn show(_: Staff<Text>, request: Request, id: Str) -> PieceView {
  database.read(request, state => {
    piece = error.found(state.pieces.get(id))
    PieceView { ..view(state, id, piece), needed_bytes: needed_bytes(state, id) }
  })
}

fn needed_bytes(state: State, id: Str) -> Int {
  var used = Coverage(id)
  for row in state.files.all_with_key(it => it.piece, id) { used.add(row.value().extents) }

  for row in state.parts.all_with_key(it => it.piece, id) { used.add(row.value().extents) }

  used.size()
}

data NeedingFile is Json { id: Text, name: Text, needed_bytes: Int }

fn list_files(_: Staff<Text>, request: Request, id: Str, wanted: Wanted) -> Page<NeedingFile> {
  database.read(request, state => {
    if not state.pieces.has(id) { fail error.not_found() }
    rows = state.files.all_with_key(it => it.piece, id)
    page = rows.page(wanted.from, wanted.limit, (file_id, file) => {
      NeedingFile {
        id: file_id,
        name: file.name,
        needed_bytes: extents.bytes_covered(file.extents, id),
      }
    })

    Page { items: page.items, next: page.next }
  })
}

data NeedingPart is Json { session: Text, number: Int, needed_bytes: Int }

fn list_parts(_: Staff<Text>, request: Request, id: Str, wanted: Wanted) -> Page<NeedingPart> {
  database.read(request, state => {
    if not state.pieces.has(id) { fail error.not_found() }
    rows = state.parts.all_with_key(it => it.piece, id)
    page = rows.page(wanted.from, wanted.limit, ((session, number), part) => {
      NeedingPart { session, number, needed_bytes: extents.bytes_covered(part.extents, id) }
    })

    Page { items: page.items, next: page.next }
  })
}
