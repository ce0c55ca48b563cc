// The route that sends a finished file, or one range of it, straight from its pieces.
import codec
import error
import server/http { Request, SignedIn }
import server/verbs { Verbs }
import ./extents { Extent }
import ./piece_files
import ./state { database }

pub fn add_routes(edit router: http.Router<Text>) {
  router.stream("GET /files/:id/content", download)
}

fn download(_: SignedIn<Text>, edit out: http.Stream, request: Request, id: Str) {
  file = database.read(request, state => error.found(state.files.get(id)))
  size = extents.total_size(file.extents)

  // A file never changes and its id is never used again, so the id serves as its tag.
  version = http.Version { tag: id, size }
  var head =
    http.download(file.name, []).header("etag", version.etag()).header("accept-ranges", "bytes")
  if file.sha256 is some(hex) { head = head.header("repr-digest", repr_digest(hex)) }
  answer = request.check_preconditions(version)
  match answer {
    :full => out.send_with(head, to => {
      to.set_length(size)
      send_bytes(file.extents, edit to)
    })
    :partial(from, upto) => out.send_with(head, to => {
      to.set_range(from, upto, size)
      send_bytes(extents.slice(file.extents, from, upto), edit to)
    })
    :not_modified | :precondition_failed | :unsatisfiable =>
      out.send(answer.empty_response(version))
  }
}

// This is the whole file's hash, whichever of its bytes are sent.
fn repr_digest(hex: Str) -> Text {
  digest = codec.from_hex(hex) else panic("a file's hash is saved in hex")
  "sha-256=:{codec.base64(digest)}:"
}

// A piece is gone only if the file has been deleted since the download began. Failing then cuts
// the response short of its stated length, so the reader can't take it for the whole file.
fn send_bytes(wanted: [Extent], edit to: http.BodyWriter) {
  claim before piece_files.read(extent, _) { wanted.get(piece_files.read.calls.size) == extent }
  claim if succeeds {
    piece_files.read.calls.size == wanted.size and piece_files.read never failed
  }

  for extent in wanted {
    if not database.state().pieces.has(extent.piece) { fail error.not_found() }
    piece_files.read(extent, chunk => to.add(chunk))
  }
}
