// The administrators' route for finding the pieces of a file that the disk has lost or altered.
import error
import json { Json }
import server/http { Request, Staff }
import server/saved_state
import server/verbs { Verbs }
import ./inspect { Damage }
import ./limits
import ./state { database, Piece, State }

const long_reading = http.Options { time_limit: limits.max_reading_time }

pub fn add_routes(edit router: http.Router<Text>) {
  // Past a `cpu` limit, a read may be refused. This one lets other requests run after each chunk.
  router.any_cpu(unlimited => {
    unlimited.with(long_reading, group => group.read("GET /admin/files/:id/check", check_file))
  })
}

data Damaged { piece: Text, condition: Damage }
data Report is Json { pieces: Int, damaged: List<Damaged> }

fn check_file(_: Staff<Text>, request: Request, id: Str) -> Report {
  // It writes no file, and so copies no bytes.
  claim never uses files except [saved_state.Store, files.read]

  needed = database.read(request, state => pieces_of(state, id))
  var damaged = List<Damaged>()
  for (piece, uploaded) in needed {
    damage = inspect.check(:in_place(piece), uploaded.size, uploaded.sha256) catch failure {
      refuse_if_deleted(id)
      fail failure
    }

    refuse_if_deleted(id)
    if damage is some(condition) { damaged.push(Damaged { piece, condition }) }
  }

  Report { pieces: needed.size, damaged }
}

// Each piece that the file needs, in the order that it first uses them.
fn pieces_of(state: State, id: Str) -> List<(Text, Piece)> {
  file = error.found(state.files.get(id))
  Set.of(file.extents.map(extent => copy extent.piece)).keys().map(piece => {
    (copy piece, state.pieces.get(piece) else panic("a piece that's needed is kept"))
  })
}

// A freed piece's file goes only after the deletion is saved. So if the file is still there once a
// piece has been read, that piece was still needed.
fn refuse_if_deleted(id: Str) {
  if not database.state().files.has(id) { fail error.not_found() }
}
