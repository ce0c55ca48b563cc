// The routes for uploaders.
import json { Json }
import server/http { Created, Reply, Request, Response }
import server/verbs { Verbs }
import ./roles { Uploader }
import ./state { database, FileName }

pub fn add_routes(edit router: http.Router<Text>) { router.write("POST /sessions", open) }

data NewSession is Json { name: FileName }
data Opened is Json { id: Text }

fn open(uploader: Uploader, request: Request, new: NewSession) -> Response {
  database.write(request, uploader.caller, (state, tx) => {
    Created(Opened { id: state.open_session(edit tx, new.name) }).respond()
  })
}
