// The routes for uploaders.
import json { Json }
import server/http { Created, Reply, Request, Response, SignedIn }
import server/verbs { Verbs }
import ./state { database, FileName }

pub fn add_routes(edit router: http.Router<Text>) { router.write("POST /sessions", open) }

data NewSession is Json { name: FileName }
data Opened is Json { id: Text }

fn open(caller: SignedIn<Text>, request: Request, new: NewSession) -> Response {
  database.write(request, caller, (state, tx) => {
    Created(Opened { id: state.open_session(edit tx, new.name) }).respond()
  })
}
