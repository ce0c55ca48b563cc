// The routes that open, show and drop upload sessions.
import json { Json }
import server/http { Created, Reply, Request, Response }
import server/rules
import server/verbs { Verbs }
import ./access
import ./headroom
import ./paging { Page, Wanted }
import ./roles { Uploader }
import ./state { database, FileName, Session, State }

pub fn add_routes(edit router: http.Router<Text>) {
  router.write("POST /sessions", open)
  router.read("GET /sessions", list_own)
  router.read("GET /sessions/:id", show)
  router.write("DELETE /sessions/:id", drop)
}

pub data SessionView is Json {
  id: Text,
  name: Text,
  owner: Text,
  parts: Int,
  size: Int,
  opened_at: Moment,
  last_used_at: Moment,
}

pub fn view(state: State, id: Str, session: Session) -> SessionView {
  SessionView {
    id,
    name: session.name,
    owner: session.owner,
    parts: state.parts.count_under(id),
    size: state.parts.sum_by(it => it.session_bytes, id),
    opened_at: session.opened_at,
    last_used_at: session.last_used_at,
  }
}

data NewSession is Json { name: FileName }

fn open(uploader: Uploader, request: Request, new: NewSession) -> Response {
  room = headroom.room_left()
  database.write(request, uploader.caller, (state, tx) => {
    room.refuse_if_full(state)
    id = state.open_session(edit tx, new.name)
    Created(view(state, id, access.own_session(state, tx.user_id, id))).respond()
  })
}

fn list_own(uploader: Uploader, request: Request, wanted: Wanted) -> Page<SessionView> {
  database.read(request, state => {
    rows = state.sessions.all_with_key(it => it.owner, uploader.caller.id)
    page = rows.page(wanted.from, wanted.limit, (id, session) => view(state, id, session))
    Page { items: page.items, next: page.next }
  })
}

fn show(uploader: Uploader, request: Request, id: Str) -> SessionView {
  database.read(
    request,
    state => view(state, id, access.own_session(state, uploader.caller.id, id)),
  )
}

fn drop(uploader: Uploader, request: Request, id: Str) -> Response {
  database.write(request, uploader.caller, (state, tx) => {
    _ = access.own_session(state, tx.user_id, id)
    state.drop_session(id)
    http.empty(204)
  })
}

// How often a part that's arriving, or a completion that's reading, records that its session is in
// use.
pub const mark_interval = 10s

// Fails if the session has ended or is no longer the caller's. A fault of the store's may be over
// by the time that the request's work is done, so that doesn't end it.
pub fn mark_used(uploader: Uploader, id: Str) {
  room = headroom.room_left()
  database.change(rules.caller(uploader.caller), (state, tx) => {
    _ = access.own_session(state, tx.user_id, id)
    room.refuse_if_disk_is_full()
    state.mark_used(id, tx.now)
  }) catch failure {
    if failure.status < 500 { fail failure }
  }
}
