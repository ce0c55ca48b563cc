// The administrators' routes for finding and clearing abandoned sessions.
import error
import json { Json }
import server/http { Request, Response, Staff }
import server/rules
import server/verbs { Verbs }
import ./access
import ./paging { Page, Wanted }
import ./sessions { SessionView }
import ./state { database, State }

pub fn add_routes(edit router: http.Router<Text>) {
  router.read("GET /admin/sessions", list)
  router.write("DELETE /admin/sessions/:id", drop)
  router.with(
    http.Options { time_limit: 1h },
    group => group.write("POST /admin/sessions/clear", clear),
  )
}

// Up to a hundred years.
type IdleSeconds = Int where 0 <= it <= 100 * 365 * 86_400

data Filter is http.Query { idle_seconds: IdleSeconds = 0 }

// Lists the sessions that `clear` would drop, with the longest idle first.
fn list(_: Staff<Text>, request: Request, filter: Filter, wanted: Wanted) -> Page<SessionView> {
  cutoff = Clock.now() - Duration.from_seconds(filter.idle_seconds)
  database.read(request, state => {
    rows = state.sessions.all_by(it => it.last_used_at).through(cutoff)
    page = rows.page(wanted.from, wanted.limit, (id, session) => sessions.view(state, id, session))
    Page { items: page.items, next: page.next }
  })
}

fn drop(admin: Staff<Text>, request: Request, id: Str) -> Response {
  database.write(request, admin, (state, tx) => {
    access.permit_clearing(tx)
    if not state.sessions.has(id) { fail error.not_found() }
    state.drop_session(id)
    http.empty(204)
  })
}

// There's no default, since a forgotten field would drop everyone's work.
data Clearing is Json { idle_seconds: IdleSeconds }
data Cleared is Json { cleared: Int }

// Each session is found and dropped in a change of its own. So other writers get their turns, and
// a session that comes back into use meanwhile is spared.
fn clear(admin: Staff<Text>, clearing: Clearing) -> Cleared {
  claim before clear_one(_, used_by) {
    any Clock.now() returned now {
      used_by == now - Duration.from_ms(clearing.idle_seconds * 1_000)
    }
  }

  claim if succeeds { last clear_one returned false }

  cutoff = Clock.now() - Duration.from_seconds(clearing.idle_seconds)
  var cleared = 0
  while clear_one(admin, cutoff) { cleared += 1 }

  Cleared { cleared }
}

fn clear_one(admin: Staff<Text>, cutoff: Moment) -> Bool {
  claim before State.drop_one_abandoned(_, used_by) { used_by == cutoff }

  database.change(rules.staff(admin), (state, tx) => {
    access.permit_clearing(tx)
    state.drop_one_abandoned(cutoff)
  })
}
