// Who may do what with a row. The role that a route needs is in its handler's first parameter.
import error
import ./state { Session, State }

// Someone else's session gets 404, as if it didn't exist.
pub fn own_session(state: State, member_id: Str, id: Str) -> Session {
  session = error.found(state.sessions.get(id))
  if session.owner != member_id { fail error.not_found() }
  session
}
