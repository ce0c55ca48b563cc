// Who may do what with a row. The role that a route needs is in its handler's first parameter.
import error
import ./state { Session, State }

// Someone else's session gets 404, as if it didn't exist.
pub fn own_session(state: State, member_id: Str, id: Str) -> Session {
  if state.sessions.get(id) is some(session) and session.owner == member_id { return session }

  // A client that missed the reply to its completion mustn't conclude that its upload is lost.
  if state.files.read(id, file => file.owner == member_id) == true {
    fail error.conflict("this session is now a file, with the same id", code: "already_completed")
  }

  fail error.not_found()
}
