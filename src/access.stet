// Who may do what with a row. The role that a route needs is in its handler's first parameter.
import error
import server/saved_state { Tx }
import ./roles { Role }
import ./state { Session, State }

// Someone else's session gets 404, as if it didn't exist.
pub fn own_session(state: State, member_id: Str, id: Str) -> Session {
  claim succeeds == (state.sessions.row(id)?.owner == member_id)

  if state.sessions.get(id) is some(session) and session.owner == member_id { return session }

  // A client that missed the reply to its completion mustn't conclude that its upload is lost.
  if state.files.read(id, file => file.owner == member_id) == true {
    fail error.conflict("this session is now a file, with the same id", code: "already_completed")
  }

  fail error.not_found()
}

type Lookup = found(Session) | refused(error.Error)

fn look_up(state: State, member_id: Str, id: Str) -> Lookup {
  :found(own_session(state, member_id, id) catch failure { return :refused(failure) })
}

// Someone else's session gets the very same refusal as one that doesn't exist.
pub proof fn hides_sessions(with_it: State, without_it: State, member_id: Str, id: Str) {
  require with_it.sessions.row(id) is some(session) and session.owner != member_id
  require without_it.sessions.row(id) is none and identical(with_it.files, without_it.files)

  claim identical(look_up(with_it, member_id, id), look_up(without_it, member_id, id))
}

// Fails unless the file exists, and the change is its owner's or an administrator's.
pub fn permit_delete(state: State, tx: Tx, id: Str) {
  claim succeeds
    == (state.files.row(id) is some(file)
      and (file.owner == tx.user_id or tx.role >= Role.admin.level))

  owner = error.found(state.files.read(id, file => file.owner))
  if owner != tx.user_id and tx.role < Role.admin.level {
    fail error.forbidden("only its owner or an administrator can delete a file", code: "not_yours")
  }
}

// Replacing a file deletes it, so it takes the same right. It's for the completion to refuse a file
// that doesn't exist, after it has looked at its list.
pub fn permit_replace(state: State, tx: Tx, replaces: Str?) {
  if replaces is some(id) and state.files.has(id) { permit_delete(state, tx, id) }
}

// A staff route has checked this already, but a proof about its change can't see that.
pub fn permit_clearing(tx: Tx) {
  if tx.role < Role.admin.level { fail error.forbidden() }
}
