// The stored data, and the rules that every change to it has to pass.
import server/saved_state { Tx }
import server/store

// A label for people, and the name that a download is saved under. It needn't be unique.
pub type FileName = Text where 1 <= it.size <= 255

// An upload that hasn't been finished yet.
pub data Session { owner: Text, name: FileName, opened_at: Moment, last_used_at: Moment }

pub type State { pub readonly sessions: store.Table<Text, Session> = store.Table() }
pub State is store.Tables

pub const database = saved_state.Database<State>.new()

// Opens a session for the member who makes the change, and returns its id.
pub fn State.open_session(edit self, edit tx: Tx, name: FileName) -> Text {
  id = tx.new_id()
  @sessions.insert(id, Session { owner: tx.user_id, name, opened_at: tx.now, last_used_at: tx.now })
  id
}

pub State is saved_state.Stored {
  keeps_members = true

  fn rules(before: State, after: State, edit tx: Tx) {
    // A new table won't compile until it's listed here.
    State { sessions } = after

    own_sessions = sessions.all_changes(before.sessions, (_, old_row, new_row) => {
      [old_row?.owner, new_row?.owner].all(owner => owner is none or owner == tx.user_id)
    })

    tx.guard_rule("only its owner changes a session", own_sessions)
  }
}
