// Removes the files of the pieces that the store has freed, for as long as the server runs.
import tasks
import server/http
import server/rules
import server/store
import ./piece_files { Failures }
import ./state { database, State }

// How many files are removed for each sync of their folder, and each change to the store.
const batch_size = 500

// How long a file that couldn't be removed waits for its next try, at most.
const retry_interval = 5s

pub fn keep_removing() {
  var stuck = Set<Text>()
  loop {
    patience = if stuck.is_empty() { forever } else { retry_interval }
    _ = store.on_sync.wait_until(patience, () => database.state().freed.size() > stuck.size)
    if tasks.is_canceled() { return }

    // The next start would only set these files aside.
    stuck = http.finish_before_shutdown(() => remove_round(stuck))
  }
}

// Tries each file that's waiting, and returns those that are stuck. It logs any that weren't
// before.
fn remove_round(stuck_before: Set<Text>) -> Set<Text> {
  var passed = "", stuck = Set<Text>()
  while not tasks.is_canceled() {
    batch = database.state().freed.all().after(passed).limit(batch_size).keys()
    passed = batch.last() else break
    failures = remove_batch(batch) catch failure {
      Log.line("some freed pieces' files couldn't be removed yet: {failure}")
      _ = tasks.sleep(1s)
      continue
    }

    for piece, failure in failures {
      stuck.add(piece)
      if not stuck_before.has(piece) {
        Log.line("a freed piece's file couldn't be removed, and will be tried again: {failure}")
      }
    }
  }

  stuck
}

// Returns why each of the files that are left couldn't be removed.
fn remove_batch(freed: [Text]) -> Failures {
  failures = remove_unless_pieces(database.state(), freed)
  gone = freed.filter(piece => not failures.has(piece))
  database.change(rules.no_caller(), (state, tx) => {
    state.forget_freed(gone)
    tx.allow_when_full()
  })

  failures
}

fn remove_unless_pieces(state: State, names: [Text]) -> Failures {
  claim before piece_files.remove(removed) {
    every name in removed { state.pieces.row(name) is none }
  }

  piece_files.remove(names.filter(name => not state.pieces.has(name)))
}
