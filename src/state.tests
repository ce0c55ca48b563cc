// These tests break each rule in `State.rules` on purpose. The routes never do, so nothing else
// would notice if a rule were weakened or removed.

const session = Session {
  owner: "ann",
  name: "a.bin",
  opened_at: Moment.epoch(),
  last_used_at: Moment.epoch(),
}

// Returns the rule that this edit breaks, or "". Before it, Ann has the session "s".
fn broken_rule(user_id: Str, make_edit: fn(edit State)) -> Text {
  var before = State {}
  before.sessions.put("s", session)
  var after = copy before, tx = saved_state.fake_tx(user_id, Moment.epoch())
  make_edit(edit after)
  saved_state.run_rules(before, after, edit tx)
  if tx.broken_rule is some(broken) { "{broken}" } else { "" }
}

test "only its owner changes a session" {
  rule = "only its owner changes a session"
  expect broken_rule("ann", state => state.sessions.remove("s")) == ""
  expect broken_rule("bo", state => state.sessions.remove("s")) == rule
  expect broken_rule("bo", state => state.sessions.put("t", session)) == rule
  expect broken_rule("bo", state => state.sessions.put("s", Session { ..session, owner: "bo" }))
    == rule
}
