// These tests break each rule in `State.rules` on purpose. The routes never do, so nothing else
// would notice if a rule were weakened or removed.

const session = Session {
  owner: "ann",
  name: "a.bin",
  opened_at: Moment.epoch(),
  last_used_at: Moment.epoch(),
}

fn piece_of(text: Str) -> Piece {
  Piece { size: text.size, sha256: text, uploader: "ann", stored_at: Moment.epoch() }
}

fn part_of(piece: Str, upto: Size) -> Part {
  Part { attempt: "a", extents: [Extent { piece, from: 0, upto }], sha256: none }
}

fn file_of(piece: Str, upto: Size) -> File {
  File {
    owner: "ann",
    name: "a.bin",
    finished_at: Moment.epoch(),
    extents: part_of(piece, upto).extents,
  }
}

// Returns the rule that this edit breaks, or "". Before it, Ann has the session "s", whose first
// part is all of the piece "p", the empty session "empty", and the file "f" of the piece "q".
fn broken_rule(user_id: Str, role: Role = :uploader, make_edit: fn(edit State)) -> Text {
  var before = State {}
  for id in ["s", "empty"] { before.sessions.put(id, session) }
  before.pieces.put("p", piece_of("four"))
  before.parts.put(("s", 1), part_of("p", 4))
  before.pieces.put("q", piece_of("file"))
  before.files.put("f", file_of("q", 4))
  broken_from(before, user_id, role, make_edit)
}

fn broken_from(before: State, user_id: Str, role: Role, make_edit: fn(edit State)) -> Text {
  var after = copy before, tx = saved_state.fake_tx(user_id, Moment.epoch(), role.level)
  make_edit(edit after)
  saved_state.run_rules(before, after, edit tx)
  if tx.broken_rule is some(broken) { "{broken}" } else { "" }
}

test "only its owner changes a session" {
  rule = "only its owner changes a session, though an admin may drop it"
  expect broken_rule("ada", :admin, state => state.drop_session("s")) == ""
  expect broken_rule("ada", :admin, state => state.sessions.put("t", session)) == rule
  expect broken_rule("ann", state => state.sessions.remove("empty")) == ""
  expect broken_rule("bo", state => state.sessions.remove("empty")) == rule
  expect broken_rule("bo", state => state.sessions.put("t", session)) == rule
  expect broken_rule("bo", state => state.sessions.put("s", Session { ..session, owner: "bo" }))
    == rule
}

test "only its owner changes a session's parts" {
  rule = "only its owner changes an open session's parts"
  expect broken_rule("ada", :admin, state => state.parts.put(("s", 2), part_of("p", 4))) == rule
  expect broken_rule("ann", state => state.parts.put(("s", 2), part_of("p", 4))) == ""
  expect broken_rule("bo", state => state.parts.put(("s", 2), part_of("p", 4))) == rule
  expect broken_rule("ann", state => state.parts.put(("unknown", 1), part_of("p", 4))) == rule
}

test "a part gives way only to a later attempt" {
  rule = "a part gives way only to a later attempt"
  (attempt, broken) = each(("b", ""), ("a", rule), ("0", rule))
  expect broken_rule("ann", state => state.parts.put(("s", 1), Part { ..part_of("p", 3), attempt }))
    == broken
  expect broken_rule("ann", state => state.parts.remove(("s", 1))) == rule
}

test "an attempt's id is new even if the store's isn't" {
  var state = State {}
  state.parts.put(("s", 1), part_of("p", 4))
  expect ["b", "a", "0"].map(id => state.next_attempt("s", 1, id)) == ["b", "a0", "a0"]
  expect state.next_attempt("s", 2, "a") == "a"
}

test "only its owner makes a file, and only they or an admin delete it" {
  rule = "only its owner makes a file, and only they or an admin delete it"
  expect broken_rule("ann", state => state.delete_file("f")) == ""
  expect broken_rule("ada", :admin, state => state.delete_file("f")) == ""
  expect broken_rule("bo", state => state.delete_file("f")) == rule

  bos = File { ..file_of("p", 4), owner: "bo" }
  expect broken_rule("bo", state => state.files.put("s", bos)) == rule
  expect broken_rule("ann", state => state.files.put("s", bos)) == rule
}

test "a finished file never changes" {
  expect broken_rule("ann", state => state.files.put("f", file_of("q", 3)))
    == "a finished file never changes"
}

test "a piece never changes" {
  expect broken_rule("ann", state => state.pieces.put("p", piece_of("five")))
    == "a piece never changes"
}

test "new extents point at stored bytes" {
  rule = "new extents point at stored bytes"
  (piece, upto) = each(("p", 5), ("unknown", 1))
  expect broken_rule("ann", state => state.parts.put(("s", 2), part_of(piece, upto))) == rule
  expect broken_rule("ann", state => state.files.put("empty", file_of(piece, upto))) == rule
}

test "a piece is kept just as long as it's needed" {
  expect broken_rule("ann", state => state.pieces.remove(each("p", "q")))
    == "a piece that's needed is kept"

  rule = "a piece that isn't needed is freed"
  expect broken_rule("ann", state => state.pieces.put("r", piece_of("spare"))) == rule
  expect broken_rule("ann", state => {
    state.sessions.remove("s")
    state.parts.remove(("s", 1))
  }) == rule

  replacement = Part { ..part_of("q", 4), attempt: "b" }
  expect broken_rule("ann", state => state.parts.put(("s", 1), replacement)) == rule
  expect broken_rule("ann", state => state.files.remove("f")) == rule
}

test "a part belongs to an open session" {
  rule = "a part belongs to an open session"
  expect broken_rule("ann", state => state.drop_session("s")) == ""
  expect broken_rule("ann", state => state.sessions.remove("s")) == rule
  expect broken_rule("ann", state => {
    state.drop_session("empty")
    state.parts.put(("empty", 1), part_of("p", 4))
  }) == rule
}

test "no piece's id is forgotten" {
  before = State { piece_ids: :between("b", "d") }
  span: IdSpan = each(IdSpan.empty, :between("c", "e"), :between("a", "c"))
  expect broken_from(before, "ann", :uploader, state => { state.piece_ids = span })
    == "no piece's id is forgotten"
  expect broken_from(before, "ann", :uploader, state => state.piece_ids.widen_to("a")) == ""
}

test "an uploader has at most 1,000 open sessions" {
  expect broken_rule("ann", state => for n in 2..1_000 { state.sessions.put("{n}", session) }) == ""
  expect broken_rule("ann", state => for n in 2..1_001 { state.sessions.put("{n}", session) })
    == "You have too many open sessions."
}

// Returns the rule that's broken when Ann, who has a million extents less two, adds empty parts.
fn broken_by_empty_parts(count: Int) -> Text {
  var before = State {}
  before.sessions.put("s", session)
  extents = List.filled(999_998, Extent { piece: "", from: 0, upto: 1 })
  before.files.put("f", File { ..file_of("", 1), extents })
  broken_from(
    before,
    "ann",
    :uploader,
    state => for number in 1..=count {
      state.parts.put(("s", number), Part { attempt: "a", extents: [], sha256: none })
    },
  )
}

test "an uploader's sessions and files have at most a million extents" {
  expect broken_by_empty_parts(2) == ""
  expect broken_by_empty_parts(3) == "Your sessions and files have too many extents."
}

test "a completion is refused before its reading just if it would go over that million" {
  var state = State {}
  extent = Extent { piece: "p", from: 0, upto: 1 }
  state.sessions.put("s", session)
  state.parts.put(("s", 1), part_of("p", 1))
  state.files.put("f", File { ..file_of("p", 1), extents: List.filled(999_998, extent) })
  state.refuse_if_over_extents("ann", "s", none, [extent, extent])
  expect state.refuse_if_over_extents("ann", "s", none, [
    extent,
    extent,
    extent,
  ]) fails error.Error { status: 409, .. }
}

test "that refusal and the rule both leave out a replaced file, if it's the uploader's own" {
  var state = State {}
  extent = Extent { piece: "p", from: 0, upto: 1 }
  state.sessions.put("s", session)
  state.pieces.put("p", piece_of("p"))
  state.parts.put(("s", 1), part_of("p", 1))
  state.files.put("most", File { ..file_of("p", 1), extents: List.filled(999_995, extent) })
  state.files.put("three", File { ..file_of("p", 1), extents: [extent, extent, extent] })
  state.files.put("empty", File { ..file_of("p", 1), extents: [] })
  state.files.put("bo's", File { ..file_of("p", 1), owner: "bo" })

  for (replaces, room) in [("three", 4), ("empty", 2), ("bo's", 1)] {
    state.refuse_if_over_extents("ann", "s", replaces, List.filled(room, extent))
    expect state.refuse_if_over_extents(
      "ann",
      "s",
      replaces,
      List.filled(room + 1, extent),
    ) fails error.Error { status: 409, .. }

    for (count, broken) in [(room, ""), (room + 1, "{over_extents}")] {
      listing = List.filled(count, Listed { number: 1, attempt: "a" })
      expect broken_from(state, "ann", :admin, after => {
        _ = after.complete("s", listing, replaces, Map.of_pairs([("p", 1)]), none, Moment.epoch())
      }) == broken
    }
  }
}

// The claims take the index's word for a session's count of extents.
test "a session takes 20,000 extents, where an empty part is one and a replaced part is none" {
  var state = State {}, tx = saved_state.fake_tx("ann", Moment.epoch())
  extents = List.filled(20_000, Extent { piece: "p", from: 0, upto: 1 })
  state.files.put("f", File { ..file_of("p", 1), extents })
  for (id, number, length, fits) in [
    ("other", 1, 20_000, true),
    ("s", 1, 19_999, true),
    ("s", 2, 2, false),
    ("s", 2, 0, true),
    ("s", 3, 0, false),
    ("s", 2, 1, true),
    ("s", 1, 20_000, false),
    ("s", 1, 19_998, true),
    ("s", 3, 0, true),
  ] {
    slice = Slice { file: "f", offset: 0, length }
    if fits {
      expect state.add_slice(edit tx, id, number, slice).extents.size == length
    } else {
      expect state.add_slice(edit tx, id, number, slice) fails :too_many_extents
    }
  }
}

test "an uploader has at most a million pieces" {
  set_time_limit(5m)
  var before = State {}
  before.sessions.put("s", session)
  before.pieces.put("bo's", Piece { ..piece_of("four"), uploader: "bo" })
  for n in 0..999_999 { before.pieces.put(n.zero_pad(6), piece_of("four")) }

  for (count, broken) in [(1, ""), (2, "Too many of the stored pieces are yours.")] {
    expect broken_from(
      before,
      "ann",
      :uploader,
      state => for number in 1..=count {
        state.pieces.put("new {number}", piece_of("four"))
        state.parts.put(("s", number), part_of("new {number}", 4))
      },
    ) == broken
  }
}
