import tasks
import server/scenarios {
  becomes_true, close, count_files_containing, kill, power_loss, set_disk_fault, start, wait, write,
}
import ./scene {
  expect_refused, open_session, part_head, pieces_on_disk, send_part, uploader, with_server,
}

with scenarios

test "parts arrive in any order, and survive a power failure" {
  with_server(() => {
    ann = uploader("ann")
    id = open_session(ann)
    last = send_part(ann, id, 10_000, "abc")
    _ = send_part(ann, id, 1, "")
    power_loss()
    start([])

    parts = ann.get("/sessions/{id}/parts")
    expect parts.int_at("items.size") == 2
    expect parts.int_at("items.0.number") == 1 and parts.int_at("items.0.size") == 0
    expect parts.text_at("items.1.attempt") == last and parts.int_at("items.1.size") == 3
    expect parts.text_at("items.1.sha256")
      == "ba7816bf8f01cfea414140de5dae2223b00361a396177a9cb410ff61f20015ad"
  })
}

test "a new attempt replaces the last one, whose bytes leave the disk" {
  with_server(() => {
    ann = uploader("ann")
    id = open_session(ann)
    first = send_part(ann, id, 1, "the first try")
    expect count_files_containing("the first try") == 1

    second = send_part(ann, id, 1, "the second try")
    parts = ann.get("/sessions/{id}/parts")
    expect second != first
    expect parts.int_at("items.size") == 1 and parts.text_at("items.0.attempt") == second
    expect becomes_true(1m, () => count_files_containing("the first try") == 0)
  })
}

test "an attempt that's cut off replaces nothing" {
  with_server(() => {
    ann = uploader("ann")
    id = open_session(ann)
    whole = send_part(ann, id, 1, "whole")

    expect write("ann", "{part_head(ann, id, 99)}only half", 2s)[0].end is :gave_up
    close("ann")

    expect becomes_true(1m, () => count_files_containing("only half") == 0)
    expect ann.get("/sessions/{id}/parts").text_at("items.0.attempt") == whole
  })
}

test "a part needs a number in range, and a session of the sender's" {
  with_server(() => {
    (ann, bo) = (uploader("ann"), uploader("bo"))
    id = open_session(ann)
    for path in ["{id}/parts/0", "{id}/parts/10001", "unknown/parts/1"] {
      expect ann.put("/sessions/{path}", "x", :text).status() == 404
    }

    expect bo.put("/sessions/{id}/parts/1", "x", :text).status() == 404
    expect bo.get("/sessions/{id}/parts").status() == 404
  })
}

test "a part that's larger than the quota is refused before it's sent" {
  with_server(() => {
    start(["QUOTA_MIB=1"])
    ann = uploader("ann")
    refused = write("ann", part_head(ann, open_session(ann), (1 << 20) + 1), 2s)[0]
    expect_refused(refused, 403, "over_quota")
  })
}

test "a part that's sent again is a new attempt, even under one idempotency key" {
  with_server(() => {
    ann = uploader("ann")
    (id, keyed) = (open_session(ann), ann.with_header("idempotency-key", "k"))
    expect send_part(keyed, id, 1, "abc") != send_part(keyed, id, 1, "abc")
  })
}

test "a crash in the middle of a part leaves nothing on the disk" {
  with_server(() => {
    ann = uploader("ann")
    half = "only half".repeat(30_000)
    _ = write("ann", part_head(ann, open_session(ann), half.size * 2) + half, 2s)
    expect count_files_containing("only half") == 1
    kill()
    start([])
    expect count_files_containing("only half") == 0
  })
}

test "a full disk refuses a part, and keeps the attempt before it" {
  with_server(() => {
    ann = uploader("ann")
    id = open_session(ann)
    earlier = send_part(ann, id, 1, "the first try")
    set_disk_fault(:full)
    expect ann.put("/sessions/{id}/parts/1", "the second try", :text).status() == 507
    set_disk_fault(:ok)
    expect ann.get("/sessions/{id}/parts").text_at("items.0.attempt") == earlier
    expect count_files_containing("the first try") == 1
  })
}

test "an uploader at their quota can replace a part, but not add one" {
  with_server(() => {
    start(["QUOTA_MIB=1"])
    ann = uploader("ann")
    id = open_session(ann)
    for letter in ["a", "b"] { _ = send_part(ann, id, 1, letter.repeat(1 << 20)) }
    expect_refused(ann.put("/sessions/{id}/parts/2", "too much", :text), 403, "over_quota")
    expect count_files_containing("too much") == 0
  })
}

fn chunk_of(size: Int) -> Text { "{size.hex(1)}\r\n{"x".repeat(size)}\r\n" }

fn bytes_on_disk() -> Int { pieces_on_disk().values().sum(bytes => bytes.size) }

test "a part that states no length is cut off at the quota" {
  with_server(() => {
    start(["QUOTA_MIB=1"])
    ann = uploader("ann")
    refused = write("ann", part_head(ann, open_session(ann), none) + chunk_of((1 << 20) + 1), 2s)[0]
    expect_refused(refused, 403, "over_quota")
    expect bytes_on_disk() == 0
  })
}

test "however they're sent, an uploader's arriving parts take no more disk than their quota" {
  set_time_limit(5m)
  with_server(() => {
    start(["QUOTA_MIB=1"])
    (ann, bo) = (uploader("ann"), uploader("bo"))
    (count, size) = each((2, 1_000_000), (8, 400_000))
    is_chunked = each(true, false)
    for n in 0..count {
      head = part_head(ann, open_session(ann), if is_chunked { none } else { size + 1 })
      _ = write("ann {n}", head + if is_chunked { chunk_of(size) } else { "x".repeat(size) }, 1s)
      expect bytes_on_disk() <= 1 << 20
    }

    // They count against nobody else, nor against her once they've ended.
    all_of_it = "y".repeat(1 << 20)
    _ = send_part(bo, open_session(bo), 1, all_of_it)
    if each(true, false) {
      wait(2m)
    } else {
      for n in 0..count { close("ann {n}") }
    }

    wait(1s)
    _ = send_part(ann, open_session(ann), 1, all_of_it)
  })
}

test "parts that just fill the quota may all arrive at once" {
  with_server(() => {
    start(["QUOTA_MIB=1"])
    ann = uploader("ann")
    id = open_session(ann)
    _ = tasks.map_index(
      16,
      at => send_part(ann.with_slow_body(5s), id, at + 1, "x".repeat(1 << 16)),
    )
    expect ann.get("/sessions/{id}").int_at("size") == 1 << 20
  })
}

test "a part may take up to six hours" {
  set_time_limit(5m)
  with_server(() => {
    ann = uploader("ann")
    id = open_session(ann)
    (pauses, saved) = each((431, 1), (433, 0))  // Six hours is 432 of them.
    _ = write("ann", part_head(ann, id, pauses + 1), 1s)
    for _ in 0..=pauses {
      if write("ann", "x", 50s)[0].end is not :gave_up { break }
    }

    expect ann.get("/sessions/{id}").int_at("parts") == saved and pieces_on_disk().size == saved
  })
}
