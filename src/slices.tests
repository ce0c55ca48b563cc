// Scenes in which one file borrows from another.
import tasks
import server/scenarios {
  becomes_true, power_loss, start, wait, count_files_containing, count_writes_containing,
}
import ./scene {
  content, expect_refused, finish, open_session, send_part, send_slice, store_file, store_slice,
  uploader, with_server,
}

with scenarios

test "a file mixes new parts with slices of someone else's file, and copies none of those" {
  with_server(() => {
    (ann, bo) = (uploader("ann"), uploader("bo"))
    source = store_file(ann, ["the quick ", "brown fox ", "jumps"])
    writes = count_writes_containing("quick")

    id = open_session(bo)
    tail = send_slice(bo, id, 3, source, 15, 10)
    head = send_slice(bo, id, 1, source, 0, 10).text_at("attempt")
    listing = [(1, head), (2, send_part(bo, id, 2, "red")), (3, tail.text_at("attempt"))]
    expect tail.int_at("size") == 10
    expect finish(bo, id, listing).int_at("size") == 23

    expect content(ann, id) == "the quick red fox jumps"
    expect content(ann, store_slice(ann, id, 4, 11)) == "quick red f"
    expect count_writes_containing("quick") == writes and count_files_containing("quick") == 1
  })
}

test "a slice and an upload replace each other" {
  with_server(() => {
    ann = uploader("ann")
    (source, id) = (store_file(ann, ["borrowed"]), open_session(ann))
    sent = send_part(ann, id, 1, "sent")
    sliced = send_slice(ann, id, 1, source, 0, 8).text_at("attempt")
    expect_refused(finish(ann, id, [(1, sent)]), 409, "part_replaced")

    again = send_part(ann, id, 1, "sent again")
    expect_refused(finish(ann, id, [(1, sliced)]), 409, "part_replaced")
    expect finish(ann, id, [(1, again)]).status() == 201
    expect content(ann, id) == "sent again" and content(ann, source) == "borrowed"
  })
}

test "a slice has to lie inside a finished file, and one that doesn't replaces nothing" {
  with_server(() => {
    ann = uploader("ann")
    (source, id) = (store_file(ann, ["abc"]), open_session(ann))
    empty = send_slice(ann, id, 1, source, 3, 0).text_at("attempt")
    for (offset, length) in [(0, 4), (3, 1), (4, 0), (1 << 56, 1 << 56)] {
      expect_refused(send_slice(ann, id, 1, source, offset, length), 422, "slice_outside_source")
    }

    for (offset, length) in [(-1, 1), (1, -1), (1, Int.max_value())] {
      expect send_slice(ann, id, 1, source, offset, length).status() == 400
    }

    expect_refused(send_slice(ann, id, 1, id, 0, 0), 409, "source_missing")
    expect send_slice(uploader("bo"), id, 1, source, 0, 1).status() == 404
    expect finish(ann, id, [(1, empty)]).int_at("size") == 0
  })
}

test "slices of slices can't multiply extents past the limit" {
  with_server(() => {
    ann = uploader("ann")
    source = open_session(ann)
    byte = (1, send_part(ann, source, 1, "x"))
    expect finish(ann, source, List.filled(5_000, byte)).status() == 201

    id = open_session(ann)
    for number in 1..=4 {
      expect send_slice(ann, id, number, source, 0, 5_000).status() == 200
    }

    expect_refused(send_slice(ann, id, 5, source, 0, 1), 422, "too_many_extents")
    expect_refused(ann.put("/sessions/{id}/parts/5", "x", :text), 422, "too_many_extents")

    whole = (1, send_slice(ann, id, 1, source, 0, 5_000).text_at("attempt"))
    expect_refused(finish(ann, id, List.filled(5, whole)), 422, "too_many_extents")
    expect finish(ann, id, List.filled(4, whole)).int_at("size") == 20_000
  })
}

test "deleting a file keeps the pieces that were borrowed, until the last borrower goes" {
  with_server(() => {
    ann = uploader("ann")
    source = store_file(ann, ["not borrowed", "lent to a child", "lent to a grandchild"])
    child = store_slice(ann, source, 12, 35)
    grandchild = store_slice(ann, child, 25, 10)

    expect ann.delete("/files/{source}").status() == 204
    expect becomes_true(1m, () => count_files_containing("not borrowed") == 0)
    expect content(ann, child) == "lent to a childlent to a grandchild"

    expect ann.delete("/files/{child}").status() == 204
    expect becomes_true(1m, () => count_files_containing("lent to a child") == 0)
    power_loss()
    start([])
    expect content(ann, grandchild) == "grandchild"

    expect ann.delete("/files/{grandchild}").status() == 204
    expect becomes_true(1m, () => count_files_containing("grandchild") == 0)
  })
}

test "a slice that races with its source's deletion is refused, or else can be completed" {
  with_server(() => {
    (ann, bo) = (uploader("ann"), uploader("bo"))
    (source, id) = (store_file(ann, ["abc", "def"]), open_session(bo))
    (sliced, deleted) = simulate(only: [], () => {
      tasks.all(() => send_slice(bo, id, 1, source, 2, 2), () => ann.delete("/files/{source}"))
    })

    expect deleted.status() == 204
    wait(1m)
    if sliced.status() == 200 {
      expect finish(bo, id, [(1, sliced.text_at("attempt"))]).status() == 201
      expect content(bo, id) == "cd"
    } else {
      expect_refused(sliced, 409, "source_missing")
    }
  })
}

test "a session's slice outlives its source" {
  with_server(() => {
    ann = uploader("ann")
    (source, id) = (store_file(ann, ["abc", "def"]), open_session(ann))
    attempt = send_slice(ann, id, 1, source, 2, 2).text_at("attempt")
    expect ann.delete("/files/{source}").status() == 204
    wait(1m)
    expect finish(ann, id, [(1, attempt)]).status() == 201 and content(ann, id) == "cd"
  })
}

test "a borrowed byte keeps its whole piece in its uploader's quota, and not the borrower's" {
  with_server(() => {
    start(["QUOTA_MIB=1"])
    (ann, bo, whole_quota) = (uploader("ann"), uploader("bo"), "x".repeat(1_048_576))
    (file, anns, bos) = (store_file(ann, [whole_quota]), open_session(ann), open_session(bo))
    expect send_slice(bo, bos, 1, file, 0, 1).status() == 200
    expect ann.delete("/files/{file}").status() == 204
    expect_refused(ann.put("/sessions/{anns}/parts/1", "y", :text), 403, "over_quota")
    expect bo.put("/sessions/{bos}/parts/2", whole_quota, :text).status() == 200

    expect bo.delete("/sessions/{bos}").status() == 204
    expect ann.put("/sessions/{anns}/parts/1", "y", :text).status() == 200
  })
}

test "a slice's digest and trailers are ignored, and a list may have it 10,000 times" {
  with_server(() => {
    ann = uploader("ann")
    (source, id) = (store_file(ann, ["abc"]), open_session(ann))
    labeled =
      ann.with_header("Content-Digest", "md5=:AAAA:").with_header("Trailer", "Content-Digest")
    slice = send_slice(labeled, id, 1, source, 1, 1)
    expect slice.status() == 200

    listed = (1, slice.text_at("attempt"))
    expect finish(ann, id, List.filled(10_001, listed)).status() == 400
    expect finish(ann, id, List.filled(10_000, listed)).int_at("size") == 10_000
    expect content(ann, id) == "b".repeat(10_000)
  })
}
