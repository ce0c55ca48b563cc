import server/scenarios { becomes_true, close, count_files_containing, power_loss, start, write }
import ./scene { open_session, send_part, uploader, with_server }

with scenarios

test "parts arrive in any order, and survive a power failure" {
  with_server(() => {
    ann = uploader("ann")
    id = open_session(ann)
    last = send_part(ann, id, 10_000, "abc")
    _ = send_part(ann, id, 1, "")
    power_loss()
    start([])

    parts = ann.get("/sessions/{id}/parts")
    expect parts.int_at("items.size") == 2
    expect parts.int_at("items.0.number") == 1 and parts.int_at("items.0.size") == 0
    expect parts.text_at("items.1.attempt") == last and parts.int_at("items.1.size") == 3
    expect parts.text_at("items.1.sha256")
      == "ba7816bf8f01cfea414140de5dae2223b00361a396177a9cb410ff61f20015ad"
  })
}

test "a new attempt replaces the last one, whose bytes leave the disk" {
  with_server(() => {
    ann = uploader("ann")
    id = open_session(ann)
    first = send_part(ann, id, 1, "the first try")
    expect count_files_containing("the first try") == 1

    second = send_part(ann, id, 1, "the second try")
    parts = ann.get("/sessions/{id}/parts")
    expect second != first
    expect parts.int_at("items.size") == 1 and parts.text_at("items.0.attempt") == second
    expect becomes_true(1m, () => count_files_containing("the first try") == 0)
  })
}

test "an attempt that's cut off replaces nothing" {
  with_server(() => {
    ann = uploader("ann")
    id = open_session(ann)
    whole = send_part(ann, id, 1, "whole")

    login = ann.headers.map(((name, value)) => "{name}: {value}\r\n").join("")
    head = "PUT /sessions/{id}/parts/1 HTTP/1.1\r\nhost: localhost\r\n{login}content-length: 99"
    expect write("ann", "{head}\r\n\r\nonly half", 2s)[0].end is :gave_up
    close("ann")

    expect becomes_true(1m, () => count_files_containing("only half") == 0)
    expect ann.get("/sessions/{id}/parts").text_at("items.0.attempt") == whole
  })
}

test "a part needs a number in range, and a session of the sender's" {
  with_server(() => {
    (ann, bo) = (uploader("ann"), uploader("bo"))
    id = open_session(ann)
    for path in ["{id}/parts/0", "{id}/parts/10001", "unknown/parts/1"] {
      expect ann.put("/sessions/{path}", "x", :text).status() == 404
    }

    expect bo.put("/sessions/{id}/parts/1", "x", :text).status() == 404
    expect bo.get("/sessions/{id}/parts").status() == 404
  })
}
