// Tests of the whole server, which find each route by themselves.
import server/access_test { Customer }
import server/request_search
import server/scenarios { anonymous }
import server/two_worlds
import ./scene {
  logged_in, member, open_session, owner, send_part, send_slice, store_file, uploader, with_server,
}

with scenarios

// Each customer is one uploader, since a session is only for the member who opened it.
fn set_up_customer(name: Str) -> Customer {
  (person, spare) = (uploader(name), logged_in(name))
  id = open_session(person, "{name}.bin")
  _ = send_part(person, id, 1, "a part of {name}")
  file = store_file(person, ["a file of {name}"], "{name}.txt")
  expect send_slice(person, id, 2, file, 2, 4).status() == 200
  Customer {
    people: [person],
    staff: [owner()],
    staff_only: ["/admin/*"],
    leavers: [(spare, spare.new_request("POST", "/logout", ""))],
  }
}

// Finished files are the whole team's.
test "each route keeps uploaders apart" {
  set_time_limit(5m)
  access_test.run(with_server, set_up_customer, [
    :shared("/files/*"),
    :shared_input("PUT /sessions/:id/parts/:number/slice", "file"),
  ])
}

// This fails if a generated request breaks a rule in state.stet, causes a panic or gets a 500.
test "no sequence of requests breaks a rule" (seed: request_search.Seed) {
  request_search.run(with_server, seed, set_up_customer)
}

test "no other uploader or reader can tell that Ann has a session, or what it borrows" {
  set_time_limit(5m)
  two_worlds.run(with_server, worlds => {
    (ann, bo, rita) = (uploader("ann"), uploader("bo"), member("rita", "reader"))
    file = store_file(bo, ["a file of bo"])
    _ = send_part(bo, open_session(bo), 1, "a part of bo")
    _ = worlds.secretly(owner: ann, outsiders: [bo, rita, anonymous()], () => {
      opened = ann.post("/sessions", `{"name":"secret.bin"}`)
      _ = send_part(ann, opened.text_at("id"), 1, "a part of ann")
      expect send_slice(ann, opened.text_at("id"), 2, file, 2, 4).status() == 200
      opened
    })
  })
}
