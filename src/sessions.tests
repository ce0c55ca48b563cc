import server/scenarios { anonymous, power_loss, start, stored_rows }
import ./scene { uploader, with_server }

with scenarios

test "a session is opened once for each idempotency key, and survives a power failure" {
  with_server(() => {
    ann = uploader("ann").with_header("idempotency-key", "k")
    for _ in 0..2 {
      expect ann.post("/sessions", `{"name":"a.bin"}`).status() == 201
    }

    power_loss()
    start([])
    expect stored_rows("sessions").size == 1
  })
}

test "a session needs a member and a name" {
  with_server(() => {
    expect anonymous().post("/sessions", `{"name":"a.bin"}`).status() == 401
    expect uploader("ann").post("/sessions", `{"name":""}`).status() == 400
  })
}
