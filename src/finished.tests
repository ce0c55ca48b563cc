import server/scenarios
import ./scene { column, member, store_file, uploader, with_server }

with scenarios

test "only its owner or an administrator deletes a file" {
  with_server(() => {
    ann = uploader("ann")
    (first, second) = (store_file(ann, ["first"]), store_file(ann, ["second"]))
    expect uploader("bo").delete("/files/{first}").status() == 403
    expect ann.delete("/files/{first}").status() == 204
    expect ann.delete("/files/{first}").status() == 404
    expect ann.get("/files/{first}/content").status() == 404

    expect member("ada", "admin").delete("/files/{second}").status() == 204
    expect ann.get("/files").int_at("items.size") == 0
  })
}

test "a name may have 255 bytes, and two files may share it" {
  with_server(() => {
    (ann, longest) = (uploader("ann"), "n".repeat(255))
    for body in ["first", "second"] { _ = store_file(ann, [body], longest) }
    expect column(ann.get("/files"), "name") == [longest, longest]
    for name in ["n".repeat(256), "é".repeat(128)] {
      expect ann.post("/sessions", json.object().put("name", name).finish()).status() == 400
    }
  })
}
