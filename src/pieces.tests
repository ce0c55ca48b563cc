import server/scenarios
import ./scene {
  finish, member, open_session, send_part, send_slice, store_file, store_slice, uploader,
  with_server,
}

with scenarios

test "an administrator sees what still needs a piece, and how much of it" {
  with_server(() => {
    (ann, admin) = (uploader("ann"), member("ada", "admin"))
    source = store_file(ann, ["0123456789"])
    borrower = store_slice(ann, source, 1, 4)
    session = open_session(ann)
    expect send_slice(ann, session, 7, source, 3, 3).status() == 200
    expect ann.get("/admin/pieces").status() == 403

    listed = admin.get("/admin/pieces")
    expect listed.int_at("items.size") == 1 and listed.int_at("items.0.size") == 10
    expect listed.int_at("items.0.files") == 2 and listed.int_at("items.0.parts") == 1
    piece = "/admin/pieces/{listed.text_at("items.0.id")}"
    expect admin.get(piece).int_at("needed_bytes") == 10

    expect ann.delete("/files/{source}").status() == 204
    expect admin.get(piece).int_at("needed_bytes") == 5
    (files, parts) = (admin.get("{piece}/files"), admin.get("{piece}/parts"))
    expect files.int_at("items.size") == 1 and files.text_at("items.0.id") == borrower
    expect files.int_at("items.0.needed_bytes") == 4
    expect parts.text_at("items.0.session") == session and parts.int_at("items.0.number") == 7
    expect parts.int_at("items.0.needed_bytes") == 3

    expect ann.delete("/files/{borrower}").status() == 204
    expect admin.get(piece).int_at("needed_bytes") == 3
    expect ann.delete("/sessions/{session}").status() == 204
    expect admin.get("/admin/pieces").int_at("items.size") == 0
    for path in [piece, "{piece}/files", "{piece}/parts"] { expect admin.get(path).status() == 404 }
  })
}

test "pieces come in pages, and a file that uses one twice counts once" {
  with_server(() => {
    (ann, admin) = (uploader("ann"), member("ada", "admin"))
    id = open_session(ann)
    listing = [(1, send_part(ann, id, 1, "a")), (2, send_part(ann, id, 2, "b"))]
    expect finish(ann, id, listing[..] + listing).int_at("size") == 4

    first = admin.get("/admin/pieces?limit=1")
    second = admin.get("/admin/pieces?limit=1&from={first.text_at("next")}")
    expect first.text_at("items.0.id") != second.text_at("items.0.id")
    expect first.int_at("items.0.files") == 1 and second.json_at("next") == "null"
  })
}
