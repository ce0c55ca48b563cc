import server/scenarios { Reply, TestClient }
import ./scene {
  column, open_session, owner, piece_with, send_slice, store_file, store_slice, uploader,
  with_server,
}

with scenarios

fn items_of(page: Reply) -> List<Text> {
  List.filled_by(page.int_at("items.size"), at => page.json_at("items.{at}"))
}

// Follows `next` from the first page of two items to the last.
fn pages_of(client: TestClient, path: Str) -> List<List<Text>> {
  var page = client.get("{path}?limit=2")
  var pages: List<List<Text>> = [items_of(page)]
  while page.json_at("next") != "null" {
    page = client.get("{path}?limit=2&from={page.text_at("next").percent_encode()}")
    pages.push(items_of(page))
  }

  pages
}

test "each list comes in pages, which together are the whole list" {
  with_server(() => {
    olga = owner()
    for name in ["ann", "bo", "cy", "di"] { _ = uploader(name) }
    source = store_file(olga, ["hello"])
    for _ in 0..4 { _ = store_slice(olga, source, 0, 1) }
    id = List.filled_by(5, _ => open_session(olga))[0]
    for number in [10, 2, 1, 10_000, 9] {
      expect send_slice(olga, id, number, source, 0, 1).status() == 200
    }

    (parts, piece) = ("/sessions/{id}/parts", "/admin/pieces/{piece_with("hello")}")
    paths: List<Text> = [
      "/files",
      "/sessions",
      parts,
      "/admin/sessions",
      "/admin/members",
      "{piece}/files",
      "{piece}/parts",
    ]
    for path in paths {
      pages = pages_of(olga, path)
      expect pages.map(page => page.size) == [2, 2, 1]
      expect pages.flat_map(page => page) == items_of(olga.get(path))
      for query in ["limit=0", "limit=1001"] { expect olga.get("{path}?{query}").status() == 400 }
      for query in ["limit=1000", "from=nonsense"] {
        expect olga.get("{path}?{query}").status() == 200
      }
    }

    for path in [parts, "{piece}/parts"] {
      expect column(olga.get(path), "number") == ["1", "2", "9", "10", "10000"]
    }
  })
}
