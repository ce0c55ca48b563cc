// Compares the server with a plain model of the spec, which copies every byte and shares nothing.
import server/scenarios { TestClient, power_loss, start, wait }
import ./scene {
  content, finish, open_session, owner, send_part, send_slice, store_file, with_server,
}

with scenarios

// With so few, random steps often meet the same session, part or file.
type Few = Int where 0 <= it <= 2
type Length = Int where 0 <= it <= 6

// A `Few` picks a session, a part or a file. A listed attempt is the latest, unless it's `stale`.
type Step =
  | send(Few, Few, Length)
  | borrow(Few, Few, Few, Length, Length)
  | complete(Few, List<Few>)
  | complete_stale(Few, Few)
  | complete_all(Few)
  | drop(Few)
  | delete(Few)

data Attempt { id: Text, bytes: Text }
data Upload { id: Text, attempts: Map<Int, List<Attempt>> = Map() }
data Stored { id: Text, bytes: Text }
type Model { client: TestClient, uploads: List<Upload>, files: List<Stored>, bytes_sent: Int = 0 }

// Each byte differs from the 89 before it, so that a slice that's out of place shows.
fn Model.fresh_bytes(edit self, length: Int) -> Text {
  var bytes = ""
  for _ in 0..length {
    bytes.push_char(Char(u8(33 + @bytes_sent % 90)))
    @bytes_sent += 1
  }

  bytes
}

fn Model.record(edit self, upload: Few, number: Int, attempt: Attempt) {
  @uploads[upload].attempts.get_or_insert(number, []).push(attempt)
}

fn Model.complete(edit self, upload: Few, numbers: [Int]) {
  if numbers.is_empty() { return }
  var listing = List<(Int, Text)>(), bytes = "", is_missing = false
  for number in numbers {
    if @uploads[upload].attempts.get(number) is some([.., latest]) {
      listing.push((number, latest.id))
      bytes.add(latest.bytes)
    } else {
      listing.push((number, "never sent"))
      is_missing = true
    }
  }

  reply = finish(@client, @uploads[upload].id, listing)
  if is_missing {
    expect reply.text_at("error") == "part_missing"
    return
  }

  expect reply.int_at("size") == bytes.size
  @files.insert(0, Stored { id: @uploads[upload].id, bytes })
  @uploads[upload] = Upload { id: open_session(@client) }
}

fn Model.take_step(edit self, step: Step) {
  match step {
    :send(upload, part, length) => {
      bytes = @fresh_bytes(length)
      id = send_part(@client, @uploads[upload].id, part + 1, bytes)
      @record(upload, part + 1, Attempt { id, bytes })
    }
    :borrow(upload, part, file, offset, length) => {
      source = @files.get(file) else return
      reply = send_slice(@client, @uploads[upload].id, part + 1, source.id, offset, length)
      if offset + length > source.bytes.size {
        expect reply.text_at("error") == "slice_outside_source"
        return
      }

      bytes = source.bytes[offset..offset + length]
      @record(upload, part + 1, Attempt { id: reply.text_at("attempt"), bytes })
    }
    :complete(upload, parts) => @complete(upload, parts.map(part => part + 1))
    :complete_all(upload) => @complete(upload, @uploads[upload].attempts.keys())
    :complete_stale(upload, part) => {
      some([.., stale, _]) = @uploads[upload].attempts.get(part + 1) else return
      reply = finish(@client, @uploads[upload].id, [(part + 1, stale.id)])
      expect reply.text_at("error") == "part_replaced"
    }
    :drop(upload) => {
      expect @client.delete("/sessions/{@uploads[upload].id}").status() == 204
      @uploads[upload] = Upload { id: open_session(@client) }
    }
    :delete(file) => if file < @files.size {
      expect @client.delete("/files/{@files.remove(file).id}").status() == 204
    }
  }
}

fn Model.check_files(self) {
  expect @client.get("/files?limit=1000").int_at("items.size") == @files.size
  for file in @files { expect content(@client, file.id) == file.bytes }
}

test "the server agrees with a model that copies every byte" (steps: [Step; 40]) {
  set_time_limit(5m)
  with_server(() => {
    client = owner()
    var model = Model {
      client,
      uploads: List.filled_by(3, _ => Upload { id: open_session(client) }),
      files: [Stored { id: store_file(client, ["abc", "de", "fghijkl"]), bytes: "abcdefghijkl" }],
    }

    for step in steps {
      model.take_step(step)
      if step is :delete(_) | :drop(_) { model.check_files() }
    }

    for upload in 0..3 { model.take_step(:complete_all(upload)) }
    wait(5s)  // Whatever was freed leaves the disk.
    power_loss()
    start([])
    model.check_files()

    for _ in 0..model.files.size { model.take_step(:delete(0)) }
    expect client.get("/admin/pieces").int_at("items.size") == 0
  })
}
