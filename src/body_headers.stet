// The headers that say that a body isn't the whole part, or isn't its own bytes. A body is stored
// just as it arrives, so the file would then differ from what its uploader meant.
import error
import server/http { Request }

pub fn refuse_unless_plain(request: Request) {
  if has_range(request) {
    fail error.new(
      400,
      "a part can't be resumed, so send the whole part without Content-Range",
      code: "partial_part",
    )
  }

  if request.header_bytes("content-encoding") is some(list) and names_an_encoding(list) {
    fail error.new(
      415,
      "a part is stored as it's sent, so send its own bytes without Content-Encoding",
      code: "encoded_part",
    )
  }
}

// Reading this header fails with 400 if it was sent twice.
fn has_range(request: Request) -> Bool {
  range = request.header_bytes("content-range") catch error.Error { status: 400, .. } {
    return true
  }

  range is not none
}

fn names_an_encoding(list: [u8]) -> Bool {
  list.split(',')
    .any(name => not name.trim().is_empty() and not name.trim().equals_no_case_ascii("identity"))
}
