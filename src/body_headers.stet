// The headers that describe an upload's body.
import codec
import error
import server/http { Request }

// A body is stored just as it arrives. So if it weren't the whole part, or weren't its own bytes,
// the file would differ from what its uploader meant.
pub fn refuse_unless_plain(request: Request) {
  if has_range(request) {
    fail error.new(
      400,
      "a part can't be resumed, so send the whole part without Content-Range",
      code: "partial_part",
    )
  }

  if request.header_bytes("content-encoding") is some(list) and names_an_encoding(list) {
    fail error.new(
      415,
      "a part is stored as it's sent, so send its own bytes without Content-Encoding",
      code: "encoded_part",
    )
  }
}

// Reading this header fails with 400 if it was sent twice.
fn has_range(request: Request) -> Bool {
  range = request.header_bytes("content-range") catch error.Error { status: 400, .. } {
    return true
  }

  range is not none
}

fn names_an_encoding(list: [u8]) -> Bool {
  list.split(',')
    .any(name => not name.trim().is_empty() and not name.trim().equals_no_case_ascii("identity"))
}

// Returns the SHA-256 that the body has to have, in hex, or none if the uploader gave no digest.
pub fn expected_sha256(request: Request) -> Text? {
  // The server library drops trailers, so the body would be stored unchecked.
  if announces_a_trailing_digest(request) {
    fail error.new(
      400,
      "a trailer isn't read, so send Content-Digest only as a header",
      code: "bad_digest",
    )
  }

  list = try request.header_bytes("content-digest")
  digest = sole_sha256(list) else fail error.new(
    400,
    "Content-Digest needs exactly one sha-256=:BASE64:, of 32 bytes",
    code: "bad_digest",
  )

  codec.hex(digest)
}

fn announces_a_trailing_digest(request: Request) -> Bool {
  list = request.header_bytes("trailer") catch error.Error { status: 400, .. } {
    // It was sent on several lines. Those can be read only if they're UTF-8, and any may name it.
    lines = request.headers_with_prefix("trailer") catch error.Error { status: 400, .. } {
      return true
    }

    return lines.any(((name, value)) => {
      name.equals_no_case_ascii("trailer") and names_the_digest(value)
    })
  }

  list is some(names) and names_the_digest(names)
}

fn names_the_digest(list: [u8]) -> Bool {
  list.split(',').any(name => name.trim().equals_no_case_ascii("content-digest"))
}

fn sole_sha256(list: [u8]) -> List<u8>? {
  [entry] = list.split(',').filter(it => it.cut('=').0.trim().equals_no_case_ascii("sha-256"))
    else return none
  value = try entry.trim().cut('=').1
  base64 = try (try value.strip_prefix(":")).strip_suffix(":")
  options = codec.Base64Options { url: false, padded: base64.ends_with("=") }
  digest = try codec.from_base64_exact(base64, options)
  if digest.size == 32 { digest } else { none }
}
