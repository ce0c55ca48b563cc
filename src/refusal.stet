// The reasons for which the stored data refuses a request, and what the client is told of each.
import error
import json
import server/http { Request, Response }
import ./limits

pub type Refusal =
  | part_missing(Int)
  | part_lost(Int)
  | part_replaced(Int)
  | nothing_to_replace
  | source_missing
  | slice_outside_source(Int)
  | too_many_extents
  | digest_mismatch(sha256: Text, size: Int)

pub fn Refusal.error(self) -> error.Error {
  match self {
    :part_missing(number) => error.conflict("part {number} hasn't been sent", code: "part_missing")
    :part_lost(number) => {
      error.conflict("part {number} has been lost, so upload it again", code: "part_missing")
    }
    :part_replaced(number) => {
      error.conflict("that isn't the latest attempt at part {number}", code: "part_replaced")
    }
    :nothing_to_replace => {
      error.conflict("there's no such file to replace", code: "nothing_to_replace")
    }
    :source_missing => error.conflict("there's no such file to borrow from", code: "source_missing")
    :slice_outside_source(size) => {
      error.new(422, "that file has only {size} bytes", code: "slice_outside_source")
    }
    :too_many_extents => {
      error.new(
        422,
        "a session or a file can have {limits.max_extents} extents at most",
        code: "too_many_extents",
      )
    }
    :digest_mismatch(sha256, size) => {
      error.with_sentence(
        error.new(422, code: "digest_mismatch"),
        `found {size} bytes whose SHA-256 is {sha256}`,
        [("size", "{size}"), ("sha256", sha256)],
      )
    }
  }
}

// Makes the response to every failure. An error's own message is logged and so can't hold a hash,
// which comes in its sentence instead.
pub fn respond(request: Request, failure: error.Error) -> Response {
  if failure.code == "digest_mismatch" and failure.sentence() is some((sentence, values)) {
    var message = copy sentence
    for (name, value) in values { message = message.replace("\{{name}}", value) }
    body = json.object().put("error", failure.code).put("message", message)
    return http.json(failure.status, body.finish())
  }

  http.coded_errors(request, failure)
}
