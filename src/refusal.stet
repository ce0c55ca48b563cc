// The reasons for which the stored data refuses a request, and what the client is told of each.
import error
import ./limits

pub type Refusal =
  | part_missing(Int)
  | part_lost(Int)
  | part_replaced(Int)
  | source_missing
  | slice_outside_source(Int)
  | too_many_extents

pub fn Refusal.error(self) -> error.Error {
  match self {
    :part_missing(number) => error.conflict("part {number} hasn't been sent", code: "part_missing")
    :part_lost(number) => {
      error.conflict("part {number} has been lost, so upload it again", code: "part_missing")
    }
    :part_replaced(number) => {
      error.conflict("that isn't the latest attempt at part {number}", code: "part_replaced")
    }
    :source_missing => error.conflict("there's no such file to borrow from", code: "source_missing")
    :slice_outside_source(size) => {
      error.new(422, "that file has only {size} bytes", code: "slice_outside_source")
    }
    :too_many_extents => {
      error.new(
        422,
        "a session or a file can have {limits.max_extents} extents at most",
        code: "too_many_extents",
      )
    }
  }
}
