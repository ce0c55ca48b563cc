// The reasons for which the stored data refuses a request, and what the client is told of each.
import error

pub type Refusal = part_missing(Int) | part_replaced(Int)

pub fn Refusal.error(self) -> error.Error {
  match self {
    :part_missing(number) => error.conflict("part {number} hasn't been sent", code: "part_missing")
    :part_replaced(number) => {
      error.conflict("that isn't the latest attempt at part {number}", code: "part_replaced")
    }
  }
}
