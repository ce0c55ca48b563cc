// A run of ids. The store's ids sort in the order that they were made, so it's also a span of time.
pub type IdSpan = empty | between(first: Text, last: Text)

pub fn IdSpan.has(self, id: Str) -> Bool { self is :between(first, last) and first <= id <= last }

pub fn IdSpan.widen_to(edit self, id: Str) {
  claim @has(id)
  claim every other: Text {
    if (old self).has(other) { @has(other) }
  }

  self = match self {
    :empty => :between(first: id, last: id)
    :between(first, last) =>
      :between(first: if id < first { id } else { first }, last: if id > last { id } else { last })
  }
}

test "a span reaches from the least id that it was given to the greatest" {
  var span = IdSpan.empty
  expect not span.has("")
  for id in ["d", "f", "b", "c"] { span.widen_to(id) }
  expect ["a", "b", "e", "f", "g"].filter(id => span.has(id)) == ["b", "e", "f"]
}
