fn spelled_out(extents: [Extent]) -> List<(Text, Int)> {
  var found = List<(Text, Int)>()
  for extent in extents {
    for at in extent.from..extent.upto { found.push((extent.piece, at)) }
  }

  found
}

test "every slice of a small file has just the bytes that were asked for" {
  extents = [
    Extent { piece: "a", from: 2, upto: 5 },
    Extent { piece: "b", from: 0, upto: 1 },
    Extent { piece: "a", from: 0, upto: 4 },
  ]

  for from in 0..=8 {
    for upto in from..=8 {
      expect spelled_out(slice(extents, from, upto)) == spelled_out(extents)[from..upto]
    }
  }
}

expect slice([], 0, 0) == []

test "a byte that several extents cover counts once" (runs: List<(Bool, u8, u8)>) {
  extents = runs.map(((is_wanted, from, more)) => {
    Extent { piece: if is_wanted { "a" } else { "b" }, from, upto: Int(from) + more + 1 }
  })

  expect bytes_covered(extents, "a") == Set.of(spelled_out(extents)).count(place => place.0 == "a")
}
