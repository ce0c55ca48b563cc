fn spelled_out(extents: [Extent]) -> List<(Text, Int)> {
  var found = List<(Text, Int)>()
  for extent in extents {
    for at in extent.from..extent.upto { found.push((extent.piece, at)) }
  }

  found
}

test "every slice of a small file has just the bytes that were asked for" {
  extents = [
    Extent { piece: "a", from: 2, upto: 5 },
    Extent { piece: "b", from: 0, upto: 1 },
    Extent { piece: "a", from: 0, upto: 4 },
  ]

  for from in 0..=8 {
    for upto in from..=8 {
      expect spelled_out(slice(extents, from, upto)) == spelled_out(extents)[from..upto]
    }
  }
}

expect slice([], 0, 0) == []
