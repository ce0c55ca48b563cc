// A part or a file is a list of extents, each of which names a run of bytes in a stored piece.
// Nothing here touches the bytes themselves.

// The bytes of `piece` from `from` up to but not including `upto`.
pub data Extent { piece: Text, from: Size, upto: Size } where from < upto

pub fn Extent.size(self) -> Size { @upto - @from }

pub fn total_size(extents: [Extent]) -> Int {
  claim result == places(extents).size

  extents.sum(extent => extent.upto - extent.from)
}

// Where each byte is stored, in order, as a piece and a position in it. Pieces never change, so two
// lists with the same places have the same bytes.
pub spec fn places(extents: [Extent]) -> [(Text, Int)] {
  claim result.size == extents.sum(extent => extent.upto - extent.from)

  last = extents.last() else return []
  places(extents[..extents.size - 1]) + run(last.piece, last.from, last.upto)
}

spec fn run(piece: Text, from: Int, upto: Int) -> [(Text, Int)] {
  range_list(from, upto).map(at => (piece, at))
}

pub proof fn places_join(first: [Extent], second: [Extent]) {
  claim places(first + second) == places(first) + places(second)

  if second.size > 0 { places_join(first, second[..second.size - 1]) }
}

// How many of the extents hold some of the bytes from `from` up to but not including `upto`.
pub spec fn overlapped(extents: [Extent], from: Int, upto: Int) -> Int {
  if extents.is_empty() { return 0 }
  earlier = extents[..extents.size - 1]
  is_overlapped = max(from, places(earlier).size) < min(upto, places(extents).size)
  overlapped(earlier, from, upto) + if is_overlapped { 1 } else { 0 }
}

// Each of `inner` is some or all of one of `outer`.
pub spec fn lie_within(inner: [Extent], outer: [Extent]) -> Bool {
  every cut in inner {
    any whole in outer {
      cut.piece == whole.piece and whole.from <= cut.from and cut.upto <= whole.upto
    }
  }
}

// Returns the extents of the bytes from `from` up to but not including `upto`.
pub fn slice(extents: [Extent], from: Size, upto: Size) -> List<Extent> {
  require from <= upto <= total_size(extents)
  claim places(result) == places(extents)[from..upto]
  claim result.size == overlapped(extents, from, upto)
  claim lie_within(result, extents)

  var kept = List<Extent>(), start = 0
  for index, extent in extents {
    invariant start == places(extents[..index]).size
    invariant places(kept) == places(extents[..index])[min(from, start)..min(upto, start)]
    invariant kept.size == overlapped(extents[..index], from, upto)
    invariant lie_within(kept, extents)

    (first, end) = (max(from - start, 0), min(upto - start, extent.size()))
    if first < end {
      kept.push(Extent { piece: extent.piece, from: extent.from + first, upto: extent.from + end })
    }

    start += extent.size()
  }

  kept
}

// The bytes of one piece that some extents cover. Slices of slices can repeat an extent millions of
// times, so for each start it keeps just the furthest end.
pub type Coverage { piece: Text, ends: Map<Int, Int> = Map() }

pub fn Coverage.new(piece: Str) -> Coverage { Coverage { piece } }

pub fn Coverage.add(edit self, extents: [Extent]) {
  for extent in extents {
    if extent.piece != @piece { continue }
    edit end = @ends.get_or_insert(extent.from, 0)
    end = max(end, extent.upto)
  }
}

pub fn Coverage.size(self) -> Int {
  var covered = 0, reached = 0
  for (from, upto) in @ends.map((from, upto) => (from, upto)).sorted() {
    if upto <= reached { continue }
    covered += upto - max(from, reached)
    reached = upto
  }

  covered
}

// Counts the bytes of one piece that these extents cover, however many of them cover each.
pub fn bytes_covered(extents: [Extent], piece: Str) -> Int {
  var coverage = Coverage(piece)
  coverage.add(extents)
  coverage.size()
}
