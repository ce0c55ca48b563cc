// Counts the bytes of the parts that are still arriving. They take disk space before they have
// rows, so the store's sums leave them out.

pub locked port Arriving = Tally { add, remove }

pub type Tally { by_piece: Map<Text, Int> = Map(), by_uploader: Map<Text, Int> = Map() }

pub fn Tally.new() -> Tally { Tally {} }

fn Tally.add(edit self, uploader: Str, piece: Str, size: Size, limit: Size) -> Bool {
  edit total = @by_uploader.get_or_insert(uploader, 0)
  if total > limit - size { return false }
  total += size
  @by_piece.get_or_insert(piece, 0) += size
  true
}

fn Tally.remove(edit self, uploader: Str, piece: Str) {
  size = @by_piece.swap_remove(piece) else return
  @by_uploader.get_or_insert(uploader, 0) -= size
}

// One part's share of the count, which is given back however its request ends.
pub unique type Arrival { uploader: Text, piece: Text } cleanup Arriving.remove(uploader, piece)

pub fn Arrival.new(uploader: Str, piece: Str) -> Arrival { Arrival { uploader, piece } }

// Counts `size` more bytes. Returns false if the uploader would have over `limit` arriving.
pub fn Arrival.grow(self, size: Size, limit: Size) -> Bool {
  Arriving.add(@uploader, @piece, size, limit)
}
