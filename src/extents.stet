// A part or a file is a list of extents, each of which names a run of bytes in a stored piece.
// Nothing here touches the bytes themselves.

// The bytes of `piece` from `from` up to but not including `upto`.
pub data Extent { piece: Text, from: Size, upto: Size } where from < upto

pub fn Extent.size(self) -> Size { @upto - @from }

pub fn total_size(extents: [Extent]) -> Int { extents.sum(extent => extent.size()) }
