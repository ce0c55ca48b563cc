// Finds out what the disk has of some pieces, by measuring, hashing or checking their files.
// Nothing here changes one.
import codec
import cores
import error
import io
import sha256 { Sha256 }
import ./extents { Extent }
import ./piece_files
import ./strays

// How many bytes of each of some pieces the disk had when it was asked.
pub type Sizes = Map<Text, Size>

// A piece whose file is absent has no bytes. This fails with a 5xx if the disk doesn't say.
pub fn sizes_of(pieces: [Text]) -> Sizes {
  claim never uses files except [io.open, io.File.stat]

  // Thousands of lookups on a slow disk would otherwise hold up every request on this core.
  cores.without_blocking(() => Map.of(pieces, piece => {
    (copy piece, open_if_there(piece_files.path_of(piece))?.size else 0)
  })) catch failure {
    fail error.other("the pieces' files couldn't be measured: {failure}")
  }
}

// The SHA-256, in hex, that the bytes of these extents had on the disk. Only `hash_of` makes one.
pub type Hashed { pub readonly extents: List<Extent>, pub readonly sha256: Text }

// The disk no longer has all of this extent's bytes.
pub data Lost { extent: Extent }

// Reads the extents' bytes in order. This fails with a 5xx if the disk doesn't give them, unless
// that's because some are `Lost`.
pub fn hash_of(extents: [Extent]) -> Hashed {
  claim never uses files except [files.read]
  claim if succeeds {
    result.extents == extents
      and any hash_extents(read) returned hex { read == extents and hex == result.sha256 }
  }

  found = cores.without_blocking(() => hash_extents(extents)) catch failure {
    if failure is Lost(lost) { fail lost }
    fail error.other("the pieces' files couldn't be read: {failure}")
  }

  Hashed { extents, sha256: found }
}

fn hash_extents(extents: [Extent]) -> Text {
  // It adds all of each extent's bytes, once and in order, from the file of that extent's piece.
  claim before add_bytes(file, from, upto, _) {
    extents.get(add_bytes.calls.size) is some(extent)
      and (from, upto) == (extent.from, extent.upto)
      and last piece_files.path_of(extent.piece) returned path
      and file.name == path.display()
  }

  claim if succeeds {
    add_bytes.calls.size == extents.size
      and every add_bytes(_, _, _, _) returned is_whole { is_whole }
  }

  var hash = Sha256.new()
  for extent in extents {
    opened = open_if_there(piece_files.path_of(extent.piece)) else fail Lost { extent }
    if not add_bytes(opened.file, extent.from, extent.upto, edit hash) { fail Lost { extent } }
  }

  codec.hex(hash.digest())
}

pub type Damage = missing | altered

// Where a copy of a piece is: in pieces/ under the piece's id, or among the strays.
pub type Location = in_place(piece: Text) | stray(name: Text)

Location is Shown {
  fn text(self) -> LogLine {
    match self {
      :in_place(piece) => "the piece {piece}"
      :stray(name) => "the stray {name}"
    }
  }
}

// Reads the whole copy, and says how it differs from the body that had this size and hash. This
// fails with a 5xx if the disk doesn't say.
pub fn check(location: Location, size: Size, uploaded_hash: Str) -> Damage? {
  claim never uses files except [files.read]
  claim before find_damage(read, _, _) {
    match location {
      :in_place(piece) => last piece_files.path_of(piece) returned read
      :stray(name) => last strays.path_of(name) returned read
    }
  }

  path = match location {
    :in_place(piece) => piece_files.path_of(piece)
    :stray(name) => strays.path_of(name)
  }

  cores.without_blocking(() => find_damage(path, size, uploaded_hash)) catch failure {
    fail error.other("{location} couldn't be checked: {failure}")
  }
}

fn find_damage(path: Path, size: Size, uploaded_hash: Str) -> Damage? {
  // A file that's there is called altered just if it has another size or another hash.
  claim never uses files except [files.read]
  claim if succeeds { (result == :missing) == open_if_there returned none }
  claim every contents: List<u8> {
    if succeeds and result != :missing and io.holds(path.display(), contents) {
      (result is none)
        == (contents.size == size and codec.hex_of(sha256.sha256_of(contents)) == uploaded_hash)
    }
  }

  opened = open_if_there(path) else return :missing
  var hash = Sha256.new()
  is_intact = add_bytes(opened.file, 0, size, edit hash)
    and opened.file.size() == size
    and codec.hex(hash.digest()) == uploaded_hash
  if is_intact { none } else { :altered }
}

// `size` is the file's when it was opened.
data Opened { file: io.File, size: Size }

// A folder in a piece's place holds none of its bytes. This opens the file as a download does, so
// even measuring fails for one that the server may not read.
fn open_if_there(path: Path) -> Opened? {
  file = io.open(path) catch io.Error { reason: :missing, .. } { return none }
  found = file.stat()
  if found.kind is :file { Opened { file, size: found.size } } else { none }
}

const chunk_size = 128 << 10

// Returns false if the file ends before `upto`. Its reads block, so call it only inside
// `cores.without_blocking`, where each lets other requests run, and fails after a cancel.
fn add_bytes(file: io.File, from: Size, upto: Size, edit hash: Sha256) -> Bool {
  require from <= upto
  claim every contents: List<u8> {
    if succeeds and io.holds(file.name, contents) and from < upto {
      result == (upto <= contents.size)
    }
  }

  claim every contents: List<u8>, earlier: List<u8> {
    if succeeds
        and result
        and io.holds(file.name, contents)
        and upto <= contents.size
        and (old hash).has_input(earlier) {
      hash.has_input(earlier + contents[from..upto])
    }
  }

  var at = from
  while at < upto {
    chunk = file.read_exact(at, min(chunk_size, upto - at)) else return false
    hash.add(chunk)
    at += chunk.size
  }

  true
}
