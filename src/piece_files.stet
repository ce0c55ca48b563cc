// The pieces' bytes, in a file for each that's named by its id. A file is synced before the change
// that adds its piece, and removed only after the change that frees it. So a crash can leave a file
// without a piece, but never a piece without its file.
import codec
import cores
import error
import file_details
import io
import sha256 { Sha256 }
import ./extents { Extent }
import ./refusal { Refusal }
import ./storage { Storage }

fn folder() -> Path { "{Storage.given().data_folder}/pieces" }

fn strays_folder() -> Path { "{folder()}/strays" }

fn path_of(piece: Str) -> Path { "{folder()}/{piece}" }

fn path_of_stray(name: Str) -> Path { "{strays_folder()}/{name}" }

// A file that's safely on the disk.
pub data Saved { piece: Text, size: Size, sha256: Text }

// Saves the chunks that `source` returns, unless they lack the `expected` SHA-256. If it fails, no
// file appears.
pub fn save(piece: Str, expected: Text?, source: fn() -> List<u8>? fails error.Error) -> Saved {
  claim if succeeds { result.piece == piece }
  claim if succeeds and expected is some(wanted) { result.sha256 == wanted }

  var hash = Sha256.new(), found = ""
  io.save_with(path_of(piece), add => {
    while source() is some(chunk) {
      hash.add(chunk)
      add(chunk)
    }

    found = codec.hex(hash.digest())
    if expected is some(wanted) and wanted != found {
      fail Refusal.digest_mismatch(found, hash.size()).error()
    }
  })

  Saved { piece, size: hash.size(), sha256: found }
}

// Passes the extent's bytes to `add`, a chunk at a time. It fails unless it has passed them all, or
// the next extent's bytes would be sent in place of the missing ones.
pub fn read(extent: Extent, add: fn([u8]) fails error.Error) {
  // It asks for just those bytes, and only of a file that was found to have them all.
  claim before io.File.read_with(_, at, length, _) {
    at == extent.from
      and at + length == extent.upto
      and last io.File.size returned size
      and at + length <= size
  }

  file = file_details.open_yielding(path_of(extent.piece))

  // If nothing has been sent yet, failing now gives the reader a 5xx and not a broken response.
  if file.size() < extent.upto { fail cut_short(extent.piece) }

  var passed = 0
  file.read_with(extent.from, extent.size(), chunk => {
    add(chunk)
    passed += chunk.size
  })

  // `read_with` stops quietly at the file's end, which may have moved since that check.
  if passed < extent.size() { fail cut_short(extent.piece) }
}

fn cut_short(piece: Str) -> error.Error { error.other("the piece {piece} has been cut short") }

// How many bytes of each of some pieces the disk had when it was asked.
pub type Sizes = Map<Text, Size>

// A piece whose file is absent has no bytes. This fails with a 5xx if the disk doesn't say.
pub fn measure(pieces: [Text]) -> Sizes {
  claim never uses files except [io.open, io.File.stat]

  // Thousands of lookups on a slow disk would otherwise hold up every request on this core.
  cores.without_blocking(
    () => Map.of(pieces, piece => (copy piece, size_on_disk(piece)))
  ) catch failure {
    fail error.other("the pieces' files couldn't be measured: {failure}")
  }
}

// It opens the file as a download does, so one that the server may not read doesn't pass.
fn size_on_disk(piece: Str) -> Size {
  found = io.open(path_of(piece)).stat() catch io.Error { reason: :missing, .. } { return 0 }
  if found.kind is :file { found.size } else { 0 }
}

// The SHA-256, in hex, that the bytes of these extents had on the disk. Only `hash_of` makes one.
pub type Hashed { pub readonly extents: List<Extent>, pub readonly sha256: Text }

// The disk no longer has all of this extent's bytes.
pub data Lost { extent: Extent }

// Reads the extents' bytes in order. This fails with a 5xx if the disk doesn't give them, unless
// that's because some are `Lost`.
pub fn hash_of(extents: [Extent]) -> Hashed {
  claim never uses files except [files.read]
  claim if succeeds {
    result.extents == extents
      and any hash_extents(read) returned hex { read == extents and hex == result.sha256 }
  }

  found = cores.without_blocking(() => hash_extents(extents)) catch failure {
    if failure is Lost(lost) { fail lost }
    fail error.other("the pieces' files couldn't be read: {failure}")
  }

  Hashed { extents, sha256: found }
}

fn hash_extents(extents: [Extent]) -> Text {
  // It adds all of each extent's bytes, once and in order, from the file of that extent's piece.
  claim before add_bytes(file, from, upto, _) {
    extents.get(add_bytes.calls.size) is some(extent)
      and (from, upto) == (extent.from, extent.upto)
      and last path_of(extent.piece) returned path
      and file.name == path.display()
  }

  claim if succeeds {
    add_bytes.calls.size == extents.size
      and every add_bytes(_, _, _, _) returned is_whole { is_whole }
  }

  var hash = Sha256.new()
  for extent in extents {
    file = open_if_there(path_of(extent.piece)) else fail Lost { extent }
    if not add_bytes(file, extent.from, extent.upto, edit hash) { fail Lost { extent } }
  }

  codec.hex(hash.digest())
}

pub type Damage = missing | altered

// Reads the whole piece, and says how it differs from the body that had this size and hash. This
// fails with a 5xx if the disk doesn't say.
pub fn check(piece: Str, size: Size, uploaded_hash: Str) -> Damage? {
  claim never uses files except [files.read]
  claim before find_damage(path, _, _) { last path_of(piece) returned path }

  cores.without_blocking(() => find_damage(path_of(piece), size, uploaded_hash)) catch failure {
    fail error.other("the piece {piece} couldn't be checked: {failure}")
  }
}

// Like `check`, for a copy that was set aside under this name.
pub fn check_stray(name: Str, size: Size, uploaded_hash: Str) -> Damage? {
  cores.without_blocking(
    () => find_damage(path_of_stray(name), size, uploaded_hash)
  ) catch failure {
    fail error.other("the stray {name} couldn't be checked: {failure}")
  }
}

fn find_damage(path: Path, size: Size, uploaded_hash: Str) -> Damage? {
  // A file that's there is called altered just if it has another size or another hash.
  claim never uses files except [files.read]
  claim if succeeds { (result == :missing) == open_if_there returned none }
  claim every contents: List<u8> {
    if succeeds and result != :missing and io.holds(path.display(), contents) {
      (result is none)
        == (contents.size == size and codec.hex_of(sha256.sha256_of(contents)) == uploaded_hash)
    }
  }

  file = open_if_there(path) else return :missing
  var hash = Sha256.new()
  is_intact = add_bytes(file, 0, size, edit hash)
    and file.size() == size
    and codec.hex(hash.digest()) == uploaded_hash
  if is_intact { none } else { :altered }
}

fn open_if_there(path: Path) -> io.File? {
  file = io.open(path) catch io.Error { reason: :missing, .. } { return none }
  if file.stat().kind is :file { file } else { none }
}

const chunk_size = 128 << 10

// Returns false if the file ends before `upto`. Its reads block, so call it only inside
// `cores.without_blocking`, where each lets other requests run, and fails after a cancel.
fn add_bytes(file: io.File, from: Size, upto: Size, edit hash: Sha256) -> Bool {
  require from <= upto
  claim every contents: List<u8> {
    if succeeds and io.holds(file.name, contents) and from < upto {
      result == (upto <= contents.size)
    }
  }

  claim every contents: List<u8>, earlier: List<u8> {
    if succeeds
        and result
        and io.holds(file.name, contents)
        and upto <= contents.size
        and (old hash).has_input(earlier) {
      hash.has_input(earlier + contents[from..upto])
    }
  }

  var at = from
  while at < upto {
    chunk = file.read_exact(at, min(chunk_size, upto - at)) else return false
    hash.add(chunk)
    at += chunk.size
  }

  true
}

// Why each of some pieces' files couldn't be removed or set aside. The call's other files were.
pub data Stuck { failures: Map<Text, io.Error> }

pub Stuck is Shown {
  fn text(self) -> LogLine {
    first = @failures.values().first() else panic("something is stuck")
    "{first} ({@failures.size} stuck in all)"
  }
}

pub fn remove(pieces: [Text]) {
  claim before io.remove(path, _) {
    any piece in pieces { path_of(piece) returned path }
  }

  var failures = Map<Text, io.Error>()
  for piece in pieces {
    io.remove(path_of(piece), durable: false) catch failure { failures[piece] = failure }
  }

  io.sync(folder())
  if not failures.is_empty() { fail Stuck { failures } }
}

// Lists the folder in order, and makes it first if it's missing.
pub fn names() -> List<Text> {
  io.make_folders(folder())
  io.list_names(folder())
}

pub fn set_aside(pieces: [Text]) {
  claim before io.rename_new(path, _, _) {
    any piece in pieces { path_of(piece) returned path }
  }

  io.make_folders(strays_folder())
  var failures = Map<Text, io.Error>()
  for piece in pieces {
    move_to_strays(piece) catch failure { failures[piece] = failure }
  }

  io.sync(strays_folder())
  io.sync(folder())
  if not failures.is_empty() { fail Stuck { failures } }
}

// A stray is named by its piece's id, or if that's taken, by ID.2, ID.3 and so on.
fn move_to_strays(piece: Str) {
  var name = copy piece, number = 1
  loop {
    io.rename_new(
      path_of(piece),
      path_of_stray(name),
      durable: false,
    ) catch io.Error { reason: :exists, .. } {
      number += 1
      name = "{piece}.{number}"
      continue
    }

    return
  }
}

// The names in the strays' folder, by the piece that each is a copy of.
pub fn names_set_aside() -> Map<Text, List<Text>> {
  found = io.list_names(strays_folder()) catch io.Error { reason: :missing, .. } { [] }
  found.group_by(name => {
    (piece, number) = name.cut('.')
    if number?.to_u64() is none { copy name } else { copy piece }
  })
}

// This fails if anything is in the piece's place.
pub fn bring_back(name: Str, piece: Str) { io.rename_new(path_of_stray(name), path_of(piece)) }
