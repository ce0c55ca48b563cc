// The pieces' bytes, in a file for each that's named by its id. A file is synced before the change
// that adds its piece, and removed only after the change that frees it. So a crash can leave a file
// without a piece, but never a piece without its file.
import codec
import error
import file_details
import io
import sha256 { Sha256 }
import ./extents { Extent }
import ./refusal { Refusal }
import ./storage { Storage }

pub fn folder() -> Path { "{Storage.given().data_folder}/pieces" }

pub fn path_of(piece: Str) -> Path { "{folder()}/{piece}" }

// A file that's safely on the disk.
pub data Saved { piece: Text, size: Size, sha256: Text }

// Saves the chunks that `source` returns, unless they lack the `expected` SHA-256. If it fails, no
// file appears.
pub fn save(piece: Str, expected: Text?, source: fn() -> List<u8>? fails error.Error) -> Saved {
  claim if succeeds { result.piece == piece }
  claim if succeeds and expected is some(wanted) { result.sha256 == wanted }

  var hash = Sha256.new(), found = ""
  io.save_with(path_of(piece), add => {
    while source() is some(chunk) {
      hash.add(chunk)
      add(chunk)
    }

    found = codec.hex(hash.digest())
    if expected is some(wanted) and wanted != found {
      fail Refusal.digest_mismatch(found, hash.size()).error()
    }
  })

  Saved { piece, size: hash.size(), sha256: found }
}

// Passes the extent's bytes to `add`, a chunk at a time. It fails unless it has passed them all, or
// the next extent's bytes would be sent in place of the missing ones.
pub fn read(extent: Extent, add: fn([u8]) fails error.Error) {
  // It asks for just those bytes, and only of a file that was found to have them all.
  claim before io.File.read_with(_, at, length, _) {
    at == extent.from
      and at + length == extent.upto
      and last io.File.size returned size
      and at + length <= size
  }

  file = file_details.open_yielding(path_of(extent.piece))

  // If nothing has been sent yet, failing now gives the reader a 5xx and not a broken response.
  if file.size() < extent.upto { fail cut_short(extent.piece) }

  var passed = 0
  file.read_with(extent.from, extent.size(), chunk => {
    add(chunk)
    passed += chunk.size
  })

  // `read_with` stops quietly at the file's end, which may have moved since that check.
  if passed < extent.size() { fail cut_short(extent.piece) }
}

fn cut_short(piece: Str) -> error.Error { error.other("the piece {piece} has been cut short") }

// Why each of some pieces' files couldn't be removed or set aside. The call's other files were.
pub type Failures = Map<Text, io.Error>

pub data Stuck { first: io.Error, count: Size }

pub Stuck is Shown {
  fn text(self) -> LogLine { "{@first} ({@count} stuck in all)" }
}

// This is for a caller that won't try them again.
pub fn fail_if_stuck(failures: Failures) {
  if failures.values().first() is some(first) { fail Stuck { first, count: failures.size } }
}

pub fn remove(pieces: [Text]) -> Failures {
  claim before io.remove(path, _) {
    any piece in pieces { path_of(piece) returned path }
  }

  var failures = Map<Text, io.Error>()
  for piece in pieces {
    io.remove(path_of(piece), durable: false) catch failure { failures[piece] = failure }
  }

  io.sync(folder())
  failures
}

// Lists the folder in order, and makes it first if it's missing.
pub fn names() -> List<Text> {
  io.make_folders(folder())
  io.list_names(folder())
}
