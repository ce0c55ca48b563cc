// The stored data, and every way that it changes.
//
// An uploaded body is stored once, as a piece. Parts and files hold only extents, which point into
// pieces. A piece is removed in the same change as the last extent that points into it.
part state_rules, state_terms

import error
import json { Json }
import server/saved_state { Tx }
import server/store
import ./extents { Extent }
import ./id_span { IdSpan }
import ./inspect { Hashed, Sizes }
import ./limits
import ./piece_files { Saved }
import ./refusal { Refusal }
import ./roles { Role }

// A label for people, and the name that a download is saved under. It needn't be unique.
pub type FileName = Text where 1 <= it.size <= 255

// An upload that hasn't been finished yet.
pub data Session { owner: Text, name: FileName, opened_at: Moment, last_used_at: Moment }

pub type PartNumber = Int where 1 <= it <= limits.max_parts

// The latest attempt at a part, which replaced any before it. A slice has no `sha256`, since its
// bytes are never read.
pub data Part { attempt: Text, extents: List<Extent>, sha256: Text? }

// Some bytes of a finished file, which an uploader names in place of sending a part.
pub data Slice { file: Text, offset: Size, length: Size }
pub Slice is Json

// One entry in the list that completes a session.
pub data Listed { number: PartNumber, attempt: Text }
pub Listed is Json

// A finished file, which keeps the id of its session. It has a `sha256` if its completion had one.
pub data File {
  owner: Text,
  name: FileName,
  finished_at: Moment,
  extents: List<Extent>,
  sha256: Text? = none,
}

// An uploaded body, whose bytes are in piece_files.stet's folder.
pub data Piece { size: Size, sha256: Text, uploader: Text, stored_at: Moment }

pub data PieceIndexes { uploader_bytes: store.Index<Text> }

pub PieceIndexes is store.Indexes<Text, Piece> {
  fn add_keys(edit self, _id: Text, piece: Piece) {
    @uploader_bytes.add_amount(piece.uploader, piece.size)
  }
}

pub data SessionIndexes { owner: store.Index<Text>, last_used_at: store.Index<Moment> }

pub SessionIndexes is store.Indexes<Text, Session> {
  fn add_keys(edit self, _id: Text, session: Session) {
    @owner.add(session.owner)
    @last_used_at.add(session.last_used_at)
  }
}

// An empty part or file has no extents, but it takes memory too, so the limits count it as one.
fn counted(held: [Extent]) -> Size { max(held.size, 1) }

// Every row has this key in `all_extents`, so that its sum is the whole table's.
const sole_key = 0

pub data PartIndexes {
  piece: store.Index<Text>,
  session_bytes: store.Index<Text>,
  session_extents: store.Index<Text>,
  all_extents: store.Index<Int>,
}

pub PartIndexes is store.Indexes<(Text, Int), Part> {
  fn add_keys(edit self, key: (Text, Int), part: Part) {
    claim every id: Text {
      @piece.has(id) == ((old @piece).has(id) or points_into(part.extents, id))
    }

    @session_bytes.add_amount(key.0, extents.total_size(part.extents))
    @session_extents.add_amount(key.0, counted(part.extents))
    @all_extents.add_amount(sole_key, counted(part.extents))
    for index, extent in part.extents {
      invariant every id: Text {
        @piece.has(id) == ((old @piece).has(id) or points_into(part.extents[..index], id))
      }

      @piece.add(extent.piece)
    }
  }
}

pub data FileIndexes {
  piece: store.Index<Text>,
  owner_extents: store.Index<Text>,
  all_extents: store.Index<Int>,
}

pub FileIndexes is store.Indexes<Text, File> {
  fn add_keys(edit self, _id: Text, file: File) {
    claim every id: Text {
      @piece.has(id) == ((old @piece).has(id) or points_into(file.extents, id))
    }

    @owner_extents.add_amount(file.owner, counted(file.extents))
    @all_extents.add_amount(sole_key, counted(file.extents))
    for index, extent in file.extents {
      invariant every id: Text {
        @piece.has(id) == ((old @piece).has(id) or points_into(file.extents[..index], id))
      }

      @piece.add(extent.piece)
    }
  }
}

pub type State {
  pub readonly sessions: store.Table<Text, Session, store.InMemory, SessionIndexes> = store.Table(),
  // A part's key is its session's id and its number.
  pub readonly parts: store.Table<(Text, Int), Part, store.InMemory, PartIndexes> = store.Table(),
  pub readonly files: store.Table<Text, File, store.InMemory, FileIndexes> = store.Table(),
  pub readonly pieces: store.Table<Text, Piece, store.InMemory, PieceIndexes> = store.Table(),
  // Any file that this store leaves in the pieces' folder without a row has its id in this span.
  pub readonly piece_ids: IdSpan = :empty,
  // The freed pieces whose files are still to be removed. Saving these would make the largest
  // removal too big for the store's reserve on a full disk, and a start sets them aside.
  pub readonly freed: store.Table<Text, (), store.Unsaved> = store.Table(),
}

pub State is store.Tables

pub const database = saved_state.Database<State>.new()

// How many extents all of the parts and files have.
pub fn State.extent_count(self) -> Int {
  @parts.sum_by(it => it.all_extents, sole_key) + @files.sum_by(it => it.all_extents, sole_key)
}

// Opens a session for the member who makes the change, and returns its id.
pub fn State.open_session(edit self, edit tx: Tx, name: FileName) -> Text {
  id = tx.new_id()
  @sessions.insert(id, Session { owner: tx.user_id, name, opened_at: tx.now, last_used_at: tx.now })
  id
}

// Returns the id for a body that's about to arrive. Save this change before the body's file.
pub fn State.begin_upload(edit self, edit tx: Tx, session_id: Str) -> Text {
  claim @piece_ids.has(result)
  claim @records_use(old self, session_id, (old tx).now)
  claim identical(self, State { ..old self, sessions: @sessions, piece_ids: @piece_ids })

  @mark_used(session_id, tx.now)
  piece = tx.new_id()
  @piece_ids.widen_to(piece)
  piece
}

// Makes an uploaded body the latest attempt at a part of an open session.
pub fn State.add_upload(
  edit self,
  edit tx: Tx,
  session_id: Str,
  number: PartNumber,
  stored: Saved,
) -> Part {
  claim succeeds == (old self).has_room(session_id, number, 1)
  claim if fails { identical(self, old self) }
  claim if succeeds { @sets_just_one_part(old self, session_id, number, result) }
  claim if succeeds { @records_use(old self, session_id, (old tx).now) }
  claim every piece: Text {
    if piece != stored.piece { @keeps_or_frees(old self, piece) }
  }

  claim if (old self).is_whole() { @is_whole() }
  claim if (old self).needs_every_piece() { @needs_every_piece() }
  claim if succeeds and stored.size == 0 { result.extents.is_empty() }
  claim if succeeds and stored.size > 0 {
    result.extents is [whole]
      and whole.from == 0
      and whole.upto == stored.size
      and whole.piece == stored.piece
      and @pieces.row(whole.piece)?.size == stored.size
  }

  attempt = @next_attempt(session_id, number, tx.new_id())
  var part = Part { attempt, extents: [], sha256: stored.sha256 }

  // An empty part needs no piece.
  if stored.size == 0 {
    @put_part(session_id, number, part, tx.now)
    return part
  }

  part.extents.push(Extent { piece: stored.piece, from: 0, upto: stored.size })
  @put_part(session_id, number, part, tx.now)
  piece = Piece {
    size: stored.size,
    sha256: stored.sha256,
    uploader: tx.user_id,
    stored_at: tx.now,
  }

  @pieces.insert(stored.piece, piece)
  part
}

// Makes a slice of a finished file the latest attempt at a part of an open session. The part points
// at the file's pieces and not at the file, so it doesn't matter if that's deleted later.
pub fn State.add_slice(
  edit self,
  edit tx: Tx,
  session_id: Str,
  number: PartNumber,
  slice: Slice,
) -> Part {
  claim succeeds
    == ((old self).files.row(slice.file) is some(file)
      and slice.offset + slice.length <= extents.places(file.extents).size
      and (old self).has_room(
        session_id,
        number,
        extents.overlapped(file.extents, slice.offset, slice.offset + slice.length),
      ))
  claim if fails { identical(self, old self) }
  claim if succeeds { @sets_just_one_part(old self, session_id, number, result) }
  claim if succeeds { @records_use(old self, session_id, (old tx).now) }
  claim if (old self).is_whole() { @is_whole() }
  claim if (old self).needs_every_piece() { @needs_every_piece() }

  // A slice stores no piece.
  claim every piece: Text { @keeps_or_frees(old self, piece) }

  claim if succeeds {
    (old self).files.row(slice.file) is some(file)
      and extents.places(result.extents)
        == extents.places(file.extents)[slice.offset..slice.offset + slice.length]
  }

  source = @files.get(slice.file) else fail Refusal.source_missing
  size = extents.total_size(source.extents)
  if slice.length > size - slice.offset { fail Refusal.slice_outside_source(size) }

  borrowed = extents.slice(source.extents, slice.offset, slice.offset + slice.length)
  attempt = @next_attempt(session_id, number, tx.new_id())
  part = Part { attempt, extents: borrowed, sha256: none }
  @put_part(session_id, number, part, tx.now)
  part
}

// A part's attempts sort in the order that they were saved, so none has an earlier one's id. The
// store says that its ids always rise, but makes no claim of it, so this doesn't depend on that.
fn State.next_attempt(self, session_id: Str, number: PartNumber, new_id: Str) -> Text {
  claim if @parts.row((session_id, number)) is some(latest) { result > latest.attempt }

  latest = @parts.read((session_id, number), part => part.attempt) else return new_id
  if new_id > latest { new_id } else { latest + "0" }
}

fn State.put_part(edit self, session_id: Str, number: PartNumber, part: Part, now: Moment) {
  claim succeeds == (old self).has_room(session_id, number, part.extents.size)

  replaced = @parts.get((session_id, number))
  released = if replaced is some(earlier) { counted(earlier.extents) } else { 0 }
  others = @parts.sum_by(it => it.session_extents, session_id) - released
  if others + counted(part.extents) > limits.max_extents { fail Refusal.too_many_extents }

  @parts.put((session_id, number), part)
  if replaced is some(earlier) { @free_unneeded_pieces(earlier.extents) }
  @mark_used(session_id, now)
}

pub fn State.mark_used(edit self, session_id: Str, now: Moment) {
  _ = @sessions.update(session_id, session => { session.last_used_at = now })
}

// The numbers of the parts whose latest attempts are listed, each once.
fn State.listed_numbers(self, session_id: Str, listing: [Listed]) -> List<Int> {
  claim every number: Int {
    result.has(number) == any listed in listing {
      listed.number == number and @parts.row((session_id, number))?.attempt == listed.attempt
    }
  }

  latest = listing.filter(listed => {
    @parts.read((session_id, listed.number), part => part.attempt == listed.attempt) == true
  })

  Set.of(latest.map(listed => Int(listed.number))).keys()
}

// The pieces that `complete` needs the sizes of, each once.
pub fn State.listed_pieces(self, session_id: Str, listing: [Listed]) -> List<Text> {
  var pieces = Set<Text>()
  for number in @listed_numbers(session_id, listing) {
    part = @parts.get((session_id, number)) else panic("a listed number has a part")
    for extent in part.extents { pieces.add(extent.piece) }
  }

  pieces.keys()
}

// Returns the number of a listed part that needs a byte that the disk doesn't have.
fn State.find_lost_part(self, session_id: Str, listing: [Listed], on_disk: Sizes) -> Int? {
  claim if @is_up_to_date(session_id, listing) {
    (result is none) == @is_all_on_disk(session_id, listing, on_disk)
  }

  claim if result is some(number) {
    listing.any(listed => listed.number == number)
      and not are_on_disk(@part_extents(session_id, number), on_disk)
  }

  for number in @listed_numbers(session_id, listing) {
    part = @parts.get((session_id, number)) else panic("a listed number has a part")
    if part.extents.any(extent => extent.upto > (on_disk.get(extent.piece) else 0)) {
      return number
    }
  }

  none
}

// Returns the number of a listed part that has this extent, and hasn't been replaced.
pub fn State.find_part_with(self, session_id: Str, listing: [Listed], extent: Extent) -> Int? {
  for number in @listed_numbers(session_id, listing) {
    if @parts.read((session_id, number), part => part.extents.has(extent)) == true { return number }
  }

  none
}

// Turns an open session into a file of the listed attempts, and deletes the file that it
// `replaces`. Its other parts are dropped. A piece that isn't in `on_disk` counts as lost.
pub fn State.complete(
  edit self,
  id: Str,
  listing: [Listed],
  replaces: Str?,
  on_disk: Sizes,
  hashed: Hashed?,
  now: Moment,
) -> File {
  claim succeeds
    == ((old self).is_up_to_date(id, listing)
      and (old self).is_all_on_disk(id, listing, on_disk)
      and (old self).listed_extents(id, listing) <= limits.max_extents
      and (if replaces is some(replaced) { (old @files).row(replaced) is not none }))
  claim if succeeds { are_on_disk(result.extents, on_disk) }
  claim if succeeds { result.sha256 == hashed?.sha256 }
  claim if succeeds and hashed is some(found) { found.extents == result.extents }
  claim if succeeds { @files.row(id) is some(saved) and identical(saved, result) }
  claim if succeeds {
    extents.places(result.extents) == (old self).listed_places(id, listing)
  }

  claim if succeeds { @drops_just(old self, id) }

  // The replaced file is gone, and the others are as they were.
  claim if succeeds {
    every other: Text {
      if replaces == other {
        @files.row(other) is none
      } else {
        other == id or identical(@files.row(other), (old @files).row(other))
      }
    }
  }

  claim if fails { identical(self, old self) }
  claim @keeps_needed_pieces(old self)
  claim if (old self).is_whole() { @is_whole() }
  claim if (old self).needs_every_piece() { @needs_every_piece() }

  session = @sessions.get(id) else panic("the caller has found the session")
  joined = @join_on_disk(id, listing, replaces, on_disk)
  if hashed is some(found) and found.extents != joined {
    panic("an attempt's extents never change")
  }

  file = File {
    owner: session.owner,
    name: session.name,
    finished_at: now,
    extents: joined,
    sha256: hashed?.sha256,
  }

  // The file comes first, so that its pieces are still needed once the parts are gone.
  @files.insert(id, file)
  @drop_session(id)
  if replaces is some(replaced) { @delete_file(replaced) }
  file
}

// Returns the extents that `complete` would give the file, or fails as it would.
pub fn State.join_on_disk(
  self,
  session_id: Str,
  listing: [Listed],
  replaces: Str?,
  on_disk: Sizes,
) -> List<Extent> {
  if @find_lost_part(session_id, listing, on_disk) is some(number) {
    fail Refusal.part_lost(number)
  }

  joined = @join(session_id, listing)
  @refuse_if_gone(replaces)
  joined
}

pub fn State.refuse_if_gone(self, replaces: Str?) {
  if replaces is some(id) and not @files.has(id) { fail Refusal.nothing_to_replace }
}

pub fn State.join(self, session_id: Str, listing: [Listed]) -> List<Extent> {
  claim succeeds
    == (@is_up_to_date(session_id, listing)
      and @listed_extents(session_id, listing) <= limits.max_extents)
  claim if succeeds {
    extents.places(result) == @listed_places(session_id, listing)
  }

  claim if succeeds and @is_whole() { @has_bytes_of(result) }
  claim if succeeds {
    every extent in result {
      any listed in listing { @part_extents(session_id, listed.number).has(extent) }
    }
  }

  var joined = List<Extent>()
  for index, listed in listing {
    invariant joined.size == @listed_extents(session_id, listing[..index]) <= limits.max_extents

    // What's joined so far is the bytes of the parts that were listed so far.
    invariant extents.places(joined) == @listed_places(session_id, listing[..index])

    part = @parts.get((session_id, listed.number)) else fail Refusal.part_missing(listed.number)
    if part.attempt != listed.attempt { fail Refusal.part_replaced(listed.number) }
    if joined.size + part.extents.size > limits.max_extents { fail Refusal.too_many_extents }
    proof extents.places_join(joined, part.extents)
    joined.extend(part.extents)
  }

  joined
}

// Removes a session and its parts.
pub fn State.drop_session(edit self, id: Str) {
  claim @drops_just(old self, id)
  claim identical(@files, old @files)
  claim @keeps_needed_pieces(old self)
  claim if (old self).is_whole() { @is_whole() }
  claim if (old self).needs_every_piece() { @needs_every_piece() }

  @sessions.remove(id)
  keys = @parts.keys_in(:under(id))
  for index, key in keys {
    invariant every other: (Text, Int) {
      if keys[..index].has(other) {
        @parts.row(other) is none
      } else {
        identical(@parts.row(other), (old @parts).row(other))
      }
    }

    invariant @keeps_needed_pieces(old self)
    invariant if (old self).needs_every_piece() { @needs_every_piece() }

    @drop_part(key)
  }
}

fn State.drop_part(edit self, key: (Text, Int)) {
  claim @keeps_needed_pieces(old self)
  claim if (old self).needs_every_piece() { @needs_every_piece() }

  part = @parts.get(key) else panic("the caller has found the part")
  @parts.remove(key)
  @free_unneeded_pieces(part.extents)
}

// Drops one session that hasn't been used since `cutoff`. Returns false if there are none.
pub fn State.drop_one_abandoned(edit self, cutoff: Moment) -> Bool {
  claim every id: Text {
    if (old @sessions).row(id) is some(session) and session.last_used_at > cutoff {
      identical(@sessions.row(id), some(session)) and every number: Int {
        identical(@parts.row((id, number)), (old @parts).row((id, number)))
      }
    }
  }

  claim result or every id: Text {
    if @sessions.row(id) is some(session) { session.last_used_at > cutoff }
  }

  claim identical(@files, old @files)
  claim @keeps_needed_pieces(old self)
  claim if (old self).is_whole() { @is_whole() }
  claim if (old self).needs_every_piece() { @needs_every_piece() }

  [id] = @sessions.all_by(it => it.last_used_at).through(cutoff).limit(1).keys() else return false
  @drop_session(id)
  true
}

// Removes a file, and those of its pieces that nothing else needs.
pub fn State.delete_file(edit self, id: Str) {
  claim @files.row(id) is none and @files.differs_only_at(old @files, id)
  claim identical(@parts, old @parts)
  claim @keeps_needed_pieces(old self)
  claim if (old self).is_whole() { @is_whole() }
  claim if (old self).needs_every_piece() { @needs_every_piece() }

  file = @files.get(id) else panic("the caller has found the file")
  @files.remove(id)
  @free_unneeded_pieces(file.extents)
}

fn State.is_needed(self, piece: Str) -> Bool {
  claim result == @needs(piece)

  @files.count_by(it => it.piece, piece) > 0 or @parts.count_by(it => it.piece, piece) > 0
}

// Call this with the extents of each row that has just been removed or replaced.
fn State.free_unneeded_pieces(edit self, released: [Extent]) {
  claim @keeps_needed_pieces(old self)
  claim every piece: Text { @keeps_or_frees(old self, piece) }
  claim every extent in released { @pieces.row(extent.piece) is none or @needs(extent.piece) }

  for extent in released {
    if not @is_needed(extent.piece) { @pieces.remove(extent.piece) }
  }
}

// Call this once these pieces' files are gone.
pub fn State.forget_freed(edit self, pieces: [Text]) {
  for piece in pieces { @freed.remove(piece) }
}
