// Keeps the store's reserve for removals. On a full disk the store would also spend it on any
// change that shrinks its rows or is an administrator's, until nothing could be deleted. So each
// route that saves a session, a part or a file measures the disk first.
import error
import unix { FileInfo }
import ./limits
import ./piece_files

pub type Room { is_full: Bool }

// A disk that doesn't say how much is free counts as having room.
pub fn measure() -> Room {
  claim never uses files except [FileInfo.disk_space]

  Room {
    is_full: FileInfo.disk_space(piece_files.storage().data_folder) is :ok(space)
      and space.total > 0
      and space.available < limits.min_free_bytes,
  }
}

// Call this inside the change, so that a repeated request still gets its first reply.
pub fn Room.refuse_if_full(self) {
  if @is_full { fail error.new(507, "the disk is full", code: "full") }
}
