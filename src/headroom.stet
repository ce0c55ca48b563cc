// Keeps room for removals, on the disk and in memory. Each route that saves a session, a part or a
// file measures both first.
//
// On a full disk the store would also spend its reserve on any change that shrinks its rows or is
// an administrator's, until nothing could be deleted. And it takes rows until three quarters of the
// memory is in use, where the runtime stops any request that needs more than a few megabytes.
import error
import runtime
import unix { FileInfo }
import server/saved_state
import ./limits
import ./state { database, State }
import ./storage { Storage }

// A change can't measure the memory, and many others may be saved while it waits for its turn. So
// the room there is given as the most extents that the store may have by then.
pub type Room { disk_is_full: Bool, store_capacity: Int? }

pub fn room_left() -> Room {
  claim never uses files except [saved_state.Store, FileInfo.disk_space]

  held = database.state().extent_count()
  Room {
    disk_is_full: disk_is_full(),
    store_capacity: spare_memory().map(spare => held + spare.floor_div(limits.memory_per_extent)),
  }
}

// A disk that doesn't say how much is free counts as having room.
fn disk_is_full() -> Bool {
  FileInfo.disk_space(Storage.given().data_folder) is :ok(space)
    and space.total > 0
    and space.available < limits.min_free_bytes
}

// How many more bytes the stored data may take, or none if the memory has no limit.
fn spare_memory() -> Int? {
  limit = try runtime.read(:memory_limit)
  limit / 100 * limits.max_memory_percent - try runtime.read(:memory_long_lived)
}

// Call this inside the change, so that a repeated request still gets its first reply.
pub fn Room.refuse_if_full(self, state: State) {
  @refuse_if_disk_is_full()
  if @store_capacity is some(most) and state.extent_count() > most {
    fail error.new(507, "the memory is full", code: "memory")
  }
}

// This is enough for a change that takes no more memory.
pub fn Room.refuse_if_disk_is_full(self) {
  if @disk_is_full { fail error.new(507, "the disk is full", code: "full") }
}
