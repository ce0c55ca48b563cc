// Steps for the scenes that back up the store, apart from the pieces' folder, and restore it.
import server/scenarios { main_host, remove_file, send_sigterm, write_file }
import ./scene { pieces_folder }

// The paths and contents of the store's files.
pub type StoreFiles = List<(Text, List<u8>)>

pub fn copy_store() -> StoreFiles {
  main_host().edit_disk(disk => disk.files.filter_map((path, bytes) => {
    if path.starts_with(pieces_folder) { none } else { (copy path, copy bytes) }
  }))
}

pub fn stop_and_copy_store() -> StoreFiles {
  send_sigterm()
  copy_store()
}

pub fn replace_store(files: StoreFiles) {
  for (path, _) in copy_store() { remove_file(path) }
  for (path, bytes) in files { write_file(path, bytes) }
}
