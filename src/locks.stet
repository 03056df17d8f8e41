// Commands take turns by locking the record file's folder. Those that only read share the lock.
import io
import ./drafts { refuse_if_used, remove_drafts }
import ./record_folder { pages_path }

// Readers that overlap would keep a writer from the folder's lock forever. So each run holds a lock
// on the file of pages while it waits for that one, and a waiting writer's keeps new readers out.
pub fn lock_in_turn(folder: Path, shared: Bool) -> io.Lock {
  path = pages_path(folder)
  if not io.exists(path) { return lock_folder(folder, shared) }
  gate = if shared { io.open(path) } else { io.open_to_write(path, create: false) }
  gate.lock(shared: shared)
  lock_folder(folder, shared)
}

// Makes the folder if it's missing. It's left with no journal, and with no pages or empty ones.
pub fn lock_unused(folder: Path) -> io.Lock {
  io.make_folders(folder)
  lock = lock_folder(folder, shared: false)
  refuse_if_used(folder)
  remove_drafts(folder)
  lock
}

// The slash keeps a missing folder from being made as a file. A path that ends in "/." can only be
// a folder's already, and a slash would make it invalid.
fn lock_folder(folder: Path, shared: Bool) -> io.Lock {
  path: Path = if folder.display().ends_with("/.") { folder } else { "{folder}/" }
  io.lock(path, shared: shared)
}
