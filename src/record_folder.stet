// The names in a record file's folder, and which folders a new record file may be made in.
import io

pub fn journal_path(folder: Path) -> Path { "{folder}/journal" }
pub fn pages_path(folder: Path) -> Path { "{folder}/pages" }

// The slash keeps a missing folder from being made as a file. A path that ends in "/." can only be
// a folder's already, and a slash would make it invalid.
pub fn lock_folder(folder: Path, shared: Bool) -> io.Lock {
  path: Path = if folder.display().ends_with("/.") { folder } else { "{folder}/" }
  io.lock(path, shared: shared)
}

// Makes the folder if it's missing. It's left with no journal, and an empty file of pages.
pub fn lock_unused(folder: Path) -> io.Lock {
  io.make_folders(folder)
  lock = lock_folder(folder, shared: false)
  if io.exists(journal_path(folder)) {
    io.sync(folder)  // The run that made it may have been stopped before its name was durable.
    fail io.error(journal_path(folder), :exists)
  }

  // An empty one is left from a run that was stopped, but any other is somebody's data.
  if io.open_to_write(pages_path(folder)).size() > 0 { fail io.error(pages_path(folder), :exists) }
  lock
}
