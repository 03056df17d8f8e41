// The names in a record file's folder, and how a new record file gets them.
import file_details
import io
import ./journal
import ./modes { Mode }
import ./page_file { PageFile }

pub fn journal_path(folder: Path) -> Path { "{folder}/journal" }
pub fn pages_path(folder: Path) -> Path { "{folder}/pages" }
fn draft_journal_path(folder: Path) -> Path { "{folder}/.restored-journal" }
fn draft_pages_path(folder: Path) -> Path { "{folder}/.restored-pages" }

// Whether it ends in one of those four names. Any folder may be a record file's, now or later.
pub fn has_kept_name(path: Path) -> Bool {
  name = path.name() else return false
  name.bytes == "journal".bytes
    or name.bytes == "pages".bytes
    or name.bytes == ".restored-journal".bytes
    or name.bytes == ".restored-pages".bytes
}

// Whether `path` leads to the journal or the pages of `folder`, under whatever name.
pub fn is_journal_or_pages(path: Path, folder: Path) -> Bool {
  io.is_same_file(path, journal_path(folder)) or io.is_same_file(path, pages_path(folder))
}

pub data HardLinked { path: Text }

pub HardLinked is Shown {
  fn text(self) -> LogLine { "{@path} has another hard link" }
}

// Another name may be another record file's, whose lock and journal know nothing of our changes.
pub fn refuse_if_linked(folder: Path) {
  // Some disks rename by a link and a removal, so a stopped restore can leave both names.
  draft = io.stat_no_follow(draft_journal_path(folder))
  has_both =
    draft?.kind == :file and io.is_same_file(draft_journal_path(folder), journal_path(folder))
  refuse_extra_links(journal_path(folder), if has_both { 2 } else { 1 })
  refuse_extra_links(pages_path(folder), 1)
}

fn refuse_extra_links(path: Path, own_names: Int) {
  found = file_details.metadata(path, follow: true) else return
  if found.kind is :file and found.links > own_names { fail HardLinked { path: path.display() } }
}

// The slash keeps a missing folder from being made as a file. A path that ends in "/." can only be
// a folder's already, and a slash would make it invalid.
pub fn lock_folder(folder: Path, shared: Bool) -> io.Lock {
  path: Path = if folder.display().ends_with("/.") { folder } else { "{folder}/" }
  io.lock(path, shared: shared)
}

// Makes the folder if it's missing. It's left with no journal, and with no pages or empty ones.
pub fn lock_unused(folder: Path) -> io.Lock {
  io.make_folders(folder)
  lock = lock_folder(folder, shared: false)
  refuse_if_used(folder)
  remove_drafts(folder)
  lock
}

fn refuse_if_used(folder: Path) {
  if io.exists(journal_path(folder)) {
    io.sync(folder)  // The run that made it may have been stopped before its name was durable.
    fail io.error(journal_path(folder), :exists)
  }

  // An empty one is left from a run that was stopped, but any other is somebody's data.
  if not is_half_published(folder)
      and io.stat(pages_path(folder)) is not none
      and io.open_to_write(pages_path(folder), create: false).size() > 0 {
    fail io.error(pages_path(folder), :exists)
  }
}

// A restore drafts its pages and then its journal, and renames them in the same order. So a draft
// journal with no draft pages shows that it stopped between the renames, and the pages are its own.
fn is_half_published(folder: Path) -> Bool {
  io.exists(draft_journal_path(folder))
    and not io.exists(draft_pages_path(folder))
    and not io.exists(journal_path(folder))
}

// Call this and the rest only with the lock from `lock_unused`.
pub fn start_draft_pages(folder: Path, mode: Mode) -> PageFile {
  // They're no more open than any empty pages whose place they'll take.
  allowed = modes.copy_of(modes.at(pages_path(folder)) else mode)
  PageFile.new(modes.create_new(draft_pages_path(folder), mode & allowed), 0)
}

// Makes a record file of these pages, which have been synced. It exists from the last rename.
pub fn publish_drafts(folder: Path, pages: PageFile, snapshot: [u8], mode: Mode) {
  claim before io.rename(_, _, _) {
    journal.start returned _
      and after journal.start(_, _, _) returned _ { refuse_if_used returned _ }
  }

  claim before io.rename_new(_, _, _) { io.rename returned _ }
  claim if succeeds { io.rename_new returned _ }

  check_in_place(folder, pages)

  // A save keeps the mode of the file that it replaces, even in its own draft.
  _ = modes.create_new(draft_journal_path(folder), mode)
  _ = journal.start(draft_journal_path(folder), snapshot)

  // The lock doesn't stop someone from moving the folder, or copying a record file into it.
  check_in_place(folder, pages)
  refuse_if_used(folder)
  io.rename(draft_pages_path(folder), pages_path(folder))
  io.rename_new(draft_journal_path(folder), journal_path(folder))
}

fn check_in_place(folder: Path, pages: PageFile) {
  path = draft_pages_path(folder)
  if not pages.is_at(path) { fail io.error(path, :changed) }
}

// Undoes a restore that didn't finish. It goes backwards, so that it too can be stopped anywhere.
pub fn remove_drafts(folder: Path) {
  if is_half_published(folder) { io.remove(pages_path(folder)) }
  if io.exists(draft_journal_path(folder)) { io.remove(draft_journal_path(folder)) }
  if io.exists(draft_pages_path(folder)) { io.remove(draft_pages_path(folder)) }
}
