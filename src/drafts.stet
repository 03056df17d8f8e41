// A restore's drafts: how they become a record file, and how to tell what a stopped restore left
// from somebody's data. Call these only with the lock that `lock_unused` takes.
import io
import ./journal
import ./modes
import ./page_file { PageFile }
import ./record_folder { draft_journal_path, draft_pages_path, journal_path, pages_path }

pub fn start_draft_pages(folder: Path, backup_mode: Int) -> PageFile {
  mode = modes.for_restored_pages(backup_mode, modes.at(pages_path(folder)))
  PageFile.new(modes.create_new(draft_pages_path(folder), mode), 0)
}

// Makes a record file of these pages, which have been synced. It exists from the last rename.
pub fn publish_drafts(folder: Path, pages: PageFile, snapshot: [u8], backup_mode: Int) {
  claim before io.rename(_, _, _) {
    journal.start returned _
      and after journal.start(_, _, _) returned _ { refuse_if_used returned _ }
  }

  claim before io.rename_new(_, _, _) { io.rename returned _ }
  claim if succeeds { io.rename_new returned _ }

  check_draft_pages(folder, pages)

  // A save keeps the mode of the file that it replaces, even in its own draft.
  _ = modes.create_new(draft_journal_path(folder), modes.for_restored_journal(backup_mode))
  _ = journal.start(draft_journal_path(folder), snapshot)

  // The lock doesn't stop someone from moving the folder, or copying a record file into it.
  check_draft_pages(folder, pages)
  refuse_if_used(folder)
  io.rename(draft_pages_path(folder), pages_path(folder))
  io.rename_new(draft_journal_path(folder), journal_path(folder))
}

fn check_draft_pages(folder: Path, pages: PageFile) {
  path = draft_pages_path(folder)
  if not pages.is_at(path) { fail io.error(path, :changed) }
}

// Undoes a restore that didn't finish. It goes backwards, so that it too can be stopped anywhere.
pub fn remove_drafts(folder: Path) {
  if is_half_published(folder) { io.remove(pages_path(folder)) }
  if io.exists(draft_journal_path(folder)) { io.remove(draft_journal_path(folder)) }
  if io.exists(draft_pages_path(folder)) { io.remove(draft_pages_path(folder)) }
}

pub fn refuse_if_used(folder: Path) {
  if io.exists(journal_path(folder)) {
    io.sync(folder)  // The run that made it may have been stopped before its name was durable.
    fail io.error(journal_path(folder), :exists)
  }

  // An empty one is left from a run that was stopped, but any other is somebody's data.
  if not is_half_published(folder)
      and io.stat(pages_path(folder)) is not none
      and io.open_to_write(pages_path(folder), create: false).size() > 0 {
    fail io.error(pages_path(folder), :exists)
  }
}

// A restore drafts its pages and then its journal, and renames them in the same order. So a draft
// journal with no draft pages shows that it stopped between the renames, and the pages are its own.
fn is_half_published(folder: Path) -> Bool {
  io.exists(draft_journal_path(folder))
    and not io.exists(draft_pages_path(folder))
    and not io.exists(journal_path(folder))
}
