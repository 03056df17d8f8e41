// The names in a record file's folder, and how a new record file gets them.
import file_details
import io

pub fn journal_path(folder: Path) -> Path { "{folder}/journal" }
pub fn pages_path(folder: Path) -> Path { "{folder}/pages" }
pub fn draft_journal_path(folder: Path) -> Path { "{folder}/.restored-journal" }
pub fn draft_pages_path(folder: Path) -> Path { "{folder}/.restored-pages" }

// Whether it ends in one of those four names. Any folder may be a record file's, now or later.
pub fn has_kept_name(path: Path) -> Bool {
  name = path.name() else return false
  name.bytes == "journal".bytes
    or name.bytes == "pages".bytes
    or name.bytes == ".restored-journal".bytes
    or name.bytes == ".restored-pages".bytes
}

// Whether `path` leads to the journal or the pages of `folder`, under whatever name.
pub fn is_journal_or_pages(path: Path, folder: Path) -> Bool {
  io.is_same_file(path, journal_path(folder)) or io.is_same_file(path, pages_path(folder))
}

pub data HardLinked { path: Text }

pub HardLinked is Shown {
  fn text(self) -> LogLine { "{@path} has another hard link" }
}

// Another name may be another record file's, whose lock and journal know nothing of our changes.
pub fn refuse_if_linked(folder: Path) {
  // Some disks rename by a link and a removal, so a stopped restore can leave both names.
  draft = io.stat_no_follow(draft_journal_path(folder))
  has_both =
    draft?.kind == :file and io.is_same_file(draft_journal_path(folder), journal_path(folder))
  refuse_extra_links(journal_path(folder), if has_both { 2 } else { 1 })
  refuse_extra_links(pages_path(folder), 1)
}

fn refuse_extra_links(path: Path, own_names: Int) {
  found = file_details.metadata(path, follow: true) else return
  if found.kind is :file and found.links > own_names { fail HardLinked { path: path.display() } }
}
