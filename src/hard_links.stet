// Refuses to change a record file whose journal or pages has another hard link.
import file_details
import io
import ./record_folder { draft_journal_path, journal_path, pages_path }

pub data HardLinked { path: Text }

pub HardLinked is Shown {
  fn text(self) -> LogLine { "{@path} has another hard link" }
}

// Another name may be another record file's, whose lock and journal know nothing of our changes.
pub fn refuse_if_linked(folder: Path) {
  // Some disks rename by a link and a removal, so a stopped restore can leave both names.
  draft = io.stat_no_follow(draft_journal_path(folder))
  has_both =
    draft?.kind == :file and io.is_same_file(draft_journal_path(folder), journal_path(folder))
  refuse_extra_links(journal_path(folder), if has_both { 2 } else { 1 })
  refuse_extra_links(pages_path(folder), 1)
}

fn refuse_extra_links(path: Path, own_names: Int) {
  found = file_details.metadata(path, follow: true) else return
  if found.kind is :file and found.links > own_names { fail HardLinked { path: path.display() } }
}
