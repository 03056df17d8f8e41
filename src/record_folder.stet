// The names in a record file's folder.
import io

// The names are written here, since `stet check` can't trace a path whose name is a constant.
pub fn journal_path(folder: Path) -> Path { "{folder}/journal" }
pub fn pages_path(folder: Path) -> Path { "{folder}/pages" }
pub fn draft_journal_path(folder: Path) -> Path { "{folder}/.restored-journal" }
pub fn draft_pages_path(folder: Path) -> Path { "{folder}/.restored-pages" }

// This stands for the user's folder, and is never opened. `stet check` would take a plain Path for
// one that the program reads.
const any_folder: Setting = "db"
const kept_names = names_in("{any_folder}")

fn names_in(folder: Path) -> List<List<u8>> {
  paths = [
    journal_path(folder),
    pages_path(folder),
    draft_journal_path(folder),
    draft_pages_path(folder),
  ]
  paths.filter_map(path => path.name()?.bytes)
}

// Whether it ends in one of those four names. Any folder may be a record file's, now or later.
pub fn has_kept_name(path: Path) -> Bool {
  path.name() is some(name) and kept_names.has(name.bytes)
}

// Whether `path` leads to the journal or the pages of `folder`, under whatever name.
pub fn is_journal_or_pages(path: Path, folder: Path) -> Bool {
  io.is_same_file(path, journal_path(folder)) or io.is_same_file(path, pages_path(folder))
}
