// The permissions of a new file that holds a copy of some records.
import file_details
import io
import system { Disk }

// The umask is still to be taken off.
pub type Mode = Int where 0 <= it <= 0o777

// Its owner can read and write it. The group and others can only do what `source` lets them.
pub fn copy_of(source: Int) -> Mode { 0o600 | (source & 0o066) }

// A folder that someone can't enter denies them everything.
pub fn copy_from_folder(folder: Int) -> Mode {
  group = if folder & 0o010 == 0 { 0 } else { 0o070 }
  others = if folder & 0o001 == 0 { 0 } else { 0o007 }
  copy_of(folder & (group | others))
}

pub fn of(file: any file_details.Opened) -> Int { file_details.metadata_of(file).mode }

pub fn at(path: Path) -> Int? { file_details.metadata(path, follow: true)?.mode }

// It has this mode from the start, since a later chmod wouldn't shut out someone who had opened it.
pub fn create_new(path: Path, mode: Mode) -> io.File {
  match Disk.open(:path(path), :create_new, :mode(mode)) {
    :ok(file) => io.File.of(file, path.display())
    :failed(reason) => fail io.error(path, reason)
  }
}
