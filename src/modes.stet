// The permissions of a new file that holds a copy of some records: a backup, or a restore's files.
// A backup that replaces a file keeps that one's instead.
import file_details
import io
import system { Disk }

// The umask is still to be taken off.
pub type Mode = Int where 0 <= it <= 0o777

// The modes that an open record file has now. `journal` is none if that has gone.
pub data RecordModes { folder: Int, journal: Int?, pages: Int }

// A backup shares only what the folder, the journal and the pages all share. It's private if the
// journal has gone.
pub fn for_backup(source: RecordModes) -> Mode {
  sharing_at_most(shared_through(source.folder) & (source.journal else 0) & source.pages)
}

pub fn for_restored_journal(backup: Int) -> Mode { sharing_at_most(backup) }

// They're also no more open than any empty pages whose place they'll take.
pub fn for_restored_pages(backup: Int, empty_pages: Int?) -> Mode {
  sharing_at_most(backup & (empty_pages else backup))
}

// The owner can read and write. The group and others can do those only where `limit` lets them.
fn sharing_at_most(limit: Int) -> Mode { 0o600 | (limit & 0o066) }

// A folder that someone can't enter denies them everything.
fn shared_through(folder: Int) -> Int {
  group = if folder & 0o010 == 0 { 0 } else { 0o070 }
  others = if folder & 0o001 == 0 { 0 } else { 0o007 }
  folder & (group | others)
}

pub fn of(file: any file_details.Opened) -> Int { file_details.metadata_of(file).mode }

pub fn at(path: Path) -> Int? { file_details.metadata(path, follow: true)?.mode }

// It has this mode from the start, since a later chmod wouldn't shut out someone who had opened it.
pub fn create_new(path: Path, mode: Mode) -> io.File {
  match Disk.open(:path(path), :create_new, :mode(mode)) {
    :ok(file) => io.File.of(file, path.display())
    :failed(reason) => fail io.error(path, reason)
  }
}
