// Who can read the files of a backup and of its restore, at every step.
import system { FakeDisk }
import ./backup_file { OldFile }
import ./restore { restore }
import ./samples { back_up, make_record_file }

with Fs, Disk, FileInfo, FileControl = FakeDisk.new()

// The bits of a mode, or of a umask, that are about the group and others.
type Shared = Int where 0 <= it <= 0o77

fn mode_of(path: Path) -> Int {
  file_details.metadata(path, follow: false)?.mode else panic("it's there")
}

// Just before any step of the work, no file there has a bit that `mode` lacks, even a hidden one.
fn expect_always_within<E>(folder: Path, mode: Int, work: fn() fails E) {
  start = Disk.changes_tried
  Disk.snapshot_at = each(0..30)
  work()
  expect Disk.changes_tried - start < 30
  with Fs, Disk, FileInfo, FileControl = Disk.at_snapshot() {
    for name in io.list_names(folder) { expect mode_of("{folder}/{name}") & ~mode == 0 }
  }
}

test "a new backup shares what the folder, the journal, the pages and the umask all share" (
  denied: [Shared; 4],
  counts: [Bool; 4],
  old_file: OldFile,
) {
  [folder, journal, pages, umask] =
    List.filled_by(4, at => if counts[at] { denied[at] } else { 0 }) else panic("there are four")
  make_record_file("db", "secret")
  io.make_folders("safe")
  file_details.chmod("db", 0o777 & ~folder)
  file_details.chmod("db/journal", 0o477 & ~journal)
  file_details.chmod("db/pages", 0o777 & ~pages)
  Disk.default_umask = umask

  // Whoever can't enter the folder can't reach its files either.
  var expected = 0o666 & ~(folder | journal | pages | umask)
  if folder & 0o010 != 0 { expected &= 0o707 }
  if folder & 0o001 != 0 { expected &= 0o770 }
  expect_always_within("safe", expected, () => _ = back_up("safe/new", old_file))
  expect mode_of("safe/new") == expected
}

test "a replacement keeps the old file's mode, even if the record file is private" {
  make_record_file("db", "secret")
  file_details.chmod("db", 0o700)
  io.save("night", "old")
  _ = back_up("night", :replace)
  expect mode_of("night") == 0o644
}

test "a restore's files share what the backup and the umask both share" (
  shared: Shared,
  umask: Shared,
) {
  make_record_file("db", "secret")
  _ = back_up("night")
  file_details.chmod("night", 0o400 | shared)
  io.make_folders("new")
  Disk.default_umask = umask
  expected = (0o600 | shared) & 0o666 & ~umask
  expect_always_within("new", expected, () => _ = restore("new", "night"))
  expect mode_of("new/journal") == expected and mode_of("new/pages") == expected
}

test "a restore takes no permission from what an earlier run left, and keeps private pages so" {
  (backup_mode, pages_mode) = each((0o600, 0o666), (0o644, 0o600))
  make_record_file("db", "secret")
  _ = back_up("night")
  file_details.chmod("night", backup_mode)
  for name in ["pages", ".restored-pages", ".restored-journal"] {
    Fs.write_file("new/{name}", [])
    file_details.chmod("new/{name}", pages_mode)
  }

  _ = restore("new", "night")
  expect mode_of("new/journal") == backup_mode and mode_of("new/pages") == 0o600
}
