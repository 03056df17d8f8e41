// Record files and backups for any test to start from.
import crc
import ./backup
import ./backup_file { OldFile }
import ./create { create }
import ./store { Records, Store }

// It has one record, whose value is in its cell.
pub fn make_record_file(folder: Path, value: Str) {
  create(folder, 16, 2)
  var opened = Store.open(folder)
  _ = opened.put(copy value.bytes)
  opened.checkpoint()
}

// Backs up "db" as the command does, and returns the number of records.
pub fn back_up(path: Path, old_file: OldFile = :keep) -> Int {
  backup.save(Records.open("db"), path, old_file, () => {})
}

// It has gaps among its identifiers, an empty value and one with escapes.
pub const old_backup = "scrf backup 1\npage-size 16\nsizes 2\nnext 8\n1 abc\n3 a%0Ab%25\n4 \n6 0123456789\nend 0823d417\n"

// Ends a backup. This doesn't call `end_line`, since the tests are a check on that.
pub fn with_right_checksum(lines: Str) -> Text { "{lines}end {Int(crc.crc32(0, lines)).hex(8)}\n" }
