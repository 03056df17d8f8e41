import system { FakeDisk }
import ./backup_text { record_line }
import ./directory { Id }
import ./samples { old_backup, with_right_checksum }

with Fs, Disk, FileInfo, FileControl = FakeDisk.new()

const header = "scrf backup 1\npage-size 16\nsizes 2\nnext 8\n"

fn read_all(text: [u8]) -> (Header, List<Record>) {
  io.save("backup", text)
  file = io.open("backup")
  var reader = BackupReader.new(file), records = List<Record>()
  while reader.next() is some(record) { records.push(record) }
  (reader.header, records)
}

test "a backup's header and records are read" {
  (found, records) = read_all(old_backup)
  expect found == Header { page_size: 16, allowed: 2, next: 8 }
  expect records.map(record => (record.id, record.value.utf8_lossy()))
    == [(1, "abc"), (3, "a\nb%"), (4, ""), (6, "0123456789")]
}

test "any value is read back" (id: Id, value: List<u8>) {
  lines = "scrf backup 1\npage-size 32768\nsizes 256\nnext 4294967296\n" + record_line(id, value)
  expect read_all(with_right_checksum(lines)).1 == [Record { id, value }]
}

test "the longest line is read, wherever it starts" {
  value = List.filled(32_768, u8(0))
  records = [4_294_967_293, 4_294_967_294, 4_294_967_295].map(id => Record { id: u32(id), value })
  lines = records.map(record => record_line(record.id, record.value)).join("")
  text = with_right_checksum("scrf backup 1\npage-size 32768\nsizes 1\nnext 4294967296\n" + lines)
  expect read_all(text).1 == records
}

test "a backup is damaged if it's cut short, or any byte is changed, dropped or added" {
  for at in 0..old_backup.size {
    (before, after) = (old_backup.bytes[..at], old_backup.bytes[at + 1..])
    expect read_all(before) fails Damage.bad_backup
    expect read_all(concat([before, after])) fails Damage.bad_backup
    for byte in [old_backup[at] ^ 1, old_backup[at] ^ 32, '\n', '\r', ' ', '0'] {
      expect read_all(concat([before, [old_backup[at], byte], after])) fails Damage.bad_backup
      if byte != old_backup[at] {
        expect read_all(concat([before, [byte], after])) fails Damage.bad_backup
      }
    }
  }
}

test "a backup is damaged if anything comes before or after it" {
  extra = each("\n", "\0", "\u{feff}", "7 more\n", old_backup, "x".repeat(200_000))
  expect read_all(old_backup + extra) fails Damage.bad_backup
  expect read_all(extra + old_backup) fails Damage.bad_backup
  expect read_all(with_right_checksum(old_backup)) fails Damage.bad_backup
}

test "a right checksum doesn't save an impossible header" {
  (sound, impossible) = each(
    ("backup 1", "backup 2"),
    ("size 16", "size 15"),
    ("size 16", "size 32769"),
    ("size 16", "size 016"),
    ("sizes 2", "sizes 0"),
    ("sizes 2", "sizes 257"),
    ("sizes 2\n", ""),
    ("sizes 2\nnext 8", "next 8\nsizes 2"),
    ("next 8", "next 0"),
    ("next 8", "next -1"),
    ("next 8", "next 4294967297"),
    ("next 8", "next 99999999999999999999"),
    ("next 8", "next 8 "),
  )
  expect read_all(with_right_checksum(header)).1.is_empty()
  expect read_all(with_right_checksum(header.replace(sound, impossible))) fails Damage.bad_backup
}

test "a right checksum doesn't save an impossible record" {
  lines = each(
    "2 b\n1 a\n",
    "1 a\n1 b\n",
    "0 a\n",
    "8 a\n",
    "4294967297 a\n",
    "1 seventeen-bytes-x\n",
    "1 {"x".repeat(200_000)}\n",
    "1\n",
    "\n",
    "01 a\n",
    "1 100%\n",
    "1 %0a\n",
    "1 %41\n",
    "1 a\r\n",
  )
  expect read_all(with_right_checksum(header + "7 {"%00".repeat(16)}\n")).1.size == 1
  expect read_all(with_right_checksum(header + lines)) fails Damage.bad_backup
}
