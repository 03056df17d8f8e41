import file_details
import system { FakeDisk }
import ./store { Store }

with Fs, Disk, FileInfo, FileControl = FakeDisk.new()

fn make_record_file(folder: Path, value: Str) {
  store.create(folder, min_page_size, 2)
  var opened = Store.open(folder)
  _ = opened.put(copy value.bytes)
  opened.checkpoint()
}

test "a record file's own files are known by any name, whatever they hold" {
  make_record_file("db", "scrf backup 1\n")
  path = each(journal_path("db"), pages_path("db"))
  file_details.make_hard_link(path, "alias")
  expect holds_records(path, "db") and holds_records("alias", "db")
}

test "another record file's are known by their names and their first bytes" {
  make_record_file("db", "ours")
  make_record_file("other", "theirs")
  path = each(journal_path("other"), pages_path("other"))
  io.copy_file(path, "night")
  expect holds_records(path, "db") and not holds_records("night", "db")
}

test "a backup may have the name of either, even if it's cut short" {
  make_record_file("db", "ours")
  path = each(journal_path("."), pages_path("."))
  io.save(path, "scrf backup 1\npage-size 16\n"[..each(0..20)])
  expect not holds_records(path, "db")
}
