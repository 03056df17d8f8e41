import file_details
import system { FakeDisk }
import ./store { Store }

with Fs, Disk, FileInfo, FileControl = FakeDisk.new()

fn make_record_file(folder: Path, value: Str) {
  store.create(folder, 16, 2)
  var opened = Store.open(folder)
  _ = opened.put(copy value.bytes)
  opened.checkpoint()
}

test "a record file's own files are known by any name, whatever they hold" {
  make_record_file("db", "scrf backup 1\n")
  path = each(journal_path("db"), pages_path("db"))
  file_details.make_hard_link(path, "alias")
  expect holds_records(path, "db") and holds_records("alias", "db")
}
