import file_details
import system { FakeDisk }
import ./samples { make_record_file }

with Fs, Disk, FileInfo, FileControl = FakeDisk.new()

test "a record file's own files are known by any name, whatever they hold" {
  make_record_file("db", "scrf backup 1\n")
  path = each(journal_path("db"), pages_path("db"))
  file_details.make_hard_link(path, "alias")
  expect is_journal_or_pages(path, "db") and is_journal_or_pages("alias", "db")
}
