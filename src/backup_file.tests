import file_details
import system { FakeDisk }

with Fs, Disk, FileInfo, FileControl = FakeDisk.new()

type Obstacle = folder | link | dangling_link | pipe

fn Obstacle.make(self, path: Path) {
  io.save("target", "precious")
  match self {
    :folder => io.make_folders(path)
    :link => file_details.make_symlink("target", path)
    :dangling_link => file_details.make_symlink("nowhere", path)
    :pipe => file_details.make_pipe(path, 0o644)
  }
}

test "only a plain file gives way, even to a replacement that's already under way" {
  var file = BackupFile.start("night", :replace, "db", 0o666)
  file.add("new")
  file.sync()
  each(Obstacle.all).make("night")
  before = io.stat_no_follow("night")
  expect file.publish() fails :name_taken
  file.discard()
  expect BackupFile.start("night", :replace, "db", 0o666) fails :name_taken
  expect io.stat_no_follow("night") == before and io.read_text("target") == "precious"
  expect io.list_names(".") == ["night", "target"]
}

test "a file that takes the name during a backup only gives way to a replacement" {
  old_file = each(OldFile.all)
  var file = BackupFile.start("night", old_file, "db", 0o666)
  file.add("new")
  file.sync()
  Fs.write_file("night", "old")
  file.publish() catch :name_taken { file.discard() }
  expect io.read_text("night") == if old_file is :replace { "new" } else { "old" }
}

test "a replacement keeps a private or read-only file's mode, even after one that was stopped" {
  mode = each(0o600, 0o400)
  io.save("night", "old")
  file_details.chmod("night", mode)
  _ = BackupFile.start("night", :replace, "db", 0o666)
  expect io.list_names(".").size == 2

  var file = BackupFile.start("night", :replace, "db", 0o666)
  file.add("new")
  file.sync()
  file.publish()
  expect io.list_names(".") == ["night"] and io.read_text("night") == "new"
  expect file_details.metadata("night", false)?.mode == mode
}
