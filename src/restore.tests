// What a restore makes, and what can happen in the middle of one. scenes/restores.tests has its
// kills and power cuts, and modes.tests its permissions.
import system { FakeDisk }
import ./backup_text { header_lines, record_line }
import ./mishaps { Upset }
import ./model {
  Few, Length, Model, Step, allowed_after, commit_each, expect_packed, expect_same, take_steps,
}
import ./report { report }
import ./samples { back_up, make_record_file, with_right_checksum }
import ./store { Records, Store }

with Fs, Disk, FileInfo, FileControl = FakeDisk.new()

// It has a record for each value, from identifier 1 up.
fn backup_of(values: [Text], next: NextId = 100) -> Text {
  var text = header_lines(Header { page_size: 16, allowed: 2, next })
  for at, value in values { text.add(record_line(u32(at + 1), value)) }
  with_right_checksum(text)
}

fn open_backup(values: [Text]) -> io.File {
  io.save("backup", backup_of(values))
  io.open_to_write("backup")
}

fn files_in(folder: Path) -> List<(Text, List<u8>)> {
  io.list_names(folder).map(name => (name, io.read("{folder}/{name}")))
}

test "a restored file is the list, as a tuning and a migration would leave it, and can go on" (
  before: List<Step>,
  allowed: Few?,
  skip: Length,
  after: List<Step>,
) {
  var model = Model {}
  commit_each(edit model, before)
  _ = back_up("saved")
  count = allowed else allowed_after(before)
  take_steps(edit model, [:tune(count), :finish_migration])
  packed = report(Records.open("db"))

  io.remove_tree("db")
  expect restore("db", "saved", allowed: allowed, skip: skip) == model.lengths().size
  Disk.restart(before.size)
  model.values.grow_by(skip, none)
  expect_same(Records.open("db"), model)
  expect_packed(Records.open("db"), model)
  expect report(Records.open("db")) == packed
  _ = back_up("again")
  expect io.read_text("again") == model.backup(count)
  take_steps(edit model, after + [:put(1, 1)])
}

test "the file is the same however few values are held at a time" (
  lengths: [u8; 30],
  max_held: u16,
) {
  values = List.filled_by(30, at => Text("{at}".repeat(16).first_bytes(lengths[at] % 17)))
  file = open_backup(values)
  _ = restore("whole", "backup")
  lock = lock_unused("db")
  build("db", file, make_plan(file, none, none, 0), max_held % 1000)
  _ = take lock
  Disk.restart(max_held)
  records = Records.open("db")
  for at, value in values { expect records.get(u32(at + 1)) == value.bytes }
  expect report(records) == report(Records.open("whole"))
  expect io.read("db/pages") == io.read("whole/pages")
}

test "a backup that's altered between its two readings restores nothing" {
  file = open_backup(["one", "three"])
  plan = make_plan(file, none, none, 0)
  file.resize(0)
  file.add(
    each(
      backup_of(["one", "three"]).replace("one", "owe"),
      backup_of(["one", "three"], next: 3),
      backup_of(["one", "three", "two"]),
      backup_of(["one", "a longer value"]),
      backup_of(["one"]),
      "",
    )
  )

  _lock = lock_unused("db")
  expect build("db", file, plan, 0) fails Damage.bad_backup
  expect not io.exists("db/journal")
}

test "a restore leaves alone a record file that has arrived in its folder" {
  make_record_file("other", "precious")
  arrived = files_in("other")

  file = open_backup(["one"])
  _lock = lock_unused("db")
  var pages = start_draft_pages("db", 0o666)
  snapshot = saved.encode_snapshot(load(file, make_plan(file, none, none, 0), edit pages, 0))
  if each(false, true) {
    Upset.swap_folder.apply()
    expect publish_drafts("db", pages, snapshot, 0o666) fails io.Error { reason: :changed, .. }
  } else {
    for (name, contents) in arrived { io.save("db/{name}", contents) }
    expect publish_drafts("db", pages, snapshot, 0o666) fails io.Error { reason: :exists, .. }
    remove_drafts("db")
  }

  expect files_in("db") == arrived
}

test "a restore that fails at any step leaves the whole record file, or gives back its space" {
  _ = open_backup(["one", "three"])
  for step in 0..100 {
    io.remove_tree("db")
    Fs.failing_changes = [step]
    _ = restore("db", "backup") catch io.Error(_) {
      if io.exists("db/journal") {
        expect Records.open("db").get(2) == "three".bytes
      } else if io.exists("db") {
        expect files_in("db").is_empty()
      }

      continue
    }

    has_met_fault = replace(edit Fs.failing_changes, []).is_empty()
    expect Records.open("db").get(2) == "three".bytes
    if not has_met_fault { return }
  }

  panic("a restore has fewer steps")
}

test "pages that were put beside a stopped restore's drafts are somebody's data" {
  _ = open_backup(["one"])
  Fs.files["db/.restored-pages"] = []
  if each(false, true) { Fs.files["db/.restored-journal"] = [] }
  io.save("db/pages", "precious")
  before = files_in("db")
  expect restore("db", "backup") fails io.Error { reason: :exists, .. }
  expect files_in("db") == before
}

// On such a disk, a rename that mustn't replace anything is a hard link and then a removal.
test "a restore that's killed at any step, even on a disk like NFS, leaves a file that can change" {
  _ = open_backup(["one"])
  Disk.supports_new_renames = false
  Disk.snapshot_at = each(0..40)
  _ = restore("db", "backup")
  expect Disk.changes_tried < 40
  with Fs, Disk, FileInfo, FileControl = Disk.at_snapshot() {
    if not io.exists("db/journal") { _ = restore("db", "backup") }
    for _ in 0..2 {
      var store = Store.open("db")
      store.checkpoint()
    }

    expect Records.open("db").get(1) == "one".bytes
  }
}
