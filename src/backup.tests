// What a backup holds, and what it leaves if its file fails. modes.tests has its permissions.
import system { FakeDisk }
import ./backup_file { BackupFailure }
import ./create { create }
import ./model { Model, Step, allowed_after, commit_each, page_size, take_step }
import ./samples { back_up }
import ./store { Store }

with Fs, Disk, FileInfo, FileControl = FakeDisk.new()

// Its file takes several writes.
fn make_long_file() -> Model {
  create("db", page_size, 2)
  var model = Model {}, store = Store.open("db")
  for _ in 0..700 { take_step(edit store, edit model, :put(page_size, 4)) }
  store.checkpoint()
  model
}

fn night_holds(text: Str) -> Bool { Fs.files.get("safe/night") == text.bytes }

test "a backup has the list's values, after any history" (steps: List<Step>) {
  var model = Model {}
  commit_each(edit model, steps)
  expect back_up("saved") == model.lengths().size
  expect io.read_text("saved") == model.backup(allowed_after(steps))
}

test "a backup whose file fails at any step says so, and leaves nothing" {
  old_file = each(OldFile.all)
  model = make_long_file()
  records = Records.open("db")
  io.make_folders("safe")
  var failures = 0
  loop {
    Fs.failing_changes = [failures]
    _ = save(records, "safe/new", old_file, () => {}) catch BackupFailure.unwritable(_) {
      expect io.list_names("safe").is_empty()
      failures += 1
      continue
    }

    break
  }

  expect not Fs.failing_changes.is_empty()  // The last try ended before its fault.
  expect failures >= 6 and io.read_text("safe/new") == model.backup(2)
}

test "a replacement that fails leaves the old file, or at the very last step the new one" {
  new = make_long_file().backup(2)
  records = Records.open("db")
  io.make_folders("safe")
  var step = 0, left_by_failures = List<Text>()

  // This ends with a try that finishes before its fault.
  while Fs.failing_changes.is_empty() {
    io.save("safe/night", "old")
    Fs.failing_changes = [step]
    step += 1
    has_saved = always(
      () => night_holds("old") or night_holds(new),
      () => {
        _ = save(records, "safe/night", :replace, () => {}) catch BackupFailure.unwritable(_) {
          return false
        }

        true
      },
    )

    // It goes on if it can't copy the old file's permissions, with narrower ones.
    if has_saved {
      expect night_holds(new)
    } else {
      left_by_failures.push(io.read_text("safe/night"))
    }

    expect io.list_names("safe") == ["night"]
  }

  expect left_by_failures.pop() == new
  expect left_by_failures.size >= 5 and left_by_failures.all(found => found == "old")
}
