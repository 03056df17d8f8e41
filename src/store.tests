// The store against the model, and with its files moved or its syncs failing.
import file_details
import random
import system { FakeDisk, FsError }
import tasks
import ./create { create }
import ./mishaps { Upset, any_upset }
import ./model { Model, Step, commit_each, expect_reported, expect_same, page_size, take_steps }
import ./samples { make_record_file }

with Fs, Disk, FileInfo, FileControl = FakeDisk.new()

fn files_at_db() -> List<List<u8>?> {
  ["journal", "pages"].map(name => if io.exists("db/{name}") {
    some(io.read("db/{name}"))
  } else {
    none
  })
}

// Returns what is then at "db".
fn upset_db(upset: Upset) -> List<List<u8>?> {
  upset.apply("first")
  files_at_db()
}

// "db" is a link to the folder "first". The other's journal is shorter, just as long or longer.
fn make_db_and_other() {
  for (name, puts) in [("other", each(1..=3)), ("first", 2)] {
    io.remove("db")
    io.make_folders("./{name}")
    file_details.make_symlink(if name == "first" { "first" } else { "other" }, "db")
    var model = Model {}
    commit_each(edit model, [:put(5, 3), :checkpoint, :put(9, puts)])
  }
}

fn write_to(edit store: Store, is_checkpoint: Bool) {
  if is_checkpoint { return store.checkpoint() }
  _ = store.put(copy "new".bytes)
  store.commit()
}

test "the store acts as a list of values does, across restarts" (runs: List<List<Step>>) {
  create("db", page_size, 2)
  var model = Model {}
  for at, steps in runs {
    take_steps(edit model, steps)
    Disk.restart(at)
    records = Records.open("db")
    expect_same(records, model)
    expect_reported(records, model)
  }

  take_steps(edit model, [:tune(2), :finish_migration])
}

test "a long history of drifting lengths" {
  create("db", page_size, 2)
  var model = Model {}, rng = random.new(each(0..3))
  for era in 0..6 {
    var steps = List<Step>()
    for _ in 0..60 {
      length = (era * 7 + rng.below(8)) % (page_size + 1)
      steps.extend([
        :put(length, 1),
        :replace(u8(rng.below(256)), length),
        :delete(u8(rng.below(256))),
      ])
    }

    steps.extend([:tune(1 + era % 4), :migrate(3), :put(3, 4), :finish_migration])
    take_steps(edit model, steps)
  }
}

test "a migration goes on after a checkpoint has dropped the pages that it was packing" {
  create("db", page_size, 2)
  var model = Model {}
  take_steps(edit model, [
    :put(0, 1),
    :put(9, 1),
    :tune(1),
    :finish_migration,
    :checkpoint,
    :finish_migration,
  ])
}

test "a checkpoint doesn't write into a folder that has taken the place of its own" {
  for name in ["db", "other"] { make_record_file("./{name}", name) }
  var store = Store.open("db")
  Upset.swap_folder.apply()
  expect store.checkpoint() fails io.Error { reason: :changed, .. }
  _ = take store
  expect Records.open("db").get(1) == "other".bytes and Records.open("moved").get(1) == "db".bytes
}

test "a store whose files are replaced acknowledges nothing more, and leaves the new ones alone" {
  upset = any_upset()

  // Writing over the pages alone is damage, which their checksums are there for.
  if upset is :overwrite(:pages) { return }
  make_db_and_other()
  var store = Store.open("db")
  left = upset_db(upset)
  is_checkpoint = each(false, true)
  expect write_to(edit store, is_checkpoint) fails io.Error { reason: :changed, .. }

  expect files_at_db() == left
}

test "files that are replaced while a store is being opened lose no commit" {
  upset = any_upset()
  make_db_and_other()

  // Opening has to wait for this lock, which gives the upset its moment.
  journal = io.open_to_write("db/journal")
  journal.lock()
  (left, _) = tasks.all(
    () => {
      _ = tasks.sleep(1s)
      files = upset_db(upset)
      journal.unlock()
      files
    },
    () => {
      _ = Store.open("db") catch _ {}
    },
  )

  if upset is :move(:journal | :both) {
    // `io.open_appender` makes an empty journal if the name is free once its wait is over.
    expect files_at_db() == [some([]), left[1]]
  } else {
    expect files_at_db() == left
  }
}

test "a commit isn't built on one that a killed run left, and a failed sync then lost" {
  create("db", page_size, 2)
  var model = Model {}
  take_steps(edit model, [:put(5, 1)])

  // The run is killed between adding its commit and syncing it.
  synced = io.read("db/journal")
  take_steps(edit model, List.filled(50, Step.put(6, 4)))
  added = io.read("db/journal")[synced.size..]
  io.save("db/journal", synced)
  io.open_to_write("db/journal").add(added)

  Disk.failing_syncs = 1
  expect Records.open("db") fails io.Error { .. }
  take_steps(edit model, [:put(7, 1)])
  Disk.restart(each(0..4))
  expect_same(Records.open("db"), model)
}

test "of all that a sync can answer, only a read-only disk's answers let reading go on" {
  var model = Model {}
  commit_each(edit model, [:put(5, 2), :checkpoint, :put(7, 1)])
  reason = each(FsError.all)
  Disk.sync_yielding.answer_next(:failed(reason))
  if reason is :read_only | :invalid {
    expect_same(Records.open("db"), model)
  } else {
    expect Records.open("db") fails io.Error { .. }
  }

  Disk.sync_yielding.answer_next(:failed(reason))
  expect Store.open("db") fails io.Error { .. }
}
