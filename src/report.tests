// The model also checks the report, after each step of its histories.
import io
import system { FakeDisk }
import ./model { Model, Step, commit_each, expect_reported, reported_rows }
import ./store { Store }

with Fs, Disk, FileInfo, FileControl = FakeDisk.new()

// The bytes that a report accounts for, as values or as waste.
fn accounted_for(rows: [List<Text>]) -> Int {
  totals = rows[rows.size - 1]
  [totals[4], totals[8]].sum(word => word.to_int() else panic("it's a number"))
}

// A checkpoint that's killed while it grows the file can leave it at any length.
test "the report leaves out no byte of the file, and a checkpoint lowers just its free row" (
  steps: List<Step>,
  left_over: u8,
) {
  var model = Model {}
  commit_each(edit model, steps)
  io.save("db/pages", io.read("db/pages") + List.filled(left_over, u8(0)))
  expect_reported(Records.open("db"), model)
  before = reported_rows(Records.open("db"))
  expect accounted_for(before) >= io.read("db/pages").size

  var store = Store.open("db")
  store.checkpoint()
  _ = take store
  after = reported_rows(Records.open("db"))
  expect io.read("db/pages").size == accounted_for(after) <= accounted_for(before)
  expect after.filter(row => row[1] is "chosen" | "other")
    == before.filter(row => row[1] is "chosen" | "other")
}
