// Damage to either file, after a generated history.
import io
import system { FakeDisk }
import ./catalog { Refusal }
import ./mishaps { Harm, harmed }
import ./model { Model, Step, commit_each, page_size }
import ./store { Records }

with Fs, Disk, FileInfo, FileControl = FakeDisk.new()

fn expect_error_or_same(steps: [Step], name: Str, from_end: Size, length: Size, harm: Harm) {
  var model = Model {}
  commit_each(edit model, steps)
  file = io.read("db/{name}")
  io.save("db/{name}", harmed(file, file.size - from_end % (file.size + 1), length, harm))
  records = Records.open("db") catch Damage(_) { return }
  expect records.catalog.next_id() == model.values.size + 1
  damaged = records.find_damaged()
  for at, value in model.values {
    id = u32(at + 1)
    match value {
      none => expect records.get(id) fails Refusal.no_record(_)
      some(_) if damaged.has(id) => expect records.get(id) fails Damage.bad_value(_)
      some(bytes) => expect records.get(id) == bytes
    }
  }

  expect name == "pages" or damaged.is_empty()
}

test "damage gives an error, and never an older or a wrong value" (
  steps: List<Step>,
  is_journal: Bool,
  from_end: u16,
  length: u8,
  harm: Harm,
) {
  expect_error_or_same(steps, if is_journal { "journal" } else { "pages" }, from_end, length, harm)
}

test "that's so wherever the damage starts" {
  steps: List<Step> = [:put(5, 3), :checkpoint, :replace(0, 7), :delete(1), :put(9, 1), :put(4, 1)]
  name = each("journal", "pages")
  from_end = if name == "pages" { each(0..=page_size) } else { each(0..330) }
  expect_error_or_same(steps, name, from_end, 100, each(:flip, :zero, :cut, :copy_from(50)))
}
