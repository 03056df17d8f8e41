// A plain list of values, which tests compare with the record file "db" over generated histories.
import io
import ./catalog { Refusal }
import ./create { create }
import ./directory { Directory }
import ./report { report }
import ./samples { with_right_checksum }
import ./store { Records, Store }

pub const page_size = 24

pub type Length = Int where 0 <= it <= page_size
pub type Few = Int where 1 <= it <= 4

pub type Step =
  | put(Length, Few)
  | replace(u8, Length)
  | delete(u8)
  | tune(Few)
  | migrate(Few)
  | finish_migration
  | checkpoint

// `values` has an item for each identifier, from 1 up.
pub data Model { values: List<List<u8>?> = [], sizes: List<Int> = [], writes: Int = 0 }

fn Model.new_value(edit self, length: Length) -> List<u8> {
  @writes += 1
  List.filled_by(length, at => u8.wrap(@writes * 31 + at))
}

pub fn Model.lengths(self) -> List<Int> {
  @values.filter_map(value => value?.size).map(size => Int(size))
}

fn Model.cell_for(self, length: Int) -> Int {
  @sizes.filter(size => size >= length).min()
    else [1, 2, 4, 8, 16, 24].filter(size => size >= length).min()
    else panic("no value is longer than a page")
}

// The backup that README.md describes, written a byte at a time.
pub fn Model.backup(self, allowed: Int) -> Text {
  var text = "scrf backup 1\npage-size {page_size}\nsizes {allowed}\nnext {@values.size + 1}\n"
  for at, value in @values {
    bytes = value else continue
    text.add("{at + 1} ")
    for byte in bytes {
      is_plain = 32 <= byte <= 126 and byte != '%'
      text.add(if is_plain { "{Char(byte)}" } else { "%" + Int(byte).hex(2).upper_ascii() })
    }

    text.add("\n")
  }

  with_right_checksum(text)
}

pub fn allowed_after(steps: [Step]) -> Int {
  var allowed = 2
  for step in steps {
    if step is :tune(count) { allowed = count }
  }

  allowed
}

pub fn take_step(edit store: Store, edit model: Model, step: Step) {
  match step {
    :put(length, count) => for _ in 0..count {
      value = model.new_value(length)
      model.values.push(value)
      expect store.put(value) == model.values.size
    }
    :replace(pick, length) => {
      at = Int(pick) % (model.values.size + 1)
      value = model.new_value(length)
      if model.values.get(at) is some(some(_)) {
        store.replace(u32(at + 1), value)
        model.values[at] = value
      } else {
        expect store.replace(u32(at + 1), value) fails Refusal.no_record(_)
      }
    }
    :delete(pick) => {
      at = Int(pick) % (model.values.size + 1)
      if model.values.get(at) is some(some(_)) {
        store.delete(u32(at + 1))
        model.values[at] = none
      } else {
        expect store.delete(u32(at + 1)) fails Refusal.no_record(_)
      }
    }
    :tune(allowed) => {
      model.sizes = store.tune(allowed).map(size => Int(size))
      expect model.sizes.size == min(allowed, Set.of(model.lengths().map(n => max(n, 1))).size)
    }
    :migrate(pages) => expect store.migrate(pages).pages <= pages
    :finish_migration => {
      expect store.migrate(none).is_done
      expect_packed(store.records, model)
    }
    :checkpoint => store.checkpoint()
  }
}

pub fn take_steps(edit model: Model, steps: [Step]) {
  var store = Store.open("db")
  for step in steps {
    take_step(edit store, edit model, step)
    expect_same(store.records, model)
    expect_reported(store.records, model)
  }

  store.commit()

  // This is never committed, so it has to leave no trace.
  _ = store.put(copy "lost".bytes)
}

pub fn commit_each(edit model: Model, steps: [Step]) {
  create("db", page_size, 2)
  var store = Store.open("db")
  for step in steps {
    take_step(edit store, edit model, step)
    store.commit()
  }
}

pub fn expect_same(records: Records, model: Model) {
  for at, value in model.values {
    if value is some(bytes) {
      expect records.get(u32(at + 1)) == bytes
    } else {
      expect records.get(u32(at + 1)) fails Refusal.no_record(_)
    }
  }

  expect records.catalog.tuning.sizes.map(size => Int(size)) == model.sizes
}

pub fn reported_rows(records: Records) -> List<List<Text>> {
  report(records).lines().map(line => line.words().map(word => Text(word)))
}

// Each size has just the pages that its records need, and the report says so.
pub fn expect_packed(records: Records, model: Model) {
  rows = reported_rows(records)
  var total_pages = 0
  for size in 1..=page_size {
    lengths = model.lengths().filter(length => model.cell_for(length) == size)
    row = rows.first_where(row => row[0] == "{size}") else {
      expect lengths.is_empty()
      continue
    }

    pages = lengths.size.ceil_div(page_size / size)
    expect row[2..].map(word => word.to_int() else -1) == [
      pages,
      lengths.size,
      lengths.sum(),
      lengths.sum(length => size - length),
      (pages * (page_size / size) - lengths.size) * size,
      pages * (page_size % size),
      pages * page_size - lengths.sum(),
    ]
    total_pages += pages
  }

  expect io.read("db/pages").size <= total_pages * page_size
  expect rows[rows.size - 1][8] == "{total_pages * page_size - model.lengths().sum()}"
}

// Labels each byte of each page that has a record or starts in the file, and of the pages before
// those, and counts the labels.
fn count_bytes(directory: Directory, model: Model) -> Map<(Int, Text), Int> {
  var pages = Map<u32, (Int, List<Text>)>(), counts = Map<(Int, Text), Int>()
  for at, value in model.values {
    length = (value else continue).size
    cell = directory.entry_of(u32(at + 1)).cell
    size = directory.pages[cell.page].cell_size
    blank = List<Text>.filled_by(page_size, byte => if (byte / size + 1) * size <= page_size {
      "vacant"
    } else {
      "ends"
    })

    edit page = pages.get_or_insert(cell.page, (size, blank))
    for byte in 0..size {
      page.1[Int(cell.slot) * size + byte] = if byte < length { "values" } else { "padding" }
    }

    counts.increment((size, "records"))
  }

  numbers = pages.keys().map(number => Int(number))
    + List.filled_by(io.read("db/pages").size, byte => byte / page_size)
  for number in 0..=(numbers.max() else return counts) {
    (size, labels) = copy pages.get(u32(number)) else (0, List<Text>.filled(page_size, "vacant"))
    counts.increment((size, "pages"))
    for label in labels {
      counts.increment((size, label))
      if label != "values" { counts.increment((size, "wasted")) }
    }
  }

  counts
}

// The report is right in the middle of a migration too, when there are gaps and other sizes.
pub fn expect_reported(records: Records, model: Model) {
  counts = count_bytes(records.catalog.directory, model)
  rows = reported_rows(records)
  sizes = List
    .filled_by(page_size + 1, size => size)
    .filter(size => counts.has((size, "pages")) or model.sizes.has(size))
  names = rows[0][2..]
  expect rows.size == sizes.size + 2
  for at, size in sizes {
    state = if size == 0 { "free" } else if model.sizes.has(size) { "chosen" } else { "other" }
    expect rows[at + 1][..2].join(" ") == if size == 0 { "- {state}" } else { "{size} {state}" }
    expect rows[at + 1][2..] == names.map(name => "{counts.get((size, name)) else 0}")
  }

  expect rows[rows.size - 1][2..]
    == names.map(name => "{sizes.sum(size => counts.get((size, name)) else 0)}")
}
