type Few = u16 where it <= 3
type Step = issue | place(Few, Few, Few, Bool) | remove(Few)

fn entry_at(page: u32, slot: u16) -> Entry {
  Entry { cell: Cell { page, slot }, length: 5, checksum: 0 }
}

test "a cell that's taken is refused until its record has left" {
  var directory = Directory.new(16, 0)
  (first, second) = (directory.issue_id(), directory.issue_id())
  directory.place(first, entry_at(0, 1), 8)
  expect directory.offset(Cell { page: 0, slot: 1 }) == 8
  expect directory.place(second, entry_at(0, 1), 8) fails BadPlace {}
  expect directory.place(second, entry_at(0, 0), 5) fails BadPlace {}

  directory.place(first, entry_at(1, 0), 8)
  directory.place(second, entry_at(0, 2), 5)
  expect directory.page_count() == 2
  expect directory.remove(first) and not directory.remove(first)
  expect directory.page_count() == 1 and directory.issue_id() == 3
}

test "whatever is asked for, no byte is in two values" (steps: List<Step>) {
  var directory = Directory.new(16, 2)
  for _ in 0..2 { _ = directory.issue_id() }
  for step in steps {
    match step {
      :issue => _ = directory.issue_id()
      :place(id, page, slot, is_wide) => {
        directory.place(id + 1, entry_at(page, slot), if is_wide { 8 } else { 5 }) catch _ {}
      }
      :remove(id) => _ = directory.remove(id + 1)
    }

    var taken = Set<Int>()
    for entry in directory.entries.filter_map(found => found) {
      for at in 0..5 { expect taken.add(directory.offset(entry.cell) + at) }
    }

    expect directory.pages.sum(page => page.used) * 5 == taken.size
  }
}
