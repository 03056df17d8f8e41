fn small_catalog() -> Catalog {
  Catalog.new(Directory.new(16, 0), Tuning { allowed: 2, sizes: [3, 8] })
}

fn Catalog.put(edit self, value: Str) -> Cell {
  write = @plan_write(@next_id(), copy value.bytes)
  @apply(:write(write))
  write.cell
}

test "each size has pages of its own" {
  var catalog = small_catalog()
  expect catalog.put("abc") == Cell { page: 0, slot: 0 }
  expect catalog.put("abcd") == Cell { page: 1, slot: 0 }
  expect catalog.put("") == Cell { page: 0, slot: 1 }
  expect catalog.put("abcdefgh") == Cell { page: 1, slot: 1 }
  expect catalog.put("abcdefgh") == Cell { page: 2, slot: 0 }
  expect catalog.put("longer than 8") == Cell { page: 3, slot: 0 }
  expect catalog.put("longer than a page") fails Refusal.too_long(16)
}

test "cells and pages are used again, but identifiers aren't" {
  var catalog = small_catalog()
  for _ in 0..3 { _ = catalog.put("abcd") }
  catalog.apply(:delete(2))
  expect catalog.put("abcde") == Cell { page: 0, slot: 1 }

  for id in [1, 4] { catalog.apply(:delete(Id(id))) }
  expect catalog.put("a") == Cell { page: 0, slot: 0 }
  expect catalog.directory.pages[0].cell_size == 3 and catalog.next_id() == 6
  expect catalog.unwritten.keys().sorted() == [3, 5]
}

test "a change that doesn't fit is refused" {
  var catalog = small_catalog()
  for _ in 0..2 { _ = catalog.put("abc") }
  catalog.apply(:delete(1))
  write = catalog.plan_write(3, [])
  expect catalog.apply(:delete(1)) fails BadChange {}
  expect catalog.apply(:write(Write { ..write, id: 1 })) fails BadChange {}
  expect catalog.apply(:write(Write { ..write, id: 4 })) fails BadChange {}
  expect catalog.apply(:write(Write {
    ..write,
    cell: Cell { page: 0, slot: 1 },
  })) fails BadChange {}

  expect catalog.apply(:tune(Tuning { allowed: 1, sizes: [17] })) fails BadChange {}
}
