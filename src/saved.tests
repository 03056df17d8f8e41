import ./catalog { BadChange, Write }

type Length = Int where 0 <= it <= 16

fn empty_catalog() -> Catalog {
  Catalog.new(Directory.new(16, 0), Tuning { allowed: 2, sizes: [3, 8] })
}

// Stores a value of each length, and deletes those that aren't to be kept.
fn catalog_and_changes(records: [(Length, Bool)]) -> (Catalog, List<Change>) {
  var catalog = empty_catalog(), changes = List<Change>()
  for (length, _) in records {
    change = Change.write(catalog.plan_write(catalog.next_id(), List.filled(length, u8(length))))
    catalog.apply(change)
    changes.push(change)
  }

  for at, (_, is_kept) in records {
    if is_kept { continue }
    catalog.apply(:delete(u32(at + 1)))
    changes.push(:delete(u32(at + 1)))
  }

  (catalog, changes)
}

fn settled(take catalog: Catalog) -> Catalog {
  catalog.settle()
  catalog
}

fn expect_same(again: Catalog, catalog: Catalog) {
  expect again.directory.entries == catalog.directory.entries and cuts(again) == cuts(catalog)
  expect again.tuning == catalog.tuning and again.unwritten == catalog.unwritten
  expect again.space == catalog.space
}

fn cuts(catalog: Catalog) -> List<(Size, List<u32>)> {
  catalog.directory.pages.map(page => (page.cell_size, copy page.owners))
}

test "a snapshot and a replay each give the catalog back" (records: List<(Length, Bool)>) {
  (catalog, changes) = catalog_and_changes(records)
  var replayed = empty_catalog()
  replay_commit(edit replayed, encode_commit(changes))
  expect_same(replayed, catalog)
  expect_same(decode_snapshot(encode_snapshot(settled(catalog))), settled(catalog))
}

test "after a checkpoint, no write is accepted that its snapshot would refuse" {
  (before, _) = catalog_and_changes([(16, false), (16, true), (16, false), (16, false)])
  var open = settled(before)
  var reopened = decode_snapshot(encode_snapshot(open))
  page: u32 = each(0, 1, 2, 3, 4)
  change = Change.write(Write { id: 5, cell: Cell { page, slot: 0 }, cell_size: 16, value: [] })
  if page is 0 | 2 {
    open.apply(change)
    reopened.apply(change)
  } else {
    expect open.apply(change) fails BadChange {}
    expect reopened.apply(change) fails BadChange {}
  }
}

test "a snapshot that puts two records in a cell is refused" {
  (catalog, _) = catalog_and_changes([(2, true), (2, true)])
  var snapshot =
    bytes.try_decode<Snapshot>(encode_snapshot(settled(catalog))) else panic("it reads back")
  snapshot.slots[1] = 0
  expect decode_snapshot(bytes.encode(snapshot)) fails Damage.bad_snapshot
}

test "no damage makes a reader panic" (position: u16, byte: u8) {
  (catalog, changes) = catalog_and_changes([(2, true), (7, false), (16, true)])
  var snapshot = encode_snapshot(settled(catalog))
  var commit = encode_commit(changes)
  var replayed = empty_catalog()
  snapshot[position % snapshot.size] = byte
  commit[position % commit.size] = byte
  _ = decode_snapshot(snapshot) catch _ {}
  replay_commit(edit replayed, commit) catch _ {}
}
