// What the journal's frames hold.
import bytes { Bytes }
import ./catalog { Catalog, Change, Tuning, is_settled, keeps_record }
import ./damage { Damage }
import ./directory { Cell, Directory, Entry, Id, nobody }
import ./sizes { CellSize, PageSize }

// Changes that happen together or not at all.
data Commit { changes: List<Change> }
Commit is Bytes { is_saved = true }

// The directory is saved by columns, which take about 12 bytes for each identifier.
data Snapshot {
  page_size: PageSize,
  tuning: Tuning,
  cell_sizes: List<u16>,  // for each page, or 0 if it's free
  is_live: List<Bool>,    // for each identifier, from 1 up
  pages: List<u32>,       // this and the rest have an item for each live record
  slots: List<u16>,
  lengths: List<u16>,
  checksums: List<u32>,
}

Snapshot is Bytes { is_saved = true }

pub fn encode_commit(take changes: List<Change>) -> List<u8> { bytes.encode(Commit { changes }) }

pub fn replay_commit(edit catalog: Catalog, payload: [u8]) fails Damage {
  // A record whose value isn't in the journal is where it was.
  claim if succeeds { has_moved_only_unwritten(old catalog, catalog) }

  commit = bytes.try_decode<Commit>(payload) else fail Damage.bad_commit
  for change in take commit.changes {
    catalog.apply(change) catch _ { fail Damage.bad_commit }
  }
}

pub spec fn has_moved_only_unwritten(before: Catalog, after: Catalog) -> Bool {
  after.directory.page_size == before.directory.page_size and every id: Id {
    after.unwritten.has(id) or after.directory.get(id) is none or keeps_record(before, after, id)
  }
}

pub fn encode_snapshot(catalog: Catalog) -> List<u8> {
  proved require is_settled(catalog)
  claim bytes.try_decode<Snapshot>(result) is some(snapshot) and describes(snapshot, catalog)

  bytes.encode(snapshot_of(catalog))
}

spec fn describes(snapshot: Snapshot, catalog: Catalog) -> Bool {
  snapshot.tuning == catalog.tuning and lists(snapshot, catalog.directory)
}

// The snapshot has each identifier's entry, and the cell size of each record's page.
spec fn lists(snapshot: Snapshot, directory: Directory) -> Bool {
  snapshot.page_size == directory.page_size
    and snapshot.cell_sizes.size == directory.pages.size
    and snapshot.is_live.size + 1 == directory.entries.size
    and every id in 1..directory.entries.size { lists_record(snapshot, directory, id) }
}

spec fn lists_record(snapshot: Snapshot, directory: Directory, id: Int) -> Bool {
  if not (1 <= id <= snapshot.is_live.size and id < directory.entries.size) { return false }
  entry = directory.entries[id] else return not snapshot.is_live[id - 1]
  at = live_before(snapshot.is_live, id - 1)
  snapshot.is_live[id - 1]
    and snapshot.pages.get(at) == entry.cell.page
    and snapshot.slots.get(at) == entry.cell.slot
    and snapshot.lengths.get(at) == entry.length
    and snapshot.checksums.get(at) == entry.checksum
    and snapshot.cell_sizes.get(entry.cell.page) is some(size)
    and size == directory.pages[entry.cell.page].cell_size
}

spec fn live_before(is_live: [Bool], end: Int) -> Int {
  if 0 <= end <= is_live.size { is_live[..end].count(live => live) } else { 0 }
}

fn snapshot_of(catalog: Catalog) -> Snapshot {
  claim describes(result, catalog)

  directory = catalog.directory
  is_live = directory.entries[1..].map(found => found is not none)
  var pages = List<u32>(), slots = List<u16>(), lengths = List<u16>(), checksums = List<u32>()
  for done, found in directory.entries[1..] {
    invariant pages.size == live_before(is_live, done)
    invariant slots.size == pages.size
      and lengths.size == pages.size
      and checksums.size == pages.size
    invariant every id in 1..done + 1 {
      if directory.entries[id] is some(entry) {
        at = live_before(is_live, id - 1)
        0 <= at < pages.size
          and pages[at] == entry.cell.page
          and slots[at] == entry.cell.slot
          and lengths[at] == entry.length
          and checksums[at] == entry.checksum
      }
    }

    entry = found else continue
    pages.push(entry.cell.page)
    slots.push(entry.cell.slot)
    lengths.push(entry.length)
    checksums.push(entry.checksum)
  }

  Snapshot {
    page_size: directory.page_size,
    tuning: catalog.tuning,
    cell_sizes: directory.pages.map(page => u16(page.cell_size)),
    is_live,
    pages,
    slots,
    lengths,
    checksums,
  }
}

pub fn decode_snapshot(payload: [u8]) -> Catalog fails Damage {
  claim if succeeds {
    bytes.try_decode<Snapshot>(payload) is some(snapshot) and describes(snapshot, result)
  }

  claim if succeeds { result.unwritten.is_empty() }
  claim if bytes.try_decode<Snapshot>(payload) is some(snapshot) {
    every saved: Catalog {
      if describes(snapshot, saved) { succeeds }
    }
  }

  snapshot = bytes.try_decode<Snapshot>(payload) else fail Damage.bad_snapshot
  directory = rebuild_directory(snapshot) else fail Damage.bad_snapshot
  if snapshot.tuning.sizes.any(size => size > snapshot.page_size) { fail Damage.bad_snapshot }
  Catalog.new(directory, snapshot.tuning)
}

fn rebuild_directory(snapshot: Snapshot) -> Directory? {
  claim if result is some(directory) { lists(snapshot, directory) }
  claim every saved: Directory {
    if lists(snapshot, saved) { result is not none }
  }

  if snapshot.is_live.size > u32.max_value() { return none }
  var directory = Directory.new(snapshot.page_size, snapshot.cell_sizes.size), at = 0
  for done, is_live in snapshot.is_live {
    invariant at == live_before(snapshot.is_live, done) and directory.entries.size == done + 1
    invariant directory.pages.size == snapshot.cell_sizes.size
    invariant every id in 1..done + 1 { lists_record(snapshot, directory, id) }

    id = directory.issue_id()
    if not is_live { continue }
    cell = Cell { page: try snapshot.pages.get(at), slot: try snapshot.slots.get(at) }
    entry = Entry {
      cell,
      length: try snapshot.lengths.get(at),
      checksum: try snapshot.checksums.get(at),
    }

    cell_size = try CellSize.of(try snapshot.cell_sizes.get(cell.page))
    prove every saved: Directory {
      if lists(snapshot, saved) {
        entry.length <= cell_size and directory.is_vacant(cell, cell_size)
      }
    } by {
      has_room_for_next(snapshot, saved, directory, id)
    }

    directory.place(id, entry, cell_size) catch _ { return none }
    at += 1
  }

  directory
}

// A record's cell is still free when its turn comes, since no earlier record had it.
proof fn has_room_for_next(snapshot: Snapshot, saved: Directory, loaded: Directory, id: Id) {
  require lists(snapshot, saved) and id < saved.entries.size
  require loaded.page_size == saved.page_size and loaded.pages.size == saved.pages.size
  require loaded.entries.size == id + 1 and loaded.entries[id] is none
  require every earlier in 1..Int(id) { lists_record(snapshot, loaded, earlier) }
  claim if saved.entries[id] is some(entry) {
    size = saved.pages[entry.cell.page].cell_size
    1 <= size <= saved.page_size and loaded.is_vacant(entry.cell, size)
  }

  entry = saved.entries[id] else return
  page = loaded.pages[entry.cell.page]
  prove every owner in page.owners {
    if owner != nobody {
      1 <= owner < id
        and lists_record(snapshot, loaded, owner)
        and lists_record(snapshot, saved, owner)
        and loaded.entries[owner] == saved.entries[owner]
        and page.cell_size == saved.pages[entry.cell.page].cell_size
    }
  }
}

// A snapshot is never taken for damage, and gives back the catalog that was saved: the tuning, the
// number of pages, and each identifier's entry and place in the file.
pub proof fn snapshot_reads_back(saved: Catalog) {
  require is_settled(saved)
  claim if encode_snapshot(saved) returns payload { not (decode_snapshot(payload) fails _) }
  claim if decode_snapshot(encode_snapshot(saved)) returns loaded {
    loaded.tuning == saved.tuning
      and loaded.directory.page_size == saved.directory.page_size
      and loaded.directory.pages.size == saved.directory.pages.size
      and loaded.directory.entries == saved.directory.entries
      and every id: Id { keeps_record(saved, loaded, id) }
  }
}
