// What the journal's frames hold.
import bytes { Bytes }
import ./catalog { Catalog, Change, Tuning, is_settled }
import ./damage { Damage }
import ./directory { Cell, Directory, Entry }
import ./sizes { CellSize, PageSize }

// Changes that happen together or not at all.
data Commit { changes: List<Change> }
Commit is Bytes { is_saved = true }

// The directory is saved by columns, which take about 12 bytes for each identifier.
data Snapshot {
  page_size: PageSize,
  tuning: Tuning,
  cell_sizes: List<u16>,  // for each page, or 0 if it's free
  is_live: List<Bool>,    // for each identifier, from 1 up
  pages: List<u32>,       // this and the rest have an item for each live record
  slots: List<u16>,
  lengths: List<u16>,
  checksums: List<u32>,
}

Snapshot is Bytes { is_saved = true }

pub fn encode_commit(take changes: List<Change>) -> List<u8> { bytes.encode(Commit { changes }) }

pub fn replay_commit(edit catalog: Catalog, payload: [u8]) fails Damage {
  commit = bytes.try_decode<Commit>(payload) else fail Damage.bad_commit
  for change in take commit.changes {
    catalog.apply(change) catch _ { fail Damage.bad_commit }
  }
}

pub fn encode_snapshot(catalog: Catalog) -> List<u8> {
  proved require is_settled(catalog)

  directory = catalog.directory
  var snapshot = Snapshot {
    page_size: directory.page_size,
    tuning: catalog.tuning,
    cell_sizes: directory.pages.map(page => u16(page.cell_size)),
    is_live: directory.entries[1..].map(found => found is not none),
    pages: [],
    slots: [],
    lengths: [],
    checksums: [],
  }

  for found in directory.entries {
    entry = found else continue
    snapshot.pages.push(entry.cell.page)
    snapshot.slots.push(entry.cell.slot)
    snapshot.lengths.push(entry.length)
    snapshot.checksums.push(entry.checksum)
  }

  bytes.encode(snapshot)
}

pub fn decode_snapshot(payload: [u8]) -> Catalog fails Damage {
  snapshot = bytes.try_decode<Snapshot>(payload) else fail Damage.bad_snapshot
  directory = rebuild_directory(snapshot) else fail Damage.bad_snapshot
  if snapshot.tuning.sizes.any(size => size > snapshot.page_size) { fail Damage.bad_snapshot }
  Catalog.new(directory, snapshot.tuning)
}

fn rebuild_directory(snapshot: Snapshot) -> Directory? {
  if snapshot.is_live.size > u32.max_value() { return none }
  var directory = Directory.new(snapshot.page_size, snapshot.cell_sizes.size), at = 0
  for is_live in snapshot.is_live {
    id = directory.issue_id()
    if not is_live { continue }
    cell = Cell { page: try snapshot.pages.get(at), slot: try snapshot.slots.get(at) }
    entry = Entry {
      cell,
      length: try snapshot.lengths.get(at),
      checksum: try snapshot.checksums.get(at),
    }

    cell_size = try CellSize.of(try snapshot.cell_sizes.get(cell.page))
    directory.place(id, entry, cell_size) catch _ { return none }
    at += 1
  }

  directory
}
