// All that the engine keeps in memory, and the changes that can be made to it. A change is applied
// by the same function when it's first made and when the journal is replayed.
import crc
import ./directory { Cell, Directory, Entry, Id, NextId }
import ./sizes { AllowedSizes, CellSize, cell_size_for, holds, is_tightest }
import ./space { Space }

pub data Tuning { allowed: AllowedSizes, sizes: List<CellSize> }

// Stores a new record, replaces a value or moves it. It has the value even for a move, so that a
// replay never needs the old cell, which may have been written over.
pub data Write { id: Id, cell: Cell, cell_size: CellSize, value: List<u8> }

pub type Change = write(Write) | delete(Id) | tune(Tuning)

// `unwritten` has the values that are in the journal, but not yet in their cells.
pub type Catalog {
  pub readonly directory: Directory,
  pub readonly space: Space,
  pub readonly tuning: Tuning,
  pub readonly unwritten: Map<Id, List<u8>>,
}
  claim fits_page(@tuning, @directory.page_size)

  // A value that waits for its cell is the one that its record's entry describes.
  claim every id, value in @unwritten {
    @directory.get(id) is some(entry)
      and entry.length == value.size
      and entry.checksum == checksum(value)
  }

pub spec fn fits_page(tuning: Tuning, page_size: Int) -> Bool {
  every size in tuning.sizes { size <= page_size }
}

// A request that can't be met, and has changed nothing.
pub type Refusal = no_record(Id) | too_long(limit: Size) | out_of_ids

pub Refusal is Shown {
  fn text(self) -> LogLine {
    match self {
      :no_record(id) => "there's no record {id}"
      :too_long(limit) => "the value is longer than a page, which has {limit} bytes"
      :out_of_ids => "every identifier has been used"
    }
  }
}

// A change that doesn't fit the catalog. Only a damaged journal or a bug has one.
pub data BadChange {}

pub fn Catalog.new(take directory: Directory, take tuning: Tuning) -> Catalog {
  proved require fits_page(tuning, directory.page_size)

  space = Space.of(directory)
  Catalog { directory, space, tuning, unwritten: Map() }
}

pub fn checksum(value: [u8]) -> u32 { crc.crc32c(0, value) }

pub fn Catalog.entry(self, id: Id) -> Entry { @directory.get(id) else fail Refusal.no_record(id) }

pub fn Catalog.next_id(self) -> Id {
  claim if succeeds { result == @directory.entries.size }

  Id.of(@directory.entries.size) else fail Refusal.out_of_ids
}

pub fn Catalog.skip_to(edit self, next: NextId) { @directory.skip_to(next) }

pub fn Catalog.cell_size_for(self, length: Size) -> CellSize {
  claim if holds(@tuning.sizes, length) { is_tightest(@tuning.sizes, length, result) }

  cell_size_for(@tuning.sizes, length, @directory.page_size)
}

// Picks a cell for a value.
pub fn Catalog.plan_write(self, id: Id, take value: List<u8>) -> Write {
  claim succeeds == (old value.size <= @directory.page_size)
  claim if succeeds { result.id == id and result.value == old value }
  claim if succeeds { result.cell_size == @cell_size_for(result.value.size) }

  if value.size > @directory.page_size { fail Refusal.too_long(@directory.page_size) }
  cell_size = @cell_size_for(value.size)
  Write { id, cell: @space.cell_for(@directory, cell_size), cell_size, value }
}

pub fn Catalog.apply(edit self, take change: Change) fails BadChange {
  // An identifier stays used, and a deleted record stays deleted.
  claim @directory.entries.size >= old @directory.entries.size
  claim every id, found in old @directory.entries {
    found is not none or @directory.entries[id] is none
  }

  // Only the record that the change names is touched.
  claim keeps_others(old self, self, old change)

  // A change is made if it fits, and only then.
  claim succeeds == fits(old self, old change)
  claim if succeeds { has_made(self, old change) }
  claim if succeeds {
    @directory.entries.size
      == old @directory.entries.size
        + if names(old change, old @directory.entries.size) { 1 } else { 0 }
  }

  match take change {
    :write(write) => @write(write)
    :delete(id) => @delete(id)
    :tune(tuning) => {
      if tuning.sizes.any(size => size > @directory.page_size) { fail BadChange {} }
      @tuning = tuning
    }
  }
}

pub spec fn names(change: Change, id: Int) -> Bool {
  match change {
    :write(write) => write.id == id
    :delete(deleted) => deleted == id
    :tune(_) => false
  }
}

// A write needs a record that exists or is the next one, and a free cell that holds its value.
pub spec fn fits(catalog: Catalog, change: Change) -> Bool {
  directory = catalog.directory
  match change {
    :write(write) => {
      (directory.get(write.id) is not none or write.id == directory.entries.size)
        and write.value.size <= write.cell_size
        and directory.is_vacant(write.cell, write.cell_size)
    }
    :delete(id) => directory.get(id) is not none
    :tune(tuning) => fits_page(tuning, directory.page_size)
  }
}

pub spec fn has_made(catalog: Catalog, change: Change) -> Bool {
  match change {
    :write(write) => {
      catalog.unwritten.get(write.id) == write.value
        and catalog.directory.get(write.id) is some(entry)
        and entry.cell == write.cell
        and catalog.directory.pages[entry.cell.page].cell_size == write.cell_size
    }
    :delete(id) => catalog.directory.get(id) is none and not catalog.unwritten.has(id)
    :tune(tuning) => catalog.tuning == tuning
  }
}

// The record's cell has the smallest chosen size that holds its value, if any does.
pub spec fn is_snug(catalog: Catalog, id: Id) -> Bool {
  if catalog.directory.get(id) is some(entry) and holds(catalog.tuning.sizes, entry.length) {
    size = catalog.directory.pages[entry.cell.page].cell_size
    is_tightest(catalog.tuning.sizes, entry.length, size)
  } else {
    true
  }
}

// Every other record has the value and the bytes of the file that it had. Only a tuning changes
// the sizes.
pub spec fn keeps_others(before: Catalog, after: Catalog, change: Change) -> Bool {
  (change is :tune(_) or after.tuning == before.tuning)
    and after.directory.page_size == before.directory.page_size
    and every id: Id { names(change, id) or keeps_record(before, after, id) }
}

pub spec fn keeps_record(before: Catalog, after: Catalog, id: Id) -> Bool {
  after.unwritten.get(id) == before.unwritten.get(id)
    and after.directory.get(id) == before.directory.get(id)
    and if before.directory.get(id) is some(entry) {
      after.directory.pages[entry.cell.page].cell_size
        == before.directory.pages[entry.cell.page].cell_size
    }
}

fn Catalog.write(edit self, take write: Write) fails BadChange {
  Write { id, cell, cell_size, value } = take write
  before = @directory.get(id)
  if before is none {
    if id != @directory.entries.size { fail BadChange {} }
    _ = @directory.issue_id()
  }

  length = u16.of(value.size) else fail BadChange {}
  @directory.place(id, Entry { cell, length, checksum: checksum(value) }, cell_size) catch _ {
    fail BadChange {}
  }

  @space.update(cell.page, @directory.pages[cell.page])
  if before is some(left) {
    @space.update(left.cell.page, @directory.pages[left.cell.page])
  }

  @unwritten[id] = value
}

fn Catalog.delete(edit self, id: Id) fails BadChange {
  left = @directory.get(id) else fail BadChange {}
  _ = @directory.remove(id)
  @space.update(left.cell.page, @directory.pages[left.cell.page])
  _ = @unwritten.swap_remove(id)
}

// Whether a snapshot would hold all of it, since one has no values and no free pages at the end.
pub spec fn is_settled(catalog: Catalog) -> Bool {
  catalog.unwritten.is_empty() and catalog.directory.pages.size == catalog.directory.page_count()
}

// Drops what a snapshot leaves out, so that later commits are planned on the catalog that they'll
// be replayed on. Call this once every value is safely in its cell.
pub fn Catalog.settle(edit self) {
  claim is_settled(self) and @tuning == old @tuning
  claim @directory.entries == old @directory.entries
  claim @directory.page_size == old @directory.page_size
  claim @directory.pages == (old @directory.pages)[..(old @directory).page_count()]

  @unwritten = Map()
  @directory.trim()
  @space.truncate(@directory.pages.size)
}
