// Which record has which cell. It's kept in both directions, and nothing but `place` and `remove`
// can change either, so a wrong choice of cell anywhere else is refused here.
import ./sizes { CellSize, PageSize }

pub type Id = u32 where it >= 1, "must be from 1 to 4294967295"

// The identifier that the next record gets. It's one past the last if they've all been used.
pub type NextId = Int where 1 <= it <= 1 << 32

pub data Cell { page: u32, slot: u16 }

// Where a record's value is, how long it is, and its CRC-32C.
pub data Entry { cell: Cell, length: u16, checksum: u32 }

pub const nobody: u32 = 0

// A page that has no records has no cells, and can be cut to any size again.
pub type Page {
  pub readonly cell_size: Size = 0,
  pub readonly owners: List<u32> = [],
  pub readonly used: Size = 0,
  full_below: Size = 0,  // where a search for a free cell starts
}
  claim @used == @owners.count(owner => owner != nobody)
  claim @full_below <= @owners.size and every slot in 0..@full_below { @owners[slot] != nobody }

// `entries` has an item for each identifier that was ever issued, after one for `nobody`.
pub type Directory {
  pub readonly page_size: PageSize,
  pub readonly entries: List<Entry?>,
  pub readonly pages: List<Page>,
}
  claim 1 <= @entries.size <= 1 << 32 and @entries[0] is none
  claim every page in @pages { page.owners.size * page.cell_size <= @page_size }

  // A page that's in use has as many cells as fit.
  claim every page in @pages {
    page.used == 0
      or (1 <= page.cell_size <= @page_size and page.owners.size == @page_size / page.cell_size)
  }

  // Each record's cell names it as the owner, so no cell has two.
  claim every id, found in @entries {
    if found is some(entry) {
      entry.cell.page < @pages.size
        and entry.cell.slot < @pages[entry.cell.page].owners.size
        and @pages[entry.cell.page].owners[entry.cell.slot] == id
        and entry.length <= @pages[entry.cell.page].cell_size
    }
  }

  // Each cell that's in use is its owner's current one, so none is leaked.
  claim every number, page in @pages {
    every slot, owner in page.owners {
      owner == nobody
        or (owner < @entries.size
          and @entries[owner] is some(entry)
          and entry.cell.page == number
          and entry.cell.slot == slot)
    }
  }

pub data BadPlace {}

pub fn Page.is_free(self) -> Bool { @used == 0 }

pub fn Page.records(self) -> List<Id> { @owners.filter_map(owner => Id.of(owner)) }

pub fn Page.free_slot(self) -> Size? {
  claim if result is some(slot) {
    slot < @owners.size and @owners[slot] == nobody
  } else {
    not @owners.has(nobody)
  }

  @full_below + (try @owners[@full_below..].find(nobody))
}

fn Page.occupy(edit self, slot: Size, id: Id) {
  proved require slot < @owners.size and @owners[slot] == nobody
  claim @owners == (old @owners).with_item_at(slot, id) and @cell_size == old @cell_size

  @owners[slot] = id
  @used += 1
  while @full_below < @owners.size and @owners[@full_below] != nobody { @full_below += 1 }
}

fn Page.vacate(edit self, slot: Size) {
  proved require slot < @owners.size and @owners[slot] != nobody
  claim (@owners == (old @owners).with_item_at(slot, nobody) and @cell_size == old @cell_size)
    or (@owners.size == 0
      and every other, owner in old @owners { other == slot or owner == nobody })

  @owners[slot] = nobody
  @used -= 1
  @full_below = min(@full_below, slot)
  if @used == 0 { self = Page {} }
}

// Starts with no records, and this many free pages.
pub fn Directory.new(page_size: PageSize, page_count: Size) -> Directory {
  Directory { page_size, entries: [none], pages: List.filled(page_count, Page {}) }
}

pub fn Directory.get(self, id: Id) -> Entry? { try @entries.get(id) }

// The entry of a record that's known to exist, such as one that a page lists.
pub fn Directory.entry_of(self, id: Id) -> Entry { @get(id) else panic("the record exists") }

// The position of a cell's first byte in the file of pages.
pub fn Directory.offset(self, cell: Cell) -> Int {
  Int(cell.page) * @page_size + Int(cell.slot) * @pages[cell.page].cell_size
}

// Where a record's cell starts and ends in the file of pages, or 0 if there's no such record.
pub spec fn start_of(directory: Directory, id: Id) -> Int {
  entry = directory.get(id) else return 0
  entry.cell.page * directory.page_size
    + entry.cell.slot * directory.pages[entry.cell.page].cell_size
}

pub spec fn end_of(directory: Directory, id: Id) -> Int {
  entry = directory.get(id) else return 0
  start_of(directory, id) + directory.pages[entry.cell.page].cell_size
}

// The pages up to the last one that has a record.
pub fn Directory.page_count(self) -> Size {
  claim every found in @entries {
    if found is some(entry) { entry.cell.page < result }
  }

  (@pages.find_last_where(page => not page.is_free()) else -1) + 1
}

// Forgets the free pages at the end.
pub fn Directory.trim(edit self) {
  claim @entries == old @entries and @page_size == old @page_size
  claim @pages == (old @pages)[..(old self).page_count()] and @pages.size == @page_count()

  @pages.truncate(@page_count())
}

pub fn Directory.issue_id(edit self) -> Id {
  require @entries.size <= u32.max_value()

  // It's above every earlier one, even if that record was deleted.
  claim result == old @entries.size and @entries == old @entries + [none]

  id = u32(@entries.size)
  @entries.push(none)
  id
}

// Uses up the identifiers below `next`, as if their records had been deleted.
pub fn Directory.skip_to(edit self, next: NextId) {
  require @entries.size <= next
  claim @entries.size == next and @pages == old @pages and @page_size == old @page_size
  claim every id: Id { @get(id) == (old self).get(id) }

  @entries.grow_to(next, none)
}

// Whether this is a free cell of that size, in a page that exists or is the next one.
pub fn Directory.is_vacant(self, cell: Cell, cell_size: CellSize) -> Bool {
  if cell.page < @pages.size and not @pages[cell.page].is_free() {
    page = @pages[cell.page]
    page.cell_size == cell_size and page.owners.get(cell.slot) == nobody
  } else {
    cell.page <= @pages.size and cell.slot < @page_size / cell_size
  }
}

// Gives a record a cell, and frees the one that it had.
pub fn Directory.place(edit self, id: Id, entry: Entry, cell_size: CellSize) fails BadPlace {
  claim succeeds
    == (id < old @entries.size
      and entry.length <= cell_size
      and (old self).is_vacant(entry.cell, cell_size))
  claim if succeeds {
    @entries == (old @entries).with_item_at(id, entry)
  } else {
    identical(self, old self)
  }

  claim if succeeds { @pages[entry.cell.page].cell_size == cell_size }
  claim if succeeds { @pages.size == max(old @pages.size, entry.cell.page + 1) }
  claim others_stay_put(old self, self, id)

  cell = entry.cell
  if id >= @entries.size or entry.length > cell_size or not @is_vacant(cell, cell_size) {
    fail BadPlace {}
  }

  if cell.page == @pages.size { @pages.push(Page {}) }
  if @pages[cell.page].is_free() {
    @pages[cell.page] = Page { cell_size, owners: List.filled(@page_size / cell_size, nobody) }
  }

  @pages[cell.page].occupy(cell.slot, id)
  if @entries[id] is some(before) { @pages[before.cell.page].vacate(before.cell.slot) }
  @entries[id] = entry
}

// Returns false if there's no such record.
pub fn Directory.remove(edit self, id: Id) -> Bool {
  claim result == ((old self).get(id) is not none)
  claim @entries == if result { (old @entries).with_item_at(id, none) } else { old @entries }
  claim others_stay_put(old self, self, id)

  entry = @get(id) else return false
  @pages[entry.cell.page].vacate(entry.cell.slot)
  @entries[id] = none
  true
}

// No page is cut anew under another record, so each one's bytes are where they were.
pub spec fn others_stay_put(before: Directory, after: Directory, changed: Id) -> Bool {
  after.page_size == before.page_size
    and after.pages.size >= before.pages.size
    and every id, found in before.entries {
      if id != changed and found is some(entry) {
        after.pages[entry.cell.page].cell_size == before.pages[entry.cell.page].cell_size
      }
    }
}

// Two records' cells have no byte of the file in common, and each value fits in its cell.
pub proof fn cells_never_overlap(directory: Directory, a: Id, b: Id) {
  claim if a != b and directory.get(a) is some(first) and directory.get(b) is some(second) {
    first.length <= directory.pages[first.cell.page].cell_size
      and (ends_before(directory, first.cell, second.cell)
        or ends_before(directory, second.cell, first.cell))
  }
}

pub spec fn ends_before(directory: Directory, first: Cell, second: Cell) -> Bool {
  first.page < directory.pages.size
    and second.page < directory.pages.size
    and directory.offset(first) + directory.pages[first.page].cell_size <= directory.offset(second)
}
