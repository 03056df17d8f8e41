// Finds free cells, and pages whose records could use them. It only proposes, and the directory has
// the last word.
//
// A value always goes to the lowest page that has room for it, so the end of the file drains.
import sorted { SortedSet }
import ./directory { Cell, Directory, Page }
import ./sizes { CellSize, max_page_size }

// Free pages are listed under this size, since they have no cells.
const any_size = 0

data Listing { size: Size = any_size, has_room: Bool = false }

// The sets have the cell size and number of each page that isn't full, and of each that isn't free.
// `listed` says how each page is in them.
pub type Space {
  with_room: SortedSet<(Size, Size)>,
  in_use: SortedSet<(Size, Size)>,
  listed: List<Listing>,
}

pub fn Space.of(directory: Directory) -> Space {
  var space = Space { with_room: SortedSet.new(), in_use: SortedSet.new(), listed: [] }
  for number, page in directory.pages { space.update(number, page) }
  space
}

// Call this for each page that has gained or lost a record.
pub fn Space.update(edit self, number: Size, page: Page) {
  @listed.grow_to(number + 1, Listing {})
  if page.is_free() {
    @relist(number, Listing { has_room: true })
  } else {
    @relist(number, Listing { size: page.cell_size, has_room: page.used < page.owners.size })
  }
}

// Call this when the directory has dropped its pages from this number on.
pub fn Space.truncate(edit self, page_count: Size) {
  for number in page_count..@listed.size { @relist(number, Listing {}) }
  @listed.truncate(page_count)
}

fn Space.relist(edit self, number: Size, now: Listing) {
  before = replace(edit @listed[number], now)
  if now == before { return }
  if before.has_room { _ = @with_room.remove((before.size, number)) }
  if now.has_room { _ = @with_room.add((now.size, number)) }
  if now.size == before.size { return }
  if before.size != any_size { _ = @in_use.remove((before.size, number)) }
  if now.size != any_size { _ = @in_use.add((now.size, number)) }
}

// The lowest page that can take a cell of this size. It may be a new one at the end.
pub fn Space.page_for(self, size: CellSize) -> Size {
  min(@lowest(size) else @listed.size, @lowest(any_size) else @listed.size)
}

pub fn Space.cell_for(self, directory: Directory, size: CellSize) -> Cell {
  number = @page_for(size)
  slot = if directory.pages.get(number) is some(page) and not page.is_free() {
    page.free_slot() else panic("a page that's listed as having room is full")
  } else {
    0
  }

  Cell { page: u32(number), slot: u16(slot) }
}

// A page whose records have room lower down, or none if no page's have. Gaps among cells of one
// size come first, since closing them frees the pages that the end of the file can then move into.
pub fn Space.page_to_pack(self) -> Size? {
  highest = @highest_pages()
  above_gaps = highest.filter(((size, number)) => @has_room_below(size, number))
  if above_gaps.max_by(page => page.1) is some((_, number)) { return number }
  (_, last) = try highest.max_by(page => page.1)
  if @has_room_below(any_size, last) { last } else { none }
}

// The pages up to the last one that has a record.
pub fn Space.page_count(self) -> Size { @highest_pages().map(page => page.1 + 1).max() else 0 }

// Each cell size that's in use, and the number of its highest page.
fn Space.highest_pages(self) -> List<(Size, Size)> {
  var highest = List<(Size, Size)>(), limit: Size = max_page_size + 1
  while @in_use.iter().less_than((limit, 0)).descending().first() is some((size, number)) {
    highest.push((size, number))
    limit = size
  }

  highest
}

fn Space.has_room_below(self, size: Size, number: Size) -> Bool {
  @lowest(size) is some(lowest) and lowest < number
}

fn Space.lowest(self, size: Size) -> Size? {
  for (listed_size, number) in @with_room.iter().at_least((size, 0)) {
    return if listed_size == size { number } else { none }
  }

  none
}
