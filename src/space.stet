// Finds free cells. It only proposes them, and the directory has the last word.
//
// A value always goes to the lowest page that has room for it, so the end of the file drains.
import sorted { SortedSet }
import ./directory { Cell, Directory, Page }
import ./sizes { CellSize }

// Free pages are listed under this size, since they have no cells.
const any_size = 0

// `with_room` has the cell size and number of each page that isn't full, and `listed` says under
// which size each page is in there.
pub type Space { with_room: SortedSet<(Size, Size)>, listed: List<Size?> }

pub fn Space.of(directory: Directory) -> Space {
  var space = Space { with_room: SortedSet.new(), listed: [] }
  for number, page in directory.pages { space.update(number, page) }
  space
}

// Call this for each page that has gained or lost a record.
pub fn Space.update(edit self, number: Size, page: Page) {
  size: Size? = if page.is_free() {
    any_size
  } else if page.used < page.owners.size {
    page.cell_size
  } else {
    none
  }

  @listed.grow_to(number + 1, none)
  if size == @listed[number] { return }
  if @listed[number] is some(before) { _ = @with_room.remove((before, number)) }
  if size is some(now) { _ = @with_room.add((now, number)) }
  @listed[number] = size
}

// Call this when the directory has dropped its pages from this number on.
pub fn Space.truncate(edit self, page_count: Size) {
  for number in page_count..@listed.size {
    if @listed[number] is some(size) { _ = @with_room.remove((size, number)) }
  }

  @listed.truncate(page_count)
}

// The lowest page that can take a cell of this size. It may be a new one at the end.
pub fn Space.page_for(self, size: CellSize) -> Size {
  min(@lowest(size) else @listed.size, @lowest(any_size) else @listed.size)
}

pub fn Space.cell_for(self, directory: Directory, size: CellSize) -> Cell {
  number = @page_for(size)
  slot = if directory.pages.get(number) is some(page) and not page.is_free() {
    page.free_slot() else panic("a page that's listed as having room is full")
  } else {
    0
  }

  Cell { page: u32(number), slot: u16(slot) }
}

fn Space.lowest(self, size: Size) -> Size? {
  for (listed_size, number) in @with_room.iter().at_least((size, 0)) {
    return if listed_size == size { number } else { none }
  }

  none
}
