// Decides which records to move, a page at a time.
//
// It first goes up the file, emptying the pages whose records are in cells of the wrong size. Each
// is then free to be cut anew for the records of the next. After that it moves the records of
// the highest pages into any room that's lower, until there's none.
//
// Nothing here is saved. What's left to do follows from the catalog, so after a kill a new sweep
// simply finds it again.
import ./catalog { Catalog, is_snug }
import ./directory { Id }

// No page below `settled` has a record in the wrong size, as long as the sizes stay the same.
pub type Sweep { pub readonly settled: Size = 0 }

pub fn Sweep.new() -> Sweep { Sweep {} }

pub spec fn is_snug_below(catalog: Catalog, page_count: Int) -> Bool {
  every id: Id {
    if catalog.directory.get(id) is some(entry) and entry.cell.page < page_count {
      is_snug(catalog, id)
    }
  }
}

fn has_wrong_size(catalog: Catalog, id: Id) -> Bool {
  entry = catalog.directory.entry_of(id)
  catalog.directory.pages[entry.cell.page].cell_size != catalog.cell_size_for(entry.length)
}

fn has_room_below(catalog: Catalog, id: Id) -> Bool {
  number = catalog.directory.entry_of(id).cell.page
  catalog.space.page_for(catalog.directory.pages[number].cell_size) < number
}

pub fn should_move(catalog: Catalog, id: Id) -> Bool {
  has_wrong_size(catalog, id) or has_room_below(catalog, id)
}

// A page that has a record to move, or none if no page has.
pub fn Sweep.next_page(edit self, catalog: Catalog) -> Size? {
  proved require is_snug_below(catalog, @settled)
  claim is_snug_below(catalog, @settled)
  claim if result is none {
    every id: Id { is_snug(catalog, id) }
  }

  pages = catalog.directory.pages
  while @settled < pages.size {
    invariant is_snug_below(catalog, @settled)

    if pages[@settled].records().any(id => has_wrong_size(catalog, id)) { return @settled }
    @settled += 1
  }

  catalog.space.page_to_pack()
}
