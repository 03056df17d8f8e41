// The file of pages, which holds nothing but cells. Only a checkpoint writes it, and only with
// values that the journal has too, so a write that's cut off is simply made again by the next one.
import io
import ./damage { Damage }
import ./directory { Directory, Id }

// Neighboring cells are written together, up to about this many bytes.
const run_size = 1 << 18

// `durable_size` is how much of the file is known to be on the disk. The rest may be anything.
pub type PageFile { file: io.File, durable_size: Size }

fn size_for(directory: Directory) -> Size { directory.page_count() * directory.page_size }

// `size` is what the journal's snapshot says that the file has.
pub fn PageFile.new(take file: io.File, size: Size) -> PageFile {
  if file.size() < size { fail Damage.pages_cut_short }
  PageFile { file, durable_size: size }
}

pub fn PageFile.read(self, offset: Int, length: Size) -> List<u8> {
  @file.read_exact(offset, length) else fail Damage.pages_cut_short
}

// Puts these values in their cells, and waits until they're on the disk.
pub fn PageFile.write(edit self, directory: Directory, values: Map<Id, List<u8>>) {
  claim if succeeds { io.File.sync returned _ }
  claim if succeeds {
    after io.File.write_at(_, _, _) returned _ { io.File.sync returned _ }
  }

  size = max(@durable_size, size_for(directory))
  @grow_to(size)
  @write_cells(directory, values)
  @file.sync()
  @durable_size = size
}

// A block that was first written just before a failed sync may never be saved, even if it's written
// again. So we cut off what an earlier try left, and leave no holes for a later one to fill.
fn PageFile.grow_to(self, size: Size) {
  @file.resize(@durable_size)
  zeros = List.filled(min(size - @durable_size, run_size), u8(0))
  for at in @durable_size..size by run_size {
    @file.write_at(at, zeros[..min(size - at, run_size)])
  }
}

fn PageFile.write_cells(self, directory: Directory, values: Map<Id, List<u8>>) {
  var cells = values.map((id, _) => {
    entry = directory.entry_of(id)
    (directory.offset(entry.cell), directory.pages[entry.cell.page].cell_size, id)
  })

  cells.sort_by_int(cell => cell.0)
  var run = List<u8>(), start = 0
  for (offset, cell_size, id) in cells {
    if offset != start + run.size or run.size >= run_size {
      @file.write_at(start, run)
      run.clear()
      start = offset
    }

    value = values.get(id) else panic("the identifiers came from this map")
    run.extend(value)
    run.grow_by(cell_size - value.size, 0)
  }

  @file.write_at(start, run)
}

pub fn PageFile.can_shrink(self, directory: Directory) -> Bool {
  @file.size() > size_for(directory)
}

// Gives back the free pages at the end. Call it only once no snapshot can refer to them.
pub fn PageFile.shrink(edit self, directory: Directory) {
  @durable_size = size_for(directory)
  @file.resize(@durable_size)
}
