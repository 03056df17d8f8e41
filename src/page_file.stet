// The file of pages, which holds nothing but cells. Only a checkpoint writes it, and only with
// values that the journal has too, so a write that's cut off is simply made again by the next one.
import io
import ./damage { Damage }
import ./directory { Directory, Id, cells_never_overlap, end_of, start_of }
import ./file_identity { leads_to }
import ./modes

// Neighboring cells are written together, up to about this many bytes.
const run_size = 1 << 18

// `durable_size` is how much of the file is known to be on the disk. The rest may be anything.
pub type PageFile { file: io.File, pub readonly durable_size: Size }

fn size_for(directory: Directory) -> Size {
  claim every id: Id { end_of(directory, id) <= result }

  directory.page_count() * directory.page_size
}

// `size` is what the journal's snapshot says that the file has.
pub fn PageFile.new(take file: io.File, size: Size) -> PageFile {
  if file.size() < size { fail Damage.pages_cut_short }
  PageFile { file, durable_size: size }
}

pub fn PageFile.is_at(self, path: Path) -> Bool { leads_to(path, @file) }

pub fn PageFile.mode(self) -> Int { modes.of(@file) }

pub fn PageFile.read(self, offset: Int, length: Size) -> List<u8> {
  @file.read_exact(offset, length) else fail Damage.pages_cut_short
}

// Puts these values in their cells, and waits until they're on the disk.
pub fn PageFile.write(edit self, directory: Directory, values: Map<Id, List<u8>>) {
  proved require fit_their_cells(directory, values)
  proved require others_end_by(directory, values, @durable_size)
  claim if succeeds {
    every id, value in values { was_written(start_of(directory, id), value) }
  }

  // Growing the file comes first, and spares the values that are in it already.
  claim before io.File.write_at(_, at, run) {
    is_faithful(directory, values, at, run)
      or (PageFile.write_cells never called and others_end_by(directory, values, at))
  }

  claim before io.File.resize(_, size) {
    io.File.write_at never called and others_end_by(directory, values, size)
  }

  claim @durable_size >= old @durable_size
  claim if succeeds {
    every id: Id { end_of(directory, id) <= @durable_size }
  }

  claim if succeeds { io.File.sync returned _ }
  claim if succeeds {
    after io.File.write_at(_, _, _) returned _ { io.File.sync returned _ }
  }

  size = max(@durable_size, size_for(directory))
  @grow_to(size)
  @write_cells(directory, values)
  @file.sync()
  @durable_size = size
}

// A block that was first written just before a failed sync may never be saved, even if it's written
// again. So we cut off what an earlier try left, and leave no holes for a later one to fill.
fn PageFile.grow_to(self, size: Size) {
  @file.resize(@durable_size)
  zeros = List.filled(min(size - @durable_size, run_size), u8(0))
  for at in @durable_size..size by run_size {
    @file.write_at(at, zeros[..min(size - at, run_size)])
  }
}

fn PageFile.write_cells(self, directory: Directory, values: Map<Id, List<u8>>) {
  proved require fit_their_cells(directory, values)
  claim before io.File.write_at(_, at, run) { is_faithful(directory, values, at, run) }
  claim if succeeds {
    every id, value in values { was_written(start_of(directory, id), value) }
  }

  cells = cells_in_order(directory, values)
  var run = List<u8>(), start = 0
  for done, (offset, cell_size, id) in cells {
    // The run can be written at any time, and each value so far has been written or is in it.
    invariant is_faithful(directory, values, start, run)
    invariant every cell in cells[..done] {
      values.get(cell.2) is some(value)
        and (was_written(cell.0, value) or appears_at(run, value, cell.0 - start))
    }

    if offset != start + run.size or run.size >= run_size {
      @file.write_at(start, run)
      run.clear()
      start = offset
      proof starts_between_cells(directory, values, id)
    }

    value = values.get(id) else panic("the identifiers came from this map")
    spec before = run
    run.extend(value)
    run.grow_by(cell_size - value.size, 0)
    proof stays_faithful(directory, values, start, before, run, id)
  }

  @file.write_at(start, run)
}

// The offset, the size and the owner of each value's cell.
fn cells_in_order(directory: Directory, values: Map<Id, List<u8>>) -> List<(Int, Size, Id)> {
  claim every cell in result {
    values.has(cell.2)
      and cell.0 == start_of(directory, cell.2)
      and cell.0 + cell.1 == end_of(directory, cell.2)
  }

  claim every id, _ in values {
    any cell in result { cell.2 == id }
  }

  var cells = values.map((id, _) => {
    entry = directory.entry_of(id)
    (directory.offset(entry.cell), directory.pages[entry.cell.page].cell_size, id)
  })

  cells.sort_by_int(cell => cell.0)
  cells
}

pub fn PageFile.size(self) -> Size { @file.size() }

// Gives back the free pages at the end. Call it only once no snapshot can refer to them.
pub fn PageFile.shrink(edit self, directory: Directory) {
  claim every id: Id { end_of(directory, id) <= @durable_size }
  claim before io.File.resize(_, size) {
    every id: Id { end_of(directory, id) <= size }
  }

  @durable_size = size_for(directory)
  @file.resize(@durable_size)
}

// Each value is a record's, and has the length that the directory gives it.
pub spec fn fit_their_cells(directory: Directory, values: Map<Id, List<u8>>) -> Bool {
  every id, value in values {
    directory.get(id) is some(entry) and entry.length == value.size
  }
}

// Every record that isn't among `values` has its cell in the first `size` bytes.
pub spec fn others_end_by(directory: Directory, values: Map<Id, List<u8>>, size: Int) -> Bool {
  every id: Id { values.has(id) or end_of(directory, id) <= size }
}

// Writing `run` at `at` gives each cell that it touches its own record's value.
pub spec fn is_faithful(
  directory: Directory,
  values: Map<Id, List<u8>>,
  at: Int,
  run: [u8],
) -> Bool {
  every id: Id {
    directory.get(id) is none
      or end_of(directory, id) <= at
      or at + run.size <= start_of(directory, id)
      or (values.get(id) is some(value) and appears_at(run, value, start_of(directory, id) - at))
  }
}

pub spec fn was_written(offset: Int, value: [u8]) -> Bool {
  any io.File.write_at(_, at, run) returned _ { appears_at(run, value, offset - at) }
}

proof fn starts_between_cells(directory: Directory, values: Map<Id, List<u8>>, id: Id) {
  require directory.get(id) is not none
  claim is_faithful(directory, values, start_of(directory, id), [])
}

proof fn stays_faithful(
  directory: Directory,
  values: Map<Id, List<u8>>,
  at: Int,
  run: [u8],
  longer: [u8],
  id: Id,
) {
  require directory.get(id) is not none and is_faithful(directory, values, at, run)
  require at + run.size == start_of(directory, id) and at + longer.size == end_of(directory, id)
  require run.is_prefix_of(longer)
  require values.get(id) is some(value) and appears_at(longer, value, run.size)
  claim is_faithful(directory, values, at, longer)

  are_apart(directory, id)
}

proof fn are_apart(directory: Directory, id: Id) {
  require directory.get(id) is not none
  claim every other: Id {
    if directory.get(other) is not none {
      start_of(directory, other) < end_of(directory, other)
        and (other == id
          or end_of(directory, other) <= start_of(directory, id)
          or end_of(directory, id) <= start_of(directory, other))
    }
  } by {
    cells_never_overlap(directory, id, other)
  }
}
