// Makes a record file from a backup, which it reads twice. The first reading checks all of it and
// counts its lengths, so that the second can put each value straight into a cell of a chosen size.
import io
import ./backup_reader { BackupReader }
import ./backup_text { Header, Record }
import ./catalog { Catalog, Tuning, checksum, is_settled, is_snug }
import ./damage { Damage }
import ./directory { Directory, Id, NextId, start_of }
import ./drafts { publish_drafts, remove_drafts, start_draft_pages }
import ./locks { lock_unused }
import ./modes
import ./page_file { PageFile, others_end_by, was_written }
import ./saved
import ./sizes { AllowedSizes, PageSize }
import ./survey
import ./tuner

// Values go to their cells once they take about this much memory.
const max_held_bytes = 8 << 20
const overhead_per_value = 100

pub type Skip = Int where 0 <= it <= 10_000_000, "must be from 0 to 10000000"

// The backup is sound, but can't be restored with these options.
pub type RestoreRefusal = does_not_fit(Id) | skips_too_far

pub RestoreRefusal is Shown {
  fn text(self) -> LogLine {
    match self {
      :does_not_fit(id) => "the value of record {id} is longer than a page"
      :skips_too_far => "there aren't that many identifiers left to skip"
    }
  }
}

// `found` is the backup's header, and `wanted` is the new file's. `histogram` has the number of
// records of each length, up to a new page's.
data Plan { found: Header, wanted: Header, histogram: List<Size> }
  where histogram.size == wanted.page_size + 1 and found.next <= wanted.next

// Returns the number of records. `page_size` and `allowed` take the place of the backup's, and
// `skip` is added to its next identifier.
pub fn restore(
  folder: Path,
  path: Path,
  page_size: PageSize? = none,
  allowed: AllowedSizes? = none,
  skip: Skip = 0,
) -> Int {
  claim before lock_unused(_) { make_plan returned _ }

  file = io.open(path)
  kind = file.stat().kind
  if kind is not :file {
    fail file.error(if kind is :folder { :is_folder } else { :not_file })
  }

  plan = make_plan(file, page_size, allowed, skip)
  _lock = lock_unused(folder)
  build(folder, file, plan, max_held_bytes) catch e {
    // After `changed`, what's in the folder may be someone else's.
    if e is not io.Error(io.Error { reason: :changed, .. }) {
      remove_drafts(folder) catch _ {}
    }

    fail e
  }

  plan.histogram.sum()
}

// It refuses nothing until it has read to the end, since damage is reported first.
fn make_plan(file: io.File, new_page_size: PageSize?, allowed: AllowedSizes?, skip: Skip) -> Plan {
  claim if succeeds or fails RestoreRefusal(_) { BackupReader.next returned none }
  claim if succeeds { result.wanted.next == result.found.next + skip }

  var reader = BackupReader.new(file)
  found = reader.header
  page_size = new_page_size else found.page_size
  var histogram = List<Size>.filled(page_size + 1, 0), first_too_long: Id? = none
  while reader.next() is some(record) {
    if record.value.size <= page_size {
      histogram[record.value.size] += 1
    } else if first_too_long is none {
      first_too_long = record.id
    }
  }

  if first_too_long is some(id) { fail RestoreRefusal.does_not_fit(id) }
  next = NextId.of(found.next + skip) else fail RestoreRefusal.skips_too_far
  wanted = Header { page_size, allowed: allowed else found.allowed, next }
  Plan { found, wanted, histogram }
}

fn build(folder: Path, file: io.File, plan: Plan, max_held: Size) {
  claim before publish_drafts(_, _, snapshot, _) {
    any load returned catalog { snapshot == saved.encode_snapshot(catalog) }
  }

  backup_mode = modes.of(file)
  var pages = start_draft_pages(folder, backup_mode)
  catalog = load(file, plan, edit pages, max_held)
  publish_drafts(folder, pages, saved.encode_snapshot(catalog), backup_mode)
}

// Each value goes to the lowest page that has room for it, which leaves the pages packed.
fn load(file: io.File, plan: Plan, edit pages: PageFile, max_held: Size) -> Catalog {
  claim if succeeds { BackupReader.next returned none and is_settled(result) }
  claim if succeeds { result.directory.entries.size == plan.wanted.next }

  // It has the records that were read, and no others.
  claim if succeeds {
    every BackupReader.next(_) returned found {
      if found is some(record) { describes(result.directory, record) }
    }
  }

  claim if succeeds {
    every id: Id {
      result.directory.get(id) is none
        or any BackupReader.next(_) returned found { found?.id == id }
    }
  }

  // Each one's value has been written to its cell.
  claim if succeeds {
    after BackupReader.next(_) returned some(record) {
      was_written(start_of(result.directory, record.id), record.value)
    }
  }

  // It's tuned for them.
  claim if succeeds {
    tuner.is_optimal(result.tuning.sizes, survey.histogram(result.directory), plan.wanted.allowed)
      and every id: Id { is_snug(result, id) }
  }

  Header { page_size, allowed, next } = plan.wanted
  tuning = Tuning { allowed, sizes: tuner.choose_sizes(plan.histogram, allowed) }
  spec chosen = tuning
  var catalog = Catalog.new(Directory.new(page_size, 0), tuning)

  // The file may have been altered since the plan was made, so nothing is taken on trust.
  var reader = BackupReader.new(file), held = 0
  if reader.header != plan.found { fail Damage.bad_backup }
  while reader.next() is some(record) {
    invariant others_end_by(catalog.directory, catalog.unwritten, pages.durable_size)
    invariant reader.header == plan.found
      and catalog.directory.entries.size == reader.last_id + 1 <= plan.found.next
    invariant catalog.tuning == chosen and catalog.directory.page_size == page_size
    invariant every id: Id { is_snug(catalog, id) }
    invariant every BackupReader.next(_) returned found {
      if found is some(earlier) { describes(catalog.directory, earlier) }
    }

    invariant after BackupReader.next(_) returned some(earlier) {
      catalog.unwritten.get(earlier.id) == earlier.value
        or was_written(start_of(catalog.directory, earlier.id), earlier.value)
    }

    held += record.value.size + overhead_per_value
    catalog.skip_to(record.id)
    write = catalog.plan_write(record.id, record.value) catch _ { fail Damage.bad_backup }
    catalog.apply(:write(write)) catch _ { panic("a change that we planned fits the catalog") }
    if held >= max_held {
      write_values(edit catalog, edit pages)
      held = 0
    }
  }

  if survey.histogram(catalog.directory) != plan.histogram { fail Damage.bad_backup }
  catalog.skip_to(next)
  write_values(edit catalog, edit pages)
  catalog
}

spec fn describes(directory: Directory, record: Record) -> Bool {
  directory.get(record.id) is some(entry)
    and entry.length == record.value.size
    and entry.checksum == checksum(record.value)
}

fn write_values(edit catalog: Catalog, edit pages: PageFile) {
  proved require others_end_by(catalog.directory, catalog.unwritten, pages.durable_size)
  claim if succeeds {
    every id, value in old catalog.unwritten {
      was_written(start_of(old catalog.directory, id), value)
    }
  }

  pages.write(catalog.directory, catalog.unwritten)
  catalog.settle()
}
