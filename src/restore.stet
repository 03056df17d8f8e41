// Makes a record file from a backup, which it reads twice. The first reading checks all of it and
// counts its lengths, so that the second can put each value straight into a cell of a chosen size.
import io
import ./backup_reader { BackupReader }
import ./backup_text { Header }
import ./catalog { Catalog, Tuning }
import ./damage { Damage }
import ./directory { Directory }
import ./page_file { PageFile }
import ./record_folder { lock_unused, publish_drafts, remove_drafts, start_draft_pages }
import ./saved
import ./survey
import ./tuner

// Values go to their cells once they take about this much memory.
const max_held_bytes = 8 << 20
const overhead_per_value = 100

// `histogram` has the number of records of each length, up to a page's.
data Plan { header: Header, histogram: List<Size> }

// Returns the number of records.
pub fn restore(folder: Path, path: Path) -> Int {
  file = io.open(path)
  if file.stat().kind is not :file { fail file.error(:not_file) }
  plan = make_plan(file)
  _lock = lock_unused(folder)
  build(folder, file, plan, max_held_bytes) catch e {
    // After `changed`, what's in the folder may be someone else's.
    if e is not io.Error(io.Error { reason: :changed, .. }) {
      remove_drafts(folder) catch _ {}
    }

    fail e
  }

  plan.histogram.sum()
}

fn make_plan(file: io.File) -> Plan {
  var reader = BackupReader.new(file)
  var histogram = List<Size>.filled(reader.header.page_size + 1, 0)
  while reader.next() is some(record) { histogram[record.value.size] += 1 }
  Plan { header: reader.header, histogram }
}

fn build(folder: Path, file: io.File, plan: Plan, max_held: Size) {
  var pages = start_draft_pages(folder)
  catalog = load(file, plan, edit pages, max_held)
  publish_drafts(folder, pages, saved.encode_snapshot(catalog))
}

// Each value goes to the lowest page that has room for it, which leaves the pages packed.
fn load(file: io.File, plan: Plan, edit pages: PageFile, max_held: Size) -> Catalog {
  header = plan.header
  sizes = tuner.choose_sizes(plan.histogram, header.allowed)
  var catalog =
    Catalog.new(Directory.new(header.page_size, 0), Tuning { allowed: header.allowed, sizes })

  // The file may have been altered since the plan was made, so nothing is taken on trust.
  var reader = BackupReader.new(file), held = 0
  if reader.header != header { fail Damage.bad_backup }
  while reader.next() is some(record) {
    held += record.value.size + overhead_per_value
    catalog.skip_to(record.id)
    write = catalog.plan_write(record.id, record.value) catch _ { fail Damage.bad_backup }
    catalog.apply(:write(write)) catch _ { panic("a change that we planned fits the catalog") }
    if held >= max_held {
      write_values(edit catalog, edit pages)
      held = 0
    }
  }

  if survey.histogram(catalog.directory) != plan.histogram { fail Damage.bad_backup }
  catalog.skip_to(header.next)
  write_values(edit catalog, edit pages)
  catalog
}

fn write_values(edit catalog: Catalog, edit pages: PageFile) {
  pages.write(catalog.directory, catalog.unwritten)
  catalog.settle()
}
