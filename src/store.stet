// A record file on disk: a folder with a journal and a file of pages. This file changes one, and
// records.stet reads one.
//
// A change is applied in memory at once, and counts from when `commit` has put it in the journal.
// Values reach their cells later, at a checkpoint.
import io
import ./catalog { Catalog, Change, Refusal, checksum, has_made, is_snug, keeps_others }
import ./damage { Damage }
import ./directory { Id, end_of, start_of }
import ./file_identity { leads_to }
import ./hard_links { refuse_if_linked }
import ./journal { Journal }
import ./locks { lock_in_turn }
import ./modes { RecordModes }
import ./page_file { PageFile, others_end_by, was_written }
import ./record_folder { journal_path, pages_path }
import ./saved
import ./sizes { AllowedSizes, CellSize, holds, is_tightest }
import ./survey
import ./sweep { Sweep, is_snug_below, should_move }
import ./tuner

part records

// The journal may always grow by this many pages before a checkpoint is due.
const checkpoint_pages = 64

// A long migration commits each time that it has emptied this many pages.
const pages_per_commit = 64

// The records, open for changing. Nobody else can read them until it's dropped.
pub type Store {
  pub readonly records: Records,
  journal: Journal,
  staged: List<Change> = [],
  sweep: Sweep = Sweep.new(),
}
  // The pages that the sweep has passed need no second look.
  claim is_snug_below(@records.catalog, @sweep.settled)

pub fn Store.open(folder: Path) -> Store {
  lock = lock_in_turn(folder, shared: false)

  // This comes before the journal's own lock, which a batch in the other folder may be holding.
  refuse_if_linked(folder)
  log = journal.open_log(journal_path(folder))
  file = log.file.read_all()
  contents = journal.parse(file)
  records =
    Records.recover(folder, contents, io.open_to_write(pages_path(folder), create: false), lock)
  Store { records, journal: journal.resume(journal_path(folder), log, contents) }
}

// The lock doesn't stop someone from moving the folder or restoring a backup. Going on would then
// lose our changes, or mix our files with theirs.
pub fn Store.check_in_place(self) {
  folder = @records.folder
  if not @journal.is_in_place() { fail io.error(journal_path(folder), :changed) }
  if not @records.pages.is_at(pages_path(folder)) { fail io.error(pages_path(folder), :changed) }

  // A hard-linked copy in its place would have the same files.
  if not leads_to(folder, @records.lock.file) { fail io.error(folder, :changed) }
}

// The record has this value, in a cell of the size that the current tuning gives it, and no other
// record has changed. The write is staged for the next commit.
spec fn has_stored(before: Store, after: Store, id: Id, value: [u8]) -> Bool {
  after.staged.last() is some(:write(write))
    and write.id == id
    and write.value == value
    and has_staged(before, after, :write(write))
    and is_snug(after.records.catalog, id)
}

spec fn has_staged(before: Store, after: Store, change: Change) -> Bool {
  after.staged == before.staged + [change]
    and has_made(after.records.catalog, change)
    and keeps_others(before.records.catalog, after.records.catalog, change)
}

pub fn Store.put(edit self, take value: List<u8>) -> Id {
  spec issued = old @records.catalog.directory.entries.size
  claim succeeds
    == (issued <= u32.max_value() and old value.size <= old @records.catalog.directory.page_size)
  claim if succeeds {
    result == issued and has_stored(old self, self, result, old value)
  }

  claim if fails { identical(self, old self) }

  id = @records.catalog.next_id()
  @stage(:write(@records.catalog.plan_write(id, value)))
  id
}

pub fn Store.replace(edit self, id: Id, take value: List<u8>) {
  spec directory = old @records.catalog.directory
  claim succeeds == (directory.get(id) is not none and old value.size <= directory.page_size)
  claim if succeeds { has_stored(old self, self, id, old value) } else { identical(self, old self) }

  _ = @records.catalog.entry(id)
  @stage(:write(@records.catalog.plan_write(id, value)))
}

pub fn Store.delete(edit self, id: Id) {
  claim succeeds == ((old @records.catalog.directory).get(id) is not none)
  claim if succeeds { has_staged(old self, self, :delete(id)) } else { identical(self, old self) }

  _ = @records.catalog.entry(id)
  @stage(:delete(id))
}

// Chooses new sizes, which values get from now on. `allowed` is remembered for later tunings.
pub fn Store.tune(edit self, allowed: AllowedSizes?) -> List<CellSize> {
  spec before = old @records.catalog
  spec count = allowed else before.tuning.allowed
  claim tuner.is_optimal(result, survey.histogram(before.directory), count)
  claim @records.catalog.tuning.sizes == result and @records.catalog.tuning.allowed == count
  claim has_staged(old self, self, :tune(@records.catalog.tuning))

  catalog = @records.catalog
  tuning = survey.best_tuning(catalog.directory, allowed else catalog.tuning.allowed)
  @sweep = Sweep.new()
  @stage(:tune(tuning))
  tuning.sizes
}

pub data Progress { records: Int, pages: Int, is_done: Bool }

pub Progress is Shown {
  fn text(self) -> Text {
    ending = if @is_done { "done" } else { "more to do" }
    "moved {@records.with_noun("record", "records")} from {@pages.with_noun("page", "pages")}, {ending}"
  }
}

// Moves the records of up to this many pages, or of all that need it. It commits as it goes.
pub fn Store.migrate(edit self, page_limit: Size?) -> Progress {
  claim has_same_records(old @records.catalog, @records.catalog)
  claim if succeeds and result.is_done {
    every id: Id { is_snug(@records.catalog, id) }
  }

  claim if succeeds { result.is_done or result.pages == page_limit }
  claim never fails Refusal(_)

  var records = 0, pages = 0
  while @sweep.next_page(@records.catalog) is some(number) {
    if pages == page_limit { return Progress { records, pages, is_done: false } }
    records += @move_records(number)
    pages += 1
    if pages % pages_per_commit == 0 {
      @commit()
      @checkpoint_if_due()
    }
  }

  // Shrinking the file takes a checkpoint, which a small step shouldn't pay for to gain a little.
  if @records.spare_bytes() > if page_limit is none { 0 } else { @journal.snapshot_size / 2 } {
    @checkpoint()
  }

  Progress { records, pages, is_done: true }
}

// The same identifiers have records, with the same lengths and checksums, under the same tuning.
spec fn has_same_records(before: Catalog, after: Catalog) -> Bool {
  after.tuning == before.tuning
    and after.directory.entries.size == before.directory.entries.size
    and every id: Id {
      after.directory.get(id)?.length == before.directory.get(id)?.length
        and after.directory.get(id)?.checksum == before.directory.get(id)?.checksum
    }
}

fn Store.move_records(edit self, page: Size) -> Int {
  claim has_same_records(old @records.catalog, @records.catalog)
  claim never fails Refusal(_)

  var moved = 0
  for id in @records.catalog.directory.pages[page].records() {
    if not should_move(@records.catalog, id) { continue }
    @move_record(id)
    moved += 1
  }

  moved
}

// A move is a replacement by the same value. Reading it checks it, so damage isn't made to look
// sound.
fn Store.move_record(edit self, id: Id) {
  claim has_same_records(old @records.catalog, @records.catalog)
  claim if (old @records.catalog.directory).get(id) is not none { never fails Refusal(_) }
  claim before Store.replace(_, replaced, value) {
    replaced == id and last Records.get(_, asked) returned found and asked == id and found == value
  }

  @replace(id, @records.get(id))
}

fn Store.stage(edit self, take change: Change) {
  proved require match change {
    :write(write) => {
      sizes = @records.catalog.tuning.sizes
      not holds(sizes, write.value.size) or is_tightest(sizes, write.value.size, write.cell_size)
    }
    :delete(_) => true
    :tune(_) => @sweep.settled == 0
  }

  claim has_staged(old self, self, old change)

  @records.catalog.apply(change) catch _ { panic("a change that we planned fits the catalog") }
  @staged.push(change)
}

pub spec fn Store.is_committed(self) -> Bool { @staged.is_empty() }

// Makes the changes since the last commit durable, all together.
pub fn Store.commit(edit self) {
  claim if succeeds and not (old @staged).is_empty() { Journal.commit returned _ }
  claim before Journal.commit(_, payload) { payload == saved.encode_commit(old @staged) }
  claim if succeeds { @staged.is_empty() }

  if @staged.is_empty() { return }
  @check_in_place()
  @journal.commit(saved.encode_commit(@staged))
  @staged.clear()
}

// Commits, writes the journal's values to their cells, and starts a new journal.
pub fn Store.checkpoint(edit self) {
  // The journal's values are only dropped once the pages have them.
  claim before Journal.restart(_, _) { PageFile.write returned _ }
  claim before PageFile.write(_, _, _) { Store.commit returned _ }
  claim before Catalog.settle(_) { PageFile.write returned _ }
  claim before PageFile.shrink(_, _) { Journal.restart returned _ }
  claim before Journal.restart(_, _) {
    every id, value in old @records.catalog.unwritten {
      was_written(start_of(old @records.catalog.directory, id), value)
    }
  }

  // Neither file is written over without a fresh look at whose it is.
  claim before PageFile.write(_, _, _) {
    after Store.commit(_) returned _ { Store.check_in_place returned _ }
  }

  claim before Journal.restart(_, _) {
    after PageFile.write(_, _, _) returned _ { Store.check_in_place returned _ }
  }

  // What's saved is the open catalog, in which no record has changed.
  claim if succeeds {
    any Journal.restart(_, snapshot) returned _ {
      snapshot == saved.encode_snapshot(@records.catalog)
    }
  }

  claim @records.catalog.directory.entries == old @records.catalog.directory.entries
  claim every id: Id {
    start_of(@records.catalog.directory, id) == start_of(old @records.catalog.directory, id)
  }

  @commit()
  @check_in_place()
  @records.pages.write(@records.catalog.directory, @records.catalog.unwritten)
  @records.catalog.settle()
  encoded = saved.encode_snapshot(@records.catalog)

  // That may have taken seconds, and the journal is replaced by its name.
  @check_in_place()
  @journal.restart(encoded)
  @records.pages.shrink(@records.catalog.directory)
}

// A checkpoint saves the whole directory, so the larger that is, the less often we make one.
pub fn Store.checkpoint_if_due(edit self) {
  page_size = @records.catalog.directory.page_size
  if @journal.commits_size() > max(checkpoint_pages * page_size, @journal.snapshot_size / 2) {
    @checkpoint()
  }
}
