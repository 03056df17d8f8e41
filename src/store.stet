// A record file on disk: a folder with a journal and a file of pages.
//
// A change is applied in memory at once, and counts from when `commit` has put it in the journal.
import io
import ./catalog { Catalog, Change, Tuning }
import ./directory { Directory, Id }
import ./journal { Journal }
import ./saved
import ./sizes { AllowedSizes, PageSize }

// The records, open for reading. Nobody else can change them until it's dropped.
pub type Records { pub readonly catalog: Catalog, lock: io.Lock }

// The records, open for changing. Nobody else can read them until it's dropped.
pub type Store { pub readonly records: Records, journal: Journal, staged: List<Change> = [] }

fn journal_path(folder: Path) -> Path { "{folder}/journal" }

pub fn create(folder: Path, page_size: PageSize, allowed: AllowedSizes) {
  io.make_folders(folder)
  _lock = io.lock("{folder}/")
  if io.exists(journal_path(folder)) {
    io.sync(folder)  // The run that made it may have been stopped before its name was durable.
    fail io.error(journal_path(folder), :exists)
  }

  empty = Catalog.new(Directory.new(page_size, 0), Tuning { allowed, sizes: [] })
  _ = journal.start(journal_path(folder), saved.encode_snapshot(empty))
}

pub fn Records.open(folder: Path) -> Records {
  lock = io.lock("{folder}/", shared: true)
  file = io.read(journal_path(folder))

  // A run that was killed may not have synced its last commit, which we're about to show.
  io.sync(journal_path(folder))
  Records.recover(journal.parse(file), lock)
}

fn Records.recover(contents: journal.Contents, take lock: io.Lock) -> Records {
  var catalog = saved.decode_snapshot(contents.snapshot)
  for commit in contents.commits { saved.replay_commit(edit catalog, commit) }
  Records { catalog, lock }
}

pub fn Records.get(self, id: Id) -> List<u8> {
  _ = @catalog.entry(id)
  copy @catalog.unwritten.get(id) else panic("every value is in the journal")
}

pub fn Store.open(folder: Path) -> Store {
  lock = io.lock("{folder}/")
  file = io.read(journal_path(folder))
  contents = journal.parse(file)
  records = Records.recover(contents, lock)
  Store { records, journal: journal.resume(journal_path(folder), contents) }
}

pub fn Store.put(edit self, take value: List<u8>) -> Id {
  id = @records.catalog.next_id()
  @stage(:write(@records.catalog.plan_write(id, value)))
  id
}

pub fn Store.replace(edit self, id: Id, take value: List<u8>) {
  _ = @records.catalog.entry(id)
  @stage(:write(@records.catalog.plan_write(id, value)))
}

pub fn Store.delete(edit self, id: Id) {
  _ = @records.catalog.entry(id)
  @stage(:delete(id))
}

fn Store.stage(edit self, take change: Change) {
  @records.catalog.apply(change) catch _ { panic("a change that we planned fits the catalog") }
  @staged.push(change)
}

// Makes the changes since the last commit durable, all together.
pub fn Store.commit(edit self) {
  if @staged.is_empty() { return }
  @journal.commit(saved.encode_commit(@staged))
  @staged.clear()
}
