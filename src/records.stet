// Reading a record file. A Store has one of these too, and is all that can change it.
part of store

// The records, open for reading. Nobody else can change them until it's dropped.
pub type Records {
  pub readonly folder: Path,
  pub readonly catalog: Catalog,
  pages: PageFile,
  lock: io.Lock,
}
  // A value that isn't in the journal is in the part of the file that's on the disk.
  claim others_end_by(@catalog.directory, @catalog.unwritten, @pages.durable_size)

pub fn Records.open(folder: Path) -> Records {
  lock = lock_in_turn(folder, shared: true)
  file = io.read(journal_path(folder))

  // A run that was killed may not have synced its last commit, which we're about to show.
  can_sync = journal.sync_unless_read_only(journal_path(folder))
  contents = journal.parse(file)

  // Or the name of a new journal. Any run that has added a commit synced that first.
  if can_sync and contents.commits.is_empty() { io.sync_parent(journal_path(folder)) }
  Records.recover(folder, contents, io.open(pages_path(folder)), lock)
}

fn Records.recover(
  folder: Path,
  contents: journal.Contents,
  take file: io.File,
  take lock: io.Lock,
) -> Records {
  var catalog = saved.decode_snapshot(contents.snapshot)
  pages = PageFile.new(file, catalog.directory.pages.size * catalog.directory.page_size)

  // The file was just found to have all of the snapshot's pages.
  prove every id: Id { end_of(catalog.directory, id) <= pages.durable_size }

  for commit in contents.commits { saved.replay_commit(edit catalog, commit) }

  Records { folder, catalog, pages, lock }
}

pub fn Records.get(self, id: Id) -> List<u8> {
  claim if @catalog.directory.get(id) is none { fails Refusal }
  claim if @catalog.unwritten.get(id) is some(value) { succeeds and result == value }

  // Any other value comes from the record's own cell, and matches its length and checksum.
  claim before io.File.read_exact(_, at, _) { at == start_of(@catalog.directory, id) }
  claim if succeeds {
    @catalog.directory.get(id) is some(entry)
      and result.size == entry.length
      and checksum(result) == entry.checksum
  }

  entry = @catalog.entry(id)
  if @catalog.unwritten.get(id) is some(value) { return copy value }
  value = @pages.read(@catalog.directory.offset(entry.cell), entry.length)
  if checksum(value) != entry.checksum { fail Damage.bad_value(id) }
  value
}

// Reads every value, and returns the records whose values are damaged.
pub fn Records.find_damaged(self) -> List<Id> {
  var damaged = List<Id>()
  for page in @catalog.directory.pages {
    for id in page.records() {
      _ = @get(id) catch Damage.bad_value(_) { damaged.push(id) }
    }
  }

  damaged.sorted()
}

// How much of the file of pages is beyond the last page that has a record. It's negative if that
// page is only in the journal so far.
pub fn Records.spare_bytes(self) -> Int {
  @pages.size() - @catalog.space.page_count() * @catalog.directory.page_size
}

pub fn Records.modes(self) -> RecordModes {
  journal_mode = modes.at(journal_path(@folder))
  RecordModes { folder: modes.of(@lock.file), journal: journal_mode, pages: @pages.mode() }
}
