// A backup's file is written a piece at a time, and only gets its name once it's whole and on the
// disk. `io.save_new` needs all the bytes at once, and `io.save_with` would follow a link.
import io
import system { Disk, FileName, FsError, OpenFile, Overwrite }
import tasks
import ./modes { Mode }
import ./record_folder { has_kept_name, is_journal_or_pages }

// What becomes of a file that already has the backup's name.
pub type OldFile = keep | replace

pub type BackupFailure = name_kept | name_taken | unwritable(io.Error)

pub BackupFailure is Shown {
  fn text(self) -> LogLine {
    match self {
      :name_kept => "that name is kept for a record file"
      :name_taken => "the backup's file exists"
      :unwritable(error) => "{error}"
    }
  }
}

fn unwritable(path: Path, reason: FsError) -> BackupFailure { :unwritable(io.error(path, reason)) }

// A backup may take a name that's `free`, or whose file `gives_way`.
type Verdict = free | gives_way | taken | kept

// The rule for a backup's name. `source` is the record file's folder. Another run may take the name
// after this has looked, so the disk is also told to refuse one that exists, unless it's replacing.
fn judge_name(path: Path, old_file: OldFile, source: Path) -> Verdict fails io.Error {
  if has_kept_name(path) { return :kept }
  if not io.exists(path) { return :free }
  gives_way = old_file is :replace
    and not names_folder(path)
    and io.stat_no_follow(path)?.kind == :file
    and not is_journal_or_pages(path, source)
  if gives_way { :gives_way } else { :taken }
}

// `Path.name` ignores this slash, so the folder's name would be taken for the file's.
fn names_folder(path: Path) -> Bool { path.display().ends_with("/") }

// `draft` has a hidden name in `folder`. If a kill leaves it there, the next try removes it.
pub type BackupFile {
  path: Path,
  old_file: OldFile,
  source: Path,  // the record file's folder
  folder: OpenFile,
  draft: io.File,
  is_replacing: Bool = false,  // `publish` found an old file
  pub readonly added: ProofOnly<List<u8>> = proof_only([]),
}

// `mode` is only for a name that's free.
pub fn BackupFile.start(path: Path, old_file: OldFile, source: Path, mode: Mode) -> BackupFile
    fails BackupFailure {
  claim before Disk.draft_in_turn(_, _, allowed, _) { allowed is :nothing or old_file is :replace }
  claim if succeeds {
    result.old_file == old_file
      and identical(result.path, path)
      and identical(result.source, source)
  }

  verdict = judge_name(path, old_file, source) catch e { fail unwritable(path, e.reason) }
  match verdict {
    :free | :gives_way => {}
    :kept => fail BackupFailure.name_kept
    :taken => {
      // The run that made it may have been stopped before its name was durable.
      io.sync_parent(path) catch _ {}
      fail BackupFailure.name_taken
    }
  }

  if names_folder(path) { fail unwritable(path, :is_folder) }
  name = path.name() else fail unwritable(path, :missing)
  folder = open_folder_of(path)
  draft = wait_for_draft(path, folder, name, old_file, mode)
  BackupFile { path, old_file, source, folder, draft }
}

fn open_folder_of(path: Path) -> OpenFile fails BackupFailure {
  match Disk.open_to_change(:path(path)) {
    :ok(folder) => folder
    :failed(reason) => fail unwritable(path, reason)
  }
}

// A name has one draft at a time. A run that has it will either take the name or give it up.
fn wait_for_draft(
  path: Path,
  folder: OpenFile,
  name: FileName,
  old_file: OldFile,
  mode: Mode,
) -> io.File fails BackupFailure {
  // With :read_only, a file gives way even if it can't be written, and passes on its permissions.
  overwrite: Overwrite = if old_file is :replace { :read_only } else { :nothing }
  loop {
    match Disk.draft_in_turn(folder, name.bytes, overwrite, mode) {
      :ok(draft) => return io.File.of(draft, path.display())
      :failed(:busy) if tasks.sleep(10ms) is :woke => {}
      :failed(:exists) => fail BackupFailure.name_taken
      :failed(reason) => fail unwritable(path, reason)
    }
  }
}

pub fn BackupFile.add(edit self, bytes: [u8]) fails BackupFailure {
  claim if succeeds {
    any io.File.add(_, data) returned _ { data == bytes }
  }

  claim if succeeds { @added == old @added + bytes }

  @draft.add(bytes) catch e { fail unwritable(@path, e.reason) }
  @added = proof_only(@added + bytes)
}

pub fn BackupFile.sync(self) fails BackupFailure {
  @draft.sync() catch e { fail unwritable(@path, e.reason) }
}

// Gives the file its name. Call `sync` first.
pub fn BackupFile.publish(edit self) fails BackupFailure {
  // Its name is on the disk before this returns.
  claim if succeeds {
    Disk.publish returned :done
      and after Disk.publish(_, _, _) returned _ { io.sync_parent returned _ }
  }

  // A replacement looks at the name again, and only takes it from a plain file that's not ours.
  claim before Disk.publish(_, _, _) {
    old @old_file is :keep
      or last io.exists(old @path) returned false
      or (last io.stat_no_follow(old @path) returned some(found)
        and found.kind is :file
        and last is_journal_or_pages(old @path, old @source) returned false)
  }

  claim if Disk.publish called and io.exists(old @path) returned true { @is_replacing }

  // Something else may have taken the name since the start, and this rename wouldn't notice.
  if @old_file is :replace {
    verdict = judge_name(@path, @old_file, @source) catch e { fail unwritable(@path, e.reason) }
    match verdict {
      :free => {}
      :gives_way => @is_replacing = true
      :taken | :kept => fail BackupFailure.name_taken
    }
  }

  match Disk.publish(@draft.handle, even_if_canceled: false, stays_open: true) {
    :done => io.sync_parent(@path) catch e { fail unwritable(@path, e.reason) }
    :failed(:exists) => fail BackupFailure.name_taken
    :failed(reason) => fail unwritable(@path, reason)
    else => fail unwritable(@path, :busy)
  }
}

// Removes the file after a failure. If that came in `publish`, it may have its name already.
pub fn BackupFile.discard(self) {
  // If it has taken the old file's place, it's the only backup that's left.
  claim if @is_replacing { io.remove never called }

  _ = Disk.unlink(@draft.handle)
  if @is_replacing { return }
  {
    if io.stat_no_follow(@path) is some(found) and found.is_same_file(@draft.stat()) {
      io.remove(@path)
    }
  } catch _ {}
}
