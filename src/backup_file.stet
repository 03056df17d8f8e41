// A backup's file is written a piece at a time, and only gets its name once it's whole and on the
// disk. `io.save_new` needs all the bytes at once, and `io.save_with` would follow a link.
import io
import system { Disk, FsError, OpenFile, Overwrite }
import tasks
import ./modes { Mode }
import ./record_folder { has_kept_name, holds_records }

// What becomes of a file that already has the backup's name.
pub type OldFile = keep | replace

pub type BackupFailure = name_kept | name_taken | unwritable(io.Error)

pub BackupFailure is Shown {
  fn text(self) -> LogLine {
    match self {
      :name_kept => "that name is kept for a record file"
      :name_taken => "the backup's file exists"
      :unwritable(error) => "{error}"
    }
  }
}

// `draft` has a hidden name in `folder`. If a kill leaves it there, the next try removes it.
pub type BackupFile {
  path: Path,
  old_file: OldFile,
  source: Path,  // the record file's folder
  folder: OpenFile,
  draft: io.File,
  is_replacing: Bool = false,  // `finish` found an old file
  pub readonly added: ProofOnly<List<u8>> = proof_only([]),
}

fn failure(path: Path, reason: FsError) -> BackupFailure {
  if reason is :exists { :name_taken } else { :unwritable(io.error(path, reason)) }
}

// Whether the backup may take the name from whatever has it.
fn gives_way(path: Path, old_file: OldFile, source: Path) -> Bool {
  old_file is :replace
    and io.stat_no_follow(path)?.kind == :file
    and not holds_records(path, source)
}

// `mode` is only for a name that's free.
pub fn BackupFile.start(path: Path, old_file: OldFile, source: Path, mode: Mode) -> BackupFile
    fails BackupFailure {
  claim before Disk.draft_in_turn(_, _, allowed, _) { allowed is :nothing or old_file is :replace }
  claim if succeeds {
    result.old_file == old_file
      and identical(result.path, path)
      and identical(result.source, source)
  }

  if has_kept_name(path) { fail BackupFailure.name_kept }
  start_draft(path, old_file, source, mode) catch e { fail failure(path, e.reason) }
}

fn start_draft(path: Path, old_file: OldFile, source: Path, mode: Mode) -> BackupFile
    fails io.Error {
  // Its last name would be taken for the file's.
  names_folder = path.display().ends_with("/")
  if io.exists(path) and (names_folder or not gives_way(path, old_file, source)) {
    // The run that made it may have been stopped before its name was durable.
    io.sync_parent(path) catch _ {}
    fail io.error(path, :exists)
  }

  if names_folder { fail io.error(path, :is_folder) }

  name = path.name() else fail io.error(path, :missing)
  folder = match Disk.open_to_change(:path(path)) {
    :ok(opened) => opened
    :failed(reason) => fail io.error(path, reason)
  }

  // With :read_only, a file gives way even if it can't be written, and passes on its permissions.
  overwrite: Overwrite = if old_file is :replace { :read_only } else { :nothing }
  loop {
    match Disk.draft_in_turn(folder, name.bytes, overwrite, mode) {
      :ok(draft) => return BackupFile {
        path,
        old_file,
        source,
        folder,
        draft: io.File.of(draft, path.display()),
      }

      // Another run is writing this name. It will either take it or give it up.
      :failed(:busy) if tasks.sleep(10ms) is :woke => {}
      :failed(reason) => fail io.error(path, reason)
    }
  }
}

pub fn BackupFile.add(edit self, bytes: [u8]) fails BackupFailure {
  claim if succeeds {
    any io.File.add(_, data) returned _ { data == bytes }
  }

  claim if succeeds { @added == old @added + bytes }

  @draft.add(bytes) catch e { fail failure(@path, e.reason) }
  @added = proof_only(@added + bytes)
}

pub fn no_check() {}

pub fn BackupFile.finish(edit self, last_check: fn() fails io.Error = no_check)
    fails BackupFailure | io.Error {
  // Its bytes are on the disk before it has its name, and its name is before this returns.
  claim before Disk.publish(_, _, _) { io.File.sync returned _ }
  claim if succeeds {
    Disk.publish returned :done
      and after Disk.publish(_, _, _) returned _ { io.sync_parent returned _ }
  }

  // A replacement looks at the name again, and only takes it from a plain file that's not ours.
  claim before Disk.publish(_, _, _) {
    old @old_file is :keep
      or last io.exists(old @path) returned false
      or (last io.stat_no_follow(old @path) returned some(found)
        and found.kind is :file
        and last holds_records(old @path, old @source) returned false)
  }

  claim if Disk.publish called and io.exists(old @path) returned true { @is_replacing }

  @draft.sync() catch e { fail failure(@path, e.reason) }
  last_check()
  @publish() catch e { fail failure(@path, e.reason) }
}

fn BackupFile.publish(edit self) fails io.Error {
  // Something else may have taken the name since the start, and this rename wouldn't notice.
  if @old_file is :replace and io.exists(@path) {
    if not gives_way(@path, @old_file, @source) { fail io.error(@path, :exists) }
    @is_replacing = true
  }

  match Disk.publish(@draft.handle, even_if_canceled: false, stays_open: true) {
    :done => io.sync_parent(@path)
    :failed(reason) => fail io.error(@path, reason)
    else => fail io.error(@path, :busy)
  }
}

// Removes the file after a failure. If that came in `finish`, it may have its name already.
pub fn BackupFile.discard(self) {
  // If it has taken the old file's place, it's the only backup that's left.
  claim if @is_replacing { io.remove never called }

  _ = Disk.unlink(@draft.handle)
  if @is_replacing { return }
  {
    if io.stat_no_follow(@path) is some(found) and found.is_same_file(@draft.stat()) {
      io.remove(@path)
    }
  } catch _ {}
}
