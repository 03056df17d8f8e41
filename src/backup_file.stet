// A backup's file is written a piece at a time, and only gets its name once it's whole and on the
// disk. It never replaces anything. `io.save_new` does the same, but needs all the bytes at once.
import io
import system { Disk, FsError, OpenFile }
import tasks

pub type BackupFailure = name_taken | unwritable(io.Error)

pub BackupFailure is Shown {
  fn text(self) -> LogLine {
    match self {
      :name_taken => "the backup's file exists"
      :unwritable(error) => "{error}"
    }
  }
}

// `draft` has a hidden name in `folder`. If a kill leaves it there, the next try removes it.
pub type BackupFile {
  path: Path,
  folder: OpenFile,
  draft: io.File,
  pub readonly added: ProofOnly<List<u8>> = proof_only([]),
}

fn failure(path: Path, reason: FsError) -> BackupFailure {
  if reason is :exists { :name_taken } else { :unwritable(io.error(path, reason)) }
}

pub fn BackupFile.start(path: Path) -> BackupFile fails BackupFailure {
  start_draft(path) catch e { fail failure(path, e.reason) }
}

fn start_draft(path: Path) -> BackupFile fails io.Error {
  claim before Disk.draft(_, _, overwrite, _) { overwrite is :nothing }

  if io.exists(path) {
    // The run that made it may have been stopped before its name was durable.
    io.sync_parent(path) catch _ {}
    fail io.error(path, :exists)
  }

  // Its last name would be taken for the file's.
  if path.display().ends_with("/") { fail io.error(path, :is_folder) }

  name = path.name() else fail io.error(path, :missing)
  folder = match Disk.open_to_change(:path(path)) {
    :ok(opened) => opened
    :failed(reason) => fail io.error(path, reason)
  }

  loop {
    match Disk.draft(folder, name.bytes, :nothing, none) {
      :ok(draft) => return BackupFile { path, folder, draft: io.File.of(draft, path.display()) }

      // Another run is writing this name. It will either take it or give it up.
      :failed(:busy) if tasks.sleep(10ms) is :woke => {}
      :failed(reason) => fail io.error(path, reason)
    }
  }
}

pub fn BackupFile.add(edit self, bytes: [u8]) fails BackupFailure {
  claim if succeeds {
    any io.File.add(_, data) returned _ { data == bytes }
  }

  claim if succeeds { @added == old @added + bytes }

  @draft.add(bytes) catch e { fail failure(@path, e.reason) }
  @added = proof_only(@added + bytes)
}

pub fn BackupFile.finish(self) fails BackupFailure {
  // Its bytes are on the disk before it has its name, and its name is before this returns.
  claim before Disk.publish(_, _, _) { io.File.sync returned _ }
  claim if succeeds {
    Disk.publish returned :done
      and after Disk.publish(_, _, _) returned _ { io.sync_parent returned _ }
  }

  @publish() catch e { fail failure(@path, e.reason) }
}

fn BackupFile.publish(self) fails io.Error {
  @draft.sync()
  match Disk.publish(@draft.handle, even_if_canceled: false, stays_open: true) {
    :done => io.sync_parent(@path)
    :failed(reason) => fail io.error(@path, reason)
    else => fail io.error(@path, :busy)
  }
}

// Removes the file after a failure. If that came in `finish`, it may have its name already.
pub fn BackupFile.discard(self) {
  _ = Disk.unlink(@draft.handle)
  {
    if io.stat_no_follow(@path) is some(found) and found.is_same_file(@draft.stat()) {
      io.remove(@path)
    }
  } catch _ {}
}
