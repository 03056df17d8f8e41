// Saves every record in a new file of text.
import crc
import io
import system { Disk }
import ./backup_file { BackupFile, OldFile }
import ./backup_text { Header, end_line, header_lines, record_line }
import ./directory { Id }
import ./modes
import ./store { Records }

// Lines are written once there are this many bytes of them.
const run_size = 1 << 16

// Returns the number of records. A failure leaves no new file, unless that has already replaced the
// old one. An `io.Error` is always about the record file, since the backup's own are
// `BackupFailure`s.
//
// `last_check` runs once the draft is on the disk, and calls the backup off if it fails.
pub fn save(
  records: Records,
  path: Path,
  old_file: OldFile,
  last_check: fn() fails io.Error,
) -> Int {
  claim never uses files except [
    files.read,
    BackupFile.start,
    BackupFile.add,
    BackupFile.sync,
    BackupFile.publish,
    BackupFile.discard,
  ]

  // A draft can only be published under the name that it was made for.
  claim before Disk.draft_in_turn(_, name, _, _) {
    name != "journal".bytes
      and name != "pages".bytes
      and name != ".restored-journal".bytes
      and name != ".restored-pages".bytes
  }

  claim before BackupFile.start(_, chosen, _, _) { chosen == old_file }

  // All of its bytes are on the disk before it has its name.
  claim before Disk.publish(_, _, _) {
    write_lines returned _ and after write_lines(_, _) returned _ { io.File.sync returned _ }
  }

  claim if succeeds {
    BackupFile.publish returned _ and BackupFile.discard never called
  }

  claim if fails {
    after BackupFile.start(_, _, _, _) returned _ { BackupFile.discard called }
  }

  var file = BackupFile.start(path, old_file, records.folder, modes.for_backup(records.modes()))
  {
    count = write_lines(records, edit file)
    file.sync()
    last_check()
    file.publish()
    count
  } catch e {
    file.discard()
    fail e
  }
}

fn header_of(records: Records) -> Header {
  Header {
    page_size: records.catalog.directory.page_size,
    allowed: records.catalog.tuning.allowed,
    next: records.catalog.directory.entries.size,
  }
}

fn write_lines(records: Records, edit file: BackupFile) -> Int {
  proved require file.added.is_empty()

  // Each record has a line, which has what `get` returned for it. Nothing else has one.
  claim before record_line(id, value) {
    last Records.get(_, asked) returned found and asked == id and found == value
  }

  claim if succeeds {
    every id: Id {
      records.catalog.directory.get(id) is none
        or any record_line(listed, _) returned _ { listed == id }
    }
  }

  claim before record_line(id, _) {
    every record_line(earlier, _) returned _ { earlier < id }
  }

  claim if succeeds { result == record_line.calls.size }

  // The file gets the header, those lines, and then the checksum of them all.
  claim if succeeds {
    lines = header_lines(header_of(records)).bytes
      + record_line.calls.flat_map(call => (call.result else "").bytes)
    file.added == lines + end_line(crc.crc32_of(0, lines)).bytes
  }

  directory = records.catalog.directory
  var count = 0, checksum: u32 = 0
  var run = header_lines(header_of(records))
  for number in 1..directory.entries.size {
    invariant checksum == crc.crc32_of(0, file.added)
    invariant file.added + run.bytes
      == header_lines(header_of(records)).bytes
        + record_line.calls.flat_map(call => (call.result else "").bytes)

    id: Id = u32(number)
    if directory.get(id) is none { continue }
    run.add(record_line(id, records.get(id)))
    count += 1
    if run.size >= run_size {
      file.add(run)
      checksum = crc.crc32(checksum, run)
      run.clear()
    }
  }

  file.add(run + end_line(crc.crc32(checksum, run)))
  count
}
