// Saves every record in a new file of text.
import crc
import ./backup_text { Header, end_line, header_lines, record_line }
import ./directory { Id }
import ./backup_file { BackupFile }
import ./store { Records }

// Lines are written once there are this many bytes of them.
const run_size = 1 << 16

// Returns the number of records. A failure leaves no new file. An `io.Error` is always about the
// record file, since the backup's own are `BackupFailure`s.
pub fn save(records: Records, path: Path) -> Int {
  file = BackupFile.start(path)
  {
    count = write_lines(records, file)
    file.finish()
    count
  } catch e {
    file.discard()
    fail e
  }
}

fn write_lines(records: Records, file: BackupFile) -> Int {
  directory = records.catalog.directory
  var count = 0, checksum: u32 = 0
  var run = header_lines(Header {
    page_size: directory.page_size,
    allowed: records.catalog.tuning.allowed,
    next: directory.entries.size,
  })

  for number in 1..directory.entries.size {
    id: Id = u32(number)
    if directory.get(id) is none { continue }
    run.add(record_line(id, records.get(id)))
    count += 1
    if run.size >= run_size {
      file.add(run)
      checksum = crc.crc32(checksum, run)
      run.clear()
    }
  }

  file.add(run + end_line(crc.crc32(checksum, run)))
  count
}
