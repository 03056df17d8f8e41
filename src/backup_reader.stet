// Reads a backup a record at a time. The checksum comes last, so nothing that it returns can be
// trusted until it has reached the end.
import crc
import io
import ./backup_text { Header, Record, end_line, max_line_bytes, parse_header, parse_record }
import ./damage { Damage }

// `checksum` covers the lines that have been read.
type Lines { input: io.Reader, checksum: u32 = 0 }

pub type BackupReader { pub readonly header: Header, lines: Lines, pub readonly last_id: u32 = 0 }

// Returns the line with its newline.
fn Lines.next(edit self) -> List<u8> {
  _ = @input.fill(max_line_bytes)
  newline = @input.buffered().find('\n') else fail Damage.bad_backup
  line = copy @input.buffered()[..newline + 1]
  @input.skip(line.size)
  @checksum = crc.crc32(@checksum, line)
  line
}

// Starts at the top of the file, however much of it has been read before.
pub fn BackupReader.new(file: io.File) -> BackupReader {
  var lines = Lines { input: file.reader() }, text = List<u8>()
  for _ in 0..4 { text.extend(lines.next()) }
  header = parse_header(text) else fail Damage.bad_backup
  BackupReader { header, lines }
}

// Returns none at the end of a backup that's whole.
pub fn BackupReader.next(edit self) -> Record? {
  claim @header == old @header
  claim if succeeds and result is some(record) {
    old @last_id < record.id < @header.next
      and record.value.size <= @header.page_size
      and @last_id == record.id
  }

  checksum = @lines.checksum
  line = @lines.next()
  if parse_record(line) is some(record)
      and @last_id < record.id < @header.next
      and record.value.size <= @header.page_size {
    @last_id = record.id
    return record
  }

  if line != end_line(checksum).bytes or @lines.input.fill(1) > 0 { fail Damage.bad_backup }
  none
}
