// The text of a backup. Every line ends in a newline, and the identifiers rise.
//
//     scrf backup 1
//     page-size 16
//     sizes 2
//     next 8
//     1 abc
//     3 a%0Ab%25
//     end CHECKSUM
//
// CHECKSUM is the CRC-32 of all the lines before it.
import ./directory { Id, NextId }
import ./sizes { AllowedSizes, PageSize, max_page_size }

// The bytes that aren't escaped.
const printable = ascii_set_where(c => c is ' '..='~' and c != '%')

// The longest identifier, and a whole page in which every byte is escaped.
pub const max_line_bytes = "4294967295 \n".size + 3 * max_page_size

pub data Header { page_size: PageSize, allowed: AllowedSizes, next: NextId }
pub data Record { id: Id, value: List<u8> }

// A value as it's written in a backup, and in a batch's reply.
pub fn escaped(value: [u8]) -> Text { value.percent_encode(printable) }

pub fn header_lines(header: Header) -> Text {
  "scrf backup 1\npage-size {header.page_size}\nsizes {header.allowed}\nnext {header.next}\n"
}

pub fn record_line(id: Id, value: [u8]) -> Text { "{id} {escaped(value)}\n" }

pub fn end_line(checksum: u32) -> Text { "end {Int(checksum).hex(8)}\n" }

// This and `parse_record` accept only what a backup would have written.
pub fn parse_header(text: [u8]) -> Header? {
  claim if result is some(header) { header_lines(header).bytes == text }

  [_, _, _, _, page_size, _, allowed, _, next] = text.words().list() else return none
  header = Header {
    page_size: try PageSize.of(try page_size.parse_digits(10)),
    allowed: try AllowedSizes.of(try allowed.parse_digits(10)),
    next: try NextId.of(try next.parse_digits(10)),
  }

  if header_lines(header).bytes == text { header } else { none }
}

pub fn parse_record(line: [u8]) -> Record? {
  claim if result is some(record) { record_line(record.id, record.value).bytes == line }

  (digits, rest) = (try line.strip_suffix("\n")).cut(' ')
  id = try Id.of(try digits.parse_digits(10))
  value = try (try rest).percent_decode()
  if record_line(id, value).bytes == line { Record { id, value } } else { none }
}

// Whatever a value holds, its record takes one line, and that reads back.
pub proof fn record_reads_back(id: Id, value: [u8]) {
  claim record_line(id, value).bytes.find('\n') == record_line(id, value).size - 1
  claim parse_record(record_line(id, value).bytes) is some(record)
    and record.id == id
    and record.value == value
}

expect record_line(3, "a\nb% é") == "3 a%0Ab%25 %C3%A9\n" and record_line(4, "") == "4 \n"
expect end_line(0x823d417) == "end 0823d417\n"
