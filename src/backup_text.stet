// The text of a backup. Every line ends in a newline, and the identifiers rise.
//
//     scrf backup 1
//     page-size 16
//     sizes 2
//     next 8
//     1 abc
//     3 a%0Ab%25
//     end CHECKSUM
//
// CHECKSUM is the CRC-32 of all the lines before it.
import ./directory { Id, NextId }
import ./sizes { AllowedSizes, PageSize }

// The bytes that aren't escaped.
const printable = ascii_set_where(c => c is ' '..='~' and c != '%')

pub data Header { page_size: PageSize, allowed: AllowedSizes, next: NextId }

// A value as it's written in a backup, and in a batch's reply.
pub fn escaped(value: [u8]) -> Text { value.percent_encode(printable) }

pub fn header_lines(header: Header) -> Text {
  "scrf backup 1\npage-size {header.page_size}\nsizes {header.allowed}\nnext {header.next}\n"
}

pub fn record_line(id: Id, value: [u8]) -> Text { "{id} {escaped(value)}\n" }

pub fn end_line(checksum: u32) -> Text { "end {Int(checksum).hex(8)}\n" }

expect record_line(3, "a\nb% é") == "3 a%0Ab%25 %C3%A9\n" and record_line(4, "") == "4 \n"
expect end_line(0x823d417) == "end 0823d417\n"
