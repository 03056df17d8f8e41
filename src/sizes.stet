// Cell sizes, and which of them a value gets.

// A length and a place in a page each take 16 bits in the directory.
pub const max_page_size = 32_768
pub const max_allowed_sizes = 256

pub type PageSize = Int where 16 <= it <= max_page_size, "must be from 16 to 32768"
pub type AllowedSizes = Int where 1 <= it <= max_allowed_sizes, "must be from 1 to 256"
pub type CellSize = Int where 1 <= it <= max_page_size

// Whether `size` is the smallest of `sizes` that holds a value of this length.
pub spec fn is_tightest(sizes: [CellSize], length: Int, size: Int) -> Bool {
  length <= size
    and (any chosen in sizes { chosen == size })
    and every other in sizes { other < length or size <= other }
}

pub spec fn holds(sizes: [CellSize], length: Int) -> Bool {
  any size in sizes { length <= size }
}

// The size of the cell that a value belongs in. One that's longer than all the chosen sizes gets
// the next power of two, or a whole page.
pub fn cell_size_for(sizes: [CellSize], length: Size, page_size: PageSize) -> CellSize {
  require length <= page_size
  claim length <= result
  claim if holds(sizes, length) { is_tightest(sizes, length, result) }

  var tightest: CellSize? = none
  for at, size in sizes {
    invariant match tightest {
      some(best) => is_tightest(sizes[..at], length, best)
      none => not holds(sizes[..at], length)
    }

    if length <= size and (tightest is not some(best) or size < best) { tightest = size }
  }

  if tightest is some(size) { return size }
  var size = 1
  while size < length { size *= 2 }
  min(size, page_size)
}

// A tuning's answer, from a command or a batch.
pub fn format_sizes(sizes: [CellSize]) -> Text { sizes.map(size => "{size}").join(" ") }

expect cell_size_for([8, 20, 50], 20, 100) == 20
expect cell_size_for([8, 20, 50], 21, 100) == 50
expect cell_size_for([8, 20, 50], 0, 100) == 8
expect cell_size_for([8, 20, 50], 51, 100) == 64
expect cell_size_for([8, 20, 50], 65, 100) == 100
expect cell_size_for([], 0, 100) == 1
