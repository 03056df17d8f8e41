// Chooses the cell sizes that pad a histogram's values least. A histogram has the number of values
// of each length, from 0 up.
//
// It's a dynamic program. Row k has, for each size, the fewest bytes of cells that hold all values
// up to that size, if it's the largest of at most k + 1 sizes. Size 0 stands for "no size", and
// holds nothing. The best next smaller size never falls as the size grows, so a row takes
// n log n steps and not n squared.
import ./sizes { AllowedSizes, CellSize, max_page_size }

// `smaller` has the next smaller size in the set that achieves each entry of `bytes`.
type Row { bytes: List<Int>, smaller: List<Size> }

// Returns the sizes in ascending order. There are none for an empty histogram.
pub fn choose_sizes(histogram: [Size], allowed: AllowedSizes) -> List<CellSize> {
  require 2 <= histogram.size <= max_page_size + 1

  longest = histogram.find_last_where(count => count > 0) else return []
  largest = max(longest, 1)
  held = values_held(histogram, largest)
  var rows: List<Row> = [first_row(held)]
  while rows.size < allowed { rows.push(next_row(held, rows[rows.size - 1].bytes)) }
  trace_back(rows, allowed - 1, largest)
}

// For each size up to the largest, the number of values that fit in it.
fn values_held(histogram: [Size], largest: Size) -> List<Int> {
  var held: List<Int> = [0], total: Int = histogram[0]
  for size in 1..largest + 1 {
    total += histogram[size]
    held.push(total)
  }

  held
}

fn first_row(held: [Int]) -> Row {
  Row {
    bytes: List.filled_by(held.size, size => size * held[size]),
    smaller: List.filled(held.size, 0),
  }
}

// The bytes of cells for all values up to `size`, if the next smaller size is `smaller`.
fn bytes_with(held: [Int], above: [Int], smaller: Size, size: Size) -> Int {
  above[smaller] + size * (held[size] - held[smaller])
}

fn next_row(held: [Int], above: [Int]) -> Row {
  var smaller = List<Size>.filled(held.size, 0)
  find_smaller(held, above, 1, held.size, 0, held.size - 1, edit smaller)
  Row {
    bytes: List.filled_by(held.size, size => bytes_with(held, above, smaller[size], size)),
    smaller,
  }
}

// Fills in `smaller` for the sizes `from..to`, whose answers are known to be in `low..=high`.
fn find_smaller(
  held: [Int],
  above: [Int],
  from: Size,
  to: Size,
  low: Size,
  high: Size,
  edit smaller: [Size],
) {
  if from >= to { return }
  middle = (from + to) / 2
  best = best_smaller(held, above, middle, low, min(high, middle - 1))
  smaller[middle] = best
  find_smaller(held, above, from, middle, low, best, edit smaller)
  find_smaller(held, above, middle + 1, to, best, high, edit smaller)
}

// The lowest wins a tie, so that no size is chosen that no value would use.
fn best_smaller(held: [Int], above: [Int], size: Size, low: Size, high: Size) -> Size {
  var best = low, least = bytes_with(held, above, low, size)
  for candidate in low + 1..high + 1 {
    bytes = bytes_with(held, above, candidate, size)
    if bytes < least { (best, least) = (candidate, bytes) }
  }

  best
}

// The sizes that achieve `rows[row].bytes[size]`.
fn trace_back(rows: [Row], row: Size, size: CellSize) -> List<CellSize> {
  smaller = rows[row].smaller[size]
  if smaller == 0 { [size] } else { trace_back(rows, row - 1, smaller) + [size] }
}
