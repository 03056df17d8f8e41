// Chooses the cell sizes that pad a histogram's values least. A histogram has the number of values
// of each length, from 0 up.
//
// It's a dynamic program. Row k has, for each size, the fewest bytes of cells that hold all values
// up to that size, if it's the largest of at most k + 1 sizes. Size 0 stands for "no size", and
// holds nothing. The best next smaller size never falls as the size grows, so a row takes
// n log n steps and not n squared.
import ./sizes { AllowedSizes, CellSize, holds, is_tightest, max_page_size }

part tuner_proof

// The size of the smallest cell that holds a value of this length, or 0 if none does.
pub spec fn tightest(sizes: [CellSize], length: Int) -> Int {
  claim if holds(sizes, length) { is_tightest(sizes, length, result) } else { result == 0 }

  last = sizes.last() else return 0
  others = tightest(sizes[..sizes.size - 1], length)
  if length <= last and (others == 0 or last < others) { last } else { others }
}

pub spec fn holds_all(sizes: [CellSize], histogram: [Size]) -> Bool {
  every length in 0..histogram.size { histogram[length] == 0 or holds(sizes, length) }
}

// The bytes that are wasted when each value is in the smallest cell that holds it.
pub spec fn padding(sizes: [CellSize], histogram: [Size]) -> Int {
  if histogram.size == 0 { return 0 }
  length = histogram.size - 1
  padding(sizes, histogram[..length]) + histogram[length] * (tightest(sizes, length) - length)
}

pub spec fn is_optimal(sizes: [CellSize], histogram: [Size], allowed: Int) -> Bool {
  sizes.size <= allowed and holds_all(sizes, histogram) and every other: List<CellSize> {
    if other.size <= allowed and holds_all(other, histogram) {
      padding(sizes, histogram) <= padding(other, histogram)
    }
  }
}

// `smaller` has the next smaller size in the set that achieves each entry of `bytes`.
type Row { bytes: List<Int>, smaller: List<Size> }

// Returns the sizes in ascending order. There are none for an empty histogram.
pub fn choose_sizes(histogram: [Size], allowed: AllowedSizes) -> List<CellSize> {
  require 2 <= histogram.size <= max_page_size + 1
  claim is_optimal(result, histogram, allowed)
  claim every size in result { size < histogram.size }

  longest = histogram.find_last_where(count => count > 0) else return []

  largest = max(longest, 1)
  held = values_held(histogram, largest)
  rows = fill_rows(held, allowed)
  chosen = trace_back(held, rows, allowed - 1, largest)
  proof traced_is_optimal(histogram, held, rows, chosen, longest)
  chosen
}

// For each size up to the largest, the number of values that fit in it.
fn values_held(histogram: [Size], largest: Size) -> List<Int> {
  require 1 <= largest < histogram.size
  claim result.size == largest + 1 and counts_values(result, histogram) and never_falls(result)

  var held: List<Int> = [0], total: Int = histogram[0]
  for size in 1..largest + 1 {
    invariant held.size == size and total == histogram[..size].sum()

    total += histogram[size]
    held.push(total)
  }

  held
}

fn fill_rows(held: [Int], count: AllowedSizes) -> List<Row> {
  proved require held.size >= 2 and held[0] == 0 and never_falls(held)
  claim result.size == count and is_table(held, result)

  var rows: List<Row> = [first_row(held)]
  while rows.size < count {
    invariant 1 <= rows.size <= count and is_table(held, rows)

    rows.push(next_row(held, rows[rows.size - 1].bytes))
  }

  rows
}

fn first_row(held: [Int]) -> Row {
  claim is_first_row(held, result)

  Row {
    bytes: List.filled_by(held.size, size => size * held[size]),
    smaller: List.filled(held.size, 0),
  }
}

// The bytes of cells for all values up to `size`, if the next smaller size is `smaller`.
fn bytes_with(held: [Int], above: [Int], smaller: Size, size: Size) -> Int {
  claim result == cost(held, above, smaller, size)

  above[smaller] + size * (held[size] - held[smaller])
}

fn next_row(held: [Int], above: [Int]) -> Row {
  proved require above.size == held.size >= 2 and never_falls(held) and above[0] == 0
  claim is_next_row(held, above, result)

  var smaller = List<Size>.filled(held.size, 0)
  find_smaller(held, above, 1, held.size, 0, held.size - 1, edit smaller)
  Row {
    bytes: List.filled_by(held.size, size => bytes_with(held, above, smaller[size], size)),
    smaller,
  }
}

// Fills in `smaller` for the sizes `from..to`, whose answers are known to be in `low..=high`.
fn find_smaller(
  held: [Int],
  above: [Int],
  from: Size,
  to: Size,
  low: Size,
  high: Size,
  edit smaller: [Size],
) {
  proved require above.size == held.size and smaller.size == held.size and never_falls(held)
  proved require low < from <= to <= held.size and low <= high < held.size
  proved require every size in from..to { is_bracketed(held, above, size, low, high) }
  claim every size in from..to { is_best(held, above, size, smaller[size]) }
  claim every size in 0..smaller.size { from <= size < to or smaller[size] == (old smaller)[size] }
  decreases to - from

  if from >= to { return }
  middle = (from + to) / 2
  best = best_smaller(held, above, middle, low, min(high, middle - 1))
  prove every size in from..middle { is_bracketed(held, above, size, low, best) } by {
    brackets_below(held, above, middle, best, size, low, high)
  }

  prove every size in middle + 1..to { is_bracketed(held, above, size, best, high) } by {
    brackets_above(held, above, middle, best, size, low, high)
  }

  smaller[middle] = best
  find_smaller(held, above, from, middle, low, best, edit smaller)
  find_smaller(held, above, middle + 1, to, best, high, edit smaller)
}

// The lowest wins a tie, so that no size is chosen that no value would use.
fn best_smaller(held: [Int], above: [Int], size: Size, low: Size, high: Size) -> Size {
  proved require low <= high < size < held.size and above.size == held.size
  claim low <= result <= high
  claim every other in low..high + 1 {
    cost(held, above, result, size) <= cost(held, above, other, size)
  }

  var best = low, least = bytes_with(held, above, low, size)
  for candidate in low + 1..high + 1 {
    invariant low <= best < candidate and least == cost(held, above, best, size)

    bytes = bytes_with(held, above, candidate, size)
    if bytes < least { (best, least) = (candidate, bytes) }
  }

  best
}

// The sizes that achieve `rows[row].bytes[size]`.
fn trace_back(held: [Int], rows: [Row], row: Size, size: CellSize) -> List<CellSize> {
  proved require is_table(held, rows) and row < rows.size and size < held.size
  claim 1 <= result.size <= row + 1 and result[result.size - 1] == size
  claim is_ascending(result) and chain_bytes(held, result) == rows[row].bytes[size]
  decreases row

  smaller = rows[row].smaller[size]
  if smaller == 0 { return [size] }
  var sizes = trace_back(held, rows, row - 1, smaller)
  sizes.push(size)
  sizes
}
