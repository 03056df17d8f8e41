// Why the tuner's sizes are optimal. The table is a lower bound on the bytes that any set of sizes
// needs, and the set that's traced back from it needs no more than that.
part of tuner

// What the table holds.

spec fn counts_values(held: [Int], histogram: [Size]) -> Bool {
  1 <= held.size <= histogram.size
    and every size in 0..held.size { held[size] == histogram[..lengths_in(size)].sum() }
}

// How many lengths, from 0 up, fit in a size. Size 0 stands for no size.
spec fn lengths_in(size: Int) -> Int {
  if size == 0 { 0 } else { size + 1 }
}

spec fn never_falls(held: [Int]) -> Bool {
  every high in 0..held.size {
    every low in 0..high { held[low] <= held[high] }
  }
}

spec fn cost(held: [Int], above: [Int], smaller: Int, size: Int) -> Int {
  opaque
  if not (0 <= smaller < above.size and smaller < held.size and 0 <= size < held.size) { return 0 }
  above[smaller] + size * (held[size] - held[smaller])
}

spec fn is_best(held: [Int], above: [Int], size: Int, smaller: Int) -> Bool {
  0 <= smaller < size and every other in 0..size {
    cost(held, above, smaller, size) <= cost(held, above, other, size)
  }
}

spec fn is_first_row(held: [Int], row: Row) -> Bool {
  row.bytes.size == held.size and row.smaller.size == held.size and every size in 0..held.size {
    row.smaller[size] == 0 and row.bytes[size] == size * held[size]
  }
}

spec fn is_next_row(held: [Int], above: [Int], row: Row) -> Bool {
  row.bytes.size == held.size and row.smaller.size == held.size and every size in 1..held.size {
    is_best(held, above, size, row.smaller[size])
      and row.bytes[size] == cost(held, above, row.smaller[size], size)
  }
}

spec fn is_table(held: [Int], rows: [Row]) -> Bool {
  rows.size >= 1
    and held.size >= 2
    and held[0] == 0
    and is_first_row(held, rows[0])
    and (every row in rows { row.bytes.size == held.size and row.bytes[0] == 0 })
    and every at in 1..rows.size { is_next_row(held, rows[at - 1].bytes, rows[at]) }
}

// Why a row can be filled by halves.

// Nothing below `low` is better than it, and nothing above `high` is better than that.
spec fn is_bracketed(held: [Int], above: [Int], size: Int, low: Int, high: Int) -> Bool {
  (every other in 0..low {
    cost(held, above, low, size) <= cost(held, above, other, size)
  })
    and every other in high + 1..size {
      cost(held, above, high, size) <= cost(held, above, other, size)
    }
}

// The larger the size, the more it gains from a higher next size.
proof fn gain_grows(held: [Int], above: [Int], low: Int, high: Int, small: Int, large: Int) {
  require never_falls(held), above.size == held.size
  require 0 <= low < high < held.size, 0 <= small <= large < held.size
  claim cost(held, above, low, small) - cost(held, above, high, small)
    <= cost(held, above, low, large) - cost(held, above, high, large)
}

proof fn brackets_below(
  held: [Int],
  above: [Int],
  middle: Int,
  best: Int,
  size: Int,
  low: Int,
  high: Int,
) {
  require never_falls(held), above.size == held.size, 0 <= size < middle < held.size
  require is_best(held, above, middle, best), is_bracketed(held, above, size, low, high)
  claim is_bracketed(held, above, size, low, best)

  // A higher one that won here would have won at the middle too.
  prove every other in best + 1..size {
    cost(held, above, best, size) <= cost(held, above, other, size)
  } by {
    gain_grows(held, above, best, other, size, middle)
  }
}

proof fn brackets_above(
  held: [Int],
  above: [Int],
  middle: Int,
  best: Int,
  size: Int,
  low: Int,
  high: Int,
) {
  require never_falls(held), above.size == held.size, middle < size < held.size
  require is_best(held, above, middle, best), is_bracketed(held, above, size, low, high)
  claim is_bracketed(held, above, size, best, high)

  // A lower one that won here would have won at the middle too.
  prove every other in 0..best {
    cost(held, above, best, size) <= cost(held, above, other, size)
  } by {
    gain_grows(held, above, other, best, middle, size)
  }
}

// The bytes that a set of sizes needs.

// The bytes of the cells for all values that are shorter than `end`.
spec fn cell_bytes(sizes: [CellSize], histogram: [Size], end: Int) -> Int {
  decreases end

  if not (0 < end <= histogram.size) { return 0 }
  cell_bytes(sizes, histogram, end - 1) + histogram[end - 1] * tightest(sizes, end - 1)
}

// Two sets differ in padding by as much as they do in cells.
proof fn padding_follows_cells(a: [CellSize], b: [CellSize], histogram: [Size], end: Int) {
  require 0 <= end <= histogram.size
  claim padding(a, histogram[..end]) - padding(b, histogram[..end])
    == cell_bytes(a, histogram, end) - cell_bytes(b, histogram, end)
  decreases end

  if end > 0 { padding_follows_cells(a, b, histogram, end - 1) }
}

proof fn cells_at_least(sizes: [CellSize], histogram: [Size], from: Int, to: Int, size: Int) {
  require 0 <= from <= to <= histogram.size
  require every length in from..to { histogram[length] == 0 or tightest(sizes, length) >= size }
  claim cell_bytes(sizes, histogram, to) - cell_bytes(sizes, histogram, from)
    >= size * (histogram[..to].sum() - histogram[..from].sum())
  decreases to

  if from < to { cells_at_least(sizes, histogram, from, to - 1, size) }
}

proof fn cells_at_most(sizes: [CellSize], histogram: [Size], from: Int, to: Int, size: Int) {
  require 0 <= from <= to <= histogram.size
  require every length in from..to { histogram[length] == 0 or tightest(sizes, length) <= size }
  claim cell_bytes(sizes, histogram, to) - cell_bytes(sizes, histogram, from)
    <= size * (histogram[..to].sum() - histogram[..from].sum())
  decreases to

  if from < to { cells_at_most(sizes, histogram, from, to - 1, size) }
}

// No set of sizes beats the table.

spec fn count_below(sizes: [CellSize], limit: Int) -> Int {
  claim 0 <= result <= sizes.size
  claim if holds(sizes, limit) { result < sizes.size }

  last = sizes.last() else return 0
  count_below(sizes[..sizes.size - 1], limit) + if last < limit { 1 } else { 0 }
}

// The largest size that's below the limit, or 0.
spec fn next_below(sizes: [CellSize], limit: Int) -> Int {
  claim result == 0 or (0 < result < limit and any size in sizes { size == result })
  claim every size in sizes { size <= result or size >= limit }

  last = sizes.last() else return 0
  others = next_below(sizes[..sizes.size - 1], limit)
  if others < last < limit { last } else { others }
}

proof fn fewer_below(sizes: [CellSize], low: Int, high: Int) {
  require low < high
  claim count_below(sizes, low) <= count_below(sizes, high)
  claim if any size in sizes { size == low } { count_below(sizes, low) < count_below(sizes, high) }
  decreases sizes.size

  if sizes.size > 0 { fewer_below(sizes[..sizes.size - 1], low, high) }
}

proof fn table_is_least(
  histogram: [Size],
  held: [Int],
  rows: [Row],
  other: [CellSize],
  row: Int,
  size: Int,
) {
  require counts_values(held, histogram), is_table(held, rows)
  require 0 <= row < rows.size, 1 <= size < held.size
  require holds(other, size), count_below(other, size) <= row
  claim rows[row].bytes[size] <= cell_bytes(other, histogram, size + 1)
  decreases row

  smaller = next_below(other, size)
  cells_at_least(other, histogram, lengths_in(smaller), size + 1, size)
  if smaller > 0 {
    fewer_below(other, smaller, size)
    table_is_least(histogram, held, rows, other, row - 1, smaller)
  }

  if row > 0 {
    prove rows[row].bytes[size] <= cost(held, rows[row - 1].bytes, smaller, size)
  }
}

// The traced set meets the table.

spec fn is_ascending(sizes: [CellSize]) -> Bool {
  every high in 0..sizes.size {
    every low in 0..high { sizes[low] < sizes[high] }
  }
}

spec fn largest_of(sizes: [CellSize]) -> Int {
  if sizes.size == 0 { 0 } else { sizes[sizes.size - 1] }
}

// The bytes of cells, if each size takes the values that the one before it can't.
spec fn chain_bytes(held: [Int], sizes: [CellSize]) -> Int {
  size = sizes.last() else return 0
  before = sizes[..sizes.size - 1]
  if size >= held.size or largest_of(before) >= held.size { return 0 }
  chain_bytes(held, before) + size * (held[size] - held[largest_of(before)])
}

proof fn chain_is_enough(histogram: [Size], held: [Int], sizes: [CellSize], count: Int) {
  require counts_values(held, histogram), is_ascending(sizes), largest_of(sizes) < held.size
  require 0 <= count <= sizes.size
  claim cell_bytes(sizes, histogram, lengths_in(largest_of(sizes[..count])))
    <= chain_bytes(held, sizes[..count])
  decreases count

  if count > 0 {
    size = sizes[count - 1]
    smaller = largest_of(sizes[..count - 1])
    chain_is_enough(histogram, held, sizes, count - 1)
    cells_at_most(sizes, histogram, lengths_in(smaller), size + 1, size)
  }
}

proof fn traced_is_optimal(
  histogram: [Size],
  held: [Int],
  rows: [Row],
  chosen: [CellSize],
  longest: Int,
) {
  require counts_values(held, histogram), is_table(held, rows)
  require 0 <= longest < histogram.size, histogram[longest] > 0, held.size == max(longest, 1) + 1
  require every length in longest + 1..histogram.size { histogram[length] == 0 }
  require 1 <= chosen.size <= rows.size, is_ascending(chosen), largest_of(chosen) == held.size - 1
  require chain_bytes(held, chosen) == rows[rows.size - 1].bytes[held.size - 1]
  claim is_optimal(chosen, histogram, rows.size)

  chain_is_enough(histogram, held, chosen, chosen.size)
  prove every other: List<CellSize> {
    if other.size <= rows.size and holds_all(other, histogram) {
      padding(chosen, histogram) <= padding(other, histogram)
    }
  } by {
    table_is_least(histogram, held, rows, other, rows.size - 1, held.size - 1)
    cells_at_least(other, histogram, held.size, histogram.size, 0)
    padding_follows_cells(chosen, other, histogram, histogram.size)
  }
}
