type Count = Int where 0 <= it <= 20
type Few = Int where 1 <= it <= 5

// None if some value fits in no size.
fn plain_padding(histogram: [Size], chosen: [Int]) -> Int? {
  var total = 0
  for length, count in histogram {
    if count > 0 {
      total += count * ((try chosen.filter(size => size >= length).min()) - length)
    }
  }

  total
}

// Tries every set of sizes from 1 to 9.
fn least_padding(histogram: [Size], allowed: Int) -> Int? {
  all_sizes = List.filled_by(9, at => at + 1)
  sets = List.filled_by(512, bits => all_sizes.filter(size => (bits >> (size - 1)) & 1 == 1))
  sets.filter(set => set.size <= allowed).filter_map(set => plain_padding(histogram, set)).min()
}

test "no other set of sizes pads less" (counts: [Count?; 10], allowed: Few) {
  histogram = counts.map(count => Size(count else 0))
  chosen = choose_sizes(histogram, allowed).map(size => Int(size))
  expect chosen.size <= allowed and chosen.is_sorted()
  expect plain_padding(histogram, chosen) == least_padding(histogram, allowed)

  // Each size is used by some value.
  expect chosen.all(size => histogram[size] > 0 or (size == 1 and histogram[0] > 0))
}

expect choose_sizes([0, 0, 0], 4) == []
expect choose_sizes([7, 0, 0], 4) == [1]
expect choose_sizes([0, 0, 9, 1, 0, 1], 1) == [5]
expect choose_sizes([0, 0, 9, 1, 0, 1], 2) == [2, 5]
expect choose_sizes([0, 0, 1, 9, 0, 1], 2) == [3, 5]
expect choose_sizes([0, 0, 1, 9, 0, 1], 256) == [2, 3, 5]

test "equally common lengths get evenly spaced sizes" {
  var histogram = List<Size>.filled(max_page_size + 1, 100_000)
  histogram[0] = 0
  expect choose_sizes(histogram, 4) == [8192, 16_384, 24_576, 32_768]
}
