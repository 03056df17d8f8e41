// Studies the records' lengths, to choose sizes for them.
import ./catalog { Tuning }
import ./directory { Directory, Entry }
import ./sizes { AllowedSizes }
import ./tuner

pub spec fn count_of_length(entries: [Entry?], length: Int) -> Int {
  entries.count(found => found is some(entry) and entry.length == length)
}

// For each length up to a page's, the number of records that have it.
pub fn histogram(directory: Directory) -> List<Size> {
  claim result.size == directory.page_size + 1
  claim every length, count in result { count == count_of_length(directory.entries, length) }
  claim every found in directory.entries {
    if found is some(entry) { entry.length < result.size }
  }

  var counts = List<Size>.filled(directory.page_size + 1, 0)
  for found in directory.entries {
    if found is some(entry) { counts[entry.length] += 1 }
  }

  counts
}

pub fn best_tuning(directory: Directory, allowed: AllowedSizes) -> Tuning {
  claim result.allowed == allowed and every size in result.sizes { size <= directory.page_size }
  claim tuner.is_optimal(result.sizes, histogram(directory), allowed)

  Tuning { allowed, sizes: tuner.choose_sizes(histogram(directory), allowed) }
}
