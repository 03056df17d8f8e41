// Where the bytes of the pages go, for each cell size.
import sorted { SortedMap }
import unicode
import ./store { Records }

// The last four fields add up to the bytes of the pages.
data Usage {
  pages: Int = 0,
  records: Int = 0,
  values: Int = 0,
  padding: Int = 0,  // in cells that are in use, after their values
  vacant: Int = 0,   // in cells that aren't
  ends: Int = 0,     // after the last cell of each page
}

// Free pages are under size 0.
fn usage_by_size(records: Records) -> SortedMap<Int, Usage> {
  directory = records.catalog.directory
  var by_size = SortedMap<Int, Usage>.new()
  for size in records.catalog.tuning.sizes { _ = by_size.put(size, Usage {}) }
  for page in directory.pages[..directory.page_count()] {
    values = page.records().sum(id => Int(directory.entry_of(id).length))
    cells = if page.is_free() { directory.page_size } else { page.owners.size * page.cell_size }
    by_size.get_or_insert(page.cell_size, Usage {}).add(Usage {
      pages: 1,
      records: page.used,
      values,
      padding: page.used * page.cell_size - values,
      vacant: cells - page.used * page.cell_size,
      ends: directory.page_size - cells,
    })
  }

  // The file may go on past the last record, and end in part of a page.
  spare = records.spare_bytes().ceil_div(directory.page_size)
  if spare > 0 {
    by_size.get_or_insert(0, Usage {})
      .add(Usage { pages: spare, vacant: spare * directory.page_size })
  }

  by_size
}

fn Usage.add(edit self, other: Usage) {
  @pages += other.pages
  @records += other.records
  @values += other.values
  @padding += other.padding
  @vacant += other.vacant
  @ends += other.ends
}

fn Usage.row(self, size: Str, state: Str) -> List<Text> {
  var row: List<Text> = [size, state]
  wasted = @padding + @vacant + @ends
  for n in [@pages, @records, @values, @padding, @vacant, @ends, wasted] { row.push("{n}") }
  row
}

pub fn report(records: Records) -> Text {
  var rows: List<List<Text>> = [
    ["size", "state", "pages", "records", "values", "padding", "vacant", "ends", "wasted"],
  ]
  var total = Usage {}
  by_size = usage_by_size(records)
  for (size, usage) in by_size.pairs() {
    total.add(usage)
    rows.push(
      if size == 0 {
        usage.row("-", "free")
      } else {
        usage.row("{size}", if records.catalog.tuning.sizes.has(size) { "chosen" } else { "other" })
      }
    )
  }

  rows.push(total.row("all", "-"))
  unicode.format_table(rows, List.filled(rows[0].size, unicode.Align.right))
}
