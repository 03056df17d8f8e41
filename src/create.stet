// Makes an empty record file.
import io
import ./catalog { Catalog, Tuning }
import ./directory { Directory }
import ./journal
import ./locks { lock_unused }
import ./record_folder { journal_path, pages_path }
import ./saved
import ./sizes { AllowedSizes, PageSize }

pub fn create(folder: Path, page_size: PageSize, allowed: AllowedSizes) {
  _lock = lock_unused(folder)
  _ = io.open_to_write(pages_path(folder))
  empty = Catalog.new(Directory.new(page_size, 0), Tuning { allowed, sizes: [] })
  _ = journal.start(journal_path(folder), saved.encode_snapshot(empty))
}
