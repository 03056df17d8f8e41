// Whether a path still leads to a file or a folder that was opened earlier. No lock stops someone
// from moving it, or putting another in its place.
import file_details { Opened }
import unix { Metadata }

pub fn leads_to(path: Path, opened: any Opened) -> Bool {
  metadata_if_same(path, opened) is not none
}

// Returns none if the path leads to something else, or to nothing.
pub fn metadata_if_same(path: Path, opened: any Opened) -> Metadata? {
  found = try file_details.metadata(path, follow: true)
  if found.is_same_file(file_details.metadata_of(opened)) { found } else { none }
}
