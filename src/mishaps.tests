// What the tests do to a record file behind the program's back.
import file_details
import io

pub type Harm = flip | zero | cut | copy_from(u16)

// Spoils up to `length` bytes from `start` on, or for a cut all of them.
pub fn harmed(file: [u8], start: Size, length: Size, harm: Harm) -> List<u8> {
  var spoiled = copy file
  for at in start..min(start + length, file.size) {
    match harm {
      :flip => spoiled[at] ^= 1
      :zero => spoiled[at] = 0
      :copy_from(source) => spoiled[at] = file[(Int(source) + at) % file.size]
      :cut => return copy file[..start]
    }
  }

  spoiled
}

// The ways to take the files of "db" away from a command that has them open. All but the moves put
// those of the folder "other" in their place.
pub type Upset =
  | move_folder
  | swap_folder
  | link_to_other
  | move(Files)
  | swap(Files)
  | replace_by_copy(Files)
  | overwrite(Files)

pub table Files | names: List<Text> {
  both          | ["journal", "pages"]
  journal       | ["journal"]
  pages         | ["pages"]
}

pub fn any_upset() -> Upset {
  files = each(Files.all)
  each(
    Upset.move_folder,
    :swap_folder,
    :link_to_other,
    :move(files),
    :swap(files),
    :replace_by_copy(files),
    :overwrite(files),
  )
}

// `folder` is "db", or what it leads to if it's a link. This syncs nothing, so it takes no time
// even on a slow disk.
pub fn Upset.apply(self, folder: Path = "db") {
  match self {
    :move_folder => io.rename(folder, "moved", durable: false)
    :swap_folder => {
      Upset.move_folder.apply(folder)
      io.rename("other", folder, durable: false)
    }
    :link_to_other => {
      io.rename("db", "moved", durable: false)
      file_details.make_symlink("other", "db")
    }
    :move(files) => for name in files.names {
      io.rename("db/{name}", "./moved-{name}", durable: false)
    }
    :swap(files) => {
      Upset.move(files).apply()
      for name in files.names { io.rename("other/{name}", "db/{name}", durable: false) }
    }
    :replace_by_copy(files) => for name in files.names {
      io.copy_file("other/{name}", "db/{name}", durable: false)
    }
    :overwrite(files) => for name in files.names {
      file = io.open_to_write("db/{name}", create: false)
      file.resize(0)
      file.write_at(0, io.read("other/{name}"))
    }
  }
}
