// What the tests do to a record file behind the program's back.

pub type Harm = flip | zero | cut | copy_from(u16)

// Spoils up to `length` bytes from `start` on, or for a cut all of them.
pub fn harmed(file: [u8], start: Size, length: Size, harm: Harm) -> List<u8> {
  var spoiled = copy file
  for at in start..min(start + length, file.size) {
    match harm {
      :flip => spoiled[at] ^= 1
      :zero => spoiled[at] = 0
      :copy_from(source) => spoiled[at] = file[(Int(source) + at) % file.size]
      :cut => return copy file[..start]
    }
  }

  spoiled
}
