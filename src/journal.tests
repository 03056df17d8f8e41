import system { FakeDisk }

with Fs, Disk, FileInfo, FileControl = FakeDisk.new()

// The frames start at 8, 32 and 55, and the file has 78 bytes.
fn sample() -> List<u8> {
  var journal = start("journal", "snap")
  journal.commit("one")
  journal.commit("two")
  expect journal.commits_size() == 46
  io.read("journal")
}

fn texts(contents: Contents) -> List<Text> { contents.commits.map(commit => commit.utf8_lossy()) }

test "commits read back in order" {
  file = sample()
  contents = parse(file)
  expect contents.snapshot == "snap".bytes and texts(contents) == ["one", "two"]
}

test "a torn commit is left out, and the next one takes its place" {
  file = sample()
  torn = file[..each(55..78)]
  io.save("journal", torn)
  var journal = resume("journal", parse(torn))
  journal.commit("3")
  mended = io.read("journal")
  expect texts(parse(mended)) == ["one", "3"]
}

test "a changed byte is noticed, unless it could be a torn end" {
  var file = sample()
  at = each(0..78)
  file[at] ^= 1
  match at {
    0..=7 => expect parse(file) fails Damage.not_a_journal
    8..=31 => expect parse(file) fails Damage.bad_frame(8)
    32..=54 => expect parse(file) fails Damage.bad_frame(32)
    else => expect texts(parse(file)) == ["one"]
  }
}

test "a copy of a frame inside a torn commit isn't taken for one" {
  file = sample()
  torn = concat([file, frame(parse(file).salt, file.size, concat([file, "!"]))])
  expect texts(parse(torn[..torn.size - 1])) == ["one", "two"]
}

test "restarting drops the commits" {
  file = sample()
  var journal = resume("journal", parse(file))
  journal.restart("new")
  journal.commit("three")
  restarted = io.read("journal")
  expect parse(restarted).snapshot == "new".bytes and texts(parse(restarted)) == ["three"]
}
