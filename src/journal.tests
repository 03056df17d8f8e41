import system { FakeDisk }
import ./mishaps { harmed }

with Fs, Disk, FileInfo, FileControl = FakeDisk.new()

// The marks are at 8 and 20, the frames start at 32, 56 and 79, and the file has 102 bytes.
fn sample() -> List<u8> {
  var journal = start("journal", "snap")
  journal.commit("one")
  journal.commit("two")
  expect journal.commits_size() == 46
  io.read("journal")
}

fn open_sample() -> Journal {
  file = io.read("journal")
  resume("journal", open_log("journal"), parse(file))
}

fn texts(contents: Contents) -> List<Text> { contents.commits.map(commit => commit.utf8_lossy()) }

fn reopen(take journal: Journal) -> Journal {
  _ = take journal
  open_sample()
}

// The sample as a crash leaves it just before the last commit is marked.
fn unmarked_sample() -> List<u8> {
  file = sample()
  concat([file[..mark_offset(1)], mark(parse(file).salt, 1, 56), file[snapshot_offset..]])
}

// Spoils all of the file from `start` on, in each way.
fn harmed_from(file: [u8], start: Size) -> List<u8> {
  harmed(file, start, file.size - start, each(:cut, :zero, :flip))
}

test "commits read back in order" {
  file = sample()
  contents = parse(file)
  expect contents.snapshot == "snap".bytes and texts(contents) == ["one", "two"]
}

test "a torn commit is left out, and the next one takes its place" {
  io.save("journal", unmarked_sample()[..each(79..102)])
  var journal = open_sample()
  journal.commit("3")
  mended = io.read("journal")
  expect texts(parse(mended)) == ["one", "3"]
}

test "a changed byte is noticed, unless it could be a torn write" {
  var file = sample()
  at = each(0..102)
  file[at] ^= 1
  match at {
    0..=7 => expect parse(file) fails Damage.not_a_journal
    8..=19 => expect parse(file) fails Damage.bad_frame(8)
    20..=31 => expect texts(parse(file)) == ["one", "two"]
    32..=55 => expect parse(file) fails Damage.bad_frame(32)
    56..=78 => expect parse(file) fails Damage.bad_frame(56)
    else => expect parse(file) fails Damage.bad_frame(79)
  }
}

test "damage to the end of the file is noticed" {
  at = each(56..102)
  start = if at < 79 { 56 } else { 79 }
  expect parse(harmed_from(sample(), at)) fails Damage.bad_frame(start)
}

test "if a power cut took the last mark, damage is noticed once it reaches past the last commit" {
  file = harmed_from(unmarked_sample(), each(56..79))
  expect parse(file) fails Damage.bad_frame(56)
}

test "that's still so if a mark is damaged too, whichever runs made the commits" {
  var journal = start("journal", "snap")
  count = each(2..=5)
  is_reopened = each(false, true)
  for _ in 0..count {
    journal.commit("abc")
    if is_reopened { journal = reopen(journal) }
  }

  var file = io.read("journal")
  turn = each(0, 1)
  file[mark_offset(turn)] ^= 1

  // Only the mark that was set last could have been spoiled by a crash.
  if turn == (count - 1) % 2 {
    expect parse(file).commits.size == count
  } else {
    expect parse(file) fails Damage.bad_frame(mark_offset(turn))
  }

  expect parse(file[..file.size - 24]) fails Damage.bad_frame(_)
}

test "a journal that has lost both marks is refused" {
  var file = sample()
  for turn in 0..=1 { file[mark_offset(turn)] ^= 1 }
  expect parse(file) fails Damage.bad_frame(8)
}

test "a mark that a crash spoiled is set again before the next commit" {
  var file = sample()
  file[mark_offset(1)] ^= 1
  io.save("journal", file)
  var journal = open_sample()
  journal.commit("3")
  mended = io.read("journal")
  expect parse(mended).marks == Marks { ends: [123, 102] }
}

test "a copy of a frame inside a torn commit isn't taken for one" {
  file = sample()
  torn = concat([file, frame(parse(file).salt, file.size, concat([file, "!"]))])
  expect texts(parse(torn[..torn.size - 1])) == ["one", "two"]
}

test "restarting drops the commits" {
  _ = sample()
  var journal = open_sample()
  journal.restart("new")
  journal.commit("three")
  restarted = io.read("journal")
  expect parse(restarted).snapshot == "new".bytes and texts(parse(restarted)) == ["three"]
}
