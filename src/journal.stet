// The journal is a snapshot and then the commits since, each in a frame. A checkpoint replaces the
// whole file, so a snapshot can never be paired with another one's commits.
//
//     file:  magic, mark, mark, frame, frame...
//     mark:  an offset that the frames reach (8 bytes), CRC-32C (4)
//     frame: salt (8 bytes), payload's size (8), CRC-32C (4), payload
//
// The salt is random for each file, and the checksum covers it and the frame's offset too. So
// neither a stored value nor a stale block of the disk can pass for a frame.
import crc
import io
import ./damage { Damage }
import ./file_identity { metadata_if_same }
import ./marks { Marks, Turn }

const magic = "scrf v2\n"
const salt_size = 8
const header_size = 20
const mark_size = 12
const snapshot_offset = magic.size + 2 * mark_size

// The first format had no marks.
const unmarked_magic = "scrf v1\n"

// `end` is where the last whole frame ends. `marks` is none in the first format.
pub data Contents { salt: [u8], marks: Marks?, snapshot: [u8], commits: List<[u8]>, end: Size }

// `head` is the file that `log` adds to, opened again to write the marks in place.
pub type Journal {
  path: Path,
  log: io.Appender,
  head: io.File,
  salt: List<u8>,
  marks: Marks,
  pub readonly snapshot_size: Size,
}

fn mark_offset(turn: Turn) -> Size { magic.size + turn * mark_size }

fn mark(salt: [u8], turn: Turn, end: Size) -> List<u8> {
  var marked = List<u8>()
  marked.put_le64(u64(end))
  marked.put_le32(checksum(salt, mark_offset(turn), u64(end).le_bytes()))
  marked
}

fn read_mark(file: [u8], salt: [u8], turn: Turn) -> Size? {
  end = try Size.of(try file.le64(mark_offset(turn)))
  if file[mark_offset(turn)..].starts_with(mark(salt, turn, end)) { end } else { none }
}

fn frame(salt: [u8], offset: Size, payload: [u8]) -> List<u8> {
  var framed = copy salt
  framed.put_le64(u64(payload.size))
  framed.put_le32(checksum(salt, offset, payload))
  framed.extend(payload)
  framed
}

fn checksum(salt: [u8], offset: Size, payload: [u8]) -> u32 {
  crc.crc32c(crc.crc32c(crc.crc32c(0, salt), u64(offset).le_bytes()), payload)
}

// The payload of the frame at this offset, if a whole one is there.
fn payload_at(file: [u8], salt: [u8], offset: Size) -> [u8]? {
  if offset > file.size - header_size or not file[offset..].starts_with(salt) { return none }
  start = offset + header_size
  size = try file.le64(offset + salt_size)
  if size > u64(file.size - start) { return none }
  payload = file[start..start + Int(size)]
  if file.le32(start - 4) == checksum(salt, offset, payload) { payload } else { none }
}

fn has_frame_after(file: [u8], salt: [u8], offset: Size) -> Bool {
  var at = offset
  while at < file.size and file[at + 1..].find_bytes(salt) is some(gap) {
    at += 1 + gap
    if payload_at(file, salt, at) is not none { return true }
  }

  false
}

// A crash can only tear the last commit, since each is synced before the next is added. So a bad
// frame is left out if it's the last, and is damage if a good one follows it, or if the marks say
// that it was synced.
pub fn parse(file: [u8]) -> Contents fails Damage {
  claim if succeeds {
    if result.marks is some(marks) { marks.allow(result.end) } else { not file.starts_with(magic) }
  }

  has_marks = file.starts_with(magic)
  if not has_marks and not file.starts_with(unmarked_magic) { fail Damage.not_a_journal }
  first = if has_marks { snapshot_offset } else { unmarked_magic.size }
  salt = file.slice(first, first + salt_size) else fail Damage.bad_frame(first)
  snapshot = payload_at(file, salt, first) else fail Damage.bad_frame(first)
  var commits = List<[u8]>(), end = first + header_size + snapshot.size
  while payload_at(file, salt, end) is some(payload) {
    commits.push(payload)
    end += header_size + payload.size
  }

  if has_frame_after(file, salt, end) { fail Damage.bad_frame(end) }
  if not has_marks {
    return Contents { salt, marks: none, snapshot, commits, end }
  }

  marks = Marks { ends: [read_mark(file, salt, 0), read_mark(file, salt, 1)] }
  if not marks.allow(end) {
    fail Damage.bad_frame(
      if marks.ends.has(none) {
        mark_offset(if marks.ends[0] is none { 0 } else { 1 })
      } else {
        end
      }
    )
  }

  Contents { salt, marks, snapshot, commits, end }
}

// Saves a journal that has only this snapshot and these commits, in place of any that's there.
pub fn start(path: Path, snapshot: [u8], commits: [[u8]] = []) -> Journal {
  salt = Random.bytes(salt_size)
  commits_offset = snapshot_offset + header_size + snapshot.size
  end = commits_offset + commits.sum(commit => header_size + commit.size)
  io.save_with(path, add => {
    add(concat([magic, mark(salt, 0, end), mark(salt, 1, end)]))
    add(frame(salt, snapshot_offset, snapshot))
    var offset = commits_offset
    for commit in commits {
      add(frame(salt, offset, commit))
      offset += header_size + commit.size
    }
  })

  Journal {
    path,
    log: io.open_appender(path),
    head: io.open_to_write(path, create: false),
    salt,
    marks: Marks { ends: [end, end] },
    snapshot_size: snapshot.size,
  }
}

// For a run that only reads. A read-only disk may answer any sync with EROFS or EINVAL, and then
// this returns false.
pub fn sync_unless_read_only(path: Path) -> Bool {
  file = io.open(path)
  file.sync() catch e {
    // If it were just dropped, the runtime would warn of lost writes, though we've made none.
    file.close() catch _ {}
    if e.reason is :read_only | :invalid { return false }
    fail e
  }

  true
}

// Opens a journal for `resume`. Read it through this and not by its name, which another file may
// have taken by then.
pub fn open_log(path: Path) -> io.Appender {
  _ = io.open(path)  // The appender would make a journal that's missing.
  io.open_appender(path)
}

// Goes on with the journal whose `log` had these contents.
pub fn resume(path: Path, take log: io.Appender, contents: Contents) -> Journal {
  log.cut_to(contents.end)

  // The last run's mark has to be on the disk before we set the other.
  log.sync()

  // A commit that has no mark may have been lost by a sync that failed, though it still reads back.
  // Only a new copy is sure to be on the disk.
  if contents.marks is not some(marks) or not marks.reach(contents.end) {
    return start(path, contents.snapshot, contents.commits)
  }

  Journal {
    path,
    log,
    head: io.open_to_write(path, create: false),
    salt: copy contents.salt,
    marks,
    snapshot_size: contents.snapshot.size,
  }
}

// Whether the path still leads to this journal, and no other has been copied over it.
pub fn Journal.is_in_place(self) -> Bool {
  metadata_if_same(@path, @head) is some(found)
    and found.size == @log.size
    and @head.read_exact(snapshot_offset, salt_size) == @salt
}

pub fn Journal.restart(edit self, snapshot: [u8]) { self = start(@path, snapshot) }

// The mark costs no sync of its own. It's on the disk by the next commit's, if not before.
pub fn Journal.commit(edit self, payload: [u8]) {
  claim if succeeds { io.Appender.add returned _ }
  claim before io.Appender.add(_, framed) { framed == frame(old @salt, old @log.size, payload) }
  claim if succeeds {
    after io.Appender.add(_, _) returned _ { io.Appender.sync returned _ }
  }

  // The commit is marked, and only once it has been synced.
  claim if succeeds {
    io.File.write_at returned _ and @marks == (old @marks).with_next(@log.size)
  }

  claim before io.File.write_at(_, at, marked) {
    turn = (old @marks).next_turn()
    end = old @log.size + frame(old @salt, old @log.size, payload).size
    io.Appender.sync returned _ and at == mark_offset(turn) and marked == mark(old @salt, turn, end)
  }

  @log.add(frame(@salt, @log.size, payload))
  @log.sync()
  turn = @marks.next_turn()
  @head.write_at(mark_offset(turn), mark(@salt, turn, @log.size))
  @marks = @marks.with_next(@log.size)
}

// The bytes that the commits since the snapshot take up.
pub fn Journal.commits_size(self) -> Int {
  @log.size - (snapshot_offset + header_size + @snapshot_size)
}
