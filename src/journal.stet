// The journal is a snapshot and then the commits since, each in a frame. A checkpoint replaces the
// whole file, so a snapshot can never be paired with another one's commits.
//
//     file:  magic, frame, frame...
//     frame: salt (8 bytes), payload's size (8), CRC-32C (4), payload
//
// The salt is random for each file, and the checksum covers it and the frame's offset too. So
// neither a stored value nor a stale block of the disk can pass for a frame.
import crc
import io
import ./damage { Damage }

const magic = "scrf v1\n"
const salt_size = 8
const header_size = 20

// `end` is where the last whole frame ends.
pub data Contents { salt: [u8], snapshot: [u8], commits: List<[u8]>, end: Size }

pub type Journal { path: Path, log: io.Appender, salt: List<u8>, pub readonly snapshot_size: Size }

fn frame(salt: [u8], offset: Size, payload: [u8]) -> List<u8> {
  var framed = copy salt
  framed.put_le64(u64(payload.size))
  framed.put_le32(frame_checksum(salt, offset, payload))
  framed.extend(payload)
  framed
}

fn frame_checksum(salt: [u8], offset: Size, payload: [u8]) -> u32 {
  crc.crc32c(crc.crc32c(crc.crc32c(0, salt), u64(offset).le_bytes()), payload)
}

// The payload of the frame at this offset, if a whole one is there.
fn payload_at(file: [u8], salt: [u8], offset: Size) -> [u8]? {
  if offset > file.size - header_size or not file[offset..].starts_with(salt) { return none }
  start = offset + header_size
  size = try file.le64(offset + salt_size)
  if size > u64(file.size - start) { return none }
  payload = file[start..start + Int(size)]
  if file.le32(start - 4) == frame_checksum(salt, offset, payload) { payload } else { none }
}

fn has_frame_after(file: [u8], salt: [u8], offset: Size) -> Bool {
  var at = offset
  while at < file.size and file[at + 1..].find_bytes(salt) is some(gap) {
    at += 1 + gap
    if payload_at(file, salt, at) is not none { return true }
  }

  false
}

// A crash can only tear the last commit, since each is synced before the next is added. So a bad
// frame is left out if it's the last, and is damage if a good one follows it.
pub fn parse(file: [u8]) -> Contents fails Damage {
  if not file.starts_with(magic) { fail Damage.not_a_journal }
  salt = file.slice(magic.size, magic.size + salt_size) else fail Damage.bad_frame(magic.size)
  snapshot = payload_at(file, salt, magic.size) else fail Damage.bad_frame(magic.size)
  var commits = List<[u8]>(), end = magic.size + header_size + snapshot.size
  while payload_at(file, salt, end) is some(payload) {
    commits.push(payload)
    end += header_size + payload.size
  }

  if has_frame_after(file, salt, end) { fail Damage.bad_frame(end) }
  Contents { salt, snapshot, commits, end }
}

// Saves a journal that has only this snapshot, in place of any that's there.
pub fn start(path: Path, snapshot: [u8]) -> Journal {
  salt = Random.bytes(salt_size)
  io.save_with(path, add => {
    add(magic)
    add(frame(salt, magic.size, snapshot))
  })

  Journal { path, log: io.open_appender(path), salt, snapshot_size: snapshot.size }
}

// Goes on with the journal that `contents` was read from.
pub fn resume(path: Path, contents: Contents) -> Journal {
  var log = io.open_appender(path)
  log.cut_to(contents.end)

  // A run that was killed may not have synced its last commit, and we're about to build on it.
  log.sync()
  Journal { path, log, salt: copy contents.salt, snapshot_size: contents.snapshot.size }
}

pub fn Journal.restart(edit self, snapshot: [u8]) { self = start(@path, snapshot) }

pub fn Journal.commit(edit self, payload: [u8]) {
  claim if succeeds { io.Appender.add returned _ }
  claim if succeeds {
    after io.Appender.add(_, _) returned _ { io.Appender.sync returned _ }
  }

  @log.add(frame(@salt, @log.size, payload))
  @log.sync()
}

// The bytes that the commits since the snapshot take up.
pub fn Journal.commits_size(self) -> Int { @log.size - (magic.size + header_size + @snapshot_size) }
