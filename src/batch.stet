// Answers a stream of requests, one on each line, while the record file stays open. The requests
// that arrive together share one commit, and none is answered before it.
import io
import system { Disk }
import ./backup
import ./backup_file { BackupFailure, OldFile }
import ./backup_text { escaped }
import ./catalog { Refusal }
import ./damage { Damage }
import ./directory { Id }
import ./sizes { AllowedSizes, format_sizes }
import ./store { Store }

// Replies are sent once there are this many bytes of them, even if more requests are waiting.
const max_held_bytes = 1 << 20

// A longer line is refused, whatever it holds. Its newline doesn't count.
const max_line_bytes = 100_000

const name_bytes = ascii_set_where(c => c is 'a'..='z' | 'A'..='Z' | '0'..='9' | '-' | '_' | '.')

// It can't lead out of the folder for backups, or be the hidden name of a draft.
type BackupName = Text
  where not it.is_empty() and not it.starts_with(".") and it.bytes.all(c => name_bytes.has(c))

type Request =
  | put(List<u8>)
  | get(Id)
  | replace(Id, List<u8>)
  | delete(Id)
  | tune(AllowedSizes?)
  | migrate(Size?)
  | backup(BackupName, OldFile)

// A backup was asked of a batch that was started without `--backups`.
data NoBackupFolder {}

// How many requests were answered with an error.
pub data Errors { refused: Int = 0, damaged: Int = 0 }

type Session { store: Store, backups: Path?, replies: Text = "", errors: Errors = Errors {} }

fn parse_id(word: [u8]) -> Id? { Id.of(try word.parse_digits(10)) }

fn parse_request(line: [u8]) -> Request? {
  claim if result is some(:backup(name, :replace)) {
    line == "backup ".bytes + name.bytes + " replace".bytes
  }

  (verb, rest) = line.cut(' ')
  match try verb.utf8() {
    "put" => :put(try (rest else []).percent_decode())
    "get" => :get(try parse_id(try rest))
    "replace" => {
      (id, value) = (try rest).cut(' ')
      :replace(try parse_id(id), try (value else []).percent_decode())
    }
    "delete" => :delete(try parse_id(try rest))
    "tune" if rest is some(count) => :tune(try AllowedSizes.of(try count.parse_digits(10)))
    "tune" => :tune(none)
    "migrate" if rest is some(count) => :migrate(try Size.of(try count.parse_digits(10)))
    "migrate" => :migrate(none)
    "backup" => {
      (name, option) = (try rest).cut(' ')
      if option is some(word) and word != "replace".bytes { return none }
      :backup(try BackupName.of(try name.utf8()), if option is none { :keep } else { :replace })
    }
    else => none
  }
}

// Returns what the reply has after its "ok".
fn perform(edit store: Store, backups: Path?, take request: Request) -> Text {
  // A backup holds nothing that a crash could still take from the record file.
  proved require request is not :backup(_, _) or store.is_committed()
  claim if fails Refusal(_) or old request is :backup(_, _) { identical(store, old store) }
  claim before backup.save(_, _, chosen) { old request is :backup(_, asked) and chosen == asked }

  // A backup only gets its name if the record file was still in place once it was written.
  claim before Disk.publish(_, _, _) {
    old request is not :backup(_, _)
      or (io.File.sync returned _
        and after io.File.sync(_) returned _ { Store.check_in_place returned _ })
  }

  match take request {
    :put(value) => return "{store.put(value)}"
    :get(id) => return escaped(store.records.get(id))
    :replace(id, value) => store.replace(id, value)
    :delete(id) => store.delete(id)
    :tune(allowed) => return format_sizes(store.tune(allowed))
    :migrate(pages) => return "{store.migrate(pages)}"
    :backup(name, old_file) => {
      folder = backups else fail NoBackupFolder {}

      // A backup can take seconds, or wait for another, so it checks again at its end.
      store.check_in_place()
      count = backup.save(store.records, "{folder}/{name}", old_file, () => store.check_in_place())
      return "{count}"
    }
  }

  ""
}

fn Session.handle(edit self, line: [u8]) {
  claim if line.size > max_line_bytes { succeeds and @errors.refused == old @errors.refused + 1 }
  claim before perform(_, _, asked) { parse_request(line) == asked }

  // A line that's refused, for any reason, changes nothing. A backup commits the earlier ones
  // first.
  claim if @errors.refused != old @errors.refused {
    identical(@store, old @store)
      or (parse_request(line) is some(:backup(_, _))
        and Store.commit returned _
        and @store.is_committed()
        and identical(@store.records, old @store.records))
  }

  if line.size > max_line_bytes { return @refuse("the line is too long") }
  request = parse_request(line) else return @refuse("that isn't a request")

  // This commits the earlier lines, and their replies needn't wait for the backup.
  if request is :backup(_, _) { @send_replies() }

  answer = perform(edit @store, @backups, request) catch e {
    match e {
      Refusal(refusal) => @refuse("{refusal}")
      NoBackupFolder(_) => @refuse("this batch has no folder for backups")
      BackupFailure(failure) => @refuse("{failure}")
      Damage(damage) => {
        @replies.add("error {damage}\n")
        @errors.damaged += 1
      }
      io.Error(error) => fail error
    }

    return
  }

  @replies.add(if answer.is_empty() { "ok\n" } else { "ok {answer}\n" })
}

fn Session.refuse(edit self, reason: Str) {
  @replies.add("error {reason}\n")
  @errors.refused += 1
}

fn Session.send_replies(edit self) {
  claim before io.write_stdout(_) { Store.commit returned _ }

  @store.commit()
  io.write_stdout(@replies)
  @replies.clear()
}

fn Session.answer_lines(edit self, lines: [u8]) {
  @store.checkpoint_if_due()
  for line in lines.split('\n') {
    @handle(line)
    if @replies.size >= max_held_bytes { @send_replies() }
  }

  @send_replies()
}

// Serves standard input until it ends.
pub fn serve(folder: Path, backups: Path?) -> Errors {
  claim never uses Stdout except [Session.send_replies]

  // The input may come from another command on this folder, so wait for it before taking the lock.
  // If it can't be read, the next read fails too, once any fault of the folder's has been reported.
  var input = io.stdin()
  _ = input.fill(1) catch _ {}

  var session = Session { store: Store.open(folder), backups }, unread = List<u8>()
  while input.next() is some(chunk) {
    // However long a line goes on, no more than this is kept from one read to the next.
    invariant unread.size <= max_line_bytes + 1

    unread.extend(chunk)
    if chunk.find_last('\n') is some(newline) {
      end = unread.size - chunk.size + newline
      session.answer_lines(unread[..end])
      unread.remove_range(0, end + 1)
    }

    // What's left is the start of a line. This is enough of it to tell that it's too long.
    unread.truncate(max_line_bytes + 1)
  }

  // Its sender may have died halfway through a value.
  if not unread.is_empty() {
    session.refuse("the last line has no end")
    session.send_replies()
  }

  session.errors
}

expect parse_request("put a b%0A") == :put(copy "a b\n".bytes)
expect parse_request("replace 7") == :replace(7, [])
expect parse_request("migrate 0") == :migrate(0)
expect parse_request("backup Night_1-a..b") == :backup("Night_1-a..b", :keep)
expect parse_request("backup replace") == :backup("replace", :keep)
expect parse_request("backup replace replace") == :backup("replace", :replace)
expect parse_request("backup") is none

expect ["", " replace", "replace ", "replace\r", "Replace", "--replace", "replace now"].all(
  option => parse_request("backup a {option}") is none
)

expect ["", ".", "..", ".a", "../a", "a/b", "/a", "a b", " a", "a\r", "a%41", "é", "a\0"].all(
  name => parse_request("backup {name}") is none and parse_request("backup {name} replace") is none
)

expect ["", "put 100%", "get", "get 0", "get 1 2", "delete -1", "tune 257", "PUT a"].all(
  line => parse_request(line) is none
)
