// What the tests in this folder share. They run the real main on a simulated machine, where the
// record file is "db" and its backups are in "safe".
import file_details
import io
import server/scenarios { CommandResult, read_file, read_file_bytes, run_command, write_file }
import ../samples { old_backup, with_right_checksum }
import ../main { with_empty_disk }

// ---- Running commands

// Runs a command, expects it to succeed, and returns what it printed.
pub fn scrf(command: Str, input: [u8] = []) -> Text {
  outcome = run_command(command, input: input)
  expect outcome.stderr == "" and outcome.exit_code == 0
  outcome.stdout
}

pub fn refusal(exit_code: Int, message: Str) -> CommandResult {
  CommandResult { exit_code, stderr: "scrf: {message}\n" }
}

// It has the folder open, and has answered a `get 1`.
pub fn start_batch(options: Str = "") -> scenarios.HostProcess {
  batch = scenarios.start_command("db batch {options}")
  batch.type_text("get 1\n")
  expect batch.wait_for_exit(1s) is none
  batch
}

pub fn replies_to_gets(count: Int) -> List<Text> {
  input = List.filled_by(count, at => "get {at + 1}\n").join("")
  outcome = run_command("db batch", input: input)
  outcome.stdout.lines().map(line => Text(line))
}

// Sends a batch these requests, and expects each one's reply. Some have to be errors.
pub fn expect_exchanges(command: Str, exchanges: [(Text, Text)], exit_code: Int = 1) {
  input = exchanges.map(((request, _)) => "{request}\n").join("")
  failed = exchanges.count(((_, reply)) => reply.starts_with("error "))
  expect run_command(command, input: input) == CommandResult {
    exit_code,
    stdout: exchanges.map(((_, reply)) => "{reply}\n").join(""),
    stderr: "scrf: {failed} {if failed == 1 { "request" } else { "requests" }} failed\n",
  }
}

pub table Action | arguments: Str {
  get            | "db get 1"
  put            | "db put new"
  replace        | "db replace 1 changed"
  delete         | "db delete 1"
  tune           | "db tune --sizes 1"
  migrate        | "db migrate --pages 1"
  checkpoint     | "db checkpoint"
}

pub fn action_commands() -> List<Text> { Action.all.map(action => Text(action.arguments)) }

// These commands show what state the record file is in.
pub const reads: List<Text> = [
  "db get 1", "db get 2", "db get 3", "db get 4", "db get 5", "db report",
]

// ---- Looking at files, and tampering with them

pub fn journal_bytes() -> List<u8> {
  read_file_bytes("db/journal") else panic("there's a journal")
}

// Every file in the folder, hidden ones too, with its bytes.
pub fn files_in(folder: Str) -> Map<Text, List<u8>> {
  scenarios.main_host().edit_disk(disk => {
    var files = Map<Text, List<u8>>()
    for path, contents in disk.files {
      if path.strip_prefix("{folder}/") is some(name) { files[name] = contents }
    }

    files
  })
}

// Saves these lines as a backup, with its first line and a right checksum.
pub fn write_backup(path: Str, lines: Str) {
  write_file(path, with_right_checksum("scrf backup 1\n{lines}"))
}

// Each line of a backup that's a record's.
pub fn records_in(path: Str) -> List<Text> {
  lines = (read_file(path) else panic("there's a backup")).lines()
  lines[4..lines.size - 1].map(line => Text(line))
}

// Makes "other" a copy of "db", in which these files are hard links.
pub fn link_into_other(linked: [Text]) {
  scenarios.main_host().run_function(() => {
    io.make_folders("other")
    for name in io.list_names("db") {
      if linked.has(name) {
        file_details.make_hard_link("db/{name}", "other/{name}")
      } else {
        io.copy_file("db/{name}", "other/{name}")
      }
    }
  })
}

// Changes the last byte of a value that's in its cell.
pub fn spoil_value(value: Str) {
  pages = read_file("db/pages") else panic("there are pages")
  write_file("db/pages", pages.replace(value, "{value[..value.size - 1]}?"))
}

pub fn with_full_disk(scene: fn()) {
  free_bytes = scenarios.main_host().edit_disk(disk => replace(edit disk.free_bytes, 10))
  scene()
  scenarios.main_host().edit_disk(disk => disk.free_bytes = free_bytes)
}

// ---- Where scenes start

// The pages are tiny, so that a few values fill several.
pub fn with_empty_file(scene: fn()) {
  with_empty_disk(() => {
    _ = scrf("db create --page-size 16 --sizes 2")
    scene()
  })
}

// Two are in their cells, and the third is only in the journal.
pub fn with_three_records(scene: fn()) {
  with_empty_file(() => {
    for command in ["put one", "put three", "checkpoint", "put two"] { _ = scrf("db {command}") }
    scene()
  })
}

// Records 1 and 3 are left, and the file of pages has two free ones after the last of them.
pub fn with_free_pages_at_the_end(scene: fn()) {
  with_empty_file(() => {
    puts =
      "put abc\nput second, a page..\nput 0123456789\nput fourth, a page..\nput fifth, a page...\n"
    expect scrf("db batch", puts) == "ok 1\nok 2\nok 3\nok 4\nok 5\n"
      and scrf("db checkpoint") == ""
    expect scrf("db batch", "delete 2\ndelete 4\ndelete 5\n") == "ok\nok\nok\n"
    scene()
  })
}

// These are the records of `old_backup`. Some are in their cells, and some only in the journal.
pub fn with_records_to_back_up(scene: fn()) {
  with_empty_file(() => {
    _ = scrf("db batch", "put abc\nput gone\nput a%0Ab%25\nput old\n")
    _ = scrf("db checkpoint")
    _ = scrf(
      "db batch",
      "delete 2\nreplace 4\nput gone\nput 0123456789\nput gone\ndelete 5\ndelete 7\n",
    )
    write_file("safe/other", "precious")
    scene()
  })
}

pub fn with_old_backup(scene: fn()) {
  with_empty_disk(() => {
    write_file("safe/old", old_backup)
    scene()
  })
}

// "safe" is as `with_records_to_back_up` made it, with no new backup and no draft.
pub fn expect_safe_untouched() {
  expect files_in("safe").keys() == ["other"] and read_file("safe/other") == "precious"
}

// Makes another record file, in the folder "second".
pub fn make_second() {
  for command in ["create", "put x"] { _ = scrf("second {command}") }
}
