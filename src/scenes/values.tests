// Making a record file, and storing values in it by single commands.
import server/scenarios { read_file, run_command, write_file }
import ../main { with_empty_disk }
import ./helpers { refusal, scrf, with_empty_file, with_free_pages_at_the_end, with_three_records }

// Makes a record file, runs each command on it, and ends by reading it as plain "db".
fn outcomes_at(folder: Str) -> List<(Int, Text)> {
  commands = [
    "get 1",
    "create --page-size 16",
    "create",
    "put one",
    "put two",
    "replace 1 three",
    "delete 2",
    "get 2",
    "batch",
    "tune",
    "migrate",
    "checkpoint",
    "check",
    "report",
  ]
  var outcomes = List<(Int, Text)>()
  for command in commands.map(command => "{folder} {command}") + ["db get 1"] {
    outcome = run_command(command, input: "put four\n")
    outcomes.push((outcome.exit_code, outcome.stdout))
  }

  outcomes
}

test "values are stored, replaced and deleted" with scenarios {
  with_empty_file(() => {
    expect scrf("db put hello") == "1\n"
      and scrf("db put", "two\nlines") == "2\n"
      and scrf("db put") == "3\n"
    expect scrf("db get 1") == "hello"
      and scrf("db get 2") == "two\nlines"
      and scrf("db get 3") == ""
    expect scrf("db replace 1 sixteen-bytes-ok") == "" and scrf("db get 1") == "sixteen-bytes-ok"
    expect scrf("db delete 3") == "" and scrf("db put again") == "4\n"
    for command in ["get 3", "replace 3 x", "delete 3"] {
      expect run_command("db {command}") == refusal(1, "there's no record 3")
    }
  })
}

test "a refused command changes nothing" with scenarios {
  with_three_records(() => {
    too_long = refusal(1, "the value is longer than a page, which has 16 bytes")
    expect run_command("db put seventeen-bytes-x") == too_long
    expect run_command("db replace 1", input: "x".repeat(100_000)) == too_long
    expect run_command("db replace 4 x") == refusal(1, "there's no record 4")
    expect run_command("db create") == refusal(3, "\"db/journal\": it already exists")
    expect run_command("other put x") == refusal(3, "\"other/\": no such file or folder")
    for wrong in ["get 0", "get 4294967296", "create --sizes 0", "create --page-size 32769"] {
      expect run_command("db {wrong}").exit_code == 2
    }

    expect scrf("db get 1") == "one" and scrf("db put four") == "4\n"
  })
}

test "pages that have lost their journal aren't written over" with scenarios {
  with_empty_disk(() => {
    write_file("db/pages", "precious")
    expect run_command("db create") == refusal(3, "\"db/pages\": it already exists")
  })
}

test "a folder can be spelled db/." with scenarios {
  with_free_pages_at_the_end(() => {
    expect scrf("db/. get 3") == "0123456789"
    expect scrf("db/. checkpoint") == ""
    expect read_file("db/pages")?.size == 3 * 16
  })
}

test "every command does the same, however its folder is spelled" with scenarios {
  start = each("", "./", ".//./")
  endings = ["", "/", "/."]
  ending = each(endings) + each(endings) + each(endings)
  with_empty_disk(() => {
    plain = outcomes_at("db")
    expect plain.last() == (0, "three")
    scenarios.main_host().edit_disk(disk => disk.files.clear())
    expect outcomes_at("{start}db{ending}") == plain
  })
}
