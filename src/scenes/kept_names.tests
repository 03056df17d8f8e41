// The four names that are kept for record files, which no backup may take.
import server/scenarios { read_file, run_command, write_file }
import ../backup_text { escaped }
import ../samples { old_backup }
import ./helpers {
  expect_exchanges, expect_safe_untouched, files_in, make_second, refusal, scrf, spoil_value,
  with_old_backup, with_records_to_back_up, write_backup,
}

const kept_name = "that name is kept for a record file"

// This is the full test of the rule.
test "a backup never takes a record file's name, wherever that is and whatever has it"
    with scenarios {
  name = each("journal", "pages", ".restored-journal", ".restored-pages")
  had: Text? = each(none, "", old_backup)
  with_records_to_back_up(() => {
    make_second()
    _ = scrf("second checkpoint")
    if had is some(text) { write_file("safe/{name}", text) }
    before = ["db", "second", "safe"].map(folder => files_in(folder))
    in_folders = ["safe", "db", "safe/../db", "second", "nowhere"].map(folder => "{folder}/{name}")
    for path in in_folders + ["safe/{name}/", name] {
      for option in ["", "--replace"] {
        expect run_command("db backup {path} {option}") == refusal(1, kept_name)
      }
    }

    expect ["db", "second", "safe"].map(folder => files_in(folder)) == before
    expect read_file(name) is none
    for path in ["safe/{name}.1", "safe/my{name}", "safe/{name.upper_ascii()}"] {
      expect scrf("db backup {path}") == "4\n"
    }

    if had == old_backup { expect scrf("copy restore safe/{name}") == "4\n" }
  })
}

test "a batch refuses those names too, after a bad NAME or a missing --backups" with scenarios {
  with_old_backup(() => {
    write_file("safe/pages", old_backup)
    expect scrf("db restore safe/pages") == "4\n"
    expect_exchanges("db batch --backups safe", [
      ("put new", "ok 8"),
      ("backup pages", "error {kept_name}"),
      ("backup pages replace", "error {kept_name}"),
      ("backup journal", "error {kept_name}"),
      ("backup journal replace", "error {kept_name}"),
      ("backup .restored-pages", "error that isn't a request"),
      ("backup pages.1", "ok 5"),
      ("backup my-journal replace", "ok 5"),
      ("get 8", "ok new"),
    ])

    expect scrf("copy restore safe/pages") == "4\n"
    expect_exchanges("copy batch", [
      ("backup pages", "error this batch has no folder for backups"),
      ("get 8", "error there's no record 8"),
      ("get 1", "ok abc"),
    ])
  })
}

test "a batch refuses its own files' names before it meets a damaged value, and goes on"
    with scenarios {
  request = "backup {each("journal", "pages")}{each("", " replace")}"
  with_records_to_back_up(() => {
    spoil_value("abc")
    exchanges = [("put x", "ok 8"), (request, "error {kept_name}"), ("get 8", "ok x")]
    expect_exchanges("db batch --backups db", exchanges)
    expect_safe_untouched()
  })
}

test "a backup doesn't replace another record file's pages, though they begin as a backup"
    with scenarios {
  with_old_backup(() => {
    write_backup("seed", "page-size 256\nsizes 1\nnext 3\n1 {escaped(old_backup)}\n2 second\n")
    write_file("safe/pages", old_backup)
    expect scrf("v restore seed") == "2\n"
    expect scrf("db restore safe/pages") == "4\n"
    outcome = run_command("db backup v/pages --replace")
    expect scrf("v get 2") == "second"
    expect outcome == refusal(1, kept_name)
  })
}
