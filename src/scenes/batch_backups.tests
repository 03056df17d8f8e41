// Backups that a batch makes while it stays open.
import server/scenarios { check_concurrent, read_file, run_command }
import ../samples { old_backup }
import ./helpers {
  expect_exchanges, expect_safe_untouched, files_in, make_second, records_in, scrf, spoil_value,
  start_batch, with_full_disk, with_records_to_back_up,
}

test "a batch's backup has what earlier lines did, and nothing of later ones" with scenarios {
  with_records_to_back_up(() => {
    input = "backup first\nput x\ndelete 1\nbackup second\nreplace 6 later\nput y\n"
    expect scrf("db batch --backups safe", input) == "ok 4\nok 8\nok\nok 4\nok\nok 9\n"
    expect read_file("safe/first") == old_backup
    expect records_in("safe/second") == ["3 a%0Ab%25", "4 ", "6 0123456789", "8 x"]
  })
}

test "a batch goes on after a backup that fails" with scenarios {
  (options, name, reason, exit_code) = each(
    ("", "new", "this batch has no folder for backups", 1),
    ("", "../up", "that isn't a request", 1),
    ("--backups safe", "../up", "that isn't a request", 1),
    ("--backups safe", "other", "the backup's file exists", 1),
    ("--backups nowhere", "new", "\"nowhere/new\": no such file or folder", 1),
    ("--backups safe", "new", "the value of record 1 is damaged", 4),
    ("", "other replace", "this batch has no folder for backups", 1),
    ("--backups nowhere", "new replace", "\"nowhere/new\": no such file or folder", 1),
    ("--backups safe", "other replace", "the value of record 1 is damaged", 4),
  )
  with_records_to_back_up(() => {
    spoil_value("abc")
    exchanges = [("put x", "ok 8"), ("backup {name}", "error {reason}"), ("get 8", "ok x")]
    expect_exchanges("db batch {options}", exchanges, exit_code)
    expect_safe_untouched()
  })
}

test "a batch whose backup found the disk full can make it later" with scenarios {
  with_records_to_back_up(() => {
    batch = start_batch("--backups safe")
    with_full_disk(() => {
      batch.type_text("backup new\n")
      expect batch.wait_for_exit(1s) is none and files_in("safe").keys() == ["other"]
    })

    batch.type_text("backup new\n")
    batch.close_input()
    expect batch.wait_for_exit(5s) == 1 and read_file("safe/new") == old_backup
    expect batch.stdout() == "ok abc\nerror \"safe/new\": the disk is full\nok 4\n"
  })
}

test "whatever fails, a batch's backup has only changes that were committed" with scenarios {
  set_time_limit(120s)
  with_records_to_back_up(() => {
    outcome = simulate(() => {
      run_command("db batch --backups safe", input: "put x\nbackup new\nreplace 3 later\n")
    })

    scenarios.power_loss()
    if read_file("safe/new") is none {
      expect not outcome.stdout.lines().has("ok 5")
    } else {
      expect records_in("safe/new") == ["1 abc", "3 a%0Ab%25", "4 ", "6 0123456789", "8 x"]
      expect scrf("db get 8") == "x"
    }
  })
}

test "of two batches that back up to one name, only one does" with scenarios {
  with_records_to_back_up(() => {
    make_second()
    check_concurrent(
      "db batch --backups safe",
      "second batch --backups safe",
      first_input: "backup new\n",
      second_input: "backup new\n",
    )
  })
}
