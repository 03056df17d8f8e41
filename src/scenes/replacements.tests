// A backup that's asked to replace an old file.
import file_details
import server/scenarios { check_concurrent, read_file, run_command, write_file }
import ../samples { old_backup }
import ./helpers {
  expect_safe_untouched, files_in, make_second, refusal, scrf, spoil_value, with_full_disk,
  with_records_to_back_up,
}

test "a backup replaces any old file, or none, but only when it's asked to" with scenarios {
  had: Text? = each(none, "", "scrf backup 1\npage-", "longer than the new backup\n".repeat(9))
  with_records_to_back_up(() => {
    before = files_in("db")
    if had is some(text) {
      write_file("safe/night", text)
      expect run_command("db backup safe/night") == refusal(1, "the backup's file exists")
      expect read_file("safe/night") == text
    }

    expect scrf("db backup safe/night --replace") == "4\n" and files_in("db") == before
    scenarios.power_loss()
    expect read_file("safe/night") == old_backup
      and files_in("safe").keys().sorted() == ["night", "other"]
  })
}

test "a backup replaces no folder, and neither of the record file's own files by another name"
    with scenarios {
  with_records_to_back_up(() => {
    scenarios.main_host().run_function(() => {
      for name in ["journal", "pages"] {
        file_details.make_hard_link("db/{name}", "./alias-{name}")
      }
    })

    before = ["db", "safe"].map(folder => files_in(folder))
    for name in ["safe", "safe/", "safe/.", "alias-journal", "alias-pages"] {
      expect run_command("db backup {name} --replace") == refusal(1, "the backup's file exists")
    }

    expect ["db", "safe"].map(folder => files_in(folder)) == before
  })
}

test "a replacement that fails has a backup's error, and leaves the old file" with scenarios {
  with_records_to_back_up(() => {
    for (name, exit_code) in [("nowhere/new", 3), ("safe/other/", 1), ("safe/other/new", 3)] {
      outcome = run_command("db backup {name} --replace")
      expect outcome.exit_code == exit_code and outcome == run_command("db backup {name}")
    }

    with_full_disk(() => {
      expect run_command("db backup safe/other --replace")
        == refusal(3, "\"safe/other\": the disk is full")
    })

    spoil_value("abc")
    expect run_command("db backup safe/other --replace")
      == refusal(4, "the value of record 1 is damaged")
    expect_safe_untouched()
  })
}

test "whatever fails, a replacement leaves the old file or the new one, and can be run again"
    with scenarios {
  set_time_limit(120s)
  with_records_to_back_up(() => {
    first = simulate(() => run_command("db backup safe/other --replace"))
    if each(false, true) { scenarios.power_loss() }
    found = read_file("safe/other")
    expect found == old_backup or (found == "precious" and first.stdout == "")
    expect scrf("db backup safe/other --replace") == "4\n"
    scenarios.power_loss()
    expect files_in("safe").keys() == ["other"] and read_file("safe/other") == old_backup
  })
}

test "a replacement and another backup to its name act as if one ran after the other"
    with scenarios {
  set_time_limit(120s)
  (first, second) = each(("--replace", " replace"), ("--replace", ""), ("", " replace"))
  name = each("new", "other")
  with_records_to_back_up(() => {
    make_second()
    check_concurrent(
      "db backup safe/{name} {first}",
      "second batch --backups safe",
      second_input: "backup {name}{second}\n",
    )
  })
}
