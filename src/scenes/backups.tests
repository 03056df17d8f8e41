// The backup command, to a name that's free.
import server/scenarios { check_concurrent, read_file, run_command }
import ../samples { old_backup }
import ./helpers {
  action_commands, files_in, reads, refusal, scrf, spoil_value, with_records_to_back_up,
}

test "a backup has every record, and only reads the record file" with scenarios {
  with_records_to_back_up(() => {
    before = files_in("db")
    expect scrf("db backup safe/new") == "4\n" and files_in("db") == before
    scenarios.power_loss()
    expect read_file("safe/new") == old_backup
      and files_in("safe").keys().sorted() == ["new", "other"]
  })
}

test "a backup is the same wherever the records lie" with scenarios {
  with_records_to_back_up(() => {
    for number, command in ["tune", "migrate --pages 1", "checkpoint", "migrate"] {
      _ = scrf("db {command}")
      expect scrf("db backup at-{number}") == "4\n" and read_file("at-{number}") == old_backup
    }
  })
}

test "a backup never takes a name that something has" with scenarios {
  with_records_to_back_up(() => {
    before = (files_in("db"), files_in("safe"))
    for name in ["safe/other", "safe", "safe/."] {
      expect run_command("db backup {name}") == refusal(1, "the backup's file exists")
    }

    expect (files_in("db"), files_in("safe")) == before
  })
}

test "a backup that meets a damaged value, or can't be written, leaves no file" with scenarios {
  with_records_to_back_up(() => {
    expect run_command("db backup nowhere/new")
      == refusal(3, "\"nowhere/new\": no such file or folder")
    expect run_command("db backup safe/new/").exit_code == 3
    spoil_value("abc")
    expect run_command("db backup safe/new") == refusal(4, "the value of record 1 is damaged")
    expect files_in("safe").keys() == ["other"]
  })
}

test "whatever fails, a backup appears whole or not at all, and can be run again" with scenarios {
  with_records_to_back_up(() => {
    first = simulate(() => run_command("db backup safe/new"))
    found = read_file("safe/new")
    expect found == old_backup or (found is none and first.stdout == "")
    expect run_command("db backup safe/new").exit_code == if found is none { 0 } else { 1 }
    scenarios.power_loss()
    expect read_file("safe/new") == old_backup and read_file("safe/other") == "precious"
  })
}

test "a backup acts as if it ran before or after another command" with scenarios {
  other = each(action_commands() + ["db backup safe/new"])
  with_records_to_back_up(() => {
    _ = scrf("db tune")
    check_concurrent("db backup safe/new", other, reads: reads + ["db backup safe/new"])
  })
}
