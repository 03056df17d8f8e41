// The restore command.
import server/scenarios { check_concurrent, read_file, read_file_bytes, run_command, write_file }
import ../samples { old_backup }
import ./helpers {
  files_in, make_second, reads, refusal, replies_to_gets, scrf, with_old_backup,
  with_records_to_back_up, write_backup,
}

fn expect_old_records() {
  expect files_in("db").keys().filter(name => not name.starts_with(".")).sorted()
    == ["journal", "pages"]
  expect replies_to_gets(8) == [
    "ok abc",
    "error there's no record 2",
    "ok a%0Ab%25",
    "ok",
    "error there's no record 5",
    "ok 0123456789",
    "error there's no record 7",
    "error there's no record 8",
  ]
}

test "a restore gives each record its identifier, in a file that's tuned and packed"
    with scenarios {
  with_old_backup(() => {
    expect scrf("{each("db", "db/", "db/.")} restore safe/old") == "4\n"
    scenarios.power_loss()
    expect_old_records()
    expect scrf("db report") == """
      size   state  pages  records  values  padding  vacant  ends  wasted
         4  chosen      1        3       7        5       4     0       9
        10  chosen      1        1      10        0       0     6       6
       all       -      2        4      17        5       4     6      15

      """
    expect scrf("db migrate") == "moved 0 records from 0 pages, done\n"
    expect scrf("db put x") == "8\n" and read_file("safe/old") == old_backup
    expect files_in("db").size == 2
  })
}

test "a restore's options are kept, and can't go beyond the limits" with scenarios {
  with_old_backup(() => {
    for wrong in ["--skip=-1", "--skip 10000001", "--page-size 15", "--sizes 0", "--sizes 257"] {
      expect run_command("db restore safe/old {wrong}").exit_code == 2
    }

    write_backup("late", "page-size 16\nsizes 2\nnext 4294967295\n")
    expect run_command("db restore late --skip 2")
      == refusal(1, "there aren't that many identifiers left to skip")
    expect scrf("db restore safe/old --page-size 17 --sizes 3 --skip 5") == "4\n"
    expect scrf("db tune") == "1 4 10\n" and scrf("db backup again") == "4\n"
    expect read_file("again")?.starts_with("scrf backup 1\npage-size 17\nsizes 3\nnext 13\n")
      == true
  })
}

test "a restore refuses the folders that create refuses, and leaves them alone" with scenarios {
  with_records_to_back_up(() => {
    write_file("safe/old", old_backup)
    write_file("orphan/pages", "precious")
    before = ["db", "orphan", "safe"].map(folder => files_in(folder))
    for folder in ["db", "orphan", "safe/old"] {
      outcome = run_command("{folder} restore safe/old")
      expect outcome.exit_code == 3 and outcome == run_command("{folder} create")
    }

    expect ["db", "orphan", "safe"].map(folder => files_in(folder)) == before
  })
}

test "a backup that's damaged or can't be read restores nothing" with scenarios {
  with_old_backup(() => {
    write_file("altered", old_backup.replace("abc", "abd"))
    expect run_command("db restore altered") == refusal(4, "the backup is damaged")
    expect run_command("db restore missing") == refusal(3, "\"missing\": no such file or folder")
    expect run_command("db restore safe") == refusal(3, "\"safe\": it's a folder")
    expect not scenarios.main_host().edit_disk(disk => disk.is_folder("db"))
  })
}

test "a restore names the lowest record that doesn't fit, unless the backup is damaged"
    with scenarios {
  with_old_backup(() => {
    records = "1 {"%00".repeat(16)}\n2 {"x".repeat(17)}\n5 {"x".repeat(20)}\n"
    write_backup("wide", "page-size 20\nsizes 2\nnext 6\n{records}")
    for (page_size, id) in [(16, 2), (17, 5), (19, 5)] {
      expect run_command("db restore wide --page-size {page_size}")
        == refusal(1, "the value of record {id} is longer than a page")
    }

    write_file("extended", "{read_file("wide") else ""}\n")
    write_backup("overfull", "page-size 19\nsizes 2\nnext 6\n{records}")
    for arguments in [
      "extended --page-size 16",
      "overfull --page-size 16",
      "overfull --page-size 64",
    ] {
      expect run_command("db restore {arguments}") == refusal(4, "the backup is damaged")
    }

    expect files_in("db").is_empty() and scrf("db restore wide") == "3\n"
  })
}

test "whatever fails, a restore leaves the whole record file or none, and can be run again"
    with scenarios {
  set_time_limit(120s)
  with_old_backup(() => {
    // The second may meet what the first has left, and fail as it clears that away.
    answers = simulate(() => [1, 2].map(_ => run_command("db restore safe/old").stdout))
    if each(false, true) { scenarios.power_loss() }
    is_whole = run_command("db check").exit_code == 0
    expect is_whole == (read_file_bytes("db/journal") is not none)
    expect is_whole or not answers.has("4\n")
    expect run_command("db restore safe/old").exit_code == if is_whole { 3 } else { 0 }
    scenarios.power_loss()
    expect_old_records()
    expect read_file("safe/old") == old_backup
  })
}

test "create takes a folder where a restore was killed, and leaves no excuse to take it again"
    with scenarios {
  with_old_backup(() => {
    simulate(only: [:crash], () => _ = run_command("db restore safe/old"))
    if read_file_bytes("db/journal") is none {
      expect scrf("db create") == "" and scrf("db put x") == "1\n" and scrf("db checkpoint") == ""
    }

    scenarios.remove_file("db/journal")
    expect run_command("db restore safe/old") == refusal(3, "\"db/pages\": it already exists")
  })
}

test "a restore acts as if it ran before or after another command" with scenarios {
  set_time_limit(120s)
  other = each("db restore safe/old", "db create", "db put x", "db get 1")
  with_old_backup(() => {
    // With no record file, these name the folder if that's missing, and otherwise its journal.
    if other is "db put x" | "db get 1" { write_file("db/unrelated", "") }
    check_concurrent("db restore safe/old", other, reads: reads)
  })
}

test "a restore whose backup is replaced has all of the old one or all of the new" with scenarios {
  set_time_limit(120s)
  with_old_backup(() => {
    make_second()
    check_concurrent("db restore safe/old", "second backup safe/old --replace", reads: reads)
  })
}
