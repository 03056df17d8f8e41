// These tests run the real main on a simulated machine.
import server/scenarios { CommandResult, read_file_bytes, run_command, write_file }
import ./scenes/helpers {
  expect_exchanges, expect_safe_untouched, files_in, journal_bytes, link_into_snap, old_backup,
  records_in, refusal, scrf, start_batch, with_empty_file, with_old_backup, with_records_to_back_up,
  with_three_records,
}

pub fn with_empty_disk(scene: fn()) { scenarios.run(main, autostart: false, scene) }

test "a service is restored, backed up as it runs, and restored with wider pages" with scenarios {
  with_old_backup(() => {
    expect scrf("db restore safe/old") == "4\n"
    expect_exchanges("db batch --backups safe", [
      ("get 3", "ok a%0Ab%25"),
      ("get 7", "error there's no record 7"),
      ("put x", "ok 8"),
      ("delete 1", "ok"),
      ("backup night-1", "ok 4"),
      ("replace 6 later", "ok"),
      ("put y", "ok 9"),
      ("backup old", "error the backup's file exists"),
      ("backup ../up", "error that isn't a request"),
      ("get 4", "ok"),
    ])

    expect scrf("copy restore safe/night-1 --page-size 64 --skip 100") == "4\n"
    expect_exchanges("copy batch", [
      ("get 1", "error there's no record 1"),
      ("get 6", "ok 0123456789"),
      ("get 8", "ok x"),
      ("get 9", "error there's no record 9"),
      ("put more than sixteen bytes", "ok 109"),
      ("backup night-2", "error this batch has no folder for backups"),
    ])

    expect scrf("copy backup safe/wide") == "5\n"
    expect run_command("narrow restore safe/wide --page-size 16")
      == refusal(1, "the value of record 109 is longer than a page")
  })
}

test "a service replaces last night's backup, and a command replaces one that was cut short"
    with scenarios {
  with_old_backup(() => {
    for path in ["safe/night", "safe/week/monday"] { write_file(path, old_backup) }
    write_file("safe/cut", "scrf backup 1\npage-size 16\nsizes 2\nnext 8\n1 abc\n3 ")
    expect scrf("db restore safe/night") == "4\n"
    expect_exchanges("db batch --backups safe", [
      ("put new", "ok 8"),
      ("delete 1", "ok"),
      ("delete 4", "ok"),
      ("backup night", "error the backup's file exists"),
      ("backup night replace", "ok 3"),
      ("replace 8 later", "ok"),
      ("backup night Replace", "error that isn't a request"),
      ("backup night replace now", "error that isn't a request"),
      ("backup replace", "ok 3"),
      ("backup replace", "error the backup's file exists"),
      ("backup fresh replace", "ok 3"),
      ("backup week replace", "error the backup's file exists"),
    ])

    expect scrf("copy restore safe/night") == "3\n"
    expect_exchanges("copy batch", [
      ("get 1", "error there's no record 1"),
      ("get 3", "ok a%0Ab%25"),
      ("get 8", "ok new"),
      ("backup night replace", "error this batch has no folder for backups"),
    ])

    expect run_command("db backup safe/cut") == refusal(1, "the backup's file exists")
    expect scrf("db backup safe/cut --replace") == "3\n"
    expect scrf("again restore safe/cut") == "3\n"
    expect scrf("again get 8") == "later"
  })
}

test "a checkpoint in a hard-linked copy leaves the original's records" with scenarios {
  with_empty_file(() => {
    _ = scrf("db put a")
    link_into_snap(["journal", "pages"])
    outcomes = ["db checkpoint", "db put bb", "db checkpoint", "snap checkpoint"].map(
      command => run_command(command)
    )

    expect scrf("db get 1") == "a"
    expect outcomes == ["db", "db", "db", "snap"].map(
      folder => refusal(3, "\"{folder}/journal\" has another hard link")
    )
  })
}

fn bytes_of_both() -> List<List<u8>?> {
  ["db/journal", "db/pages", "snap/journal", "snap/pages"].map(path => read_file_bytes(path))
}

test "whichever file two folders share, no command changes it, and both can still be read"
    with scenarios {
  linked = each<List<Text>>(["journal"], ["pages"], ["journal", "pages"])
  folder = each("db", "snap")
  changes = ["put new", "replace 1 x", "delete 1", "tune", "migrate", "checkpoint", "batch"]
  readings = ["get 1", "get 3", "check", "report", "backup night --replace"]
  with_three_records(() => {
    answers = readings.map(command => run_command("db {command}"))

    // Opening a journal to change it would cut off this torn commit.
    write_file("db/journal", concat([journal_bytes(), "torn"]))
    link_into_snap(linked)
    before = bytes_of_both()
    for command in changes {
      outcome = run_command("{folder} {command}", input: "put new\n")
      expect bytes_of_both() == before
      expect outcome == refusal(3, "\"{folder}/{linked[0]}\" has another hard link")
    }

    for command in ["create", "restore night"] {
      expect run_command("{folder} {command}").exit_code == 3
    }

    expect readings.map(command => run_command("{folder} {command}")) == answers
    expect bytes_of_both() == before
    for name in linked {
      scenarios.main_host().run_function(() => io.remove("snap/{name}"))
    }

    expect scrf("db put new") == "4\n"
  })
}

test "a copy that's linked under an open batch is refused at once, and so is a change that waited"
    with scenarios {
  with_three_records(() => {
    batch = start_batch()
    link_into_snap(["journal", "pages"])
    expect scenarios.start_command("snap put x").wait_for_exit(5s) == 3

    scenarios.main_host().run_function(() => io.remove_tree("snap"))
    waiting = scenarios.start_command("db put x")
    expect waiting.wait_for_exit(1s) is none
    link_into_snap(["journal", "pages"])
    batch.close_input()
    expect batch.wait_for_exit(5s) == 0 and waiting.wait_for_exit(5s) == 3
  })
}

test "a batch doesn't go on in a hard-linked copy that has taken its folder's place"
    with scenarios {
  with_three_records(() => {
    batch = start_batch()
    link_into_snap(["journal", "pages"])
    scenarios.main_host().run_function(() => {
      io.rename("db", "original")
      io.rename("snap", "db")
    })

    batch.type_text("replace 1 changed\n")
    batch.close_input()
    exit_code = batch.wait_for_exit(5s)
    expect scrf("original get 1") == "one" and exit_code == 3
  })
}

test "a batch whose folder was moved away doesn't replace a newer backup" with scenarios {
  with_records_to_back_up(() => {
    batch = start_batch("--backups safe")
    scenarios.main_host().run_function(() => io.rename("db", "moved"))
    for command in ["create", "put newer", "backup safe/night"] { _ = scrf("db {command}") }
    batch.type_text("backup night replace\n")
    batch.close_input()
    exit_code = batch.wait_for_exit(5s)
    expect records_in("safe/night") == ["1 newer"]
    expect exit_code == 3 and batch.stdout() == "ok abc\n"
  })
}

type Upset = move(Text) | replace_by_copy(Text) | overwrite_journal | replace_by_linked_copy

// It syncs nothing, so it takes no time even on a slow disk.
fn upset_db(upset: Upset) {
  scenarios.main_host().run_function(() => match upset {
    :move("") => io.rename("db", "moved", durable: false)
    :move(name) => io.rename("db/{name}", "moved", durable: false)
    :replace_by_copy(name) => io.copy_file("snap/{name}", "db/{name}", durable: false)
    :overwrite_journal => io.open_to_write("db/journal", create: false).resize(0)
    :replace_by_linked_copy => {
      io.rename("db", "moved", durable: false)
      io.rename("snap", "db", durable: false)
    }
  })
}

fn any_upset() -> Upset {
  name = each("journal", "pages")
  each(
    Upset.move(""),
    :move(name),
    :replace_by_copy(name),
    :overwrite_journal,
    :replace_by_linked_copy,
  )
}

test "any backup stops a batch whose files aren't in place, even if they go in the middle of it"
    with scenarios {
  upset = any_upset()
  (request, is_under_way) = each(
    ("new", false),
    ("other", false),
    ("pages", false),
    ("other replace", false),
    ("new", true),
    ("other replace", true),
  )
  with_records_to_back_up(() => {
    batch = start_batch("--backups safe")
    link_into_snap(["journal", "pages"])
    if is_under_way { scenarios.main_host().set_disk_fault(:slow(10s)) } else { upset_db(upset) }
    batch.type_text("get 4\nbackup {request}\nget 1\n")
    if is_under_way {
      expect batch.wait_for_exit(1s) is none and files_in("safe").size == 2
      upset_db(upset)
    }

    batch.close_input()
    expect batch.wait_for_exit(60s) == 3 and batch.stdout() == "ok abc\nok\n"
    expect_safe_untouched()
  })
}

test "a restored file is changed, tuned again and migrated" with scenarios {
  with_empty_disk(() => {
    write_file(
      "old",
      "scrf backup 1\npage-size 16\nsizes 2\nnext 7\n1 a\n2 abc\n3 xyz\n5 abcde\nend 96cd413e\n",
    )
    expect scrf("db restore old --sizes 1") == "4\n" and scrf("db put -- -h") == "7\n"
    expect scrf("db replace 1", "0123456789") == "" and scrf("db tune --sizes 2") == "3 10\n"
    input = "get 7\nget 1\nput seventeen-bytes-x\nput 100%\nreplace 2\nget 2\ndelete 4\ntune\nmigrate 0\nput cut"
    expect run_command("db batch", input: input) == CommandResult {
      exit_code: 1,
      stdout: """
        ok -h
        ok 0123456789
        error the value is longer than a page, which has 16 bytes
        error that isn't a request
        ok
        ok
        error there's no record 4
        ok 3 10
        ok moved 0 records from 0 pages, more to do
        error the last line has no end

        """,
      stderr: "scrf: 4 requests failed\n",
    }

    expect scrf("db migrate") == "moved 7 records from 4 pages, done\n"
    expect run_command("db create") == refusal(3, "\"db/journal\": it already exists")
    expect scrf("db report") == """
      size   state  pages  records  values  padding  vacant  ends  wasted
         3  chosen      1        3       5        4       6     1      11
        10  chosen      2        2      15        5       0    12      17
       all       -      3        5      20        9       6    13      28

      """
  })
}
