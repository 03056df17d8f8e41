// Stories that use several features together, with the real main on a simulated machine. The tests
// in scenes/ run it in the same way, and have a file for each subject.
import server/scenarios { CommandResult, run_command, write_file }
import ./samples { old_backup }
import ./scenes/helpers { expect_exchanges, refusal, scrf, with_old_backup }

// Only this module's tests can name main, so every scene starts here.
pub fn with_empty_disk(scene: fn()) { scenarios.run(main, autostart: false, scene) }

test "a restored file is changed, tuned again and migrated" with scenarios {
  with_empty_disk(() => {
    write_file(
      "old",
      "scrf backup 1\npage-size 16\nsizes 2\nnext 7\n1 a\n2 abc\n3 xyz\n5 abcde\nend 96cd413e\n",
    )
    expect scrf("db restore old --sizes 1") == "4\n" and scrf("db put -- -h") == "7\n"
    expect scrf("db replace 1", "0123456789") == "" and scrf("db tune --sizes 2") == "3 10\n"
    input = "get 7\nget 1\nput seventeen-bytes-x\nput 100%\nreplace 2\nget 2\ndelete 4\ntune\nmigrate 0\nput cut"
    expect run_command("db batch", input: input) == CommandResult {
      exit_code: 1,
      stdout: """
        ok -h
        ok 0123456789
        error the value is longer than a page, which has 16 bytes
        error that isn't a request
        ok
        ok
        error there's no record 4
        ok 3 10
        ok moved 0 records from 0 pages, more to do
        error the last line has no end

        """,
      stderr: "scrf: 4 requests failed\n",
    }

    expect scrf("db migrate") == "moved 7 records from 4 pages, done\n"
    expect run_command("db create") == refusal(3, "\"db/journal\": it already exists")
    expect scrf("db report") == """
      size   state  pages  records  values  padding  vacant  ends  wasted
         3  chosen      1        3       5        4       6     1      11
        10  chosen      2        2      15        5       0    12      17
       all       -      3        5      20        9       6    13      28

      """
  })
}

test "a service is restored, backed up as it runs, and restored with wider pages" with scenarios {
  with_old_backup(() => {
    expect scrf("db restore safe/old") == "4\n"
    expect_exchanges("db batch --backups safe", [
      ("get 3", "ok a%0Ab%25"),
      ("get 7", "error there's no record 7"),
      ("put x", "ok 8"),
      ("delete 1", "ok"),
      ("backup night-1", "ok 4"),
      ("replace 6 later", "ok"),
      ("put y", "ok 9"),
      ("backup old", "error the backup's file exists"),
      ("backup ../up", "error that isn't a request"),
      ("get 4", "ok"),
    ])

    expect scrf("copy restore safe/night-1 --page-size 64 --skip 100") == "4\n"
    expect_exchanges("copy batch", [
      ("get 1", "error there's no record 1"),
      ("get 6", "ok 0123456789"),
      ("get 8", "ok x"),
      ("get 9", "error there's no record 9"),
      ("put more than sixteen bytes", "ok 109"),
      ("backup night-2", "error this batch has no folder for backups"),
    ])

    expect scrf("copy backup safe/wide") == "5\n"
    expect run_command("narrow restore safe/wide --page-size 16")
      == refusal(1, "the value of record 109 is longer than a page")
  })
}

test "a service replaces last night's backup, and a command replaces one that was cut short"
    with scenarios {
  with_old_backup(() => {
    for path in ["safe/night", "safe/week/monday"] { write_file(path, old_backup) }
    write_file("safe/cut", "scrf backup 1\npage-size 16\nsizes 2\nnext 8\n1 abc\n3 ")
    expect scrf("db restore safe/night") == "4\n"
    expect_exchanges("db batch --backups safe", [
      ("put new", "ok 8"),
      ("delete 1", "ok"),
      ("delete 4", "ok"),
      ("backup night", "error the backup's file exists"),
      ("backup night replace", "ok 3"),
      ("replace 8 later", "ok"),
      ("backup night Replace", "error that isn't a request"),
      ("backup night replace now", "error that isn't a request"),
      ("backup replace", "ok 3"),
      ("backup replace", "error the backup's file exists"),
      ("backup fresh replace", "ok 3"),
      ("backup week replace", "error the backup's file exists"),
    ])

    expect scrf("copy restore safe/night") == "3\n"
    expect_exchanges("copy batch", [
      ("get 1", "error there's no record 1"),
      ("get 3", "ok a%0Ab%25"),
      ("get 8", "ok new"),
      ("backup night replace", "error this batch has no folder for backups"),
    ])

    expect run_command("db backup safe/cut") == refusal(1, "the backup's file exists")
    expect scrf("db backup safe/cut --replace") == "3\n"
    expect scrf("again restore safe/cut") == "3\n"
    expect scrf("again get 8") == "later"
  })
}
