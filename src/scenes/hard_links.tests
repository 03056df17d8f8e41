// Two folders that share their files, as they do after `cp -al`.
import io
import server/scenarios { read_file_bytes, run_command, write_file }
import ./helpers {
  journal_bytes, link_into_other, refusal, scrf, start_batch, with_empty_file, with_three_records,
}

fn bytes_of_both() -> List<List<u8>?> {
  ["db/journal", "db/pages", "other/journal", "other/pages"].map(path => read_file_bytes(path))
}

test "a checkpoint in a hard-linked copy leaves the original's records" with scenarios {
  with_empty_file(() => {
    _ = scrf("db put a")
    link_into_other(["journal", "pages"])
    outcomes = ["db checkpoint", "db put bb", "db checkpoint", "other checkpoint"].map(
      command => run_command(command)
    )

    expect scrf("db get 1") == "a"
    expect outcomes == ["db", "db", "db", "other"].map(
      folder => refusal(3, "\"{folder}/journal\" has another hard link")
    )
  })
}

test "whichever file two folders share, no command changes it, and both can still be read"
    with scenarios {
  linked = each<List<Text>>(["journal"], ["pages"], ["journal", "pages"])
  folder = each("db", "other")
  changes = ["put new", "replace 1 x", "delete 1", "tune", "migrate", "checkpoint", "batch"]
  readings = ["get 1", "get 3", "check", "report", "backup night --replace"]
  with_three_records(() => {
    answers = readings.map(command => run_command("db {command}"))

    // Opening a journal to change it would cut off this torn commit.
    write_file("db/journal", concat([journal_bytes(), "torn"]))
    link_into_other(linked)
    before = bytes_of_both()
    for command in changes {
      outcome = run_command("{folder} {command}", input: "put new\n")
      expect bytes_of_both() == before
      expect outcome == refusal(3, "\"{folder}/{linked[0]}\" has another hard link")
    }

    for command in ["create", "restore night"] {
      expect run_command("{folder} {command}").exit_code == 3
    }

    expect readings.map(command => run_command("{folder} {command}")) == answers
    expect bytes_of_both() == before
    for name in linked {
      scenarios.main_host().run_function(() => io.remove("other/{name}"))
    }

    expect scrf("db put new") == "4\n"
  })
}

test "a copy that's linked under an open batch is refused at once, and so is a change that waited"
    with scenarios {
  with_three_records(() => {
    batch = start_batch()
    link_into_other(["journal", "pages"])
    expect scenarios.start_command("other put x").wait_for_exit(5s) == 3

    scenarios.main_host().run_function(() => io.remove_tree("other"))
    waiting = scenarios.start_command("db put x")
    expect waiting.wait_for_exit(1s) is none
    link_into_other(["journal", "pages"])
    batch.close_input()
    expect batch.wait_for_exit(5s) == 0 and waiting.wait_for_exit(5s) == 3
  })
}
