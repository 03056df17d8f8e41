// What commands say when the pages or the journal are damaged.
import server/scenarios { run_command, write_file }
import ./helpers { journal_bytes, refusal, scrf, spoil_value, with_empty_file, with_three_records }

test "damage is reported, and the other records can still be read" with scenarios {
  with_three_records(() => {
    spoil_value("three")
    expect scrf("db tune") == "3 5\n"
    for command in ["get 2", "check", "migrate"] {
      expect run_command("db {command}") == refusal(4, "the value of record 2 is damaged")
    }

    batch = run_command("db batch", input: "get 2\nget 1\n")
    expect batch.stdout == "error the value of record 2 is damaged\nok one\n"
      and batch.exit_code == 4
    expect scrf("db get 1") == "one"
      and scrf("db replace 2 mended") == ""
      and scrf("db check") == ""
    write_file("db/pages", "one")
    expect run_command("db put x") == refusal(4, "the file of pages is too short")
    write_file("db/journal", "something else")
    expect run_command("db get 1") == refusal(4, "the journal isn't in this program's format")
  })
}

test "damage that covers several commits doesn't undo them" with scenarios {
  with_empty_file(() => {
    var ends = List<Size>()
    for command in ["put old", "replace 1 new", "put second", "put third"] {
      _ = scrf("db {command}")
      ends.push(journal_bytes().size)
    }

    var file = journal_bytes()
    match each("flip", "zero", "cut") {
      "flip" => for end in ends[2..] { file[end - 1] ^= 1 }
      "zero" => for at in file.size - 100..file.size { file[at] = 0 }
      else => file.truncate(ends[1])
    }

    write_file("db/journal", file)
    for command in ["check", "get 1", "get 2", "put fourth", "checkpoint"] {
      expect run_command("db {command}") == refusal(4, "the journal is damaged at byte {ends[1]}")
    }

    expect journal_bytes() == file
  })
}

test "damage to the last commit doesn't undo it, once it has been acknowledged" with scenarios {
  with_three_records(() => {
    start = journal_bytes().size
    expect scrf("db batch", "replace 1 new\ndelete 2\nput four\n") == "ok\nok\nok 4\n"
    file = journal_bytes()
    write_file("db/journal", file[..file.size - 1])
    for command in ["check", "get 1", "get 2", "put other"] {
      expect run_command("db {command}") == refusal(4, "the journal is damaged at byte {start}")
    }
  })
}
