// How a batch reads its lines and answers them.
import server/scenarios { CommandResult, run_command, write_file }
import ./helpers { refusal, scrf, with_empty_file, with_three_records }

type NearLimit = Int where 99_998 <= it <= 100_002
type Line = empty | put | get(NearLimit) | delete(NearLimit) | runaway

// Where a piece of the input ends: a few bytes from the start of a line, or from its limit.
type Cut = nowhere | after_start(Few) | before_limit(Few) | after_limit(Few)
type Few = Int where 0 <= it <= 3

// A request for record 1 that's this many bytes long.
fn long_get(size: Size) -> Text { "get " + "1".pad_start(size - 4, '0') }

// The delete is of record 1, and is always too long. The runaway line has requests all through it.
fn text_of(line: Line) -> Text {
  match line {
    :empty => ""
    :put => "put new"
    :get(size) => long_get(size)
    :delete(size) => "delete " + "1".pad_start(max(size, 100_001) - 7, '0')
    :runaway => "put new ".repeat(30_000)
  }
}

// Sends the lines in pieces, with a pause at each cut. The last has a newline only if `has_end`.
fn send_in_pieces(lines: [(Line, Cut)], has_end: Bool) -> CommandResult {
  batch = scenarios.start_command("db batch")
  for number, (line, cut) in lines {
    text = text_of(line) + if has_end or number < lines.size - 1 { "\n" } else { "" }
    at = min(text.size, match cut {
      :nowhere => 0
      :after_start(bytes) => bytes
      :before_limit(bytes) => 100_000 - bytes
      :after_limit(bytes) => 100_000 + bytes
    })

    batch.type_text(text[..at])
    if cut is not :nowhere { expect batch.wait_for_exit(1s) is none }
    batch.type_text(text[at..])
  }

  batch.close_input()
  exit_code = batch.wait_for_exit(60s) else panic("the batch ends with its input")
  CommandResult { exit_code, stdout: batch.stdout() }
}

test "a batch answers each line, and goes on after an error" with scenarios {
  with_three_records(() => {
    input =
      "put a b%0a%25\nget 4\nreplace 1\nget 1\ndelete 2\nget 2\nfetch\ntune 1\nmigrate 9\nput cu"
    expect run_command("db batch", input: input) == CommandResult {
      exit_code: 1,
      stdout: """
        ok 4
        ok a b%0A%25
        ok
        ok
        ok
        error there's no record 2
        error that isn't a request
        ok 5
        ok moved 4 records from 4 pages, done
        error the last line has no end

        """,
      stderr: "scrf: 3 requests failed\n",
    }

    expect scrf("db get 4") == "a b\n%" and run_command("db get 5").exit_code == 1
  })
}

test "a batch answers as requests arrive, and what it has answered is durable" with scenarios {
  with_empty_file(() => {
    process = scenarios.start_command("db batch")
    process.type_text("put first\nput sec")
    expect scenarios.becomes_true(1s, () => process.stdout() == "ok 1\n")
    process.type_text("ond\n")
    expect scenarios.becomes_true(1s, () => process.stdout() == "ok 1\nok 2\n")
    scenarios.power_loss()
    expect scrf("db get 1") == "first" and scrf("db get 2") == "second"
  })
}

test "a batch refuses a missing or a damaged folder, even if it has no input" with scenarios {
  input = each("", "get", "get 1\n")
  with_three_records(() => {
    expect run_command("other batch", input: input)
      == refusal(3, "\"other/\": no such file or folder")
    write_file("db/journal", "something else")
    expect run_command("db batch", input: input)
      == refusal(4, "the journal isn't in this program's format")
  })
}

test "a batch refuses a line of more than 100,000 bytes, and serves the next" with scenarios {
  with_three_records(() => {
    runaway = "put " + "x".repeat(300_000)
    input = [long_get(100_000), long_get(100_001), runaway, "put four", runaway].join("\n")
    expect run_command("db batch", input: input) == CommandResult {
      exit_code: 1,
      stdout: """
        ok one
        error the line is too long
        error the line is too long
        ok 4
        error the last line has no end

        """,
      stderr: "scrf: 3 requests failed\n",
    }
  })
}

test "each line gets its one reply, however long it is and however it arrives" (
  lines: [(Line, Cut); 4],
  has_end: Bool,
) with scenarios {
  var replies = "", records = 3
  for number, (line, _) in lines {
    size = text_of(line).size
    if number == lines.size - 1 and not has_end {
      if size > 0 { replies.add("error the last line has no end\n") }
    } else if size > 100_000 {
      replies.add("error the line is too long\n")
    } else if line is :put {
      records += 1
      replies.add("ok {records}\n")
    } else {
      replies.add(if line is :empty { "error that isn't a request\n" } else { "ok one\n" })
    }
  }

  with_three_records(() => {
    exit_code = if replies.contains("error") { 1 } else { 0 }
    expect send_in_pieces(lines, has_end) == CommandResult { exit_code, stdout: replies }
    expect scrf("db get 1") == "one" and scrf("db put next") == "{records + 1}\n"
  })
}
