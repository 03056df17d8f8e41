// Kills, power cuts and disk faults, in the commands that make and change a record file.
import server/scenarios { check_all_or_nothing, read_file_bytes, run_command }
import ../main { with_empty_disk }
import ./helpers { Action, reads, replies_to_gets, scrf, with_old_backup, with_three_records }

// Values of two lengths, which sit badly in cells that are powers of two.
fn value_of(id: Int, page_size: Int) -> Text {
  "{id}".pad_end(if id % 3 == 0 { page_size / 2 + 1 } else { page_size / 4 + 1 }, 'x')
}

fn with_tuned_records(page_size: Int, count: Int, scene: fn()) {
  with_empty_disk(() => {
    _ = scrf("db create --page-size {page_size} --sizes 2")
    _ = scrf(
      "db batch",
      List.filled_by(count, at => "put {value_of(at + 1, page_size)}\n").join(""),
    )
    for command in ["checkpoint", "tune"] { _ = scrf("db {command}") }
    scene()
  })
}

test "whatever fails, a record file is made fully or not at all" with scenarios {
  with_empty_disk(() => {
    simulate(() => _ = run_command("db create"))
    _ = run_command("db create")
    expect scrf("db put first") == "1\n"
    scenarios.power_loss()
    expect scrf("db get 1") == "first"
  })
}

test "whatever fails, a command happens fully or not at all" with scenarios {
  set_time_limit(120s)
  action = each(Action.all)
  with_three_records(() => {
    _ = scrf("db tune")
    check_all_or_nothing(action.arguments, reads: reads)
  })
}

// The first file has enough pages for several commits and checkpoints in one migration, and the
// second has pages as large as the disk's blocks.
test "whatever fails in mid-move, every value is kept, and the move can be finished"
    with scenarios {
  set_time_limit(120s)
  (page_size, count, pages) = each((16, 150, 84), (4096, 9, 5))
  expected = List.filled_by(count, at => "ok {value_of(at + 1, page_size)}")
  with_tuned_records(page_size, count, () => {
    simulate(() => {
      for command in ["migrate --pages 1", "checkpoint", "migrate"] {
        _ = run_command("db {command}")
      }
    })

    expect replies_to_gets(count) == expected
    expect scrf("db migrate").ends_with(", done\n") and scrf("db checkpoint") == ""
    scenarios.power_loss()
    expect replies_to_gets(count) == expected
    expect read_file_bytes("db/pages")?.size == pages * page_size
  })
}

test "whatever fails in mid-move, a change that was acknowledged is kept" with scenarios {
  set_time_limit(120s)
  with_tuned_records(16, 6, () => {
    (replaced, deleted) = simulate(() => {
      first = run_command("db batch", input: "migrate 1\nreplace 1 new\nmigrate 1\n")
      _ = run_command("db checkpoint")
      second = run_command("db batch", input: "delete 2\nmigrate\n")
      (first.stdout.lines().has("ok"), second.stdout.lines().has("ok"))
    })

    seen = replies_to_gets(6)
    expect seen[0] == "ok new" or (not replaced and seen[0] == "ok {value_of(1, 16)}")
    expect seen[1] == "error there's no record 2"
      or (not deleted and seen[1] == "ok {value_of(2, 16)}")
    for id in 3..=6 { expect seen[id - 1] == "ok {value_of(id, 16)}" }

    // What has been read once doesn't change back.
    scenarios.power_loss()
    expect replies_to_gets(6) == seen
  })
}

test "a value that a killed run left behind isn't lost once it has been read" with scenarios {
  with_three_records(() => {
    seen = simulate(only: [:crash], () => {
      _ = run_command("db replace 1 changed")
      run_command("db get 1")
    })

    scenarios.power_loss()
    if seen.exit_code == 0 { expect scrf("db get 1") == seen.stdout }
  })
}

test "a record file that a killed run made isn't lost once it has been read" with scenarios {
  maker = each("restore safe/old", "create")
  reader = each("get 1", "check", "report", "backup safe/new")
  with_old_backup(() => {
    simulate(only: [:crash], () => _ = run_command("db {maker}"))
    is_seen = run_command("db {reader}").exit_code == 0
    scenarios.power_loss()
    if is_seen { expect scrf("db check") == "" }
  })
}
