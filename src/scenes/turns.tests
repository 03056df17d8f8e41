// Commands that run at the same time, and which of them has to wait.
import server/scenarios { check_concurrent }
import ./helpers { Action, action_commands, reads, scrf, with_three_records }

test "two commands at once act as if one ran after the other" (first: Action, second: Action)
    with scenarios {
  with_three_records(() => {
    _ = scrf("db tune")
    check_concurrent(first.arguments, second.arguments, reads: reads)
  })
}

test "a command that has had no input yet keeps no other waiting" with scenarios {
  idle = each("db batch", "db put", "db replace 2")
  other = each(action_commands() + ["db report", "db check"])
  with_three_records(() => {
    waiting = scenarios.start_command(idle)
    expect waiting.wait_for_exit(1s) is none
    expect scenarios.start_command(other).wait_for_exit(5s) == 0
    waiting.type_text("get 3\n")
    waiting.close_input()
    expect waiting.wait_for_exit(5s) == 0
  })
}

test "what another command prints can be piped into a batch that has started" with scenarios {
  with_three_records(() => {
    batch = scenarios.start_command("db batch")
    expect batch.wait_for_exit(1s) is none
    get = scenarios.start_command("db get 1")
    expect get.wait_for_exit(5s) == 0
    batch.type_text("put {get.stdout()}\n")
    batch.close_input()
    expect batch.wait_for_exit(5s) == 0 and batch.stdout() == "ok 4\n" and scrf("db get 4") == "one"
  })
}

test "a batch sees what was done before its first byte, and has the folder from then on"
    with scenarios {
  requests = "get 1\nreplace 1 last\n"
  first_bytes = each(1, 6, requests.size)
  with_three_records(() => {
    batch = scenarios.start_command("db batch")
    expect batch.wait_for_exit(1s) is none
    expect scenarios.start_command("db replace 1 early").wait_for_exit(5s) == 0
    batch.type_text(requests[..first_bytes])
    expect batch.wait_for_exit(1s) is none
    late = scenarios.start_command("db get 1")
    expect late.wait_for_exit(5s) is none
    batch.type_text(requests[first_bytes..])
    expect late.wait_for_exit(5s) is none
    batch.close_input()
    expect batch.wait_for_exit(5s) == 0 and batch.stdout() == "ok early\nok\n"
    expect late.wait_for_exit(5s) == 0 and late.stdout() == "last"
  })
}
