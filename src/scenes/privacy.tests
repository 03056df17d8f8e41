// The permissions that the commands give their files.
import file_details
import server/scenarios
import ./helpers { scrf, start_batch, with_records_to_back_up }

fn set_mode(path: Path, mode: Int) {
  scenarios.main_host().run_function(() => file_details.chmod(path, mode))
}

fn mode_of(path: Path) -> Int? {
  scenarios.main_host().run_function(() => file_details.metadata(path, follow: false)?.mode)
}

test "private records stay private through a backup and a restore" with scenarios {
  with_records_to_back_up(() => {
    batch = start_batch("--backups safe")
    batch.type_text("backup public\n")
    expect batch.wait_for_exit(1s) is none and mode_of("safe/public") == 0o644
    for name in ["journal", "pages"] { set_mode("db/{name}", 0o600) }
    batch.type_text("backup batch\n")
    batch.close_input()
    expect batch.wait_for_exit(5s) == 0 and mode_of("safe/batch") == 0o600
    expect scrf("db backup safe/night") == "4\n" and mode_of("safe/night") == 0o600

    for command in ["restore safe/night", "put x", "checkpoint"] {
      _ = scrf("copy {command}")
      expect mode_of("copy/journal") == 0o600 and mode_of("copy/pages") == 0o600
    }
  })
}
