// A batch whose folder or files are moved or replaced while it's open.
import io
import server/scenarios
import ./helpers {
  expect_safe_untouched, files_in, link_into_snap, records_in, scrf, start_batch,
  with_records_to_back_up, with_three_records,
}

type Upset = move(Text) | replace_by_copy(Text) | overwrite_journal | replace_by_linked_copy

// It syncs nothing, so it takes no time even on a slow disk.
fn upset_db(upset: Upset) {
  scenarios.main_host().run_function(() => match upset {
    :move("") => io.rename("db", "moved", durable: false)
    :move(name) => io.rename("db/{name}", "moved", durable: false)
    :replace_by_copy(name) => io.copy_file("snap/{name}", "db/{name}", durable: false)
    :overwrite_journal => io.open_to_write("db/journal", create: false).resize(0)
    :replace_by_linked_copy => {
      io.rename("db", "moved", durable: false)
      io.rename("snap", "db", durable: false)
    }
  })
}

fn any_upset() -> Upset {
  name = each("journal", "pages")
  each(
    Upset.move(""),
    :move(name),
    :replace_by_copy(name),
    :overwrite_journal,
    :replace_by_linked_copy,
  )
}

test "a batch doesn't go on in a hard-linked copy that has taken its folder's place"
    with scenarios {
  with_three_records(() => {
    batch = start_batch()
    link_into_snap(["journal", "pages"])
    scenarios.main_host().run_function(() => {
      io.rename("db", "original")
      io.rename("snap", "db")
    })

    batch.type_text("replace 1 changed\n")
    batch.close_input()
    exit_code = batch.wait_for_exit(5s)
    expect scrf("original get 1") == "one" and exit_code == 3
  })
}

test "a batch whose folder was moved away doesn't replace a newer backup" with scenarios {
  with_records_to_back_up(() => {
    batch = start_batch("--backups safe")
    scenarios.main_host().run_function(() => io.rename("db", "moved"))
    for command in ["create", "put newer", "backup safe/night"] { _ = scrf("db {command}") }
    batch.type_text("backup night replace\n")
    batch.close_input()
    exit_code = batch.wait_for_exit(5s)
    expect records_in("safe/night") == ["1 newer"]
    expect exit_code == 3 and batch.stdout() == "ok abc\n"
  })
}

test "any backup stops a batch whose files aren't in place, even if they go in the middle of it"
    with scenarios {
  upset = any_upset()
  (request, is_under_way) = each(
    ("new", false),
    ("other", false),
    ("pages", false),
    ("other replace", false),
    ("new", true),
    ("other replace", true),
  )
  with_records_to_back_up(() => {
    batch = start_batch("--backups safe")
    link_into_snap(["journal", "pages"])
    if is_under_way { scenarios.main_host().set_disk_fault(:slow(10s)) } else { upset_db(upset) }
    batch.type_text("get 4\nbackup {request}\nget 1\n")
    if is_under_way {
      expect batch.wait_for_exit(1s) is none and files_in("safe").size == 2
      upset_db(upset)
    }

    batch.close_input()
    expect batch.wait_for_exit(60s) == 3 and batch.stdout() == "ok abc\nok\n"
    expect_safe_untouched()
  })
}
