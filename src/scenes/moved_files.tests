// A batch whose folder or files are moved or replaced while it's open.
import server/scenarios
import ../mishaps { Upset, any_upset }
import ./helpers {
  expect_safe_untouched, files_in, link_into_other, records_in, scrf, start_batch,
  with_records_to_back_up, with_three_records,
}

fn upset_db(upset: Upset) { scenarios.main_host().run_function(() => upset.apply()) }

test "a batch doesn't go on in a hard-linked copy that has taken its folder's place"
    with scenarios {
  with_three_records(() => {
    batch = start_batch()
    link_into_other(["journal", "pages"])
    upset_db(:swap_folder)
    batch.type_text("replace 1 changed\n")
    batch.close_input()
    exit_code = batch.wait_for_exit(5s)
    expect scrf("moved get 1") == "one" and exit_code == 3
  })
}

test "a batch whose folder was moved away doesn't replace a newer backup" with scenarios {
  with_records_to_back_up(() => {
    batch = start_batch("--backups safe")
    upset_db(:move_folder)
    for command in ["create", "put newer", "backup safe/night"] { _ = scrf("db {command}") }
    batch.type_text("backup night replace\n")
    batch.close_input()
    exit_code = batch.wait_for_exit(5s)
    expect records_in("safe/night") == ["1 newer"]
    expect exit_code == 3 and batch.stdout() == "ok abc\n"
  })
}

test "any backup stops a batch whose files aren't in place, even if they go in the middle of it"
    with scenarios {
  upset = any_upset()

  // "other" has the same files as "db", so swapping them changes nothing. And writing over the
  // pages alone is damage, which their checksums are there for.
  if upset is :swap(_) | :overwrite(:pages) { return }
  (request, is_under_way) = each(
    ("new", false),
    ("other", false),
    ("pages", false),
    ("other replace", false),
    ("new", true),
    ("other replace", true),
  )
  with_records_to_back_up(() => {
    batch = start_batch("--backups safe")
    link_into_other(["journal", "pages"])
    if is_under_way { scenarios.main_host().set_disk_fault(:slow(10s)) } else { upset_db(upset) }
    batch.type_text("get 4\nbackup {request}\nget 1\n")
    if is_under_way {
      expect batch.wait_for_exit(1s) is none and files_in("safe").size == 2
      upset_db(upset)
    }

    batch.close_input()
    expect batch.wait_for_exit(60s) == 3 and batch.stdout() == "ok abc\nok\n"
    expect_safe_untouched()
  })
}
