// A journal in the first format, which had no marks.
import codec
import server/scenarios { check_all_or_nothing, run_command, write_file }
import ../main { with_empty_disk }
import ./helpers { journal_bytes, reads, replies_to_gets, scrf }

// Record 2 is in its cell, and the two commits are `put two` and `replace 1 uno`.
const first_format_journal = """
  736372662076310a479fe87e53edcd60320000000000000036ab6913882f3e5744924a425e7cd065e9d8f489fd420001
  42030582c8a187c34002420408ea02e9b2942abc51441c10420000420101479fe87e53edcd601d00000000000000f4f4
  1dfa8163ec61c17a2184d85d949169f47bfe034374776f82e4372b7b010004479fe87e53edcd601d00000000000000e9
  c5845d8163ec61c17a2184d85d949169f47bfe0143756e6f82e4372b7b020004
  """

fn with_first_format(scene: fn()) {
  with_empty_disk(() => {
    file = codec.from_hex(first_format_journal.replace("\n", "")) else panic("it's hex")
    write_file("db/journal", file)
    write_file("db/pages", "one".pad_end(16, '\0') + "three".pad_end(16, '\0'))
    scene()
  })
}

test "a file in the first format is read, and gets its marks at the first change" with scenarios {
  with_first_format(() => {
    expect scrf("db get 1") == "uno" and journal_bytes().starts_with("scrf v1")
    expect scrf("db put four") == "4\n" and journal_bytes().starts_with("scrf v2")
    expect replies_to_gets(4) == ["ok uno", "ok three", "ok two", "ok four"]
    file = journal_bytes()
    write_file("db/journal", file[..file.size - 60])
    expect run_command("db check").exit_code == 4
  })
}

test "whatever fails, a file in the first format keeps its records" with scenarios {
  set_time_limit(120s)
  with_first_format(() => check_all_or_nothing("db replace 2 changed", reads: reads))
}
