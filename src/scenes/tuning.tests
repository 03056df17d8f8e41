// Tunings, migrations, checkpoints and the report of the waste that they leave.
import server/scenarios { read_file, read_file_bytes }
import ./helpers {
  journal_bytes, scrf, with_empty_file, with_free_pages_at_the_end, with_three_records,
}

test "tuning follows the records that exist, and remembers how many sizes are allowed"
    with scenarios {
  with_empty_file(() => {
    expect scrf("db tune") == "\n"
    for value in ["a", "abc", "abc", "abcde", "abcdefghi"] { _ = scrf("db put {value}") }
    expect scrf("db tune") == "3 9\n" and scrf("db tune --sizes 3") == "3 5 9\n"
    expect scrf("db delete 5") == "" and scrf("db tune") == "1 3 5\n"
  })
}

test "migration empties old pages into new ones, as gradually as it's asked to" with scenarios {
  with_empty_file(() => {
    for n in 1..=6 { _ = scrf("db put five{n}") }
    expect scrf("db checkpoint") == "" and scrf("db tune") == "5\n"
    expect scrf("db migrate --pages 0") == "moved 0 records from 0 pages, more to do\n"
    expect scrf("db migrate --pages 1") == "moved 2 records from 1 page, more to do\n"
    expect scrf("db migrate") == "moved 6 records from 3 pages, done\n"
    expect scrf("db migrate") == "moved 0 records from 0 pages, done\n"
    expect read_file("db/pages")?.replace("\0", ".") == "five3five4five5.five6five1five2."
    for n in 1..=6 { expect scrf("db get {n}") == "five{n}" }
  })
}

test "a migration with a limit shrinks the file once there's enough to gain" with scenarios {
  with_empty_file(() => {
    _ = scrf("db batch", "put sixteen-bytes-ok\n".repeat(20))
    for command in ["checkpoint", "delete 1", "migrate --pages 1"] { _ = scrf("db {command}") }
    expect read_file("db/pages")?.size == 20 * 16
    expect scrf("db migrate").ends_with(", done\n") and read_file("db/pages")?.size == 19 * 16
    for id in 2..=15 { _ = scrf("db delete {id}") }
    expect scrf("db migrate --pages 9").ends_with(", done\n")
      and read_file("db/pages")?.size == 5 * 16
  })
}

test "a checkpoint puts values in their cells, and gives back the pages at the end" with scenarios {
  with_three_records(() => {
    _ = scrf("db checkpoint")
    expect read_file("db/pages")?.replace("\0", ".") == "one.two.........three..........."
    expect scrf("db delete 2") == "" and scrf("db checkpoint") == ""
    expect read_file("db/pages")?.size == 16 and scrf("db get 3") == "two"
  })
}

test "the journal doesn't grow forever" with scenarios {
  with_three_records(() => {
    for n in 0..60 {
      _ = scrf("db replace 1 value-{n}")
      expect read_file_bytes("db/journal") is some(file) and file.size < 1400
    }

    expect scrf("db get 1") == "value-59"
  })
}

test "the report has each kind of waste" with scenarios {
  with_three_records(() => {
    expect scrf("db tune") == "3 5\n"
    for command in ["put four", "delete 2"] { _ = scrf("db {command}") }
    expect scrf("db report") == """
      size   state  pages  records  values  padding  vacant  ends  wasted
         -    free      1        0       0        0      16     0      16
         3  chosen      0        0       0        0       0     0       0
         4   other      1        2       6        2       8     0      10
         5  chosen      1        1       4        1      10     1      12
       all       -      3        3      10        3      34     1      38

      """
  })
}

test "the report counts the free pages at the end, until a checkpoint gives them back"
    with scenarios {
  with_free_pages_at_the_end(() => {
    files = (journal_bytes(), read_file_bytes("db/pages"))
    expect scrf("db report") == """
      size  state  pages  records  values  padding  vacant  ends  wasted
         -   free      3        0       0        0      48     0      48
         4  other      1        1       3        1      12     0      13
        16  other      1        1      10        6       0     0       6
       all      -      5        2      13        7      60     0      67

      """
    expect (journal_bytes(), read_file_bytes("db/pages")) == files
    expect scrf("db checkpoint") == ""
    expect scrf("db report") == """
      size  state  pages  records  values  padding  vacant  ends  wasted
         -   free      1        0       0        0      16     0      16
         4  other      1        1       3        1      12     0      13
        16  other      1        1      10        6       0     0       6
       all      -      3        2      13        7      28     0      35

      """
  })
}
