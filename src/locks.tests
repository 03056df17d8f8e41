import system { FakeDisk }
import tasks
import ./create { create }
import ./store { Records, Store }

with Fs, Disk, FileInfo, FileControl = FakeDisk.new()

type Millis = Int where 0 <= it <= 3000

// Opens the records again and again, and holds them for a second each time. Returns its longest
// wait.
fn keep_reading(start: Duration) -> Duration {
  _ = tasks.sleep(start)
  var longest = 0s
  for _ in 0..10 {
    asked = Clock.monotonic()
    _records = Records.open("db")
    longest = max(longest, Clock.monotonic() - asked)
    _ = tasks.sleep(1s)
  }

  longest
}

// Returns how long it had to wait.
fn put_at(start: Duration) -> Duration {
  _ = tasks.sleep(start)
  asked = Clock.monotonic()
  var store = Store.open("db")
  _ = store.put([])
  store.commit()
  Clock.monotonic() - asked
}

test "two readers that take turns don't keep a writer out" {
  create("db", 24, 2)
  (waited, _, _) =
    tasks.all(() => put_at(2200ms), () => keep_reading(0s), () => keep_reading(500ms))
  expect waited < 2s
}

test "a writer waits only for the readers before it, and readers wait only for a writer" (
  readers: [Millis; 4],
  writer: Millis?,
) {
  create("db", 24, 2)
  (writer_waited, readers_waited) = tasks.all(
    () => if writer is some(start) { put_at(Duration.from_ms(start)) } else { 0s },
    () => tasks.map(readers, start => keep_reading(Duration.from_ms(start))),
  )

  expect writer_waited < 1200ms
  expect readers_waited.all(waited => waited < if writer is none { 100ms } else { 1400ms })
}
