import system { FakeDisk }
import ./counts { Counts }
import ./ledger { TaskId }
import ./rules { Description, Rule }
import ./samples { Process, Sample }

fn books_with(ticks: u8) -> Books {
  process = Process {
    id: TaskId { number: 7, started: 100 },
    description: Description { name: [], user: 0, details: none },
    reading: Counts { user_ticks: ticks },
  }

  var kept = Books.new()
  kept.enter(Sample { boot: "first", time: Moment.epoch(), processes: [process] }, [
    Rule { service: "web" },
  ])
  kept
}

// A rename is seen before it's durable, so this holds README.md to what it says about a power cut.
test "a power cut takes back only a publication that hadn't finished, and never its books"
    with Fs, Disk, FileInfo, FileControl = FakeDisk.new() {
  opened = open("data")
  (older, newer) = (books_with(1), books_with(2))
  (older_text, newer_text) = (report.render(older), report.render(newer))
  var cuts_that_drop = Set<Int>()
  for changes in 0..30 {
    opened.save_and_publish(older)
    Disk.snapshot_at = changes
    before = Disk.changes_tried
    opened.save_and_publish(newer)
    changes_left = Disk.changes_tried - before - changes
    if changes_left <= 0 { break }

    for seed in 0..10 {
      var disk = Disk.at_snapshot()
      was_seen = disk.files["data/totals.prom"] == newer_text.bytes
      disk.restart(seed)
      is_kept = disk.files["data/totals.prom"] == newer_text.bytes
      expect is_kept or disk.files["data/totals.prom"] == older_text.bytes

      kept = decode(disk.files["data/books"])
      expect kept == newer or (kept == older and not was_seen and not is_kept)
      if was_seen and not is_kept { cuts_that_drop.add(changes_left) }
    }
  }

  expect cuts_that_drop.keys() == [1]  // Only the folder's sync was left.
  Disk.restart(0)
  expect Fs.files["data/totals.prom"] == newer_text.bytes
}

// An earlier build locks only the `lock` file.
fn lock_as_earlier_build() -> io.Lock { io.lock("data/lock", 0s) }

test "this build and an earlier one keep each other out"
    with Fs, Disk, FileInfo, FileControl = FakeDisk.new() {
  io.make_folders("data")
  earlier = lock_as_earlier_build()
  expect open("data") fails FatalRefusal.in_use

  _ = take earlier
  _opened = open("data")
  expect lock_as_earlier_build() fails io.Error { reason: :busy, .. }
}

test "a collector gives way to an earlier build that got in when the lock was removed"
    with Fs, Disk, FileInfo, FileControl = FakeDisk.new() {
  var opened = open("data")
  io.remove("data/lock")
  earlier = lock_as_earlier_build()
  expect opened.renew_locks(books_with(1)) fails FatalRefusal.in_use

  io.save("data/totals.prom", report.render(books_with(2)))
  _ = take earlier
  expect opened.renew_locks(books_with(1)) fails FatalRefusal.overtaken
}

test "a new folder is locked, even if the same lock file was moved into it"
    with Fs, Disk, FileInfo, FileControl = FakeDisk.new() {
  var opened = open("data")
  io.rename("data", "old")
  io.make_folders("data")
  io.rename("old/lock", "data/lock")
  opened.renew_locks(Books.new())

  io.remove("data/lock")
  expect open("data") fails FatalRefusal.in_use
}

test "a save follows a link, and makes the books private whatever they were"
    with Fs, Disk, FileInfo, FileControl = FakeDisk.new() {
  opened = open("data")
  io.make_folders("data/real")
  file_details.make_symlink("real/books", "data/books")
  file_details.make_symlink("real/totals.prom", "data/totals.prom")

  opened.save_and_publish(books_with(1))
  expect decode(io.read("data/real/books")) == books_with(1)
  expect io.read_text("data/real/totals.prom") == report.render(books_with(1))

  io.rename("data/real/books", "data/books")
  file_details.chmod("data/books", each(0o600, 0o644, 0o400))
  opened.save_and_publish(books_with(2))
  expect opened.load() == books_with(2)
  expect file_details.metadata("data/books", true)?.mode == 0o600
}
