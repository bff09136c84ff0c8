import ./counts { Counts }
import ./rules { Description }
import ./samples { Thread }

const two_services: List<Rule> = [
  Rule { service: "web", name: "web*" },
  Rule { service: "batch", name: "*job" },
]

fn process(number: Int, name: Str, ticks: u16, started: Int = 100) -> Process {
  Process {
    id: TaskId { number, started },
    description: Description { name: name.bytes, user: 0, details: none },
    reading: Counts { user_ticks: ticks },
  }
}

// A process of "web" whose main thread and other threads have made these numbers of switches.
fn threaded(main_thread: u16, others: [(Int, Int)]) -> Process {
  other_threads = others.map(((number, switches)) => Thread {
    id: TaskId { number, started: 100 + number },
    switches: Counts { voluntary_switches: switches },
  })

  Process {
    ..process(7, "web", 0),
    reading: Counts { voluntary_switches: main_thread },
    other_threads,
  }
}

fn Books.see(edit self, processes: [Process], boot: Str = "first", unreadable: [Int] = []) {
  time = (@sampled_at else Moment.epoch()) + 1s
  @enter(Sample { boot, time, processes, unreadable: Set.of(unreadable) }, two_services)
}

fn Books.ticks(self, service: Str) -> Int { @ledger.total(service).user_ticks }

fn Books.switches(self) -> Int { @ledger.total("web").voluntary_switches }

// Lists the gaps, as in "web worker_departed 2".
fn Books.all_notes(self) -> List<Text> {
  @gaps.notes.map((gap, note) => "{gap.service else "any"} {gap.reason.name} {note.count}").sorted()
}

test "every service is there from the start, and stays when its rule is removed" {
  var books = Books.new()
  books.see([])
  books.enter(Sample { boot: "first", time: Moment.epoch() }, [])
  expect books.ledger.totals.keys() == ["web", "batch"]
}

test "a replaced worker's use stays, and its replacement's is added" {
  var books = Books.new()
  books.see([process(7, "web", 500)])
  books.see([process(each(7, 8), "web", 3, started: 200)])
  expect books.ticks("web") == 503 and books.ledger.marks.size == 1
}

test "a process that matches two rules is credited to the first" {
  var books = Books.new()
  books.see([process(7, "webjob", 5)])
  expect books.ticks("web") == 5 and books.ticks("batch") == 0
}

test "a process that loads another program takes none of its past along" {
  var books = Books.new()
  for (name, ticks) in [("web", 10), ("job", 30), ("sh", 70), ("web", 71)] {
    books.see([process(7, name, u16(ticks))])
  }

  expect books.ticks("web") == 11 and books.ticks("batch") == 20
}

test "a thread's switches stay when it ends" {
  var books = Books.new()
  books.see([threaded(1, [(8, 20), (9, 300)])])
  books.see([threaded(2, [(8, 21), (10, 4000)])])
  expect books.switches() == 2 + 21 + 300 + 4000 and books.ledger.marks.size == 3
}

test "a thread that loads a program, and so becomes the main one, is credited once" {
  var books = Books.new()
  books.see([threaded(each(10, 5000), [(8, 20), (9, 1000)])])
  before = books.switches()
  books.see([threaded(1005, [])])
  expect books.switches() == before + 5
}

test "a main thread that's replaced by one that was never seen is counted from zero" {
  var books = Books.new()
  for switches in [5000, 7, 9] { books.see([threaded(u16(switches), [])]) }
  expect books.switches() == 5009
}

test "a lost thread that was ahead in either kind of switch didn't become the main one" {
  var books = Books.new(), first = threaded(10, [(9, 1000)])
  first.other_threads[0].switches.involuntary_switches = 1
  books.see([first])
  books.see([threaded(1005, [])])
  expect books.switches() == 1005 + 1000 and books.all_notes() == ["web thread_departed 1"]
}

test "the main thread loses nothing if another thread is left, or the lost ones were behind it" {
  var books = Books.new()
  books.see([threaded(10, [(8, 20), (9, 1000)])])
  books.see([threaded(1005, [(8, 20)])])
  books.see([threaded(1105, [])])
  expect books.switches() == 1105 + 20 + 1000
}

test "the main thread loses nothing if it's known that no program was loaded" {
  var books = Books.new()
  books.see([Process { ..threaded(10, [(9, 1000)]), load_stamp: 1 }])
  books.see([Process { ..threaded(1005, []), load_stamp: 1 }])
  expect books.switches() == 1005 + 1000
}

test "a process that couldn't be read for a while loses nothing" {
  var books = Books.new()
  books.see([process(7, "web", 10), process(8, "job", 1, started: 200)])
  books.see([], unreadable: [7])
  books.see([process(7, "web", 25)])
  expect books.ticks("web") == 25
}

test "an unlisted process's threads keep their accounts, and one that took over is counted once" {
  var books = Books.new()
  worker = threaded(10, [(9, 1000)])
  books.see([worker])
  books.enter(Sample { boot: "first", time: Moment.epoch(), unlisted: Set.of([worker.id]) }, [])
  expect books.switches() == 1010 and books.all_notes() == []
  books.see([each(threaded(10, [(9, 1005)]), threaded(1005, []))])
  expect books.switches() == 1015
}

test "after a reboot, a process with the same number and start time is a new one" {
  var books = Books.new()
  books.see([process(7, "web", 10)])
  books.see([process(7, "web", 25)], boot: "second")
  expect books.ticks("web") == 35
}

test "steady work leaves no note, and nor does what happens outside the services" {
  var books = Books.new()
  books.see([threaded(1, [(8, 1)]), process(20, "sh", 9)])
  books.see([threaded(2, [(8, 5), (9, 1)]), process(21, "job", 3, started: 300)])
  expect books.all_notes() == []
}

test "a departure is noted with its interval, unless the worker's last reading was seen" {
  var books = Books.new()
  books.see([process(7, "web", 1), process(8, "web", 1), process(9, "job", 1)])
  books.see([Process { ..process(9, "job", 2), has_exited: true }])
  books.see([])
  expect books.all_notes() == ["web worker_departed 2"]
  expect books.gaps.notes[Gap { service: "web", reason: :worker_departed }].latest
    == Interval { from: Moment.epoch() + 1s, to: Moment.epoch() + 2s }
}

test "a change of service is noted for both" {
  var books = Books.new()
  for name in ["sh", "web", "job"] { books.see([process(7, name, 1)]) }
  expect books.all_notes() == ["batch changed_service 1", "web changed_service 2"]
}

test "lost threads and a doubtful main thread are noted" {
  var books = Books.new()
  books.see([threaded(10, [(8, 20), (9, 1000)])])
  books.see([threaded(1005, [])])
  expect books.all_notes() == ["web main_thread_unsure 1", "web thread_departed 2"]
}

test "an unreadable process is noted for its service, or for all if that isn't known" {
  var books = Books.new()
  books.see([process(7, "web", 1), process(8, "sh", 1)])
  books.see([], unreadable: [7, 8, 9])
  expect books.all_notes() == ["any process_unreadable 1", "web process_unreadable 1"]
}

test "a process that comes back, a falling reading and a reboot are noted" {
  var books = Books.new()
  books.see([process(7, "web", 5)])
  books.see([])
  books.see([process(7, "web", 9)])
  books.see([process(7, "web", 8)])
  books.see([], boot: "second")
  expect books.all_notes() == [
    "any machine_rebooted 1",
    "web joined_late 1",
    "web reading_fell 1",
    "web worker_departed 1",
  ]
}

test "a pause is noted from the last sample, if there was one" {
  var books = Books.new()
  books.note_pause(:collector_stopped, Moment.epoch())
  expect books.all_notes() == []
  books.see([])
  books.note_pause(:collector_stopped, Moment.epoch() + 1h)
  expect books.gaps.notes.values() == [
    gaps.Note { count: 1, latest: Interval { from: Moment.epoch() + 1s, to: Moment.epoch() + 1h } },
  ]
}
