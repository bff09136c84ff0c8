import ./counts { Counts }
import ./rules { Description }
import ./samples { Thread }

const two_services: List<Rule> = [
  Rule { service: "web", name: "web*" },
  Rule { service: "batch", name: "*job" },
]

fn process(number: Int, name: Str, ticks: u16, started: Int = 100) -> Process {
  Process {
    id: TaskId { number, started },
    description: Description { name: name.bytes, user: 0, details: none },
    reading: Counts { user_ticks: ticks },
  }
}

// A process of "web" whose main thread and other threads have made these numbers of switches.
fn threaded(main_thread: u16, others: [(Int, Int)]) -> Process {
  other_threads = others.map(((number, switches)) => Thread {
    id: TaskId { number, started: 100 + number },
    switches: Counts { voluntary_switches: switches },
  })

  Process {
    ..process(7, "web", 0),
    reading: Counts { voluntary_switches: main_thread },
    other_threads,
  }
}

fn Books.see(edit self, processes: [Process], boot: Str = "first", unreadable: [Int] = []) {
  @enter(Sample { boot, processes, unreadable: Set.of(unreadable) }, two_services)
}

fn Books.ticks(self, service: Str) -> Int { @ledger.total(service).user_ticks }

fn Books.switches(self) -> Int { @ledger.total("web").voluntary_switches }

test "every service is there from the start, and stays when its rule is removed" {
  var books = Books.new()
  books.see([])
  books.enter(Sample { boot: "first" }, [])
  expect books.ledger.totals.keys() == ["web", "batch"]
}

test "a replaced worker's use stays, and its replacement's is added" {
  var books = Books.new()
  books.see([process(7, "web", 500)])
  books.see([process(each(7, 8), "web", 3, started: 200)])
  expect books.ticks("web") == 503 and books.ledger.marks.size == 1
}

test "a process that matches two rules is credited to the first" {
  var books = Books.new()
  books.see([process(7, "webjob", 5)])
  expect books.ticks("web") == 5 and books.ticks("batch") == 0
}

test "a process that loads another program takes none of its past along" {
  var books = Books.new()
  for (name, ticks) in [("web", 10), ("job", 30), ("sh", 70), ("web", 71)] {
    books.see([process(7, name, u16(ticks))])
  }

  expect books.ticks("web") == 11 and books.ticks("batch") == 20
}

test "a thread's switches stay when it ends" {
  var books = Books.new()
  books.see([threaded(1, [(8, 20), (9, 300)])])
  books.see([threaded(2, [(8, 21), (10, 4000)])])
  expect books.switches() == 2 + 21 + 300 + 4000 and books.ledger.marks.size == 3
}

test "a thread that loads a program, and so becomes the main one, is credited once" {
  var books = Books.new()
  books.see([threaded(each(10, 5000), [(8, 20), (9, 1000)])])
  before = books.switches()
  books.see([threaded(1005, [])])
  expect books.switches() == before + 5
}

test "a main thread that's replaced by one that was never seen is counted from then on" {
  var books = Books.new()
  for switches in [5000, 7, 9] { books.see([threaded(u16(switches), [])]) }
  expect books.switches() == 5002
}

test "the main thread loses nothing if another thread is left, or the lost ones were behind it" {
  var books = Books.new()
  books.see([threaded(10, [(8, 20), (9, 1000)])])
  books.see([threaded(1005, [(8, 20)])])
  books.see([threaded(1105, [])])
  expect books.switches() == 1105 + 20 + 1000
}

test "the main thread loses nothing if it's known that no program was loaded" {
  var books = Books.new()
  books.see([Process { ..threaded(10, [(9, 1000)]), load_stamp: 1 }])
  books.see([Process { ..threaded(1005, []), load_stamp: 1 }])
  expect books.switches() == 1005 + 1000
}

test "a process that couldn't be read for a while loses nothing" {
  var books = Books.new()
  books.see([process(7, "web", 10), process(8, "job", 1, started: 200)])
  books.see([], unreadable: [7])
  books.see([process(7, "web", 25)])
  expect books.ticks("web") == 25
}

test "after a reboot, a process with the same number and start time is a new one" {
  var books = Books.new()
  books.see([process(7, "web", 10)])
  books.see([process(7, "web", 25)], boot: "second")
  expect books.ticks("web") == 35
}
