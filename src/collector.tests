// When a thread ends while /proc is listing its process's threads, Linux can skip others.
import system { FakeDisk }
import ./fake_proc { FakeTask, boot_file }
import ./gaps { Gap, Reason }

with Fs, Disk, FileInfo, FileControl = FakeDisk.new()

fn new_collector() -> Collector {
  Fs.files[boot_file] = "first".bytes
  plan = Plan {
    rules: [Rule { service: "all" }],
    pids_file: none,
    interval: 1s,
    save_every: 1s,
    once: false,
  }

  now = Clock.monotonic()
  Collector { plan, store: store.open("data"), books: Books.new(), sampled_at: now, saved_at: now }
}

// Samples process 7, which has these other threads. Its listing leaves out those that are
// `skipped`.
fn Collector.see(edit self, main_switches: Int, threads: [FakeTask], skipped: [Int] = []) {
  Fs.files.retain((path, _) => not path.starts_with("/proc/7/"))
  Fs.folders.retain((path, _) => not path.starts_with("/proc/7/"))
  main = FakeTask { number: 7, switches: main_switches, thread_count: 1 + threads.size }
  for task in threads + [main] {
    for (path, contents) in task.files() { Fs.files[path] = contents.bytes }
  }

  if not threads.is_empty() {
    listed = threads.filter(thread => not skipped.has(thread.number))
    Fs.list.answer_next(:ok(["7"]))
    Fs.list.answer_next(:ok((listed + [main]).map(task => "{task.number}")))
  }

  @sample()
}

fn Collector.switches(self) -> Int { @books.ledger.total("all").voluntary_switches }

fn Collector.noted(self, reason: Reason) -> Int {
  @books.gaps.count(Gap { service: "all", reason })
}

fn thread(number: Int, switches: Int, started: Int = 100) -> FakeTask {
  FakeTask { number, thread_of: 7, switches, started }
}

test "a thread that a listing skips loses nothing, and isn't said to have ended" {
  var collector = new_collector()
  collector.see(0, [thread(9, 100)])
  collector.see(0, [thread(9, 200)], skipped: [9])
  collector.see(0, [thread(9, 300)])
  expect collector.switches() == 300 and collector.books.gaps.notes.is_empty()
}

test "a thread that a listing skips, and that then loads a program, is counted once" {
  var collector = new_collector()
  collector.see(10, [thread(9, 1000)])
  collector.see(10, [thread(9, 1000)], skipped: [9])
  collector.see(1005, [])
  expect collector.switches() == 1015
}

// What happens to one of three threads before a sample. Ending one that has ended starts another
// with the same number.
type Event = work(amount: u8, is_skipped: Bool) | end_or_start

test "whichever known threads are skipped, each switch and each departure is counted once" (
  rounds: List<[Event; 3]>,
) {
  var collector = new_collector(), running = Map<Int, FakeTask>(), switches = 0, ended = 0
  for now, events in rounds {
    var skipped = List<Int>()
    for at, event in events {
      number = 8 + at
      match event {
        :work(amount, is_skipped) => if edit running.get(number) is some(task) {
          task.switches += amount
          switches += amount
          if is_skipped { skipped.push(number) }
        }
        :end_or_start => if running.swap_remove(number) is none {
          running[number] = thread(number, 0, started: 100 + now)
        } else {
          ended += 1
        }
      }
    }

    collector.see(0, running.values(), skipped)
    expect collector.switches() == switches and collector.noted(:thread_departed) == ended
  }
}
